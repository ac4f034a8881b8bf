// Times the package's calls on large input, and fails at the first that keeps its caller waiting.
// Scripts run side by side, so all the subjects share this one, and don't slow each other down.

import ./speed/deriving
import ./speed/examples
import ./speed/things
import ./speed/tightening
import ./speed/weighing

fn main() {
  floor_plans = things.room_scheme()
  deriving.time_all()
  tightening.time_all(floor_plans)
  weighing.time_all()
  examples.time_all(floor_plans)
}
