// Generic code is only proved for the types that something calls it with. So this calls the generic
// laws with each type that names relations, which proves them and the claims of all that they call.
// The answers don't matter here, since each law has its own claim.

part of proved

pub fn try_each_type(
  texts: Question<Text>,
  numbers: Question<Int>,
  moments: Question<points.Basic>,
  times: Question<spans.Basic>,
  places: Question<compass.Basic>,
  zones: Question<regions.Basic>,
  text_table: TableQuestion<Text>,
  number_table: TableQuestion<Int>,
) {
  texts.try_each_law()
  numbers.try_each_law()
  moments.try_each_law()
  times.try_each_law()
  places.try_each_law()
  zones.try_each_law()

  // The built-in types come with their tables, so this law is only for the other two.
  _ = text_table.chains_as_written()
  _ = number_table.chains_as_written()
}

fn Question.try_each_law(self) {
  _ = is_reversed_back(@scheme, @relation)
  _ = @is_fully_tightened()
  _ = @is_answered_rightly()
  _ = @is_weighed_rightly()
  _ = @is_exemplified_rightly()
  _ = @is_way_out_exemplified_rightly()
}
