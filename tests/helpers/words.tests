// What some everyday words mean for spans.

import relations/spans { Basic }

pub const apart: List<Basic> = [:before, :meets, :met_by, :after]
pub const together: List<Basic> = Basic.all.filter(basic => not apart.has(basic))
pub const within: List<Basic> = [:starts, :during, :finishes, :equal]
