// Counts from 0, as the numbers of things, relations, accounts and facts all do.

// Returns 0, 1 and so on, which are all the positions in a list of this size.
pub fn numbers_below(count: Size) -> List<Size> { List.filled_by(count, number => Size(number)) }
