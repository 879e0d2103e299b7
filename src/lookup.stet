// Builds the lookup tables that the scanners and the writer hold as constants.

pub fn table_of<T: Plain, n>(item_at: fn(Size) -> T) -> [T; n] {
  require n > 0

  var items = [item_at(0); n]
  for index in 1..n { items[index] = item_at(index) }
  items
}
