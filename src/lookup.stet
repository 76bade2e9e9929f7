// Makes the constant tables that hot loops look things up in. They're arrays and not lists, so that
// the compiler knows their sizes.

pub fn table_of<T: Plain, n>(row: fn(Int) -> T) -> [T; n] {
  require n > 0

  var rows = [row(0); n]
  for at in 1..n { rows[at] = row(at) }
  rows
}

test "each row is made from its position" {
  squares: [Int; 4] = table_of(at => at * at)
  expect squares == [0, 1, 4, 9]
}
