fn written(formulas: [Int], total: FormulaCount) -> List<u8> {
  var out = List<u8>()
  put(edit out, formulas.size, total, add => for formula in formulas { add(formula) })
  out
}

fn read(bytes: [u8], count: Size, total: FormulaCount) -> List<Int> {
  var reader = Reader.new(bytes, count, total), found = List<Int>()
  while reader.next() is some(formula) { found.push(formula) }
  found
}

test "the format, worked by hand" {
  // These skip 1, 0 and 9 formulas, and two bits of each are low.
  expect written([1, 2, 12], 13) == [0b00_001_011, 0b011]
}

test "a list reads back, whether it's dense, sparse or both" (steps: List<u8>) {
  (scale, run) = each((1, 0), (1, 300), (1000, 0), (1000, 300), (1 << 16, 1))
  var formulas = List.filled_by(run, at => at)
  for step in [u8(0)] + steps.first_items(40) {
    formulas.push((formulas.last() else -1) + 1 + Int(step) * scale)
  }

  total = formulas[formulas.size - 1] + each(1, 1 << 28)
  expect read(written(formulas, total), formulas.size, total) == formulas
}

test "a list that ends too soon, or goes past the last formula, is damaged" {
  (count, total) = each((4, 17), (3, 12), (0, 13), (14, 13))
  expect read(written([1, 2, 12], 13), count, total) fails Damaged {}
}
