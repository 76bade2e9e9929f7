import ../parser
import ./printer

fn sample() -> List<u8> {
  var builder = Builder.new()
  builder.begin_article("Squares")
  builder.add_formula(parser.parse_formula("x^2 + x^2"))
  builder.begin_article("Nothing")
  builder.begin_article("Roots")
  builder.add_formula(parser.parse_formula("y"))
  builder.add_formula(parser.parse_formula("x^2"))
  expect builder.totals() == Totals { articles: 3, formulas: 3, terms: 5 }
  builder.finish()
}

test "each distinct part of each formula is filed once" {
  file = sample()
  index = open(file)
  var found = List<Use>()
  tree.search(index.tree, [:blank(0)], items => read_uses(items, edit found, _ => true))
  found.sort_by(use => (use.formula, use.rank))
  lines = found.map(use => {
    formula = index.formula(use.formula)
    var line = "{formula.title} {formula.number}, rank {use.rank}: "
    printer.write(edit line, index.symbols(use.term))
    expect (use.term == formula.term) == (use.rank == 0)
    line
  })

  expect lines == [
    "Squares 1, rank 0: x^2 + x^2",
    "Squares 1, rank 1: x^2",
    "Squares 1, rank 2: x",
    "Squares 1, rank 3: 2",
    "Roots 1, rank 0: y",
    "Roots 2, rank 0: x^2",
    "Roots 2, rank 1: x",
    "Roots 2, rank 2: 2",
  ]
}

fn is_refused(file: [u8]) -> Bool {
  _ = open(file) catch _ { return true }
  false
}

test "an index that's cut short, extended or has any bit flipped is refused" {
  var file = sample()
  expect not is_refused(file)
  expect is_refused(file + [0])
  for at in 0..file.size {
    expect is_refused(file[..at])
    for bit in 0..8 {
      file[at] ^= u8(1) << bit
      expect is_refused(file)
      file[at] ^= u8(1) << bit
    }
  }
}

test "another kind of file is told from a damaged index" {
  expect open("[Squares]\nx^2\n") fails NotAnIndex {}
  expect open(magic) fails Damaged {}
}

test "a title can't send commands to the terminal" {
  var builder = Builder.new()
  builder.begin_article("\u{1b}[2J")
  expect is_refused(builder.finish())
}
