import ./fixtures
import ./formula { Formula, Guide }
import ./model { Sketch }

fn runs_of(text: Str, common_terms: Size = most_common_terms) -> List<Run> {
  (terms, chunks) = fixtures.built([copy text])
  file(Start.new(terms, common_terms), chunks[0].tokens, 0)
}

fn heads_of(entry: Entry) -> List<u8> {
  List.filled_by(key.head_count, place => key.symbol(entry.key, place))
}

test "the keys of a formula's parts, worked by hand" {
  run = runs_of("x^2 + y^2\ny")[0]
  expect run.entries.map(entry => (heads_of(entry), entry.key & key.whole_formula, entry.parts))
    == [
      ([9, 13, 20, 21, 13, 20, 21], 1, 1),  // the sum
      ([13, 20, 0, 0, 21, 0, 0], 0, 2),     // x^2 and y^2
      ([20, 0, 0, 0, 0, 0, 0], 0, 2),       // x and y
      ([20, 0, 0, 0, 0, 0, 0], 1, 1),       // y as a whole formula
      ([21, 0, 0, 0, 0, 0, 0], 0, 1),       // 2
    ]

  expect run.formulas == [0, 0, 0, 1, 0]
}

test "a key tells which operands are the same, but not which letters they have" {
  keys = ["x + y", "a + b", "x + x", "f(x)*f(x)", "g(y)*g(y)", "f(x)*f(y)"].map(text => {
    runs_of(text)[0].entries[0].key
  })

  expect keys.map(one => keys.find(one) else -1) == [0, 0, 2, 3, 3, 5]
}

test "each distinct part of each formula is filed once" (sketches: List<Sketch>) {
  trees = sketches.first_items(4).repeat(2).map(sketch => sketch.tree())
  if trees.is_empty() { return }
  text = trees.map(tree => tree.text()).join("\n")
  run = runs_of(text)[0]
  expect run.entries.sum(entry => Int(entry.parts))
    == trees.sum(tree => Set.of(tree.parts().map(part => part.text())).size)
  expect runs_of(text, first_term + each(0, 2)) == [run]
}

fn outline_of(edit within: Formula, term: Term, levels: Int = 2) -> Outline {
  if term == 0 or levels == 0 { return Outline {} }
  stored = within.node(term).without_name()
  first = outline_of(edit within, stored.left, levels - 1)
  key.outline(term, stored.head, first, outline_of(edit within, stored.right, levels - 1))
}

// The proofs in filters.stet take this for granted, and shape.keys_are_right covers the rest.
test "each part is filed under the key of the term that a search reads" (sketch: Sketch) {
  constants = List.filled_by(each(1, 50), n => "{n}").join(" + ")
  text =
    each(sketch.tree().text(), "f({sketch.tree().text()}, {constants}, {sketch.tree().text()})")
  saved = fixtures.stored(text)
  var within = Formula.new(saved.terms())
  within.load(saved.bytes, Guide { marks: [0] }, _ => {})

  var keys = Map<Term, Key>(), stack: List<Term> = [within.term_at(0)]
  while stack.pop() is some(term) {
    stored = within.node(term)
    if stored.head >= node.first_constant {
      expect stored.head == node.head_of_constant(stored.left)
    }

    first = outline_of(edit within, stored.without_name().left)
    second = outline_of(edit within, stored.right)
    stack.extend([first.term, second.term].filter(operand => operand != 0))
    if stored.head == node.comma { continue }  // It isn't a subexpression.
    keys[term] = key.of(stored.head, first, second) | u64(Int(term == within.term_at(0)))
  }

  run = runs_of(text, each(Int(first_term), most_common_terms))[0]
  expect run.entries.flat_map(entry => List.filled(entry.parts, entry.key))
    == keys.values().sorted()
}

test "a name's missing operands aren't filed, even if it was first met inside a term" {
  expect runs_of("x*y + x")[0].entries.map(entry => entry.parts) == [1, 1, 2]
}

test "a formula may have many rare terms, each twice" {
  sum = List.filled_by(50, n => "x{n}").join(" + ")
  run = runs_of("({sum})/({sum})\n-({sum})", Int(first_term))[0]
  expect run.entries.sum(entry => Int(entry.parts)) == 200
}

test "a rare term is filed once, even if it's met again in another part" {
  names = List.filled_by(50, n => "x{n}")
  run = runs_of("{names.join(" + ")} = {names.join("*")}", Int(first_term))[0]
  expect run.entries.sum(entry => Int(entry.parts)) == 50 + 49 + 49 + 1
}

test "a later chunk's runs are all counted from its first formula" {
  set_time_limit(120s)
  (terms, chunks) = fixtures.built(["x\n".repeat(run_size + 1)])
  expect file(Start.new(terms), chunks[0].tokens, 7).map(run => run.first_formula)
    == [7, 7 + run_size]
}

test "a chunk with many formulas has several runs" {
  set_time_limit(120s)
  runs = runs_of("x\n".repeat(run_size + 1) + "y")
  expect runs.map(run => (run.first_formula, run.formulas.size)) == [(0, run_size), (run_size, 2)]
}
