import ../model { Edit, Sketch }
import ../parser

// Files each formula under its position.
fn packed_tree(formulas: [Text], key_length: Size, edit encoder: codes.Encoder) -> List<u8> {
  var builder = Builder.new(key_length), stored = terms.Builder.new()
  for at, formula in formulas {
    serials = stored.add(parser.parse_formula(formula).map(symbol => encoder.encode(symbol)))
    var item = List<u8>()
    packed.put_size(edit item, at)
    builder.add(stored.store, stored.term(serials[0]), item)
  }

  builder.pack()
}

fn items_found(tree: [u8], steps: [Step]) -> List<Size> {
  var found = List<Size>()
  search(tree, steps, items => {
    var reader = Reader { rest: items }
    while not reader.is_done() { found.push(reader.size()) }
  })

  found.sorted()
}

// Returns the positions of the formulas that the tree offers for a query.
fn offered(formulas: [Text], query: Str, key_length: Size = usual_key_length) -> List<Size> {
  var encoder = codes.Encoder.new()
  tree = packed_tree(formulas, key_length, edit encoder)
  symbols = parser.parse_query(query)
  compiled = pattern.compile(symbols, encoder.names()) else return []
  items_found(tree, compiled.steps)
}

test "the format, worked by hand" {
  var encoder = codes.Encoder.new()
  tree = packed_tree(["a + b", "c + c", "b + c"], usual_key_length, edit encoder)

  // One node has "+" and variable 0. Its leaves have variable 0 and variable 1.
  expect tree == [12, 4, 32, 2, 3, 3, 2, 1, 4, 3, 6, 0, 2]
  expect packed_tree([], usual_key_length, edit encoder).is_empty()
}

test "a search never looks inside a subtree that doesn't fit" {
  // The first node is for "+", and has nonsense where its children should be.
  tree: List<u8> = [4, 2, 32, 0xff, 0xff, 3, 3, 2, 7]
  expect items_found(tree, [:variable(0)]) == [7]
  expect items_found(tree, [:blank(0)]) fails Damaged {}
}

test "the tree itself tells blanks and variables apart" {
  formulas: List<Text> = ["x + x", "x + y", "f(x) + f(x)", "f(x) + f(y)", "x*y + x", "x*y + y"]
  expect offered(formulas, "?a + ?a") == [0, 2]
  expect offered(formulas, "a + b") == [1]
  expect offered(formulas, "?a + b") == [0, 1, 4, 5]
  expect offered(formulas, "?a*b + b") == [5]
}

test "codes that share their first byte get different nodes" {
  formulas = List.filled_by(300, n => "x + {n}")
  expect offered(formulas, "a + ?n").size == 300
  for n in [0, 31, 32, 64, 299] { expect offered(formulas, "a + {n}") == [n] }
}

type ShortKey = Int where 1 <= it <= 6

test "whole keys give exactly the matches, and cut keys lose none" (
  first: Sketch,
  others: List<Sketch>,
  edits: List<Edit>,
  short: ShortKey,
) {
  var trees = first.tree().parts()
  for other in others { trees.push(other.tree()) }
  formulas = trees.map(tree => tree.text())
  query = first.tree().edited(edits)

  var matches = List<Size>()
  for at, tree in trees {
    if model.bindings(query, tree) is not none { matches.push(at) }
  }

  expect offered(formulas, query.text(), 1_000_000) == matches
  candidates = offered(formulas, query.text(), short)
  expect matches.all(at => candidates.has(at))
}
