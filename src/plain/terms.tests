import ../model { Sketch, Tree }
import ../parser

fn add_text(edit builder: Builder, edit encoder: codes.Encoder, text: Str) -> List<Serial> {
  builder.add(parser.parse_formula(text).map(symbol => encoder.encode(symbol)))
}

test "the format, worked by hand" {
  var builder = Builder.new(), encoder = codes.Encoder.new()
  expect add_text(edit builder, edit encoder, "x^2 + x^2") == [3, 2, 1, 0, 2, 1, 0]

  // The records are 2, x, x^2 and the sum.
  expect builder.store == [7, 2, 48, 0, 1, 32, 2, 2]
}

test "subexpressions share a record exactly when they're the same" (sketches: List<Sketch>) {
  var builder = Builder.new(), encoder = codes.Encoder.new(), seen = Map<Text, Serial>()
  for sketch in sketches {
    tree = sketch.tree()
    serials = add_text(edit builder, edit encoder, tree.text())
    for at, part in tree.parts() {
      expect seen.get_or_insert(part.text(), serials[at]) == serials[at]
    }
  }

  expect builder.count() == seen.size
  names = encoder.names()
  for text, serial in seen {
    expression = expand(builder.store, builder.term(serial))
    expect expression.map(code => codes.decode(code, names)) == parser.parse_formula(text)
  }
}

test "terms are still found after the table has grown many times" {
  var builder = Builder.new(), encoder = codes.Encoder.new()
  for _ in 0..2 {
    for n in 0..5000 { _ = add_text(edit builder, edit encoder, "x + {n}") }
    expect builder.count() == 10_001
  }
}

test "a term that contains itself, or lies outside the store, is damaged" {
  negate = u8(codes.of_operator(:negate))
  expect expand([negate, 0], 0) fails Damaged {}
  expect expand([2], 1) fails Damaged {}
  expect expand([2], 2) fails Damaged {}
}
