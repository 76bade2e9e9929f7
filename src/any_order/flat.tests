import ../fixtures
import ../model { Sketch }
import ../parser
import ../plain/printer as plain_printer
import ../printer { Output, Printer }

fn printed(expression: [u32], names: Names) -> Text {
  alphabet = Alphabet.new(names)
  var out = Output.new(), writer = Printer.new()
  writer.write(edit out, alphabet.font(each(0, 1000)), expression)
  out.bytes[..out.size].utf8_lossy()
}

fn expect_spelled_out(text: Str) {
  symbols = parser.parse_formula(text)
  var expected = "", out = List<u32>(), waiting = List<Term>(), encoder = codes.Encoder.new()
  plain_printer.write(edit expected, symbols)

  stored = fixtures.stored(text)
  terms = Terms { pages: stored.pages, bits: store.bits_for(stored.terms.nodes) }
  from_page(edit out, stored.bytes, terms, edit waiting)
  expect top_in_page(stored.bytes, terms) == out[0]
  names = Names { variables: stored.terms.variables, constants: stored.terms.constants }
  expect printed(out, names) == expected and end_of(out, 0) == out.size

  from_codes(edit out, symbols.map(symbol => encoder.encode(symbol)))
  expect printed(out, Names { variables: encoder.names(), constants: encoder.names() }) == expected
  expect end_of(out, 0) == out.size
}

test "a formula from either kind of index prints as it was written" (sketch: Sketch) {
  expect_spelled_out("({sketch.tree().text()})/({sketch.tree().text()})")
}

test "a call's commas follow its function, even one that has calls in it" {
  expect_spelled_out("f_(g(1, h(x, y, z), 2))'(sum(k, 1, n, k), x, %x) + f(x)")
}

test "a query's names are numbered by their first symbols" {
  symbols = parser.parse_query("?f(x, ?f, 2, x)")
  compiled = pattern.compile(symbols, ["1", "2"]) else panic("it has 2")
  (call, comma) = (u32(node.call), u32(node.comma))
  (f, x) = (of_blank(1), of_variable(2))
  expect of_query(compiled) == [call, f, comma, comma, comma, x, f, of_constant(1), x]
}
