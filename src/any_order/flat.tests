import ../fixtures
import ../model { Sketch }
import ../parser
import ../plain/printer as plain_printer
import ../printer { Output, Printer }
import ./fixtures as flat_fixtures { query_tokens, spelled_out }

fn printed(expression: [u32], names: Names) -> Text {
  alphabet = Alphabet.new(names)
  var out = Output.new(), writer = Printer.new()
  writer.write(edit out, alphabet.font(each(0, 1000)), expression)
  out.bytes[..out.size].utf8_lossy()
}

fn expect_spelled_out(text: Str) {
  var expected = "", out = List<u32>(), waiting = List<Term>()
  plain_printer.write(edit expected, parser.parse_formula(text))

  stored = fixtures.stored(text)
  from_page(edit out, stored.bytes, stored.terms(), edit waiting)
  expect top_in_page(stored.bytes, stored.terms()) == out[0]
  expect printed(out, stored.names()) == expected and end_of(out, 0) == out.size

  spelled = spelled_out([copy text])
  coded = spelled.formulas[0]
  expect printed(coded, spelled.names) == expected and end_of(coded, 0) == coded.size
}

test "a formula from either kind of index prints as it was written" (sketch: Sketch) {
  expect_spelled_out("({sketch.tree().text()})/({sketch.tree().text()})")
}

test "a call's commas follow its function, even one that has calls in it" {
  expect_spelled_out("f_(g(1, h(x, y, z), 2))'(sum(k, 1, n, k), x, %x) + f(x)")
}

test "a query's names are numbered by their first symbols" {
  (call, comma) = (u32(node.call), u32(node.comma))
  (f, x) = (of_blank(1), of_variable(2))
  expect query_tokens("?f(x, ?f, 2, x)") == [call, f, comma, comma, comma, x, f, of_constant(1), x]
}
