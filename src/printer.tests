import ./fixtures
import ./formula
import ./model { Sketch }
import ./parser

fn reprinted(text: Str) -> Text {
  stored = fixtures.stored(text)
  (names, terms) = (stored.names(), stored.terms())
  count = min(Int(first_term) + each(0, 2, 1000), stored.dictionary.small_end)
  font = Font.new(names, terms, count)
  var current = formula.Formula.new(terms), out = Output.new(), writer = Printer.new()
  current.load(stored.bytes, formula.Guide { marks: [0] }, _ => {})
  writer.write(edit out, font, current.token_list())
  out.bytes[..out.size].utf8_lossy()
}

fn plainly_reprinted(text: Str) -> Text {
  var out = ""
  plain.write(edit out, parser.parse_formula(text))
  out
}

test "it writes what the plain printer does" (sketch: Sketch) {
  text = sketch.tree().text()
  expect reprinted(text) == plainly_reprinted(text)
}

test "text that's already tidy is printed as it was" {
  text = each(
    "x = (-b +/- sqrt(b^2 - 4*a*c))/(2*a)",
    "a < b <= c > d >= %e^(%i*pi) != 0.5 -> (a = b)",
    "sum(k, 1, n, k = 2)'(%sin, %zeta(%x(λ)))",
    "%log_2(epsilon1 + epsilon2)*(epsilon1 + epsilon2)!",
    "f(f(f(f(f(f(f(f(f(f(x)))))))))) + 1234567890123456789",
  )

  expect reprinted(text) == text
}

test "nesting has no limit" {
  text = "f(".repeat(50_000) + "x" + ")".repeat(50_000)
  expect reprinted(text) == text
}
