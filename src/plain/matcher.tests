import ../model { Sketch }
import ../parser
import ./printer

// Returns what the blanks stand for, as in "a=x b=2", if the whole formula matches.
fn bound(query: Str, formula: Str) -> Text? {
  var builder = terms.Builder.new(), encoder = codes.Encoder.new(), checker = Matcher.new()
  serials = builder.add(parser.parse_formula(formula).map(symbol => encoder.encode(symbol)))
  names = encoder.names()
  symbols = parser.parse_query(query)
  compiled = try pattern.compile(symbols, names)
  bindings = try checker.bindings(compiled, builder.store, builder.term(serials[0]))
  bindings
    .map(binding => {
      var text = "{binding.blank}="
      expression = terms.expand(builder.store, binding.term)
      printer.write(edit text, expression.map(code => codes.decode(code, names)))
      text
    })
    .join(" ")
}

test "a blank stands for a whole subexpression" {
  expect bound("?b^2 + ?a", "(x + 1)^2 + sin(y)") == "b=x + 1 a=sin(y)"
  expect bound("?f(?x)", "sin(2t)") == "f=%sin x=2*t"
  expect bound("f(?x)", "f(a, b)") is none
  expect bound("?a + ?b", "x + x") == "a=x b=x"
  expect bound("x + ?x", "y + y") == "x=y"
}

test "a blank that's used twice stands for the same expression" {
  expect bound("?a/?a", "(x + 1)/(x + 1)") == "a=x + 1"
  expect bound("?a/?a", "(x + 1)/(x + 2)") is none
  expect bound("?a/?a", "(x + 1)/(y + 1)") is none
}

test "variables pair off one to one" {
  expect bound("x*y + x", "y*x + y") == ""
  expect bound("x + y", "a + a") is none
  expect bound("x + x", "a + b") is none
  expect bound("x*y + x", "a*b + b") is none
}

test "a variable stands only for a variable, and a constant only for itself" {
  expect bound("f(x)", "g(t)") == ""
  expect bound("f(x)", "sin(t)") is none
  expect bound("x", "2") is none
  expect bound("x", "a + b") is none
  expect bound("%e", "e") is none
  expect bound("2", "2.0") is none
}

test "matching agrees with the model" (formula: Sketch, edits: List<model.Edit>) {
  tree = formula.tree()
  query = tree.edited(edits)
  expected = model.bindings(query, tree).map(pairs => {
    pairs
      .map(((blank, part)) => {
        var text = "{blank[1..]}="
        written = part.text()
        printer.write(edit text, parser.parse_formula(written))
        text
      })
      .join(" ")
  })

  expect bound(query.text(), tree.text()) == expected
}
