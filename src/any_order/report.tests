import sim
import ../parser
import ../pattern
import ./fixtures { spelled_out }
import ./model

// Returns what's written below each formula's heading, in both scopes.
fn written(query: Str, formulas: [Text]) -> Text {
  (asked, spelled) = (parser.parse_query(query), spelled_out(formulas))
  compiled = pattern.compile(asked, spelled.names.constants) else return ""
  steps = Plan.new(compiled)
  alphabet = flat.Alphabet.new(spelled.names)
  context = Context { plan: steps, font: alphabet.font(4) }
  var text = ""
  for scope in Scope.all {
    batch = scan(
      context,
      scope,
      Cursor { formula: 0 },
      formulas.size,
      1 << 40,
      1 << 40,
      number => spelled.formulas[number][0],
      (number, edit out) => { out = spelled.formulas[number] },
      number => Article { formula: number, number: number + 1, title: "Title" },
    )

    text.add(batch.text_of_first(batch.count).utf8_lossy())
  }

  text
}

// Returns the lines that aren't headings, with a bar between each two.
fn shown(query: Str, formula: Str) -> Text {
  text = written(query, [copy formula])
  text.lines().filter(line => line.starts_with(" ")).map(line => line.trim()).join(" | ")
}

test "gathered terms and factors keep the author's order and their signs" {
  expect shown("?a + 1", "1 - y + x - z") == "whole formula | ?a := -y + x - z"
  expect shown("?a + 1", "1 + x + (y + (-z))") == "whole formula | ?a := x + y - z"
  expect shown("?a + 1", "1 - (x + y) - -z") == "whole formula | ?a := -(x + y) - (-z)"
  expect shown("?a*2", "2*(-x)*(y/z)") == "whole formula | ?a := (-x)*(y/z)"
  expect shown("a - b", "1 - y + x") == "part: 1 - y + x | using: -y + x"
}

test "a subtracted term is a part, and the start of a sum isn't" {
  expect shown("-?a", "x - y z") == "part: -y*z | ?a := y*z"
  expect shown("?a + ?b", "x + y + z") == "whole formula | ?a := x + y | ?b := z"
}

test "of the parts that are the same, just the first is listed" {
  expect shown("a b", "y x > x y") == "part: y*x"
  expect shown("-a", "(1 - x)/-x") == "part: -x"
}

test "a part that fits as written shows the same values as without the option" {
  expect shown("?a + ?b", "x + (y + (-z))") == "whole formula | ?a := x | ?b := y + (-z)"
  expect shown("-(?a*?b)", "1 - x y z") == "part: -x*y*z | ?a := x*y | ?b := z"
  expect shown("?a > ?b", "x > y") == "whole formula | ?a := x | ?b := y"
  expect shown("?a > ?b", "x < y") == "whole formula | ?a := y | ?b := x"
}

test "a repeated blank shows what lies under its first use" {
  expect shown("(?a + 1)/?a", "(y + 1 + x)/(x + y)") == "whole formula | ?a := y + x"
  expect shown("?a/(?a + 1)", "(x + y)/(y + 1 + x)") == "whole formula | ?a := x + y"
  expect shown("?a > sin(?a)", "sin(x y) < y x") == "whole formula | ?a := y*x"
}

test "what's written is one of the model's choices" (_seed: u64) {
  set_time_limit(120s)
  query = model.any_tree(1 + Sim.below(6), model.query_leaves)
  formulas = List.filled_by(3, _ => model.any_instance(query))
  text = written(query.text(), formulas.map(formula => formula.text()))
  expect (query.text(), text) == (query.text(), model.nearest_output(formulas, query, text))
}
