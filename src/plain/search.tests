import ../model { Case, Tree, sums_of }
import ../notation { Symbol }
import ../parser
import ./printer

type KeyLength = Int where 1 <= it <= tree.usual_key_length

fn index_of(formulas: [Tree], key_length: KeyLength) -> List<u8> {
  var builder = index.Builder.new()
  builder.begin_article("Title")
  for formula in formulas { builder.add_formula(parser.parse_formula(formula.text())) }
  builder.finish(key_length)
}

fn printed(symbols: [Symbol]) -> Text {
  var text = ""
  printer.write(edit text, symbols)
  text
}

// Returns the number of each formula that matches, and the part of it that does.
fn found(file: [u8], query: Str) -> List<(Int, Text)> {
  source = index.open(file)
  symbols = parser.parse_query(query)
  compiled = pattern.compile(symbols, source.names) else return []
  find(source, compiled).map(use => {
    (Int(source.formula(use.formula).number), printed(source.symbols(use.term)))
  })
}

fn tidy(part: Tree) -> Text { printed(parser.parse_formula(part.text())) }

test "a search agrees with the model, wherever keys are cut" (case: Case, key_length: KeyLength) {
  expected = model.search(case.formulas(), case.query()).map(((n, part)) => (n, tidy(part)))
  expect found(index_of(case.formulas(), key_length), case.query().text()) == expected
}

test "renaming the query's variables changes nothing" (case: Case, way: u8, key_length: KeyLength) {
  file = index_of(case.formulas(), key_length)
  expect found(file, case.query().renamed(way).text()) == found(file, case.query().text())
}

// Each formula is renamed in a different way.
test "renaming a formula's variables only renames what's found in it" (case: Case, way: u8) {
  formulas = case.formulas()
  renamed = List.filled_by(formulas.size, at => formulas[at].renamed(way +% u8.wrap(at)))
  expected = found(index_of(formulas, tree.usual_key_length), case.query().text())
    .map(((n, text)) => {
      part =
        formulas[n - 1].parts().first_where(part => tidy(part) == text) else panic("not a part")
      (n, tidy(part.renamed(way +% u8.wrap(n - 1))))
    })

  expect found(index_of(renamed, tree.usual_key_length), case.query().text()) == expected
}

test "every small query, on every small formula" {
  set_time_limit(120s)
  formulas = sums_of(["x", "y", "2"], 2)
  file = index_of(formulas, each(2, tree.usual_key_length))
  for query in sums_of(["x", "y", "?a", "?b"], 2) {
    expected = model.search(formulas, query).map(((n, part)) => (n, tidy(part)))
    expect found(file, query.text()) == expected
  }
}
