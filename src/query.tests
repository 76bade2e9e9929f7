import ./filing
import ./fixtures
import ./model { Edit, Sketch }
import ./parser

data Verdict { matches: Bool, passes_filter: Bool, is_settled_by_key: Bool, parts: Size }

// Tries a query on one formula. Returns none if that lacks one of the query's constants.
fn verdict(text: Str, written: Str) -> Verdict? {
  stored = fixtures.stored(written)
  symbols = parser.parse_query(text)
  compiled = try pattern.compile(symbols, stored.dictionary.constants)
  query = Query.new(compiled)
  terms = stored.terms()
  count = min(Int(first_term) + each(0, 2, 1000), stored.dictionary.small_end)
  guide = query.guide(terms, count)
  var current = Formula.new(terms)
  var checker = Matcher.new(query), parts = List<Term>(), passes_filter = false
  current.load(stored.bytes, guide, _ => {})
  whole = current.term_at(0)
  checker.find_parts(query, guide, edit current, edit parts)

  (_, chunks) = fixtures.built([copy written])
  page =
    tree.pack(filing.file(filing.Start.new(stored.dictionary), chunks[0].tokens, 0), 1).flatten()
  var walk = tree.Walk.new(page, query.filter())
  while walk.next() is some(leaf) { passes_filter = passes_filter or leaf.is_whole }
  Verdict {
    matches: checker.matches(query, edit current, whole),
    passes_filter,
    is_settled_by_key: query.is_settled_by_key(),
    parts: parts.size,
  }
}

test "the matcher agrees with the model, and the filter loses nothing" (
  sketch: Sketch,
  edits: List<Edit>,
) {
  whole = sketch.tree()
  query = whole.edited(edits)
  found = verdict(query.text(), whole.text()) else panic("its constants are the formula's")
  expect found.matches == (model.bindings(query, whole) is not none)
  expect found.parts + Int(found.matches) == model.search([whole], query).size
  if found.matches or found.is_settled_by_key { expect found.passes_filter == found.matches }
}

test "the key settles a query of three levels" {
  (query, written, matches) = each(
    ("(?a + 1)/(?a - 1)", "(x^2 + 1)/(x^2 - 1)", true),
    ("(?a + 1)/(?a - 1)", "(x^2 + 1)/(y^2 - 1)", false),
    ("a^2 + b^2", "x^2 + x^2", false),
    ("?a*(1 + ?a)", "sin(x)*(1 + sin(x))", true),
    ("f(?a)", "g(x, y)", false),
    ("f(?a, ?b)", "g(x, y, z)", false),
    ("f(?a, ?a)", "g(x, x)", true),
  )

  expect verdict(query, written)
    == Verdict { matches, passes_filter: matches, is_settled_by_key: true, parts: 0 }
}

test "a deep query is also looked up by its parts" {
  stored = fixtures.stored("1 + 2")
  counts = ["(?a + 1)/(?a - 1)", "-(-(-?a))", "?a = ?b*(?c + 1)^2"].map(text => {
    symbols = parser.parse_query(text)
    compiled = pattern.compile(symbols, stored.dictionary.constants) else panic("it has 1 and 2")
    Query.new(compiled).part_filters().size
  })

  expect counts == [0, 0, 2]
}

test "a rare constant shares its head, so the matcher has to tell it from the others" {
  written = List.filled_by(44, n => "{n}").join(" + ")
  expect verdict("?a + 32", written)
    == Verdict { matches: false, passes_filter: true, is_settled_by_key: false, parts: 1 }
}

test "a part that appears twice is listed once, however many there are" {
  count = each(2, 100)
  written = List.filled_by(2 * count, n => "x{n % count}").join(" + ")
  expect verdict("x", written)?.parts == count
}
