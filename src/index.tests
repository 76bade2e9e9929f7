import ./fixtures
import ./journal
import ./model { Sketch }
import ./plain/index as plain

const sample = "[Squares]\nx^2 + x^2\n[Nothing]\n[Roots]\nf(x, y, 2)\n# Again\nx^2"

test "each formula is stored with its article, wherever chunks and pages are cut" {
  built = fixtures.indexed(sample, each(1, 2, 3, 100), Sizes { page_formulas: each(1, 100) })
  expect built.totals == Totals { articles: 3, formulas: 3, terms: 7 }
  file = built.pieces.flatten()
  var places = List<Text>()
  for page in fixtures.contents_of(file).formulas {
    bytes = file[page.at..][..page.size]
    page.check(bytes)
    var formulas = store.Formulas.new(bytes)
    for formula in page.first_formula..page.end_formula {
      article = formulas.article(formula - page.first_formula)
      places.push("{formula}: {article.title} {article.number}")
    }
  }

  expect places == ["0: Squares 1", "1: Roots 1", "2: Roots 2"]
}

test "it counts the distinct subexpressions that a plain index has" (sketches: List<Sketch>) {
  formulas = sketches.first_items(6).repeat(each(1, 2)).map(sketch => sketch.tree().text())
  text = "[Title]\n{formulas.join("\n")}"
  var builder = plain.Builder.new()
  expect journal.add_to(edit builder, text).is_empty()
  expect fixtures.indexed(text, 3).totals == builder.totals()
}

test "a formula that's in no article is refused" {
  expect fixtures.indexed("# Comment\nx\n[Title]\ny", each(1, 100)) fails Refused {}
}

test "the pages that are listed have to fill the file" {
  file = fixtures.indexed(sample).pieces.flatten()
  expect fixtures.contents_of(file + [0]) fails Damaged {}
  expect fixtures.contents_of(file[..file.size - 1]) fails Damaged {}
}
