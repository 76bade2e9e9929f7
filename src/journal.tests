import ./formats { Totals }

fn mistakes_in(file: [u8]) -> List<Text> {
  var builder = index.Builder.new()
  add_to(edit builder, file).map(mistake => "{mistake.line}:{mistake.column}: {mistake.message}")
}

test "headings, formulas, comments and blank lines" {
  var builder = index.Builder.new()
  file = "\u{feff}# Volume 1\r\n[ On [0, 1] ]\r\n\r\n  x + 1\r\n  # y\n[Empty]\n[Last]\nx"
  expect add_to(edit builder, file).is_empty()
  expect builder.totals() == Totals { articles: 3, formulas: 2, terms: 3 }
  saved = builder.finish()
  expect index.open(saved).formula(0).title == "On [0, 1]"
}

test "every wrong line is reported" {
  expect mistakes_in("x\n[Open\n  x +\nx\n[ ]\n[a\tb]\n?a") == [
    "1:1: expected an article's [title] before this formula",
    "2:1: expected \"]\" at the end of the title",
    "3:6: expected an expression",
    "5:1: the title is empty",
    "6:1: the title has a control character",
    "7:1: only a query can have blanks",
  ]

  expect mistakes_in([0xff]) == ["1:1: this line isn't UTF-8"]
}

test "a title may have brackets of its own" {
  title = each("On L^2[0,1] and Z[x]", "On (0,1]", "On [0,1)", "x,y")
  var builder = index.Builder.new()
  expect add_to(edit builder, "[{title}]\nx").is_empty()
  saved = builder.finish()
  expect index.open(saved).formula(0).title == title
}

test "an article doesn't run on into the next file" {
  var builder = index.Builder.new()
  expect add_to(edit builder, "[First]\nx").is_empty()
  expect add_to(edit builder, "y").size == 1
}
