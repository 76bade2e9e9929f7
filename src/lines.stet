// The lines that show a match, in either order. They look like this:
//
//   Circles, formula 1: r = sqrt(1 + x^2 + y^2)
//     part: 1 + x^2 + y^2
//       using: x^2 + y^2
//       ?a := x
//
// The caller writes the expression after each `begin_` call, and the next call ends that line.
// plain/report.stet has its own copy, which the tests compare with this.
import ./batches { Counts }
import ./printer { Font, Output, Printer }
import ./store { Article }

// The parts of one formula share a heading.
pub inline fn put_heading(
  edit out: Output,
  edit writer: Printer,
  font: Font,
  article: Article,
  whole: [u32],
) {
  out.add(article.title)
  out.add(", formula ")
  out.add_number(article.number)
  out.add(": ")
  writer.write(edit out, font, whole)
  out.add("\n")
}

pub inline fn put_whole(edit out: Output) { out.add("  whole formula") }

pub inline fn begin_part(edit out: Output) { out.add("  part: ") }

pub inline fn begin_using(edit out: Output) { out.add("\n    using: ") }

pub inline fn begin_blank(edit out: Output, name: Str) {
  out.add("\n    ?")
  out.add(name)
  out.add(" := ")
}

pub inline fn end_match(edit out: Output) { out.add("\n") }

// The line that follows all the matches.
pub fn summary(counts: Counts, limit: Size) -> Text {
  total = counts.wholes + counts.parts
  if total == 0 { return "no matches" }
  line = "{total.with_noun("match", "matches")}: {counts.wholes.with_commas()} whole, "
    + "{counts.parts.with_commas()} inside larger formulas"
  if limit < total { "{line} ({limit.with_commas()} shown)" } else { line }
}
