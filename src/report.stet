// Finds the matches among one page's formulas, and writes them for a person to read.
import ./candidates { Candidates, Scope }
import ./index { Contents, Page }
import ./node { Term }
import ./printer { Printer }
import ./query { Matcher, Query }
import ./store { Article, Formulas, Terms }

// What all of a search's pages share.
pub data Context { contents: read Contents, term_pages: [List<u8>], query: read Query, limit: Size }

// A formula, and how many of its matches have been dealt with.
pub data Cursor { formula: Size, matches: Size = 0 }

// Some matches that follow each other. Those past the limit are only counted.
pub data Batch {
  count: Size = 0,
  text: List<u8> = [],
  ends: List<Size> = [],  // where each match's text ends
  rest: Cursor? = none,   // where to go on from, if it stopped because the text was long enough
}

// Goes through a page's candidates, from `start` until the text is over `most_bytes`.
pub fn scan(
  context: Context,
  page: Page,
  bytes: [u8],
  wanted: Candidates,
  start: Cursor,
  most_bytes: Size,
) -> Batch {
  var batch = Batch {}, formulas = Formulas.new(bytes), found = List<Term>()
  var terms = Terms.new(context.term_pages, context.contents.term_count)
  var checker = Matcher.new(context.query), writer = Printer.new(context.contents.names)
  var next = start.formula
  while wanted.first_in(next, page.end_formula) is some(formula) {
    next = formula + 1
    whole = terms.load(formulas.tokens(formula - page.first_formula))
    if wanted.scope is :parts {
      checker.find_parts(context.query, terms, whole, edit found)
    } else {
      found.clear()
      if checker.matches(context.query, terms, whole) { found.push(whole) }
    }

    for at in (if formula == start.formula { start.matches } else { 0 })..found.size {
      if batch.ends.size == context.limit {
        batch.count += found.size - at
        break
      }

      if batch.text.size > most_bytes {
        batch.rest = Cursor { formula, matches: at }
        return batch
      }

      // The parts of one formula share a heading.
      if at == 0 {
        put_heading(edit batch.text, formulas.article(formula - page.first_formula))
        writer.write(edit batch.text, terms, whole)
        batch.text.push('\n')
      }

      put_match(edit batch.text, edit writer, terms, wanted.scope, found[at])
      if not context.query.blanks.is_empty() {
        if not checker.matches(context.query, terms, found[at]) { panic("it matched before") }
        put_blanks(edit batch.text, edit writer, terms, context.query, checker.found)
      }

      batch.count += 1
      batch.ends.push(batch.text.size)
    }
  }

  batch
}

inline fn put_heading(edit out: List<u8>, article: Article) {
  out.extend(article.title)
  out.extend(", formula ")
  out.extend_number(article.number, 10)
  out.extend(": ")
}

inline fn put_match(
  edit out: List<u8>,
  edit writer: Printer,
  terms: Terms,
  scope: Scope,
  term: Term,
) {
  if scope is :wholes {
    out.extend("  whole formula\n")
  } else {
    out.extend("  part: ")
    writer.write(edit out, terms, term)
    out.push('\n')
  }
}

inline fn put_blanks(
  edit out: List<u8>,
  edit writer: Printer,
  terms: Terms,
  query: Query,
  found: [Size],
) {
  for (slot, name) in query.blanks {
    out.extend("    ?")
    out.extend(name)
    out.extend(" := ")
    writer.write(edit out, terms, u32(found[slot]))
    out.push('\n')
  }
}

pub data Counts { wholes: Size = 0, parts: Size = 0 }

pub fn summary(counts: Counts, limit: Size) -> Text {
  total = counts.wholes + counts.parts
  if total == 0 { return "no matches" }
  line = "{total.with_noun("match", "matches")}: {counts.wholes.with_commas()} whole, "
    + "{counts.parts.with_commas()} inside larger formulas"
  if limit < total { "{line} ({limit.with_commas()} shown)" } else { line }
}
