// Finds the matches among one page's formulas, and writes them for a person to read.
import ./candidates { Scope }
import ./formula { Formula, Guide, first_own }
import ./index { Contents }
import ./node { Term, first_term }
import ./packed { Damaged }
import ./printer { Font, Output, Printer }
import ./query { Matcher, Query }
import ./shape { is_match }
import ./store { Article, Formulas, Position, Terms }

// What all of a search's pages share.
pub type Context { terms: Terms, query: read Query, font: Font, guide: Guide }

// The first `common_terms` are matched and written ahead, once each.
pub fn Context.new(
  contents: read Contents,
  terms: Terms,
  query: read Query,
  common_terms: Size,
) -> Context {
  claim never panics
  claim terminates

  count = min(contents.small_end, first_term + common_terms)
  font = Font.new(contents.names, terms, count)
  guide = query.guide(terms, count)
  Context { terms, query, font, guide }
}

// A formula's place among those to go through, and how many of its matches have been dealt with.
pub data Cursor { formula: Size, matches: Size = 0 }

// Some matches that follow each other. Those past the limit are only counted.
pub type Batch {
  pub readonly scope: Scope,
  pub readonly count: Size = 0,
  text: Output = Output.new(),
  pub readonly ends: List<Size> = [],  // where each match's text ends
  pub readonly rest: Cursor? = none,   // where to go on from, if the text was long enough to stop
}

pub fn Batch.new(scope: Scope) -> Batch { Batch { scope } }

pub fn Batch.text_of_first(self, matches: Size) -> [u8] {
  @text.bytes[..@ends.first_items(matches).last() else 0]
}

// Counts a match that a search in any order has found, and has `put` write it unless it's past the
// limit. If the text is over `most_bytes`, it leaves the match for the next batch and returns
// false.
pub inline fn Batch.offer(
  edit self,
  cursor: Cursor,
  limit: Size,
  most_bytes: Size,
  put: fn(edit Output) fails Damaged,
) -> Bool {
  // No match is dropped: it's counted, and written if it's within the limit, or else it's put off.
  claim if succeeds {
    if result {
      @count == old @count + 1 and @ends.size == old @ends.size + Int(old @ends.size < limit)
    } else {
      @rest == cursor and @count == old @count and @ends == old @ends
    }
  }

  if @ends.size < limit {
    if @text.size > most_bytes {
      @rest = cursor
      return false
    }

    put(edit @text)
    @ends.push(@text.size)
  }

  @count += 1
  true
}

// Goes through some of a page's formulas in the order given, from the one at `start` until the text
// is over `most_bytes`.
pub fn scan(
  context: Context,
  bytes: [u8],
  positions: [Position],
  scope: Scope,
  start: Cursor,
  limit: Size,
  most_bytes: Size,
) -> Batch {
  require start.formula < positions.size
  claim never panics
  claim terminates
  claim if succeeds { result.scope == scope }

  var batch = Batch.new(scope), formulas = Formulas.new(bytes), found = List<Term>()
  var checker = Matcher.new(context.query), writer = Printer.new()

  // Memory is slow, so each formula's terms are fetched while the one before it is dealt with.
  var loaded = [Formula.new(context.terms), Formula.new(context.terms)], turn = 0
  load(edit loaded[0], formulas.bytes(positions[start.formula]), context)
  for number in start.formula..positions.size {
    invariant number == positions.size or not loaded[turn].token_list().is_empty()
    invariant batch.scope == scope

    turn = 1 - turn
    if positions.get(number + 1) is some(later) {
      load(edit loaded[turn], formulas.bytes(later), context)
    }

    edit current = loaded[1 - turn]
    find(edit checker, context, scope, edit current, edit found)
    for at in (if number == start.formula { start.matches } else { 0 })..found.size {
      if batch.ends.size == limit {
        batch.count = Size.of(batch.count + found.size - at) else fail Damaged {}
        break
      }

      if batch.text.size > most_bytes {
        batch.rest = Cursor { formula: number, matches: at }
        return batch
      }

      // The parts of one formula share a heading.
      if at == 0 {
        article = formulas.article(positions[number])
        put_heading(edit batch.text, edit writer, context.font, article, current.token_list())
      }

      batch.add(edit writer, edit checker, context, edit current, found[at])
    }
  }

  batch
}

spec fn scope_of(within: Formula, term: Term) -> Scope {
  if term == within.nodes().term_at(0) { :wholes } else { :parts }
}

// Lists a formula's matches in one scope.
inline fn find(
  edit checker: Matcher,
  context: Context,
  scope: Scope,
  edit within: Formula,
  edit found: List<Term>,
) {
  proved require checker.is_for(context.query) and not within.token_list().is_empty()
  claim checker.is_for(context.query) and within.is_same_as(old within)
  claim never panics
  claim terminates
  claim if succeeds {
    every term in found { scope_of(within, term) == scope }
  }

  spec nodes = (old within).nodes()
  claim if succeeds and scope is :wholes {
    found.size == Int(is_match(context.query.pattern, nodes, nodes.term_at(0)))
  }

  if scope is :parts {
    checker.find_parts(context.query, context.guide, edit within, edit found)
  } else {
    whole = within.term_at(0)
    found.clear()
    if checker.matches(context.query, edit within, whole) { found.push(whole) }
  }
}

// Writes one match, and what its blanks stand for.
inline fn Batch.add(
  edit self,
  edit writer: Printer,
  edit checker: Matcher,
  context: Context,
  edit within: Formula,
  term: Term,
) {
  // A batch of wholes has only whole formulas, and a batch of parts has none.
  proved require scope_of(within, term) == @scope
  proved require checker.is_for(context.query)
  claim checker.is_for(context.query) and within.is_same_as(old within)
  claim never panics
  claim terminates

  if @scope is :wholes {
    @text.add("  whole formula")
  } else {
    @text.add("  part: ")
    put_term(edit @text, edit writer, context, within, term)
  }

  if not context.query.blanks.is_empty() {
    if not checker.matches(context.query, edit within, term) { fail Damaged {} }
    for (position, label) in context.query.blanks {
      @text.add("\n    ?")
      @text.add(label)
      @text.add(" := ")
      put_term(edit @text, edit writer, context, within, u32(checker.found[position]))
    }
  }

  @text.add("\n")
  @count = Size.of(@count + 1) else fail Damaged {}
  @ends.push(@text.size)
}

pub inline fn put_heading(
  edit out: Output,
  edit writer: Printer,
  font: Font,
  article: Article,
  whole: [u32],
) {
  out.add(article.title)
  out.add(", formula ")
  out.add_number(article.number)
  out.add(": ")
  writer.write(edit out, font, whole)
  out.add("\n")
}

inline fn put_term(
  edit out: Output,
  edit writer: Printer,
  context: Context,
  within: Formula,
  term: Term,
) {
  if term >= first_own {
    if term - first_own >= within.token_list().size { fail Damaged {} }
    writer.write(edit out, context.font, within.token_list()[term - first_own..])
  } else {
    writer.write(edit out, context.font, [term])
  }
}

fn load(edit into: Formula, bytes: [u8], context: Context) {
  into.load(bytes, context.guide, token => context.font.prefetch(token))
}

pub data Counts { wholes: Size = 0, parts: Size = 0 }

pub fn Counts.of(self, scope: Scope) -> Size {
  match scope {
    :wholes => @wholes
    :parts => @parts
  }
}

pub fn Counts.add(edit self, scope: Scope, count: Size) {
  match scope {
    :wholes => @wholes += count
    :parts => @parts += count
  }
}

pub fn summary(counts: Counts, limit: Size) -> Text {
  total = counts.wholes + counts.parts
  if total == 0 { return "no matches" }
  line = "{total.with_noun("match", "matches")}: {counts.wholes.with_commas()} whole, "
    + "{counts.parts.with_commas()} inside larger formulas"
  if limit < total { "{line} ({limit.with_commas()} shown)" } else { line }
}
