// Finds the matches among one page's formulas, and writes them for a person to read.
import ./batches { Batch, Cursor }
import ./candidates { Scope }
import ./formula { Formula, Guide, first_own }
import ./index { Contents }
import ./lines
import ./node { Term, first_term }
import ./packed { Damaged }
import ./printer { Font, Output, Printer }
import ./query { Matcher, Query }
import ./shape { is_match }
import ./store { Formulas, PagePosition, Terms }

// What all of a search's pages share.
pub type Context { terms: Terms, query: read Query, font: Font, guide: Guide }

// The first `common_terms` are matched and written ahead, once each.
pub fn Context.new(
  contents: read Contents,
  terms: Terms,
  query: read Query,
  common_terms: Size,
) -> Context {
  claim never panics
  claim terminates

  count = min(contents.small_end, first_term + common_terms)
  font = Font.new(contents.names, terms, count)
  guide = query.guide(terms, count)
  Context { terms, query, font, guide }
}

// Goes through some of a page's formulas in the order given, from the one at `start` until the text
// is over `most_bytes`.
pub fn scan(
  context: Context,
  bytes: [u8],
  positions: [PagePosition],
  scope: Scope,
  start: Cursor,
  limit: Size,
  most_bytes: Size,
) -> Batch {
  require start.formula < positions.size
  claim never panics
  claim terminates
  claim if succeeds { result.scope == scope }

  var batch = Batch.new(scope), formulas = Formulas.new(bytes), found = List<Term>()
  var checker = Matcher.new(context.query), writer = Printer.new()

  // Memory is slow, so each formula's terms are fetched while the one before it is dealt with.
  var loaded = [Formula.new(context.terms), Formula.new(context.terms)], turn = 0
  load(edit loaded[0], formulas.bytes(positions[start.formula]), context)
  for number in start.formula..positions.size {
    invariant number == positions.size or not loaded[turn].token_list().is_empty()
    invariant batch.scope == scope

    turn = 1 - turn
    if positions.get(number + 1) is some(later) {
      load(edit loaded[turn], formulas.bytes(later), context)
    }

    edit current = loaded[1 - turn]
    find(edit checker, context, scope, edit current, edit found)
    for at in (if number == start.formula { start.matches } else { 0 })..found.size {
      match batch.offer(Cursor { formula: number, matches: at }, found.size, limit, most_bytes) {
        :put_off => return batch
        :counted => break
        :shown => {}
      }

      if at == 0 {
        article = formulas.article(positions[number])
        lines.put_heading(edit batch.text, edit writer, context.font, article, current.token_list())
      }

      put_match(edit batch, edit writer, edit checker, context, edit current, found[at])
    }
  }

  batch
}

spec fn scope_of(within: Formula, term: Term) -> Scope {
  if term == within.nodes().term_at(0) { :wholes } else { :parts }
}

// Lists a formula's matches in one scope.
inline fn find(
  edit checker: Matcher,
  context: Context,
  scope: Scope,
  edit within: Formula,
  edit found: List<Term>,
) {
  proved require checker.is_for(context.query) and not within.token_list().is_empty()
  claim checker.is_for(context.query) and within.is_same_as(old within)
  claim never panics
  claim terminates
  claim if succeeds {
    every term in found { scope_of(within, term) == scope }
  }

  spec nodes = (old within).nodes()
  claim if succeeds and scope is :wholes {
    found.size == Int(is_match(context.query.pattern, nodes, nodes.term_at(0)))
  }

  if scope is :parts {
    checker.find_parts(context.query, context.guide, edit within, edit found)
  } else {
    whole = within.term_at(0)
    found.clear()
    if checker.matches(context.query, edit within, whole) { found.push(whole) }
  }
}

// Writes one match, and what its blanks stand for.
inline fn put_match(
  edit batch: Batch,
  edit writer: Printer,
  edit checker: Matcher,
  context: Context,
  edit within: Formula,
  term: Term,
) {
  // A batch of wholes has only whole formulas, and a batch of parts has none.
  proved require scope_of(within, term) == batch.scope
  proved require checker.is_for(context.query)
  claim checker.is_for(context.query) and within.is_same_as(old within)
  claim never panics
  claim terminates

  edit out = batch.text
  if batch.scope is :wholes {
    lines.put_whole(edit out)
  } else {
    lines.begin_part(edit out)
    put_term(edit out, edit writer, context, within, term)
  }

  if not context.query.blanks.is_empty() {
    if not checker.matches(context.query, edit within, term) { fail Damaged {} }
    for (position, label) in context.query.blanks {
      lines.begin_blank(edit out, label)
      put_term(edit out, edit writer, context, within, u32(checker.found[position]))
    }
  }

  lines.end_match(edit out)
}

inline fn put_term(
  edit out: Output,
  edit writer: Printer,
  context: Context,
  within: Formula,
  term: Term,
) {
  if term >= first_own {
    if term - first_own >= within.token_list().size { fail Damaged {} }
    writer.write(edit out, context.font, within.token_list()[term - first_own..])
  } else {
    writer.write(edit out, context.font, [term])
  }
}

fn load(edit into: Formula, bytes: [u8], context: Context) {
  into.load(bytes, context.guide, token => context.font.prefetch(token))
}
