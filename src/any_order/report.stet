// Finds the matches in any order among some formulas, and writes them for a person to read.
import ../batches { Batch, Cursor }
import ../candidates { Scope }
import ../lines
import ../packed { Damaged }
import ../printer { Font, Output, Printer }
import ../store { Article }
import ./flat
import ./layout { Layout }
import ./matcher { Fit, Matcher }
import ./plan { Plan }

// What all of a search's formulas share. The font is for flat tokens.
pub data Context { plan: read Plan, font: Font }

// Goes through the formulas from `start` up to `end`, until the text is over `most_bytes`. `load`
// gives a formula's flat tokens, and `top_of` just the first.
pub inline fn scan(
  context: Context,
  scope: Scope,
  start: Cursor,
  end: Size,
  limit: Size,
  most_bytes: Size,
  top_of: fn(Size) -> u32 fails Damaged,
  load: fn(Size, edit List<u32>) fails Damaged,
  article_of: fn(Size) -> Article fails Damaged,
) -> Batch {
  claim if succeeds { result.scope == scope }

  var batch = Batch.new(scope), finder = Finder { checker: Matcher.new(context.plan) }
  var found = List<Match>()
  for number in start.formula..end {
    if scope is :wholes and not context.plan.wants[0].allows(layout.counted_as(top_of(number)).0) {
      continue
    }

    load(number, edit finder.tokens)
    finder.find(context.plan, scope, edit found)
    for at in (if number == start.formula { start.matches } else { 0 })..found.size {
      match batch.offer(Cursor { formula: number, matches: at }, found.size, limit, most_bytes) {
        :put_off => return batch
        :counted => break
        :shown => {}
      }

      if at == 0 {
        article = article_of(number)
        lines.put_heading(edit batch.text, edit finder.writer, context.font, article, finder.tokens)
      }

      finder.put_match(edit batch.text, context, found[at])
    }
  }

  batch
}

data Match { part: u32, fit: Fit }

// A match that leaves out some of a sum is inside a larger formula, even if that's just the sum.
inline fn Match.scope(self) -> Scope {
  if @part == 0 and @fit is :all { :wholes } else { :parts }
}

// One formula, and the working memory for finding and writing its matches.
type Finder {
  tokens: List<u32> = [],
  within: Layout = Layout.new(),
  checker: Matcher,
  is_tried: List<Bool> = [],  // by class
  writer: Printer = Printer.new(),
  shown: List<u32> = [],  // the tokens of what's being written
  items: List<u32> = [],
  values: List<Size> = [],
}

// Lists the formula's matches in one scope. Of the parts that are the same, it tries the first.
fn Finder.find(edit self, plan: Plan, scope: Scope, edit found: List<Match>) {
  claim if succeeds {
    every one in found { one.scope() == scope }
  }

  found.clear()
  if plan.heads & ~layout.heads_in(@tokens) != 0 { return }
  @within.load(@tokens)
  @is_tried.clear()
  for part in 0..u32(if scope is :wholes { 1 } else { @within.parts.size }) {
    if not matcher.may_fit(plan.wants[0], @within, part) { continue }
    if @is_tried.is_empty() {
      @checker.begin(edit @within)
      @is_tried.grow_to(@within.class_count, false)
    }

    if replace(edit @is_tried[@within.classes[part]], true) { continue }
    one = Match { part, fit: @checker.try_part(@within, part) else continue }
    if one.scope() == scope { found.push(one) }
  }
}

// Writes one match, and what its blanks stand for.
fn Finder.put_match(edit self, edit out: Output, context: Context, one: Match) {
  plan = context.plan
  @shown.clear()
  add_part(edit @shown, @tokens, @within, one.part)
  if one.scope() is :wholes {
    lines.put_whole(edit out)
  } else {
    lines.begin_part(edit out)
    @writer.write(edit out, context.font, @shown)
  }

  if one.fit is :all and (plan.blanks.is_empty() or fits_as_written(plan, @shown, edit @values)) {
    for (use, label) in plan.blanks {
      lines.begin_blank(edit out, label)
      start = @values[flat.number_of_blank(plan.wants[use].head)]
      @writer.write(edit out, context.font, @shown[start..])
    }
  } else {
    @put_gathered(edit out, context, one)
  }

  lines.end_match(edit out)
}

fn Finder.put_gathered(edit self, edit out: Output, context: Context, one: Match) {
  if @checker.try_part(@within, one.part) != one.fit { panic("it matched before") }
  @checker.deal(@within)
  if one.fit is :partial {
    lines.begin_using(edit out)
    @checker.list_used(@within, edit @items)
    @put_items(edit out, context.font)
  }

  for (use, label) in context.plan.blanks {
    lines.begin_blank(edit out, label)
    @checker.list_under(@within, use, edit @items)
    @put_items(edit out, context.font)
  }
}

// Writes the sum or the product of `items`, or the only one. A later negative term is subtracted.
fn Finder.put_items(edit self, edit out: Output, font: Font) {
  @shown.clear()
  head = @within.parts[@within.parts[@items[0]].parent].head
  for edit item in reverse @items[1..] {
    is_negative = head == layout.sum and @within.parts[item].head == layout.negation
    @shown.push(if is_negative { layout.difference } else { head })
    if is_negative { item = @within.operand(item, is_second: false) }
  }

  for item in @items { add_part(edit @shown, @tokens, @within, item) }
  @writer.write(edit out, font, @shown)
}

// Appends a part's tokens, as the author wrote them.
fn add_part(edit out: List<u32>, tokens: [u32], within: Layout, part: u32) {
  start = within.parts[part].start
  if within.parts[part].is_subtracted { out.push(layout.negation) }
  out.extend(tokens[start..flat.end_of(tokens, start)])
}

// Returns whether a search without the option would find these tokens. If so then for each of the
// query's symbols that's a blank, `values` has where its value starts.
fn fits_as_written(plan: Plan, tokens: [u32], edit values: List<Size>) -> Bool {
  values.clear()
  var at = 0
  for wanted in plan.tokens {
    token = tokens[at]
    if flat.is_blank(wanted) {
      end = flat.end_of(tokens, at)
      first = values.get(flat.number_of_blank(wanted)) else at
      if token == layout.comma or not tokens[first..].starts_with(tokens[at..end]) { return false }
      values.push(first)
      at = end
    } else {
      if token != wanted and not (flat.is_variable(token) and flat.is_variable(wanted)) {
        return false
      }

      if token != layout.comma { values.push(token) }
      at += 1
    }
  }

  plan.pattern.is_consistent(values)
}
