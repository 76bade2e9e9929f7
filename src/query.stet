// A query, made ready for an index: a filter for the tree's keys, and a matcher for stored terms.
import ./codes
import ./formula { Formula, Guide }
import ./key
import ./node { Term, first_term }
import ./pattern { Pattern, keeps_names }
import ./store { Terms }
import ./tree { Filter }

// One node of the query. A matcher has a slot for the term under each: first those for the query's
// symbols, in order, then one for missing operands, and then those for commas.
type Place {
  slot: Size,
  heads: u64,  // a bit for each that may be there
  constant: Term? = none,
  left: Size,
  right: Size,
}

const any_subexpression = ~((u64(1) << node.nothing) | (u64(1) << node.comma))

pub type Query {
  pub readonly pattern: read Pattern,
  pub readonly blanks: List<(Size, Str)>,  // each one's first slot, and its name
  places: List<Place>,  // each before its operands. A blank that can't lie over a comma has none
  slot_count: Size,
  depth: Size,                           // how many operators deep it is
  pub readonly is_settled_by_key: Bool,  // whether all that gets through the filter matches
}

// An operand of the query.
type Part { slot: Size, depth: Size }

// The pattern was compiled for the dictionary's constants.
pub fn Query.new(pattern: read Pattern) -> Query {
  missing = Part { slot: pattern.steps.size, depth: 0 }
  var places = List<Place>(), parts = List<Part>(), slot_count = missing.slot + 1
  for slot, symbol in reverse pattern.query {
    var head = node.variable, constant: Term? = none, left = missing, right = missing
    if symbol.arity() > 0 { left = parts.remove(parts.size - 1) }
    if symbol.arity() > 1 { right = parts.remove(parts.size - 1) }
    match symbol {
      :operator(operator) => head = node.head_of(operator)
      :call(arguments) => {
        head = node.call
        if pattern.query[right.slot] is :blank(_) {
          places.push(Place {
            slot: right.slot,
            heads: any_subexpression,
            left: missing.slot,
            right: missing.slot,
          })
        }

        for _ in 1..arguments {
          next = parts.remove(parts.size - 1)
          heads = u64(1) << node.comma
          places.push(Place { slot: slot_count, heads, left: right.slot, right: next.slot })
          right = Part { slot: slot_count, depth: max(right.depth, next.depth) + 1 }
          slot_count += 1
        }
      }
      :constant(_) => {
        :fixed(code) = pattern.steps[slot] else panic("a constant has a fixed step")
        head = node.head_of_constant(codes.number_of(code))
        constant = u32(codes.number_of(code))
      }
      :variable(_) | :blank(_) => {}
    }

    if symbol is not :blank(_) {
      places.push(Place {
        slot,
        heads: u64(1) << head,
        constant,
        left: left.slot,
        right: right.slot,
      })
    }

    depth = if symbol.arity() == 0 { 0 } else { max(left.depth, right.depth) + 1 }
    parts.push(Part { slot, depth })
  }

  var blanks = List<(Size, Str)>()
  for slot, symbol in pattern.query {
    if symbol is :blank(name) and pattern.steps[slot] == :blank(slot) { blanks.push((slot, name)) }
  }

  places.reverse()
  depth = parts[0].depth
  Query {
    pattern,
    blanks,
    slot_count,
    depth,
    is_settled_by_key: depth <= 2 and places.all(place => {
      node.head_of_constant(place.constant else 0) < node.first_shared_head
    }),
    places,
  }
}

// Returns a filter that lets through the key of every match.
pub fn Query.filter(self) -> Filter { @filter_at(0) }

// Returns filters for the most telling of the query's own parts. A formula that has a match also
// has a part that gets through each of them.
pub fn Query.part_filters(self) -> List<Filter> {
  if @is_settled_by_key { return [] }
  var filters = @places.first_items(64)
    .filter(place => 0 < place.slot < @pattern.steps.size)
    .map(place => @filter_at(place.slot))
    .filter(filter => known_heads(filter) >= 3)
  filters.sort_by(filter => -known_heads(filter))
  filters.truncate(2)
  filters
}

fn known_heads(filter: Filter) -> Int {
  filter[..key.head_count].count(heads => heads.count_ones() == 1)
}

fn Query.filter_at(self, top: Size) -> Filter {
  var slots = [top; key.head_count]
  (slots[key.left], slots[key.right]) = @operands_of(top)
  (slots[key.left_left], slots[key.left_right]) = @operands_of(slots[key.left])
  (slots[key.right_left], slots[key.right_right]) = @operands_of(slots[key.right])

  var filter: Filter = [u64.max_value(); key.length]
  for at, slot in slots {
    place = @places.first_where(one => one.slot == slot) else continue
    filter[at] = key.symbols_for(place.heads, at)
  }

  for pair, (one, other) in key.pairs {
    if @must_be_same(slots[one], slots[other]) is some(is_same) {
      (at, symbols) = key.symbols_where(pair, is_same)
      filter[at] &= symbols
    }
  }

  filter
}

fn Query.operands_of(self, slot: Size) -> (Int, Int) {
  missing = @pattern.steps.size
  place = @places.first_where(one => one.slot == slot) else return (missing, missing)
  (place.left, place.right)
}

// Returns whether two slots need the same term or different ones, or none if either will do.
fn Query.must_be_same(self, one: Size, other: Size) -> Bool? {
  match (try @pattern.steps.get(one), try @pattern.steps.get(other)) {
    (:variable(first), :variable(second)) => first == second
    (:blank(first), :blank(second)) if first == second => true
    else => none
  }
}

// Marks the tokens below `count`, which have to be operators and small terms.
pub fn Query.guide(self, terms: Terms, count: Size) -> Guide {
  tops = @heads_at(0)

  // Outside the dictionary, every subexpression is at least two operators deep.
  starts = if @depth >= 2 or not @blanks.is_empty() { tops } else { 0 }
  follows = @heads_at(@operands_of(0).0)
  var marks = List.filled_by(first_term, head => {
    mark(formula.may_start, has(starts, head)) | mark(formula.may_follow, has(follows, head))
  })

  var checker = Matcher.new(self), empty = Formula.new(terms)
  for term in first_term..u32(max(count, first_term)) {
    stored = terms.node(term).without_name()
    is_match = @depth < 2 and has(tops, stored.head) and checker.matches(self, edit empty, term)
    marks.push(
      mark(formula.matches, is_match)
        | mark(formula.left_matches, marks[stored.left] & formula.matches != 0)
        | mark(formula.right_matches, marks[stored.right] & formula.matches != 0)
        | mark(formula.may_follow, has(follows, stored.head))
    )
  }

  marks.push(formula.is_rare | formula.may_follow)
  Guide { marks }
}

fn Query.heads_at(self, slot: Size) -> u64 {
  @places.first_where(place => place.slot == slot)?.heads else any_subexpression
}

inline fn has(heads: u64, head: node.Head) -> Bool { (heads >> head) & 1 == 1 }

inline fn mark(bit: u8, is_set: Bool) -> u8 { bit * u8(Int(is_set)) }

// Holds the working memory for matching, so that trying a term doesn't allocate.
pub type Matcher {
  pub readonly found: List<Size>,  // the term in each slot
  stack: List<Term> = [],
}

pub fn Matcher.new(query: Query) -> Matcher {
  Matcher { found: List<Size>.filled(query.slot_count, 0) }
}

pub inline fn Matcher.matches(edit self, query: Query, edit within: Formula, term: Term) -> Bool {
  claim if succeeds and result {
    keeps_names(query.pattern.query, @found[..query.pattern.query.size])
  }

  @line_up(query, edit within, term)
    and query.pattern.is_consistent(@found[..query.pattern.query.size])
}

// Fills in `found`. Returns false unless the term has the query's operators and constants, and a
// variable wherever the query has one.
inline fn Matcher.line_up(edit self, query: Query, edit within: Formula, term: Term) -> Bool {
  @found[0] = term
  for place in query.places {
    next = within.node(u32(@found[place.slot]))
    if not has(place.heads, next.head) { return false }
    if place.constant is some(number) and next.left != number { return false }
    @found[place.left] = next.left
    @found[place.right] = next.right
  }

  true
}

// Lists the distinct matches inside a formula, outermost first and then from left to right.
pub fn Matcher.find_parts(
  edit self,
  query: Query,
  guide: Guide,
  edit within: Formula,
  edit parts: List<Term>,
) {
  parts.clear()
  for at in 0..within.lead_list().size {
    term = within.term_at(within.lead_list()[at])
    if term >= formula.first_own {
      if @matches(query, edit within, term) { parts.push(term) }
    } else if guide.marks_of(term) & formula.is_rare == 0 {
      add_common(edit within, term, guide.marks_of(term), edit parts)
    } else {
      @add_rare(query, guide, edit within, term, edit parts)
    }
  }

  if parts.first() == within.term_at(0) { parts.remove(0) }
  if parts.size > 1 { drop_repeats(edit parts) }
}

inline fn add_common(edit within: Formula, term: Term, marks: u8, edit parts: List<Term>) {
  if marks & formula.matches != 0 { parts.push(term) }
  if marks & (formula.left_matches | formula.right_matches) == 0 { return }
  stored = within.node(term)
  if marks & formula.left_matches != 0 { parts.push(stored.left) }
  if marks & formula.right_matches != 0 { parts.push(stored.right) }
}

inline fn Matcher.add_rare(
  edit self,
  query: Query,
  guide: Guide,
  edit within: Formula,
  outermost: Term,
  edit parts: List<Term>,
) {
  tops = query.places.first()?.heads else any_subexpression
  var term = outermost
  @stack.clear()
  loop {
    marks = guide.marks_of(term)
    if marks & formula.is_rare == 0 {
      add_common(edit within, term, marks, edit parts)
      term = @stack.pop() else return
      continue
    }

    stored = within.node(term).without_name()
    if has(tops, stored.head) and @matches(query, edit within, term) { parts.push(term) }
    @stack.push(stored.right)
    term = stored.left
  }
}

fn drop_repeats(edit parts: List<Term>) {
  if parts.size > 64 {
    parts = Set.of(parts).keys()
    return
  }

  var count = 1
  for at in 1..parts.size {
    if parts[..count].has(parts[at]) { continue }
    parts[count] = parts[at]
    count += 1
  }

  parts.truncate(count)
}
