// Tries a query on a formula's terms.
part of query

// Marks the tokens below `count`, which have to be operators and small terms.
pub fn Query.guide(self, terms: Terms, count: Size) -> Guide {
  require count < 1 << 32
  claim never panics
  claim terminates

  tops = @heads_in(0) & any_subexpression

  // Outside the dictionary, every subexpression is at least two operators deep.
  starts = if @depth >= 2 or not @blanks.is_empty() { tops } else { 0 }
  follows = @heads_in(@operands_of(0).0)
  var marks = List.filled_by(first_term, head => {
    mark(formula.may_start, has(starts, head)) | mark(formula.may_follow, has(follows, head))
  })

  var checker = Matcher.new(self), empty = Formula.new(terms)
  for term in first_term..u32(max(count, first_term)) {
    stored = terms.node(term).without_name()
    is_match = @depth < 2 and has(tops, stored.head) and checker.matches(self, edit empty, term)
    marks.push(
      mark(formula.matches, is_match)
        | mark(formula.left_matches, marks[stored.left] & formula.matches != 0)
        | mark(formula.right_matches, marks[stored.right] & formula.matches != 0)
        | mark(formula.may_follow, has(follows, stored.head))
    )
  }

  marks.push(formula.is_rare | formula.may_follow)
  Guide { marks }
}

inline fn mark(bit: u8, is_set: Bool) -> u8 { bit * u8(Int(is_set)) }

// Holds the working memory for matching, so that trying a term doesn't allocate.
pub type Matcher {
  pub readonly found: List<Size>,  // the term under each of the query's symbols
  terms: List<Term>,               // the term in each slot
  stack: List<Term> = [],
}

pub spec fn Matcher.is_for(self, query: Query) -> Bool {
  @found.size == query.slots.size and @terms.size == 2 * query.places.size + 1
}

pub fn Matcher.new(query: Query) -> Matcher {
  claim result.is_for(query)

  Matcher {
    found: List<Size>.filled(query.slots.size, 0),
    terms: List<Term>.filled(2 * query.places.size + 1, 0),
  }
}

pub inline fn Matcher.matches(edit self, query: Query, edit within: Formula, term: Term) -> Bool {
  proved require @is_for(query)
  spec nodes = (old within).nodes()
  claim never panics
  claim terminates
  claim @is_for(query) and within.is_same_as(old within)

  // It accepts every match and nothing else, unless the index is damaged.
  claim if succeeds {
    result == is_match(query.pattern, nodes, term)
  } else {
    Formula.node failed _
  }

  claim if succeeds and result {
    @found == shape.terms_under(query.pattern.query, nodes, term)
  }

  @line_up(query, edit within, term) and query.pattern.is_consistent(@found)
}

// Fills in `found`. Returns false unless the term has the query's operators and constants, and a
// variable wherever the query has one.
inline fn Matcher.line_up(edit self, query: Query, edit within: Formula, term: Term) -> Bool {
  proved require @is_for(query)
  spec nodes = (old within).nodes()
  claim never panics
  claim terminates
  claim @is_for(query) and within.is_same_as(old within)
  claim if succeeds {
    result == every place in query.places { meets(nodes, term, place.demand()) }
  }

  claim if succeeds and result {
    @found == shape.terms_under(query.pattern.query, nodes, term)
  }

  @terms[0] = term
  for at, place in query.places {
    invariant @is_for(query) and within.is_same_as(old within)
    invariant every slot in 0..2 * at + 1 {
      @terms[slot] == term_under(nodes, term, query.routes[slot])
    }

    invariant every i in 0..at { meets(nodes, term, query.places[i].demand()) }

    next = within.node(@terms[place.slot])
    if not has(place.heads, next.head) { return false }
    if place.constant is some(number) and next.left != number { return false }
    @terms[2 * at + 1] = next.without_name().left
    @terms[2 * at + 2] = next.right
  }

  for at, slot in query.slots { @found[at] = @terms[slot] }
  true
}

// Lists the distinct matches inside a formula, outermost first and then from left to right.
pub fn Matcher.find_parts(
  edit self,
  query: Query,
  guide: Guide,
  edit within: Formula,
  edit parts: List<Term>,
) {
  proved require @is_for(query) and not within.token_list().is_empty()
  claim never panics
  claim terminates
  claim @is_for(query) and within.is_same_as(old within)

  // The whole formula isn't one of its own parts, and no part is listed twice.
  claim if succeeds {
    not parts.has(within.nodes().term_at(0)) and has_no_repeats(parts)
  }

  parts.clear()
  for at in 0..within.lead_list().size {
    term = within.term_at(within.lead_list()[at])
    if term >= formula.first_own {
      if @matches(query, edit within, term) { parts.push(term) }
    } else if guide.marks_of(term) & formula.is_rare == 0 {
      add_common(edit within, term, guide.marks_of(term), edit parts)
    } else {
      @add_rare(query, guide, edit within, term, edit parts)
    }
  }

  whole = within.term_at(0)
  parts.retain(part => part != whole)
  if parts.size > 1 { drop_repeats(edit parts) }
}

inline fn add_common(edit within: Formula, term: Term, marks: u8, edit parts: List<Term>) {
  if marks & formula.matches != 0 { parts.push(term) }
  if marks & (formula.left_matches | formula.right_matches) == 0 { return }
  stored = within.node(term)
  if marks & formula.left_matches != 0 { parts.push(stored.left) }
  if marks & formula.right_matches != 0 { parts.push(stored.right) }
}

inline fn Matcher.add_rare(
  edit self,
  query: Query,
  guide: Guide,
  edit within: Formula,
  outermost: Term,
  edit parts: List<Term>,
) {
  proved require @is_for(query) and outermost < formula.first_own
  claim never panics
  claim terminates
  claim @is_for(query) and within.is_same_as(old within)

  tops = query.places.first()?.heads else any_subexpression
  var term = outermost
  @stack.clear()
  loop {
    invariant term < formula.first_own and every other in @stack { other < formula.first_own }
    decreases most_symbols(term) + @stack.sum(other => most_symbols(other))

    marks = guide.marks_of(term)
    if marks & formula.is_rare == 0 {
      add_common(edit within, term, marks, edit parts)
      term = @stack.pop() else return
      continue
    }

    stored = within.node(term).without_name()
    if has(tops, stored.head) and @matches(query, edit within, term) { parts.push(term) }
    @stack.push(stored.right)
    term = stored.left
  }
}

fn drop_repeats(edit parts: List<Term>) {
  require parts.size > 0
  claim never panics
  claim terminates
  claim has_no_repeats(parts)
  claim every term: Term { parts.has(term) == (old parts).has(term) }

  if parts.size > 64 {
    parts = Set.of(parts).keys()
    return
  }

  var count = 1
  for at in 1..parts.size {
    invariant 1 <= count <= at and parts.size == old parts.size and parts[at..] == (old parts)[at..]

    if parts[..count].has(parts[at]) { continue }
    parts[count] = parts[at]
    count += 1
  }

  parts.truncate(count)
}
