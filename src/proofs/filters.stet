// Lemmas that tie a query's filters to its matches.
part of query

spec fn Query.term_in(self, nodes: Nodes, term: Term, slot: Int) -> Term {
  term_under(nodes, term, @routes.get(slot) else :top)
}

spec fn Query.keeps_pair(self, nodes: Nodes, term: Term, one: Int, other: Int) -> Bool {
  require 0 <= one < @slots.size, 0 <= other < @slots.size

  if @pattern.must_be_same(one, other) is some(is_same) {
    is_same == (@term_in(nodes, term, @slots[one]) == @term_in(nodes, term, @slots[other]))
  }
}

proof fn match_by_slots(query: Query, nodes: Nodes, term: Term) {
  claim is_match(query.pattern, nodes, term)
    == ((every place in query.places { meets(nodes, term, place.demand()) })
      and every one in 0..query.slots.size {
        every other in 0..query.slots.size { query.keeps_pair(nodes, term, one, other) }
      })

  pattern.names_go_by_pairs(query.pattern, shape.terms_under(query.pattern.query, nodes, term))
}

proof fn key_slots_have_key_parts(query: Query, nodes: Nodes, term: Term, top: Size) {
  require top < query.routes.size
  claim every at in 0..key.head_count {
    if query.key_slots(top)[at] is some(slot) {
      query.term_in(nodes, term, slot) == shape.key_part(nodes, query.term_in(nodes, term, top), at)
    }
  }
}

proof fn each_part_is_allowed(query: Query, nodes: Nodes, term: Term, top: Size, symbols: [u8]) {
  require top < query.routes.size, is_match(query.pattern, nodes, term)
  require is_key_of(symbols, nodes, query.term_in(nodes, term, top))
  claim query.allows(top, symbols)

  match_by_slots(query, nodes, term)
  key_slots_have_key_parts(query, nodes, term, top)
}

proof fn told_place_is_met(query: Query, nodes: Nodes, term: Term, symbols: [u8], place: Place) {
  require query.places.has(place), query.is_told_by_key(place, query.key_slots(0))
  require is_key_of(symbols, nodes, term),
    query.allows(0, symbols),
    shape.has_right_constants(nodes)
  claim meets(nodes, term, place.demand())

  key_slots_have_key_parts(query, nodes, term, 0)
  if query.key_slots(0).find(place.slot) is some(at) {
    part = term_under(nodes, term, place.route)
    prove part == shape.key_part(nodes, term, at)
    prove has_bit(query.heads_in(place.slot), nodes.of(part).head)
    prove has_bit(place.heads, nodes.of(part).head)
    prove if place.constant is some(number) { nodes.of(part).head == node.head_of_constant(number) }
  }
}

proof fn told_pair_is_kept(
  query: Query,
  nodes: Nodes,
  term: Term,
  symbols: [u8],
  one: Size,
  other: Size,
) {
  require one < query.slots.size, other < query.slots.size
  require is_key_of(symbols, nodes, term), query.allows(0, symbols)
  claim if query.is_pair(query.key_slots(0), one, other) {
    query.keeps_pair(nodes, term, one, other)
  }

  key_slots_have_key_parts(query, nodes, term, 0)
}

proof fn place_gets_through(query: Query, nodes: Nodes, term: Term, place: Place, filter: Filter) {
  require is_match(query.pattern, nodes, term),
    query.places.has(place),
    query.is_part_filter(place, filter)
  claim place.route is not :top
    and gets_through(nodes, term_under(nodes, term, place.route), filter)

  match_by_slots(query, nodes, term)
  parent = query.places[(place.slot - 1) / 2]
  prove place.route == :left(parent.route) or place.route == :right(parent.route)
  prove every symbols: List<u8> {
    if is_key_of(symbols, nodes, term_under(nodes, term, place.route)) { passes(filter, symbols) }
  } by {
    each_part_is_allowed(query, nodes, term, place.slot, symbols)
  }
}
