// What a query asks of the tree's keys.
part of query

// The tree misses no match.
pub proof fn a_match_gets_through(query: Query, nodes: Nodes, term: Term, symbols: [u8]) {
  require is_match(query.pattern, nodes, term), is_key_of(symbols, nodes, term)
  claim passes(query.filter(), symbols)

  each_part_is_allowed(query, nodes, term, 0, symbols)
}

// Where a search counts from the tree alone, it counts nothing but matches.
pub proof fn only_a_match_gets_through(query: Query, nodes: Nodes, term: Term, symbols: [u8]) {
  require query.is_settled_by_key(), passes(query.filter(), symbols)
  require is_key_of(symbols, nodes, term), shape.has_right_constants(nodes)
  claim is_match(query.pattern, nodes, term)

  match_by_slots(query, nodes, term)
  prove every place in query.places { meets(nodes, term, place.demand()) } by {
    told_place_is_met(query, nodes, term, symbols, place)
  }

  prove every one in 0..query.slots.size {
    every other in 0..query.slots.size { query.keeps_pair(nodes, term, one, other) }
  } by {
    told_pair_is_kept(query, nodes, term, symbols, one, other)
    told_pair_is_kept(query, nodes, term, symbols, other, one)
  }
}

// For each of the part filters, a match has a smaller subexpression that gets through it.
pub proof fn a_part_gets_through(query: Query, nodes: Nodes, term: Term, filter: Filter) {
  require is_match(query.pattern, nodes, term), query.part_filters().has(filter)
  claim any route: Route {
    route is not :top and gets_through(nodes, term_under(nodes, term, route), filter)
  }

  if query.places.first_where(place => query.is_part_filter(place, filter)) is some(place) {
    place_gets_through(query, nodes, term, place, filter)
  }
}

spec fn gets_through(nodes: Nodes, part: Term, filter: Filter) -> Bool {
  has(any_subexpression, nodes.of(part).head) and every symbols: List<u8> {
    if is_key_of(symbols, nodes, part) { passes(filter, symbols) }
  }
}

spec fn Query.is_part_filter(self, place: Place, filter: Filter) -> Bool {
  place.slot > 0 and not has(place.heads, node.comma) and filter == @filter_at(place.slot)
}

// Returns a filter that lets through the key of every match.
pub fn Query.filter(self) -> Filter { @filter_at(0) }

// Returns filters for the most telling of the query's own parts. A formula that has a match also
// has a part that gets through each of them.
pub fn Query.part_filters(self) -> List<Filter> {
  claim every filter in result {
    any place in @places { @is_part_filter(place, filter) }
  }

  var filters = List<Filter>()
  if @is_settled_by_key() { return filters }
  for place in @places.first_items(64) {
    if place.slot == 0 or has(place.heads, node.comma) { continue }
    filter = @filter_at(place.slot)
    if known_heads(filter) >= 3 { filters.push(filter) }
  }

  filters.sort_by(filter => -known_heads(filter))
  filters.truncate(2)
  filters
}

fn known_heads(filter: Filter) -> Int {
  filter[..key.head_count].count(heads => heads.count_ones() == 1)
}

// Returns whether all that gets through the filter matches, since it makes every test that the
// matcher would.
pub fn Query.is_settled_by_key(self) -> Bool {
  claim if result {
    every place in @places { @is_told_by_key(place, @key_slots(0)) }
  }

  claim if result {
    every one in 0..@slots.size {
      every other in 0..one { @is_told_pair(@key_slots(0), one, other) }
    }
  }

  slots = @key_slots(0)
  for place in @places {
    if not @is_told_by_key(place, slots) { return false }
  }

  for one in 0..@slots.size {
    for other in 0..one {
      invariant every done in 0..other { @is_told_pair(slots, one, done) }

      if not @is_told_pair(slots, one, other) { return false }
    }
  }

  true
}

fn Query.is_told_by_key(self, place: Place, slots: KeySlots) -> Bool {
  at = slots.find(place.slot) else return false
  key.tells(@heads_in(place.slot), at)
    and node.head_of_constant(place.constant else 0) < node.first_shared_head
}

fn Query.is_told_pair(self, slots: KeySlots, one: Size, other: Size) -> Bool {
  require one < @slots.size and other < @slots.size
  claim never panics
  claim terminates

  @pattern.must_be_same(one, other) is none
    or @is_pair(slots, one, other)
    or @is_pair(slots, other, one)
}

// Whether a key says if the terms under two of the query's symbols are the same.
fn Query.is_pair(self, slots: KeySlots, one: Size, other: Size) -> Bool {
  key.pairs.any(pair => @symbol_in(slots[pair.0]) == one and @symbol_in(slots[pair.1]) == other)
}

spec fn Query.allows_heads(self, slots: KeySlots, symbols: [u8]) -> Bool {
  symbols.size == key.length and every at in 0..key.head_count {
    has_bit(key.symbols_for(@heads_in(slots[at]), at), symbols[at] % 64)
  }
}

spec fn Query.allows_pairs(self, slots: KeySlots, symbols: [u8], count: Int) -> Bool {
  every pair in 0..min(count, key.pairs.size) {
    if @must_be_same(slots, pair) is some(is_same) { key.says_same(symbols, pair) == is_same }
  }
}

spec fn Query.allows(self, top: Size, symbols: [u8]) -> Bool {
  @allows_heads(@key_slots(top), symbols)
    and @allows_pairs(@key_slots(top), symbols, key.pairs.size)
}

fn Query.filter_at(self, top: Size) -> Filter {
  claim every symbols: List<u8> {
    if symbols.size == key.length { passes(result, symbols) == @allows(top, symbols) }
  }

  slots = @key_slots(top)
  var filter: Filter = [u64.max_value(); key.length]
  for at, slot in slots { filter[at] = key.symbols_for(@heads_in(slot), at) }
  for pair in 0..key.pairs.size {
    invariant every symbols: List<u8> {
      if symbols.size == key.length {
        passes(filter, symbols)
          == (@allows_heads(slots, symbols) and @allows_pairs(slots, symbols, pair))
      }
    }

    if @must_be_same(slots, pair) is some(is_same) {
      (at, symbols) = key.symbols_where(pair, is_same)
      filter[at] &= symbols
    }
  }

  filter
}

// The slot for each of a key's heads, as far as the query goes.
type KeySlots = [Size?; key.head_count]

fn Query.key_slots(self, top: Size) -> KeySlots {
  (left, right) = @operands_of(top)
  (left_left, left_right) = @operands_of(left)
  (right_left, right_right) = @operands_of(right)
  [top, left, left_left, left_right, right, right_left, right_right]
}

fn Query.operands_of(self, slot: Size?) -> (Size?, Size?) {
  at = @places.find_where(place => place.slot == slot) else return (none, none)
  (2 * at + 1, 2 * at + 2)
}

// Returns a bit for each head that a match may have in a slot.
fn Query.heads_in(self, slot: Size?) -> u64 {
  claim every head in 0..64 {
    has_bit(result, head) == every place in @places {
      if place.slot == slot { has_bit(place.heads, head) }
    }
  }

  var heads = u64.max_value()
  for at, place in @places {
    invariant every head in 0..64 {
      has_bit(heads, head) == every one in @places[..at] {
        if one.slot == slot { has_bit(one.heads, head) }
      }
    }

    if place.slot == slot { heads &= place.heads }
  }

  heads
}

fn Query.symbol_in(self, slot: Size?) -> Size? { @slots.find(try slot) }

// Returns whether one of a key's pairs needs the same term or different ones, or none if either
// will do.
fn Query.must_be_same(self, slots: KeySlots, pair: Size) -> Bool? {
  (one, other) = key.pairs[pair]
  @pattern.must_be_same(try @symbol_in(slots[one]), try @symbol_in(slots[other]))
}
