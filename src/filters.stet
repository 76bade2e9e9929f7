// What a query asks of the tree's keys.
part of query

// Returns a filter that lets through the key of every match.
pub fn Query.filter(self) -> Filter { @filter_at(0) }

// Returns filters for the most telling of the query's own parts. A formula that has a match also
// has a part that gets through each of them.
pub fn Query.part_filters(self) -> List<Filter> {
  var filters = List<Filter>()
  if @is_settled_by_key() { return filters }
  for place in @places.first_items(64) {
    if place.slot == 0 or has(place.heads, node.comma) { continue }
    filter = @filter_at(place.slot)
    if known_heads(filter) >= 3 { filters.push(filter) }
  }

  filters.sort_by(filter => -known_heads(filter))
  filters.truncate(2)
  filters
}

fn known_heads(filter: Filter) -> Int {
  filter[..key.head_count].count(heads => heads.count_ones() == 1)
}

// Returns whether all that gets through the filter matches, since it makes every test that the
// matcher would.
pub fn Query.is_settled_by_key(self) -> Bool {
  slots = @key_slots(0)
  for place in @places {
    if not is_told_by_key(place, slots) { return false }
  }

  for one in 0..@slots.size {
    for other in 0..one {
      if @pattern.must_be_same(one, other) is none { continue }
      if not (@is_pair(slots, one, other) or @is_pair(slots, other, one)) { return false }
    }
  }

  true
}

fn is_told_by_key(place: Place, slots: KeySlots) -> Bool {
  at = slots.find(place.slot) else return false
  key.tells(place.heads, at)
    and node.head_of_constant(place.constant else 0) < node.first_shared_head
}

// Whether a key says if the terms under two of the query's symbols are the same.
fn Query.is_pair(self, slots: KeySlots, one: Size, other: Size) -> Bool {
  key.pairs.any(pair => @symbol_in(slots[pair.0]) == one and @symbol_in(slots[pair.1]) == other)
}

fn Query.filter_at(self, top: Size) -> Filter {
  slots = @key_slots(top)
  var filter: Filter = [u64.max_value(); key.length]
  for at, slot in slots { filter[at] = key.symbols_for(@heads_in(slot), at) }
  for pair in 0..key.pairs.size {
    if @must_be_same(slots, pair) is some(is_same) {
      (at, symbols) = key.symbols_where(pair, is_same)
      filter[at] &= symbols
    }
  }

  filter
}

// The slot for each of a key's heads, as far as the query goes.
type KeySlots = [Size?; key.head_count]

fn Query.key_slots(self, top: Size) -> KeySlots {
  (left, right) = @operands_of(top)
  (left_left, left_right) = @operands_of(left)
  (right_left, right_right) = @operands_of(right)
  [top, left, left_left, left_right, right, right_left, right_right]
}

fn Query.operands_of(self, slot: Size?) -> (Size?, Size?) {
  at = @places.find_where(place => place.slot == slot) else return (none, none)
  (2 * at + 1, 2 * at + 2)
}

// Returns a bit for each head that a match may have in a slot.
fn Query.heads_in(self, slot: Size?) -> u64 {
  var heads = u64.max_value()
  for place in @places {
    if place.slot == slot { heads &= place.heads }
  }

  heads
}

fn Query.symbol_in(self, slot: Size?) -> Size? { @slots.find(try slot) }

// Returns whether one of a key's pairs needs the same term or different ones, or none if either
// will do.
fn Query.must_be_same(self, slots: KeySlots, pair: Size) -> Bool? {
  (one, other) = key.pairs[pair]
  @pattern.must_be_same(try @symbol_in(slots[one]), try @symbol_in(slots[other]))
}
