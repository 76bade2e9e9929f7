// What a query asks of the tree's keys.
part of query

// Returns a filter that lets through the key of every match.
pub fn Query.filter(self) -> Filter { @filter_at(0) }

// Returns filters for the most telling of the query's own parts. A formula that has a match also
// has a part that gets through each of them.
pub fn Query.part_filters(self) -> List<Filter> {
  if @is_settled_by_key { return [] }
  var filters = @places.first_items(64)
    .filter(place => 0 < place.slot < @pattern.steps.size)
    .map(place => @filter_at(place.slot))
    .filter(filter => known_heads(filter) >= 3)
  filters.sort_by(filter => -known_heads(filter))
  filters.truncate(2)
  filters
}

fn known_heads(filter: Filter) -> Int {
  filter[..key.head_count].count(heads => heads.count_ones() == 1)
}

fn Query.filter_at(self, top: Size) -> Filter {
  var slots = [top; key.head_count]
  (slots[key.left], slots[key.right]) = @operands_of(top)
  (slots[key.left_left], slots[key.left_right]) = @operands_of(slots[key.left])
  (slots[key.right_left], slots[key.right_right]) = @operands_of(slots[key.right])

  var filter: Filter = [u64.max_value(); key.length]
  for at, slot in slots {
    place = @places.first_where(one => one.slot == slot) else continue
    filter[at] = key.symbols_for(place.heads, at)
  }

  for pair, (one, other) in key.pairs {
    if @must_be_same(slots[one], slots[other]) is some(is_same) {
      (at, symbols) = key.symbols_where(pair, is_same)
      filter[at] &= symbols
    }
  }

  filter
}

fn Query.operands_of(self, slot: Size) -> (Int, Int) {
  missing = @pattern.steps.size
  place = @places.first_where(one => one.slot == slot) else return (missing, missing)
  (place.left, place.right)
}

// Returns whether two slots need the same term or different ones, or none if either will do.
fn Query.must_be_same(self, one: Size, other: Size) -> Bool? {
  match (try @pattern.steps.get(one), try @pattern.steps.get(other)) {
    (:variable(first), :variable(second)) => first == second
    (:blank(first), :blank(second)) if first == second => true
    else => none
  }
}
