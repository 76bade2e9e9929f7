// A hash table that numbers its keys 0, 1, 2… in the order that it meets them.

pub type Numbering {
  pub readonly keys: List<u64>,
  slots: List<u32>,  // 0 if it's free, or else a number plus one. There are a power of two of them
}
  // No key has two numbers.
  claim has_no_repeats(@keys)
  claim is_table(@slots, @keys, @keys.size)

pub spec fn has_no_repeats<T: Exact + Equal>(items: [T]) -> Bool {
  every j in 0..items.size {
    every i in 0..j { items[i] != items[j] }
  }
}

// Whether the slots have just the first `count` keys, each where a search for it will come to it.
spec fn is_table(slots: [u32], keys: [u64], count: Int) -> Bool {
  0 < slots.size <= Size.max_items()
    and slots.size & (slots.size - 1) == 0
    and count <= keys.size
    and (every number in 0..count {
      any at in 0..slots.size { slots[at] == number + 1 }
    })
    and every at, slot in slots {
      slot == 0 or (slot <= count and is_filled(slots, first_slot(keys[slot - 1], slots.size), at))
    }
}

// A search goes round from the last slot to the first.
spec fn is_filled(slots: [u32], start: Int, end: Int) -> Bool {
  every at, slot in slots {
    if slot == 0 {
      if start <= end { at < start or at >= end } else { end <= at < start }
    }
  }
}

// It starts with room for `expected` keys, and grows if there are more.
pub fn Numbering.new(expected: Size = 8) -> Numbering {
  claim result.keys.is_empty()

  Numbering { keys: [], slots: List.filled(2 << u64(expected).bit_width(), u32(0)) }
}

// Starts again as `new` would, but in the same memory.
pub fn Numbering.clear(edit self, expected: Size) {
  claim @keys.is_empty()

  @keys.clear()
  @slots.clear()
  @slots.grow_to(2 << u64(expected).bit_width(), 0)
}

// Returns the key's number. If the key is new, that's how many keys there were before it.
pub inline fn Numbering.number(edit self, key: u64) -> u32 {
  claim @keys.get(result) == key
  claim @keys == if (old @keys).has(key) { old @keys } else { old @keys + [key] }

  var at = first_slot(key, @slots.size)
  while @slots[at] != 0 {
    invariant at < @slots.size and is_filled(@slots, first_slot(key, @slots.size), at)
    invariant every end, slot in @slots {
      if slot != 0 and @keys[slot - 1] == key { is_filled(@slots, at, end) }
    }

    number = @slots[at] - 1
    if @keys[number] == key { return number }
    at = next_slot(at, @slots.size)
  }

  @keys.push(key)
  @slots[at] = u32(@keys.size)
  if 2 * @keys.size > @slots.size { @grow() }
  u32(@keys.size - 1)
}

// Passes `visit` the number of each of `keys`. That's faster than one at a time in a large table,
// since it fetches what later keys will need.
pub inline fn Numbering.number_each(edit self, keys: [u64], visit: fn(Size, u32)) {
  for at, key in keys {
    if keys.get(at + 16) is some(later) { @slots.prefetch(first_slot(later, @slots.size)) }
    if keys.get(at + 8) is some(soon) {
      @keys.prefetch(Int(@slots[first_slot(soon, @slots.size)]) - 1)
    }

    visit(at, @number(key))
  }
}

pub inline fn hash(key: u64) -> u64 {
  odd: u64 = 0x9e37_79b9_7f4a_7c15
  key.mul_high(odd) ^ (key *% odd)
}

inline fn first_slot(key: u64, count: Size) -> Size {
  claim count == 0 or result < count

  Int(hash(key) >> 24) & (count - 1)
}

inline fn next_slot(at: Size, count: Size) -> Size {
  proved require at < count and count & (count - 1) == 0
  claim result == if at + 1 == count { 0 } else { at + 1 }

  (at + 1) & (count - 1)
}

fn Numbering.grow(edit self) {
  claim @keys == old @keys

  @slots = List.filled(4 * @slots.size, u32(0))
  for number in 0..@keys.size {
    // The new slots are a table of the keys that have been put back.
    invariant is_table(@slots, @keys, number)

    start = first_slot(@keys[number], @slots.size)
    var at = start
    while @slots[at] != 0 {
      invariant at < @slots.size and is_filled(@slots, start, at)

      at = next_slot(at, @slots.size)
    }

    @slots[at] = u32(number + 1)
  }
}

test "it numbers keys as a Map would" (keys: List<u8>) {
  shift = each(0, 28, 56)
  var numbering = Numbering.new(0), model = Map<u64, Int>()
  for key in keys.map(byte => u64(byte) << shift).repeat(2) {
    next = model.size
    expect Int(numbering.number(key)) == model.get_or_insert(key, next)
  }

  expect numbering.keys == model.keys()
}
