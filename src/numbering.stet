// A hash table that numbers its keys 0, 1, 2… in the order that it meets them.

pub type Numbering {
  pub readonly keys: List<u64>,
  slots: List<u32>,  // 0 if it's free, or else a number plus one. There are a power of two of them
}

// It starts with room for `expected` keys, and grows if there are more.
pub fn Numbering.new(expected: Size = 8) -> Numbering {
  Numbering { keys: [], slots: List.filled(2 << u64(expected).bit_width(), u32(0)) }
}

// Returns the key's number. If the key is new, that's how many keys there were before it.
pub inline fn Numbering.number(edit self, key: u64) -> u32 {
  var at = @first_slot(key)
  while @slots[at] != 0 {
    number = @slots[at] - 1
    if @keys[number] == key { return number }
    at = (at + 1) & (@slots.size - 1)
  }

  @keys.push(key)
  @slots[at] = u32(@keys.size)
  if 2 * @keys.size > @slots.size { @grow() }
  u32(@keys.size - 1)
}

// Passes `visit` the number of each of `keys`. That's faster than one at a time in a large table,
// since it fetches what later keys will need.
pub inline fn Numbering.number_each(edit self, keys: [u64], visit: fn(Size, u32)) {
  for at, key in keys {
    if keys.get(at + 16) is some(later) { @slots.prefetch(@first_slot(later)) }
    if keys.get(at + 8) is some(soon) { @keys.prefetch(Int(@slots[@first_slot(soon)]) - 1) }
    visit(at, @number(key))
  }
}

pub inline fn hash(key: u64) -> u64 {
  odd: u64 = 0x9e37_79b9_7f4a_7c15
  key.mul_high(odd) ^ (key *% odd)
}

inline fn Numbering.first_slot(self, key: u64) -> Size { Int(hash(key) >> 24) & (@slots.size - 1) }

fn Numbering.grow(edit self) {
  @slots = List.filled(4 * @slots.size, u32(0))
  for number in 0..@keys.size {
    var at = @first_slot(@keys[number])
    while @slots[at] != 0 { at = (at + 1) & (@slots.size - 1) }
    @slots[at] = u32(number + 1)
  }
}

test "it numbers keys as a Map would" (keys: List<u8>) {
  shift = each(0, 28, 56)
  var numbering = Numbering.new(0), model = Map<u64, Int>()
  for key in keys.map(byte => u64(byte) << shift).repeat(2) {
    next = model.size
    expect Int(numbering.number(key)) == model.get_or_insert(key, next)
  }

  expect numbering.keys == model.keys()
}
