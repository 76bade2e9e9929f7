// The key that a subexpression is filed under in the tree.
//
// It has the heads of the top three levels in operator-first order, as in `/ + x 1 - x 1`. A key
// that went deeper would make the index several times larger, and every search reads all of that.
// All variables have one head, so renaming them can't change a key. Instead, two last symbols say
// which of those operands are the same as each other, and whether this is a whole formula.
import ./lookup
import ./node { Head, Node, Term, head_bits }

// Its symbols are as wide as heads, and the first is the highest.
pub type Key = u64

pub const length = 9

// The places of the heads in a key.
pub const top = 0
pub const left = 1
pub const left_left = 2
pub const left_right = 3
pub const right = 4
pub const right_left = 5
pub const right_right = 6
pub const head_count = 7

// The places that can have the same subexpression. Each pair has a bit, from bit 1 up.
pub const pairs: [(Int, Int); 11] = [
  (left, right),
  (left, right_left),
  (left, right_right),
  (right, left_left),
  (right, left_right),
  (left_left, left_right),
  (left_left, right_left),
  (left_left, right_right),
  (left_right, right_left),
  (left_right, right_right),
  (right_left, right_right),
]

pub const whole_formula: Key = 1

pub inline fn symbol(key: Key, place: Int) -> u8 {
  require 0 <= place < length

  u8((key >> (head_bits * (length - 1 - place))) & ((1 << head_bits) - 1))
}

pub spec fn symbols_of(key: Key) -> [u8] { range_list(0, length).map(place => symbol(key, place)) }

pub spec fn says_same(symbols: [u8], pair: Int) -> Bool {
  has_bit((symbols.get(length - 1 - (pair + 1) / head_bits) else 0) % 64, (pair + 1) % head_bits)
}

// Returns the place of the symbol that has a pair's bit, and a bit for each value of that symbol
// which says that the pair is the same, or that it isn't.
pub fn symbols_where(pair: Size, is_same: Bool) -> (Int, u64) {
  claim result.0 == length - 1 - (pair + 1) / head_bits
  claim every value in 0..64 {
    has_bit(result.1, value) == (has_bit(u64(value), (pair + 1) % head_bits) == is_same)
  }

  var symbols: u64 = 0
  for value in 0..1 << head_bits {
    if (value >> ((pair + 1) % head_bits)) & 1 == Int(is_same) { symbols |= u64(1) << value }
  }

  (length - 1 - (pair + 1) / head_bits, symbols)
}

// Returns how many symbols two keys begin with in common.
pub inline fn shared_length(one: Key, other: Key) -> Int {
  length - (one ^ other).bit_width().ceil_div(head_bits)
}

// What a key needs to know about an operand.
pub data Outline {
  term: Term = 0,
  left: Term = 0,
  right: Term = 0,
  heads: u32 = 0,  // its own, and then its operands'
}

// The third level doesn't tell operators apart, or rare constants, which would make five times as
// many keys. A deeper query makes up for that by looking up its parts too.
fn blurred(head: Head) -> Head {
  if node.nothing < head <= node.call { node.call } else { min(head, node.first_shared_head) }
}

const blurred_heads: [u8; 1 << head_bits] = lookup.table_of(head => u8(blurred(head)))

pub spec fn symbol_for(head: Head, place: Int) -> Int {
  if place == top or place == left or place == right { head } else { blurred_heads[head] }
}

// Given a bit for each head that may be at a place, returns one for each symbol that a key may
// have.
pub fn symbols_for(heads: u64, place: Int) -> u64 {
  claim every head in 0..64 {
    if has_bit(heads, head) { has_bit(result, symbol_for(head, place)) }
  }

  if place == top or place == left or place == right { return heads }
  var symbols: u64 = 0
  for head, symbol in blurred_heads { symbols |= ((heads >> head) & 1) << Int(symbol) }

  symbols
}

// Returns whether the symbol at a place is enough to tell if its head is one of `heads`.
pub fn tells(heads: u64, place: Int) -> Bool {
  claim if result {
    every head in 0..64 {
      has_bit(heads, head) == has_bit(symbols_for(heads, place), symbol_for(head, place))
    }
  }

  symbols_for(heads, place) & symbols_for(~heads, place) == 0
}

inline fn three_heads(first: Head, second: u32, third: u32) -> u32 {
  claim result == first * 4096 + blurred_heads[second] * 64 + blurred_heads[third]

  (u32(first) << (2 * head_bits))
    | (u32(blurred_heads[second]) << head_bits)
    | u32(blurred_heads[third])
}

pub spec fn Outline.has_heads(self, own: Head, first: Head, second: Head) -> Bool {
  @heads == three_heads(own, u32(first), u32(second))
}

pub inline fn outline(term: Term, head: Head, first: Outline, second: Outline) -> Outline {
  heads = three_heads(head, first.heads >> (2 * head_bits), second.heads >> (2 * head_bits))
  Outline { term, left: first.term, right: second.term, heads }
}

// Returns the outline of a term in a dictionary's nodes.
pub inline fn stored_outline(nodes: [u64], term: Term) -> Outline {
  stored = node.unpack(nodes[term]).without_name()
  first = node.unpack(nodes[stored.left])
  second = node.unpack(nodes[stored.right])
  heads = three_heads(stored.head, u32(first.head), u32(second.head))
  Outline { term, left: stored.left, right: stored.right, heads }
}

// Returns the key of a part of a formula.
pub inline fn of(head: Head, first: Outline, second: Outline) -> Key {
  terms = [0, first.term, first.left, first.right, second.term, second.left, second.right]
  joined(head, first.heads, second.heads, sameness_of(terms))
}

inline fn sameness_of(terms: [Term; head_count]) -> u64 {
  claim result < 1 << (2 * head_bits) and result & whole_formula == 0
  claim every pair in 0..pairs.size {
    has_bit(result, pair + 1) == (terms[pairs[pair].0] == terms[pairs[pair].1])
  }

  var sameness: u64 = 0
  for bit in 0..pairs.size {
    invariant sameness < 2 << bit and sameness & whole_formula == 0
    invariant every pair in 0..bit {
      has_bit(sameness, pair + 1) == (terms[pairs[pair].0] == terms[pairs[pair].1])
    }

    sameness |= u64(Int(terms[pairs[bit].0] == terms[pairs[bit].1])) << (bit + 1)
  }

  sameness
}

inline fn joined(head: Head, first: u32, second: u32, sameness: u64) -> Key {
  claim if max(first, second) < 1 << (3 * head_bits) and sameness < 1 << (2 * head_bits) {
    symbol(result, top) == head
      and has_three(result, left, first)
      and has_three(result, right, second)
      and every pair in 0..pairs.size {
        says_same(symbols_of(result), pair) == has_bit(sameness, pair + 1)
      }
  }

  (u64(head) << (8 * head_bits))
    | (u64(first) << (5 * head_bits))
    | (u64(second) << (2 * head_bits))
    | sameness
}

spec fn has_three(key: Key, place: Int, heads: u32) -> Bool {
  require 0 <= place < head_count

  symbol(key, place) == heads / 4096
    and symbol(key, place + 1) == heads / 64 % 64
    and symbol(key, place + 2) == heads % 64
}

// Returns the key of a term in a dictionary's nodes, as a part of a formula.
pub inline fn of_stored(nodes: [u64], stored: Node) -> Key {
  of(
    stored.head,
    stored_outline(nodes, stored.without_name().left),
    stored_outline(nodes, stored.right),
  )
}
