// The key that a subexpression is filed under in the tree.
//
// It has the heads of the top three levels in operator-first order, as in `/ + x 1 - x 1`. A key
// that went deeper would make the index several times larger, and every search reads all of that.
// All variables have one head, so renaming them can't change a key. Instead, two last symbols say
// which of those operands are the same as each other, and whether this is a whole formula.
import ./lookup
import ./node { Head, Node, Term, head_bits }

// Its symbols are as wide as heads, and the first is the highest.
pub type Key = u64

pub const length = 9

// The places of the heads in a key.
pub const top = 0
pub const left = 1
pub const left_left = 2
pub const left_right = 3
pub const right = 4
pub const right_left = 5
pub const right_right = 6
pub const head_count = 7

// The places that can have the same subexpression. Each pair has a bit, from bit 1 up.
pub const pairs: [(Int, Int); 11] = [
  (left, right),
  (left, right_left),
  (left, right_right),
  (right, left_left),
  (right, left_right),
  (left_left, left_right),
  (left_left, right_left),
  (left_left, right_right),
  (left_right, right_left),
  (left_right, right_right),
  (right_left, right_right),
]

pub const whole_formula: Key = 1

pub inline fn symbol(key: Key, place: Int) -> u8 {
  require 0 <= place < length

  u8((key >> (head_bits * (length - 1 - place))) & ((1 << head_bits) - 1))
}

// Returns the place of the symbol that has a pair's bit, and a bit for each value of that symbol
// which says that the pair is the same, or that it isn't.
pub fn symbols_where(pair: Size, is_same: Bool) -> (Int, u64) {
  var symbols: u64 = 0
  for value in 0..1 << head_bits {
    if (value >> ((pair + 1) % head_bits)) & 1 == Int(is_same) { symbols |= u64(1) << value }
  }

  (length - 1 - (pair + 1) / head_bits, symbols)
}

// Returns how many symbols two keys begin with in common.
pub inline fn shared_length(one: Key, other: Key) -> Int {
  length - (one ^ other).bit_width().ceil_div(head_bits)
}

// What a key needs to know about an operand.
pub data Outline {
  term: Term = 0,
  left: Term = 0,
  right: Term = 0,
  heads: u32 = 0,  // its own, and then its operands'
}

// The third level doesn't tell operators apart, or rare constants, which would make five times as
// many keys. A deeper query makes up for that by looking up its parts too.
fn blurred(head: Head) -> Head {
  if node.nothing < head <= node.call { node.call } else { min(head, node.first_shared_head) }
}

const blurred_heads: [u8; 1 << head_bits] = lookup.table_of(head => u8(blurred(head)))

// Given a bit for each head that may be at a place, returns one for each symbol that a key may
// have.
pub fn symbols_for(heads: u64, place: Int) -> u64 {
  if place == top or place == left or place == right { return heads }
  var symbols: u64 = 0
  for head, symbol in blurred_heads { symbols |= ((heads >> head) & 1) << Int(symbol) }
  symbols
}

// Returns whether the symbol at a place is enough to tell if its head is one of `heads`.
pub fn tells(heads: u64, place: Int) -> Bool {
  symbols_for(heads, place) & symbols_for(~heads, place) == 0
}

inline fn three_heads(first: Head, second: u32, third: u32) -> u32 {
  (u32(first) << (2 * head_bits))
    | (u32(blurred_heads[second]) << head_bits)
    | u32(blurred_heads[third])
}

pub inline fn outline(term: Term, head: Head, first: Outline, second: Outline) -> Outline {
  heads = three_heads(head, first.heads >> (2 * head_bits), second.heads >> (2 * head_bits))
  Outline { term, left: first.term, right: second.term, heads }
}

// Returns the outline of a term in a dictionary's nodes.
pub inline fn stored_outline(nodes: [u64], term: Term) -> Outline {
  stored = node.unpack(nodes[term]).without_name()
  first = node.unpack(nodes[stored.left])
  second = node.unpack(nodes[stored.right])
  heads = three_heads(stored.head, u32(first.head), u32(second.head))
  Outline { term, left: stored.left, right: stored.right, heads }
}

// Returns the key of a part of a formula.
pub inline fn of(head: Head, first: Outline, second: Outline) -> Key {
  terms = [0, first.term, first.left, first.right, second.term, second.left, second.right]
  var sameness: u64 = 0
  for bit in 0..pairs.size {
    sameness |= u64(Int(terms[pairs[bit].0] == terms[pairs[bit].1])) << (bit + 1)
  }

  (u64(head) << (8 * head_bits))
    | (u64(first.heads) << (5 * head_bits))
    | (u64(second.heads) << (2 * head_bits))
    | sameness
}

// Returns the key of a term in a dictionary's nodes, as a part of a formula.
pub inline fn of_stored(nodes: [u64], stored: Node) -> Key {
  of(
    stored.head,
    stored_outline(nodes, stored.without_name().left),
    stored_outline(nodes, stored.right),
  )
}
