// How a formula's tokens are stored: in operator-first order, and in as few bytes as they need.
//
// Each token's first byte says how many more it has. The first bytes run forward from the start,
// and the others back from the end, so that reading one token doesn't have to wait for the one
// before.
import ./chunk { boundary }
import ./lookup
import ./node { first_term }
import ./packed { Damaged }

// The tokens from `first_token` on have a first byte from `first_byte` on, and so many more bytes.
data Band { first_token: u32, first_byte: u8, more: u8 }

const bands = [
  Band { first_token: 0, first_byte: 0, more: 0 },
  Band { first_token: 128, first_byte: 128, more: 1 },
  Band { first_token: 128 + (112 << 8), first_byte: 240, more: 2 },
  Band { first_token: 128 + (112 << 8) + (15 << 16), first_byte: 255, more: 4 },
]

// A token is its first byte's base plus its other bytes.
data Lead { base: u32, more: u8 where it <= 4 }

const leads: [Lead; 256] = lookup.table_of(byte => {
  band = bands.last_where(one => one.first_byte <= byte) else panic("the first starts at 0")
  offset = (byte - band.first_byte) << (8 * Int(band.more))
  Lead { base: band.first_token + u32(offset), more: band.more }
})

// Any token is read as four bytes, so that many have to come before a formula.
pub const margin = 4

// Passes `visit` the tokens of a formula, which is all of `bytes` but the margin.
pub inline fn read(bytes: [u8], visit: fn(u32) fails Damaged) {
  var front = margin, back = bytes.size
  while front < back {
    lead = leads[bytes[front]]
    rest = u64(bytes.load_le32(back - 4)) >> (32 - 8 * Int(lead.more))
    front += 1
    back -= lead.more
    token = u64(lead.base) + rest
    if token >= 1 << node.term_bits { fail Damaged {} }
    visit(u32(token))
  }
}

// Appends a block (packed.stet) for a formula's tokens.
pub inline fn put(edit out: List<u8>, formula: [u32]) {
  start = packed.begin_block(edit out)
  out.grow_by(5 * formula.size + margin, 0)
  edit room = out[start..]
  var back = room.size
  for at, token in formula {
    band = bands[
      Int(token >= bands[1].first_token)
        + Int(token >= bands[2].first_token)
        + Int(token >= bands[3].first_token)
    ]
    offset = u64(token - band.first_token)
    room[at] = band.first_byte + u8(offset >> (8 * Int(band.more)))
    room.store_le32(back - 4, u32.wrap(offset <<% (32 - 8 * Int(band.more))))
    back -= band.more
  }

  more = room.size - back
  room.copy_items(back, formula.size, more)
  out.truncate(start + formula.size + more)
  packed.end_block(edit out, start)
}

// Returns a chunk's tokens with each operator before its operands, and not after them.
pub fn operators_first(chunk: [u32]) -> List<u32> {
  // Each subexpression's size is found at its last token. A boundary counts as one.
  var sizes = List.filled(chunk.size, u32(1))
  for at in 2..chunk.size {
    last = sizes[at - 1]
    arity = arity_of(chunk[at])
    sizes[at] = 1 + last * u32(Int(arity > 0)) + sizes[at - 1 - last] * u32(Int(arity > 1))
  }

  // Going backward, each operator tells its operands how many operators come to stand before them.
  var ordered = List.filled(chunk.size, boundary), above = List.filled(chunk.size, u32(0))
  for at in reverse 1..chunk.size {
    arity = arity_of(chunk[at])
    ordered[at + 1 - sizes[at] + above[at]] = chunk[at]
    last = if arity > 0 { at - 1 } else { 0 }
    first = if arity > 1 { last - sizes[last] } else { 0 }
    above[last] = above[at] + 1
    above[first] = above[at] + 1
  }

  ordered
}

const arities: [u8; first_term + 1] = lookup.table_of(token => {
  if token == boundary or token == first_term { 0 } else { u8(2 - Int(node.is_unary(token))) }
})

pub inline fn arity_of(token: u32) -> u8 { arities[min(token, first_term)] }

test "operators move to the front" {
  expect operators_first([0, 20, 21, 15, 9, 22, 23, 11, 6, 0, 24, 0, 25, 16, 0])
    == [0, 6, 9, 20, 15, 21, 11, 22, 23, 0, 24, 0, 16, 25, 0]
}

test "tokens read back, from either end of each band" (others: List<u16>) {
  var formula = others.map(token => u32(token)), out = List.filled(margin, u8(0))
  for band in bands[1..] { formula.extend([band.first_token - 1, band.first_token]) }
  formula.extend([0, (1 << node.term_bits) - 1])
  put(edit out, formula)

  var reader = packed.Reader { rest: out[margin..] }, found = List<u32>()
  read(out.last_items(reader.block().size + margin), token => found.push(token))
  expect found == formula and reader.is_done()
}
