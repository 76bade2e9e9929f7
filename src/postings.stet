// A list of formulas' positions in the journal, in Rice's code.
//
// Each is written as the number of formulas that it skips: the high bits of that in unary, as zeros
// and then a one, and then its low bits. The list's length settles how many bits are low.
import ./packed { Damaged }

// A journal has no more formulas than bytes.
pub type FormulaCount = Int where 0 <= it < 1 << 30

type Width = Int where 0 <= it < 30

inline fn low_width(count: Size, total: FormulaCount) -> Width {
  require 0 < count <= total

  u32(total / count).bit_width() - 1
}

// Appends a list of `count` of a journal's formulas, which `fill` passes on in rising order.
pub inline fn put(edit out: List<u8>, count: Size, total: FormulaCount, fill: fn(fn(Size))) {
  require 0 < count <= total

  width = low_width(count, total)
  var at = out.size, bits: u64 = 0, used = 0, next = 0
  out.grow_by((count * (width + 1) + (total >> width)) / 8 + 9, 0)
  fill(formula => {
    skipped = formula - next
    next = formula + 1

    // The bytes that a long row of zeros covers are zero already.
    used += skipped >> width
    if used > 24 {
      at += used / 8
      (bits, used) = (0, used % 8)
    }

    bits |= u64(2 * (skipped & ((1 << width) - 1)) + 1) << used
    used += width + 1
    out.store_le64(at, bits)
    at += used / 8
    (bits, used) = (bits >> (used & ~7), used % 8)
  })

  out.truncate(at + Int(used > 0))
}

// How many of a list's bits have been read, and the least that its next formula can be.
data Progress { position: Size = 0, next: Size = 0 }

// Reads a list's formulas in order.
pub type Reader { bytes: [u8], total: FormulaCount, width: Width, left: Size, done: Progress }

pub inline fn Reader.new(bytes: [u8], count: Size, total: FormulaCount) -> Reader {
  claim if succeeds { result.remaining().size <= total }

  if not 0 < count <= total { fail Damaged {} }
  Reader { bytes, total, width: low_width(count, total), left: count, done: Progress {} }
}

// The formulas that are still to come, as far as any damage.
pub spec fn Reader.remaining(self) -> [Int] { formulas_from(@bytes, @total, @width, @left, @done) }

spec fn formulas_from(
  bytes: [u8],
  total: FormulaCount,
  width: Width,
  count: Int,
  done: Progress,
) -> [Int] {
  claim result.size <= max(count, 0) and every formula in result { formula >= done.next }

  if count > 0 and read_one(bytes, total, width, done) returns later {
    return [later.next - 1] + formulas_from(bytes, total, width, count - 1, later)
  }

  []
}

pub inline fn Reader.next(edit self) -> Size? {
  claim never panics
  claim terminates
  spec due = (old self).remaining()
  claim if succeeds {
    if result is some(formula) {
      formula < @total
        and due == [formula] + @remaining()
        and every later in @remaining() { later > formula }
    } else {
      due == []
    }
  }

  if @left == 0 { return none }
  @done = read_one(@bytes, @total, @width, @done)
  @left -= 1
  @done.next - 1
}

inline fn read_one(bytes: [u8], total: FormulaCount, width: Width, done: Progress) -> Progress {
  claim never panics
  claim terminates
  claim if succeeds { done.next < result.next <= total }

  var high = 0, bits = bits_at(bytes, done.position)
  while bits & 0xff_ffff == 0 {
    high += 24
    bits = bits_at(bytes, done.position + high)
  }

  zeros = bits.trailing_zeros()
  high += zeros
  if high > total { fail Damaged {} }
  formula = done.next + (high << width) + Int((bits >> (zeros + 1)) & ((u64(1) << width) - 1))
  if formula >= total { fail Damaged {} }
  Progress { position: done.position + high + 1 + width, next: formula + 1 }
}

// Returns the next 57 bits or more.
inline fn bits_at(bytes: [u8], position: Size) -> u64 {
  if position / 8 >= bytes.size { fail Damaged {} }
  bytes[position / 8..].load_le64_padded() >> (position % 8)
}
