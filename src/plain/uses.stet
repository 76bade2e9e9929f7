// Records which formulas each term appears in.
//
// A term's uses are packed in the journal's order, as two sizes each: how far the formula's offset
// is past that of the use before it, and the rank.
import ../packed { Reader }
import ./terms { Serial, Term }

// A term's appearance in a formula, where `formula` is the offset of that formula's record. A
// formula's distinct parts are ranked by where they begin in operator-first order, so the whole
// formula has rank 0.
pub data Use { formula: Size, rank: Size, term: Term }

pub fn Use.is_whole(self) -> Bool { @rank == 0 }

// Appends a term's uses to a list.
pub fn unpack(block: [u8], term: Term, edit found: List<Use>) {
  claim never panics
  claim terminates

  var reader = Reader { rest: block }, formula: Size = 0
  while not reader.is_done() {
    formula = Size.of(formula + reader.size()) else fail packed.Damaged {}
    found.push(Use { formula, rank: reader.size(), term })
  }
}

// Where a term's next use goes, and the formula of the one before it.
type Tail { end: Size = 0, formula: Size = 0 }

// Uses arrive by formula and are wanted by term, so this is a counting sort: `add` adds up the room
// that each term needs, and `pack` puts each use in its place.
pub type Builder {
  tails: List<Tail> = [],             // by serial number
  serials: List<Serial> = [],         // the distinct parts of each formula in turn
  formulas: List<(Size, Size)> = [],  // each one's offset, and how many distinct parts it has
}

pub fn Builder.new() -> Builder { Builder {} }

// `parts` are in operator-first order, and may repeat. Formulas' offsets have to increase.
pub fn Builder.add(edit self, formula: Size, parts: [Serial]) {
  for serial in parts { @tails.prefetch(serial) }

  var rank = 0
  for serial in parts {
    @tails.grow_to(serial + 1, Tail {})
    edit tail = @tails[serial]
    if tail.end > 0 and tail.formula == formula { continue }
    tail.end += packed.length_of(formula - tail.formula) + packed.length_of(rank)
    tail.formula = formula
    @serials.push(serial)
    rank += 1
  }

  @formulas.push((formula, rank))
}

// Passes `visit` each term's packed uses, in order of serial number.
pub fn Builder.pack(take self, visit: fn(Serial, [u8])) {
  Builder { tails: measured, serials, formulas } = take self
  var tails = measured, total = 0
  for edit tail in tails {
    room = tail.end
    tail = Tail { end: total }
    total += room
  }

  var bytes = List.filled(total, u8(0)), done = 0
  for (formula, count) in formulas {
    for rank, serial in serials[done..done + count] {
      if serials.get(done + rank + 32) is some(later) { tails.prefetch(later) }
      if serials.get(done + rank + 16) is some(soon) { bytes.prefetch(tails[soon].end) }
      edit tail = tails[serial]
      packed.store_size(edit bytes, edit tail.end, formula - tail.formula)
      packed.store_size(edit bytes, edit tail.end, rank)
      tail.formula = formula
    }

    done += count
  }

  var start = 0
  for serial, tail in tails {
    visit(serial, bytes[start..tail.end])
    start = tail.end
  }
}

test "each term gets its first use in each formula, whatever the sizes' lengths" {
  var builder = Builder.new(), found = List<Use>()
  builder.add(0, [1, 0, 0])
  builder.add(128, [0])
  builder.add(1 << 40, [2, 1, 1, 0])
  builder.pack((serial, block) => unpack(block, serial, edit found))
  expect found.map(use => (use.term, use.formula, use.rank))
    == [(0, 0, 1), (0, 128, 0), (0, 1 << 40, 2), (1, 0, 0), (1, 1 << 40, 1), (2, 1 << 40, 0)]
}
