// The formulas that the tree offers for a query.
import ./packed { Damaged }
import ./postings { FormulaCount }
import ./tree { Filter, Leaf, Walk }

// Which matches are being looked for, in the order that they're shown.
pub type Scope = wholes | parts

// What some pages of the tree offer in one scope. A formula may be listed more than once.
pub data Offer {
  formulas: List<u32> = [],
  parts: Size = 0,
  horizon: Size = 1 << 56,  // enough formulas come before this one
}

// Adds a page's offer for each scope. It counts all the parts, but may leave out any formula that
// has `needed` others before it.
pub fn add_offers(
  edit offers: [Offer; 2],
  page: [u8],
  filter: Filter,
  total: FormulaCount,
  needed: Size,
) {
  claim never panics
  claim terminates

  var walk = Walk.new(page, filter)
  while walk.next() is some(leaf) {
    decreases walk.work_left()

    offers[Int(if leaf.is_whole { Scope.wholes } else { Scope.parts })].add(leaf, total, needed)
  }
}

inline fn Offer.add(edit self, leaf: Leaf, total: FormulaCount, needed: Size) {
  claim never panics
  claim terminates

  @parts = Size.of(@parts + leaf.parts) else fail Damaged {}
  var taken = 0
  postings.read(leaf.formulas, leaf.count, total, formula => {
    if taken == needed { @horizon = min(@horizon, formula) }
    if formula >= @horizon { return false }
    @formulas.push(u32(formula))
    taken += 1
    true
  })
}

// All the offers for one scope.
pub type Candidates {
  pub readonly scope: Scope,
  pub readonly parts: Size = 0,  // how many have a key that got through the filter
  bits: List<u64> = [],          // one for each formula, as far as the last candidate
}

pub fn Candidates.new(scope: Scope) -> Candidates { Candidates { scope } }

pub fn Candidates.add(edit self, offer: Offer) {
  claim never panics
  claim terminates

  @parts = Size.of(@parts + offer.parts) else fail Damaged {}
  last = offer.formulas.max() else return
  @bits.grow_to(last / 64 + 1, 0)
  for formula in offer.formulas { @bits[formula / 64] |= u64(1) << (formula % 64) }
}

pub fn Candidates.count(self) -> Size { @bits.sum(word => word.count_ones()) }

pub fn Candidates.keep_only(edit self, others: Candidates) {
  @bits.truncate(others.bits.size)
  for at, edit word in @bits { word &= others.bits[at] }
}

// Returns the first candidate in a range of formulas.
pub inline fn Candidates.first_in(self, start: Size, end: Size) -> Size? {
  claim never panics
  claim terminates
  claim if result is some(first) { start <= first < end }

  var word = start / 64
  var bits = (try @bits.get(word)) & (u64.max_value() <<% (start % 64))
  while bits == 0 {
    word += 1
    if word * 64 >= end { return none }
    bits = try @bits.get(word)
  }

  formula = word * 64 + bits.trailing_zeros()
  if formula < end { formula } else { none }
}

pub fn Candidates.keep_first(edit self, count: Size) {
  var end: Size = 0
  for _ in 0..count { end = (@first_in(end, 64 * @bits.size) else return) + 1 }
  @bits.truncate(end.ceil_div(64))
  if end % 64 != 0 { @bits[end / 64] &= (u64(1) << (end % 64)) - 1 }
}

test "candidates come back in order, and only the first are kept" (formulas: List<u8>, count: u8) {
  var wanted = Candidates.new(:parts)
  var found = List<Int>()
  var expected = formulas.map(one => Int(one)).sorted()
  wanted.add(Offer { formulas: formulas.map(one => u32(one)) })
  wanted.keep_first(count)
  while wanted.first_in((found.last() else -1) + 1, 200) is some(formula) { found.push(formula) }
  expected.dedup()
  expect found == expected.first_items(count).filter(formula => formula < 200)
}

// A forged leaf of a few bytes can say that it has 2^32 parts, so a large file can get this far.
test "counts that add up to more than any journal could have are damaged" {
  var full = Offer { parts: 1 << 56 }, wanted = Candidates.new(:parts)
  leaf = Leaf { is_whole: false, parts: 1, count: 1, formulas: [1] }
  expect full.add(leaf, 1, 1) fails Damaged {}
  wanted.add(full)
  expect wanted.add(Offer { parts: 1 }) fails Damaged {}
}
