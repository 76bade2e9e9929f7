// The formulas that the tree offers for a query.
import ./postings { FormulaCount }
import ./tree { Filter }

// Which matches are being looked for, in the order that they're shown.
pub type Scope = wholes | parts

// What some pages of the tree offer in one scope. A formula may be listed more than once.
pub data Offer {
  formulas: List<u32> = [],
  parts: Size = 0,
  horizon: Size = 1 << 56,  // enough formulas come before this one
}

// Adds a page's offer for each scope. It counts all the parts, but may leave out any formula that
// has `needed` others before it.
pub fn add_offers(
  edit offers: [Offer; 2],
  page: [u8],
  filter: Filter,
  total: FormulaCount,
  needed: Size,
) {
  tree.search(page, filter, leaf => {
    edit offer = offers[Int(if leaf.is_whole { Scope.wholes } else { Scope.parts })]
    offer.parts += leaf.parts
    var taken = 0
    postings.read(leaf.formulas, leaf.count, total, formula => {
      if taken == needed { offer.horizon = min(offer.horizon, formula) }
      if formula >= offer.horizon { return false }
      offer.formulas.push(u32(formula))
      taken += 1
      true
    })
  })
}

// All the offers for one scope.
pub type Candidates {
  pub readonly scope: Scope,
  pub readonly parts: Size = 0,  // how many have a key that got through the filter
  bits: List<u64> = [],          // one for each formula, as far as the last candidate
}

pub fn Candidates.new(scope: Scope) -> Candidates { Candidates { scope } }

pub fn Candidates.add(edit self, offer: Offer) {
  @parts += offer.parts
  last = offer.formulas.max() else return
  @bits.grow_to(last / 64 + 1, 0)
  for formula in offer.formulas { @bits[formula / 64] |= u64(1) << (formula % 64) }
}

pub fn Candidates.count(self) -> Size { @bits.sum(word => word.count_ones()) }

pub fn Candidates.keep_only(edit self, others: Candidates) {
  @bits.truncate(others.bits.size)
  for at, edit word in @bits { word &= others.bits[at] }
}

// Returns the first candidate in a range of formulas.
pub inline fn Candidates.first_in(self, start: Size, end: Size) -> Size? {
  var word = start / 64
  var bits = (try @bits.get(word)) & (u64.max_value() <<% (start % 64))
  while bits == 0 {
    word += 1
    if word * 64 >= end { return none }
    bits = try @bits.get(word)
  }

  formula = word * 64 + bits.trailing_zeros()
  if formula < end { formula } else { none }
}

pub fn Candidates.keep_first(edit self, count: Size) {
  var end: Size = 0
  for _ in 0..count { end = (@first_in(end, 64 * @bits.size) else return) + 1 }
  @bits.truncate(end.ceil_div(64))
  if end % 64 != 0 { @bits[end / 64] &= (u64(1) << (end % 64)) - 1 }
}

test "candidates come back in order, and only the first are kept" (formulas: List<u8>, count: u8) {
  var wanted = Candidates.new(:parts)
  var found = List<Int>()
  var expected = formulas.map(one => Int(one)).sorted()
  wanted.add(Offer { formulas: formulas.map(one => u32(one)) })
  wanted.keep_first(count)
  while wanted.first_in((found.last() else -1) + 1, 200) is some(formula) { found.push(formula) }
  expected.dedup()
  expect found == expected.first_items(count).filter(formula => formula < 200)
}
