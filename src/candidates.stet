// The formulas that the tree offers for a query.
import ./packed { Damaged }
import ./postings { FormulaCount }
import ./tree { Filed, Filter, Leaf, Walk }

// Which matches are being looked for, in the order that they're shown.
pub type Scope = wholes | parts

// What some pages of the tree offer in one scope. A formula may be listed more than once.
pub data Offer {
  formulas: List<u32> = [],
  parts: Size = 0,
  horizon: Size = 1 << 56,  // enough formulas come before this one
}

// Adds a page's offer for each scope. It counts all the parts, but may leave out any formula that
// has `needed` others before it.
pub fn add_offers(
  edit offers: [Offer; 2],
  page: [u8],
  filter: Filter,
  total: FormulaCount,
  needed: Size,
) {
  claim never panics
  claim terminates
  spec due = tree.passing_in(filter, page, [])
  claim if succeeds {
    every scope in [Scope.wholes, :parts] {
      offers[Int(scope)].adds_to((old offers)[Int(scope)], scope, due, total, needed)
    }
  }

  var walk = Walk.new(page, filter)
  spec var done = 0
  while walk.next() is some(leaf) {
    invariant 0 <= done <= due.size and walk.remaining() == due[done..]
    invariant offers[0].adds_to((old offers)[0], :wholes, due[..done], total, needed)
    invariant offers[1].adds_to((old offers)[1], :parts, due[..done], total, needed)
    decreases walk.work_left()

    offers[Int(scope_of(leaf))].add(leaf, total, needed)
    spec done += 1
  }
}

inline fn scope_of(leaf: Leaf) -> Scope {
  if leaf.is_whole { :wholes } else { :parts }
}

// Whether this is `before` with those of some leaves that are in its scope.
spec fn Offer.adds_to(
  self,
  before: Offer,
  scope: Scope,
  leaves: [Filed],
  total: FormulaCount,
  needed: Int,
) -> Bool {
  @exact() == offer_with(before.exact(), scope, leaves, total, needed)
}

spec data ExactOffer { formulas: [Int], parts: Int, horizon: Int }

spec fn Offer.exact(self) -> ExactOffer {
  ExactOffer { formulas: @formulas.map(formula => Int(formula)), parts: @parts, horizon: @horizon }
}

spec fn offer_with(
  start: ExactOffer,
  scope: Scope,
  leaves: [Filed],
  total: FormulaCount,
  needed: Int,
) -> ExactOffer {
  last = leaves.last() else return start
  before = offer_with(start, scope, leaves[..leaves.size - 1], total, needed)
  if last.leaf() is some(leaf) and leaf.is_whole == (scope is :wholes) {
    return before.with_leaf(leaf, total, needed)
  }

  before
}

// All of a leaf's parts are counted, and a formula is left out only if it's past the horizon.
spec fn ExactOffer.with_leaf(self, leaf: Leaf, total: FormulaCount, needed: Int) -> ExactOffer {
  opaque

  listed = if postings.Reader.new(leaf.formulas, leaf.count, total) returns reader {
    reader.remaining()
  } else {
    []
  }

  horizon = min(@horizon, listed.get(needed) else @horizon)
  ExactOffer {
    formulas: @formulas + listed.filter(formula => formula < horizon),
    parts: @parts + leaf.parts,
    horizon,
  }
}

inline fn Offer.add(edit self, leaf: Leaf, total: FormulaCount, needed: Size) {
  claim never panics
  claim terminates
  claim if succeeds {
    @exact() == (old self).exact().with_leaf(leaf, total, needed)
  }

  @parts = Size.of(@parts + leaf.parts) else fail Damaged {}
  var reader = postings.Reader.new(leaf.formulas, leaf.count, total), taken = 0
  spec listed = reader.remaining()
  spec horizon = min(@horizon, listed.get(needed) else @horizon)
  while reader.next() is some(formula) {
    invariant 0 <= taken <= min(needed, listed.size) and reader.remaining() == listed[taken..]
    invariant @horizon == old @horizon
    invariant @exact().formulas
      == (old self).exact().formulas + listed[..taken].filter(one => one < horizon)
    decreases reader.remaining().size

    if taken == needed { @horizon = min(@horizon, formula) }
    if formula >= @horizon {
      prove listed[taken..].filter(one => one < horizon) == []
      return
    }

    @formulas.push(u32(formula))
    taken += 1
  }
}

// All the offers for one scope.
pub type Candidates {
  pub readonly scope: Scope,
  pub readonly parts: Size = 0,  // how many have a key that got through the filter
  bits: List<u64> = [],          // one for each formula, as far as the last candidate
}

pub fn Candidates.new(scope: Scope) -> Candidates { Candidates { scope } }

spec fn Candidates.has(self, formula: Size) -> Bool {
  formula / 64 < @bits.size and has_bit(@bits[formula / 64], formula % 64)
}

pub fn Candidates.add(edit self, offer: Offer) {
  claim never panics
  claim terminates
  claim if succeeds {
    @parts == old @parts + offer.parts and every formula: u32 {
      @has(formula) == ((old self).has(formula) or offer.formulas.has(formula))
    }
  }

  @parts = Size.of(@parts + offer.parts) else fail Damaged {}
  last = offer.formulas.max() else return
  @bits.grow_to(last / 64 + 1, 0)
  for at, formula in offer.formulas {
    invariant every one: u32 {
      @has(one) == ((old self).has(one) or offer.formulas[..at].has(one))
    }

    @bits[formula / 64] |= u64(1) << (formula % 64)
  }
}

pub fn Candidates.count(self) -> Size { @bits.sum(word => word.count_ones()) }

pub fn Candidates.keep_only(edit self, others: Candidates) {
  claim every formula: u32 {
    @has(formula) == ((old self).has(formula) and others.has(formula))
  }

  @bits.truncate(others.bits.size)
  for at, edit word in @bits { word &= others.bits[at] }
}

// Returns the first candidate in a range of formulas.
pub inline fn Candidates.first_in(self, start: Size, end: Size) -> Size? {
  claim never panics
  claim terminates
  claim if result is some(first) { start <= first < end and @has(first) }
  claim every formula in start..(result else end) { not @has(formula) }

  var word = start / 64
  var bits = (try @bits.get(word)) & (u64.max_value() <<% (start % 64))
  while bits == 0 {
    // `bits` has this word's candidates, from `start` on.
    invariant start / 64 <= word < @bits.size
    invariant every k in 0..64 {
      has_bit(bits, k) == (64 * word + k >= start and has_bit(@bits[word], k))
    }

    word += 1
    if word * 64 >= end { return none }
    bits = try @bits.get(word)
  }

  formula = word * 64 + bits.trailing_zeros()
  if formula < end { formula } else { none }
}

spec fn Candidates.count_before(self, end: Size) -> Int {
  if end == 0 { 0 } else { @count_before(end - 1) + Int(@has(end - 1)) }
}

proof fn counts_between(all: Candidates, start: Size, end: Size) {
  require start <= end

  about all.count_before(start), all.count_before(end)
  claim all.count_before(start) <= all.count_before(end)
  claim if every formula in start..end { not all.has(formula) } {
    all.count_before(start) == all.count_before(end)
  }
}

pub fn Candidates.keep_first(edit self, count: Size) {
  claim every formula: u32 {
    @has(formula) == ((old self).has(formula) and (old self).count_before(formula) < count)
  }

  var end: Size = 0
  for kept in 0..count {
    invariant @count_before(end) == kept

    end = (@first_in(end, 64 * @bits.size) else return) + 1
  }

  @keep_before(end)
}

fn Candidates.keep_before(edit self, end: Size) {
  claim every formula: u32 { @has(formula) == ((old self).has(formula) and formula < end) }

  @bits.truncate(end.ceil_div(64))
  if end % 64 != 0 { @bits[end / 64] &= (u64(1) << (end % 64)) - 1 }
}

test "candidates come back in order, and only the first are kept" (formulas: List<u8>, count: u8) {
  var wanted = Candidates.new(:parts)
  var found = List<Int>()
  var expected = formulas.map(one => Int(one)).sorted()
  wanted.add(Offer { formulas: formulas.map(one => u32(one)) })
  wanted.keep_first(count)
  while wanted.first_in((found.last() else -1) + 1, 200) is some(formula) { found.push(formula) }
  expected.dedup()
  expect found == expected.first_items(count).filter(formula => formula < 200)
}

// A forged leaf of a few bytes can say that it has 2^32 parts, so a large file can get this far.
test "counts that add up to more than any journal could have are damaged" {
  var full = Offer { parts: 1 << 56 }, wanted = Candidates.new(:parts)
  leaf = Leaf { is_whole: false, parts: 1, count: 1, formulas: [1] }
  expect full.add(leaf, 1, 1) fails Damaged {}
  wanted.add(full)
  expect wanted.add(Offer { parts: 1 }) fails Damaged {}
}
