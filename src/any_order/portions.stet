// Divides the leftover items of some sums among the blanks in them. Products work alike.
//
// A repeated blank needs the same items wherever it's used, and trying every set of them would take
// time that's exponential in a sum's length. But the items of one class can be divided without
// regard to the others. All that ties the classes together is that each blank needs some item.

// A blank's uses in one sum.
pub data Share {
  sum: Size,
  times: Size where it > 0 = 1,
  is_last: Bool = true,  // no later blank is in this sum
}

pub type Puzzle { pub readonly sum_count: Size = 0, pub readonly blanks: List<List<Share>> = [] }

// Each blank is given as the sum that each of its uses is in. Sums are numbered from 0.
pub fn Puzzle.new(uses: [List<Size>]) -> Puzzle {
  var blanks = List<List<Share>>(), seen = Set<Size>()
  for sums in reverse uses {
    var times = Map<Size, Int>()
    for sum in sums { times.increment(sum) }
    var shares = List<Share>()
    for sum, count in times {
      shares.push(Share { sum, times: count, is_last: seen.add(sum) })
    }

    blanks.push(shares)
  }

  blanks.reverse()
  Puzzle { sum_count: seen.size, blanks }
}

// Holds the working memory for one puzzle.
pub type Dealer {
  puzzle: read Puzzle,
  stock: List<Int> = [],  // a row for each class, with how many items each sum has
  loose: Size? = none,    // a sum that may have items left over
  left: List<Int>,        // by sum, for one row
  amounts: List<Int>,     // by blank, for one row
  firsts: List<Size>,     // by blank, the row of an item that's set aside for it
  tries: List<Size>,      // and how many rows that has been
}

pub fn Dealer.new(puzzle: read Puzzle) -> Dealer {
  count = puzzle.blanks.size
  Dealer {
    puzzle,
    left: List.filled(puzzle.sum_count, 0),
    amounts: List.filled(count, 0),
    firsts: List<Size>.filled(count, 0),
    tries: List<Size>.filled(count + 1, 0),
  }
}

pub fn Dealer.clear(edit self) { @stock.clear() }

// Adds an item to a sum. Its row is one that has been given before, or else the next.
pub inline fn Dealer.add(edit self, row: Size, sum: Size) {
  @stock.grow_to((row + 1) * @puzzle.sum_count, 0)
  @stock[row * @puzzle.sum_count + sum] += 1
}

// Returns whether the items can all be dealt, apart from some of `loose`'s, so that each blank gets
// at least one, and gets the same ones in each of its uses.
pub fn Dealer.solve(edit self, loose: Size?) -> Bool {
  @loose = loose
  rows = @stock.size / @puzzle.sum_count
  for row in 0..rows {
    if not @divide(row) { return false }
  }

  count = @puzzle.blanks.size
  var blank = 0, start = 0
  @tries[0] = 0
  while blank < count {
    // The later blanks' first items are in fewer rows than this, so if there's a solution then they
    // leave one of the first so many alone.
    if @tries[blank] < count - blank and @set_aside(blank, start, rows) {
      @tries[blank] += 1
      (blank, start) = (blank + 1, 0)
      @tries[blank] = 0
    } else if blank == 0 {
      return false
    } else {
      blank -= 1
      @restock(blank, @firsts[blank], 1)
      start = @firsts[blank] + 1
    }
  }

  true
}

// Returns how many of a row's items each blank gets, once the puzzle is solved.
pub fn Dealer.portions(edit self, row: Size) -> edit [Int] {
  if not @divide(row) { panic("a solved puzzle's rows can all be divided") }
  for blank, first in @firsts { @amounts[blank] += Int(first == row) }
  @amounts
}

// Sets an item aside for a blank, from the first of some rows whose others can still be divided.
fn Dealer.set_aside(edit self, blank: Size, start: Size, end: Size) -> Bool {
  for row in start..end {
    stock = @stock[row * @puzzle.sum_count..]
    if @puzzle.blanks[blank].any(share => stock[share.sum] < share.times) { continue }
    @restock(blank, row, -1)
    if @divide(row) {
      @firsts[blank] = row
      return true
    }

    @restock(blank, row, 1)
  }

  false
}

inline fn Dealer.restock(edit self, blank: Size, row: Size, amount: Int) {
  add_to(edit @stock[row * @puzzle.sum_count..], @puzzle.blanks[blank], amount)
}

inline fn add_to(edit counts: [Int], shares: [Share], amount: Int) {
  for share in shares { counts[share.sum] += amount * share.times }
}

// Fills in `amounts` so as to use up a row, and returns false if none do. Some may be 0. Each blank
// in turn takes all that it can, and then less and less.
fn Dealer.divide(edit self, row: Size) -> Bool {
  blanks = @puzzle.blanks
  for sum, edit count in @left { count = @stock[row * @puzzle.sum_count + sum] }
  var blank = 0
  while blank < blanks.size {
    var most = Int.max_value()
    for share in blanks[blank] { most = min(most, @left[share.sum] / share.times) }
    @amounts[blank] = most
    add_to(edit @left, blanks[blank], -most)
    if blanks[blank].any(share => @must_finish(share) and @left[share.sum] > 0) {
      // It's no use for a blank to take less if it has to finish a sum.
      while @amounts[blank] == 0 or blanks[blank].any(share => @must_finish(share)) {
        add_to(edit @left, blanks[blank], @amounts[blank])
        if blank == 0 { return false }
        blank -= 1
      }

      @amounts[blank] -= 1
      add_to(edit @left, blanks[blank], 1)
    }

    blank += 1
  }

  true
}

inline fn Dealer.must_finish(self, share: Share) -> Bool { share.is_last and share.sum != @loose }
