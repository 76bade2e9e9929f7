import sim

// Returns each row's portions, or none if there's no solution.
fn dealt(uses: [List<Size>], stock: [List<Int>], loose: Size? = none) -> List<List<Int>>? {
  puzzle = Puzzle.new(uses)
  var dealer = Dealer.new(puzzle), rows = List<List<Int>>()
  for row, counts in stock {
    for sum, count in counts {
      for _ in 0..count { dealer.add(row, sum) }
    }
  }

  if not dealer.solve(loose) { return none }
  for row in 0..stock.size { rows.push(copy dealer.portions(row)) }
  rows
}

fn uses_up(uses: [List<Size>], counts: [Int], amounts: [Int], loose: Size?) -> Bool {
  var left = copy counts
  for blank, sums in uses {
    for sum in sums { left[sum] -= amounts[blank] }
  }

  for sum, count in left {
    if count < 0 or (count > 0 and sum != loose) { return false }
  }

  true
}

// Tries every amount up to 3 for every blank, and keeps a bit for each blank that has an item.
fn has_solution(uses: [List<Size>], stock: [List<Int>], loose: Size?) -> Bool {
  var reached = Set.of([0])
  for counts in stock {
    var next = Set<Int>()
    for choice in 0..1 << (2 * uses.size) {
      amounts = List.filled_by(uses.size, blank => (choice >> (2 * blank)) & 3)
      if not uses_up(uses, counts, amounts, loose) { continue }
      served = List.filled_by(uses.size, blank => Int(amounts[blank] > 0) << blank).sum()
      for before in reached { next.add(before | served) }
    }

    reached = next
  }

  reached.has((1 << uses.size) - 1)
}

test "it finds a solution just when trying every amount does" (_seed: u64) {
  for _ in 0..20 {
    sum_count = 1 + Sim.below(3)
    var uses = List.filled_by(1 + Sim.below(4), _ => List<Size>())
    for edit sums in uses { sums.push(Sim.below(sum_count)) }
    for sum in 0..sum_count { uses[Sim.below(uses.size)].push(sum) }
    var stock = List.filled_by(1 + Sim.below(6), _ => List.filled_by(sum_count, _ => Sim.below(4)))
    for edit counts in stock { counts[Sim.below(sum_count)] = 1 + Sim.below(3) }
    loose: Size? = if Sim.below(3) == 0 { 0 } else { none }

    found = dealt(uses, stock, loose)
    expect (found is not none) == has_solution(uses, stock, loose)
    rows = found else continue
    for row, amounts in rows { expect uses_up(uses, stock[row], amounts, loose) }
    for blank in 0..uses.size { expect rows.any(amounts => amounts[blank] > 0) }
  }
}

test "a blank leaves an item that another can't do without" {
  // These are the blanks of f(?a + ?b, ?b + ?c), and only the first row is in both sums.
  expect dealt([[0], [0, 1], [1]], [[1, 1], [1, 0], [0, 1]]) == [[0, 1, 0], [1, 0, 0], [0, 0, 1]]
}

test "long sums don't hold it up" {
  three: List<List<Size>> = [[0, 1], [0, 1], [0, 1]]
  shared = List.filled_by(1000, _ => List.filled(2, 1))
  expect dealt(three, shared) is not none
  expect dealt(three, shared + [[1, 0]]) is none

  // There's nothing for the last blank, whatever the others take.
  expect dealt(three + [[0]], shared) is none
}
