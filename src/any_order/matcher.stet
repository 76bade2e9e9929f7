// Tries a query on a formula's parts, in any order.
//
// It follows the plan's steps, and when one fails, goes back to the last that had another choice.
// Choices are tried in the author's order, so which way is found never depends on the letters.
import ./flat
import ./layout { Layout, has_items }
import ./plan { Plan, Step, Want }
import ./portions { Dealer }

// How many of a part's terms or factors a match uses.
pub type Fit = all | partial

// The query's outermost part is no operand, so its position can mean that an operand has no owner.
const free: u32 = 0

// Holds the working memory for matching, and the last match until the next is tried.
pub type Matcher {
  plan: read Plan,
  fit: Fit = :all,  // the kind that's being looked for
  is_holding: Bool = false,

  // By the query's parts:
  found: List<u32>,  // the formula's part that lies under it
  spare: List<Int>,  // how many more items that has than are spoken for

  owners: List<u32> = [],  // by the formula's parts, the query's part that has taken it

  // By class:
  is_taken: List<Bool> = [],  // by one of the query's variables
  wanted: List<Int> = [],     // how many a blank has yet to take
  rows: List<Size?> = [],     // its row of the dealer's stock

  dealers: List<Dealer>,  // for each of the plan's ties
  row_classes: List<u32> = [],
  portions: List<Int> = [],
}

pub fn Matcher.new(plan: read Plan) -> Matcher {
  Matcher {
    plan,
    found: List.filled(plan.wants.size, u32(0)),
    spare: List.filled(plan.wants.size, 0),
    dealers: plan.ties.map(tie => Dealer.new(tie.puzzle)),
  }
}

// Gets ready for another formula. Each call after this takes the same layout.
pub fn Matcher.begin(edit self, edit within: Layout) {
  within.classify()
  @is_holding = false
  @owners.clear()
  @owners.grow_to(within.parts.size, free)
  @is_taken.clear()
  @is_taken.grow_to(within.class_count, false)
  @wanted.grow_to(within.class_count, 0)
  @rows.grow_to(within.class_count, none)
}

// Returns none if the part doesn't match. A match uses all of its items if it can.
pub fn Matcher.try_part(edit self, within: Layout, part: u32) -> Fit? {
  if @is_holding { @release(within) }
  @found[0] = part
  @fit = :all
  if @run(within) { return :all }
  @fit = :partial
  if has_items(@plan.wants[0].head) and @run(within) { :partial } else { none }
}

// If it finds no match then it has undone all that it did.
fn Matcher.run(edit self, within: Layout) -> Bool {
  steps = @plan.steps
  var done = 0, is_retry = false
  loop {
    if done == steps.size {
      @is_holding = @can_deal(within, @dealers.size - 1)
      if @is_holding { return true }
    } else if @do(within, steps[done], is_retry) {
      (done, is_retry) = (done + 1, false)
      continue
    }

    if done == 0 { return false }
    (done, is_retry) = (done - 1, true)
    @undo(within, steps[done])
  }
}

// Takes a step in its first way, or on a retry, in its next. Returns false if there's none.
inline fn Matcher.do(edit self, within: Layout, step: Step, is_retry: Bool) -> Bool {
  match step {
    :place(at) => {
      if is_retry { return false }
      want = @plan.wants[at]
      part = if at == 0 { @found[0] } else { within.operand(@found[want.parent], want.is_second) }
      @lay(within, at, part)
    }
    :choose(at) => @choose(within, at, is_retry)
    :count(at) => {
      want = @plan.wants[at]
      not is_retry and @has_room(within, want, @found[want.parent] + 1, want.twins.later + 1)
    }
    :take(at) => not is_retry and @take_value(within, at)
    :close(at) => not is_retry and (@spare[at] == 0 or (at == 0 and @fit is :partial))
    :deal(tie) => not is_retry and @can_deal(within, tie)
    :guess(factor, term) => @guess(within, factor, term, is_retry)
  }
}

inline fn Matcher.undo(edit self, within: Layout, step: Step) {
  match step {
    :place(at) | :choose(at) => {
      want = @plan.wants[at]
      @owners[@found[at]] = free
      if flat.is_variable(want.head) and want.source == at {
        @is_taken[within.classes[@found[at]]] = false
      }
    }
    :take(at) => {
      count = @give_back(within, at)
      @spare[@plan.wants[at].parent] += count - 1
    }
    :count(_) | :close(_) | :deal(_) | :guess(_, _) => {}
  }
}

fn Matcher.release(edit self, within: Layout) {
  for step in reverse @plan.steps { @undo(within, step) }
  for at, want in @plan.wants {
    if want.has_blank_item {
      within.each_operand(@found[at], item => { @owners[item] = free })
    }
  }

  @is_holding = false
}

// Lays one of the query's parts over one of the formula's, unless their tops rule that out.
inline fn Matcher.lay(edit self, within: Layout, at: u32, part: u32) -> Bool {
  want = @plan.wants[at]
  if not may_fit(want, within, part) { return false }
  spare = Int(within.parts[part].arity) - Int(want.arity)
  if has_items(want.head) {
    if at == 0 and @fit is :partial {
      if spare == 0 { return false }
    } else if spare > 0 and not want.has_blank_item {
      return false
    }
  }

  class = within.classes[part]
  if want.source != at {
    if class != within.classes[@found[want.source]] { return false }
  } else if flat.is_variable(want.head) {
    if @is_taken[class] { return false }
    @is_taken[class] = true
  }

  @found[at] = part
  @spare[at] = spare
  true
}

// It's false only if the part can't match, whatever the names stand for.
pub inline fn may_fit(want: Want, within: Layout, part: u32) -> Bool {
  other = within.parts[part]
  want.marks & ~other.marks == 0
    and want.allows(other.head)
    and other.arity >= want.arity
    and other.size >= want.size
}

fn Matcher.choose(edit self, within: Layout, at: u32, is_retry: Bool) -> Bool {
  want = @plan.wants[at]
  parent = @found[want.parent]

  // Twins could change places, so each only tries what comes after the last one's choice.
  previous = if is_retry { at } else { want.twins.previous }
  var start = if previous is some(other) { within.after(@found[other]) } else { parent + 1 }
  while @next_choice(within, parent, start) is some(part) {
    start = within.after(part)
    if not @lay(within, at, part) { continue }
    if not @has_room(within, want, start, want.twins.later) {
      @undo(within, :choose(at))
      return false
    }

    @owners[part] = at
    return true
  }

  false
}

// Returns false unless `count` of the free operands from `start` on may do for some twins.
fn Matcher.has_room(self, within: Layout, want: Want, start: u32, count: Size) -> Bool {
  var part = start, missing = count
  while missing > 0 and part < within.after(@found[want.parent]) {
    is_open = if want.twins.must_differ { @is_next(within, part) } else { @owners[part] == free }
    if is_open and may_fit(want, within, part) { missing -= 1 }
    part = within.after(part)
  }

  missing == 0
}

// Operands that are the same are taken in order, so only the first that's free is worth trying.
inline fn Matcher.is_next(self, within: Layout, part: u32) -> Bool {
  previous = within.repeats[part]
  @owners[part] == free and (previous == 0 or @owners[previous] != free)
}

inline fn Matcher.next_choice(self, within: Layout, parent: u32, start: u32) -> u32? {
  var part = start
  while part < within.after(parent) {
    if @is_next(within, part) { return part }
    part = within.after(part)
  }

  none
}

// Tries each free factor, and then each free term that has several factors. Twins go in order, as
// they do in `choose`.
fn Matcher.guess(edit self, within: Layout, factor: u32, term: u32, is_retry: Bool) -> Bool {
  (product, sum) = (@found[@plan.wants[factor].parent], @found[@plan.wants[term].parent])
  twins = @plan.wants[factor].twins
  previous = if is_retry { factor } else { twins.previous }
  var part =
    @next_value(within, product, sum, previous.map(other => @found[other])) else return false
  while not @is_next(within, part) {
    part = @next_value(within, product, sum, part) else return false
  }

  @found[factor] = part
  for _ in 0..twins.later {
    part = @next_value(within, product, sum, part) else return false
  }

  true
}

// Returns the next of those after `last`, whether or not it repeats an earlier one.
fn Matcher.next_value(self, within: Layout, product: u32, sum: u32, last: u32?) -> u32? {
  var part = if last is some(other) { within.after(other) } else { product + 1 }
  if last.map(other => within.parts[other].parent) != sum {
    while part < within.after(product) {
      if @owners[part] == free { return part }
      part = within.after(part)
    }

    part = sum + 1
  }

  while part < within.after(sum) {
    if @owners[part] == free and within.parts[part].head == layout.product { return part }
    part = within.after(part)
  }

  none
}

fn Matcher.take_value(edit self, within: Layout, at: u32) -> Bool {
  want = @plan.wants[at]
  value = @found[want.source]
  is_several = within.parts[value].head == @plan.wants[want.parent].head
  count = if is_several { Int(within.parts[value].arity) } else { 1 }
  if count - 1 > @spare[want.parent] { return false }

  each_item(within, value, is_several, item => { @wanted[within.classes[item]] += 1 })
  if @take_wanted(within, at) == count {
    @spare[want.parent] -= count - 1
    return true
  }

  each_item(within, value, is_several, item => { @wanted[within.classes[item]] = 0 })
  _ = @give_back(within, at)
  false
}

inline fn each_item(within: Layout, value: u32, is_several: Bool, visit: fn(u32)) {
  if is_several { within.each_operand(value, visit) } else { visit(value) }
}

// Gives a blank the first free items of the classes that are wanted, and returns how many it got.
fn Matcher.take_wanted(edit self, within: Layout, at: u32) -> Int {
  var count = 0
  within.each_operand(@found[@plan.wants[at].parent], item => {
    if @owners[item] == free and @wanted[within.classes[item]] > 0 {
      @wanted[within.classes[item]] -= 1
      @owners[item] = at
      count += 1
    }
  })

  count
}

// Frees a blank's items, and returns how many it had.
fn Matcher.give_back(edit self, within: Layout, at: u32) -> Int {
  var count = 0
  within.each_operand(@found[@plan.wants[at].parent], item => {
    if @owners[item] == at {
      @owners[item] = free
      count += 1
    }
  })

  count
}

// Returns whether the blanks of one of the plan's ties can use up what the steps have left. A blank
// that's in no tie can take anything, and `spare` has kept an item for it.
fn Matcher.can_deal(edit self, within: Layout, tie: Size) -> Bool {
  sums = @plan.ties[tie].sums
  if sums.is_empty() { return true }
  edit dealer = @dealers[tie]
  dealer.clear()
  @row_classes.clear()
  for sum, at in sums {
    within.each_operand(@found[at], item => {
      if @owners[item] != free { return }
      class = within.classes[item]
      row = @rows[class] else @row_classes.size
      if row == @row_classes.size { @row_classes.push(class) }
      @rows[class] = row
      dealer.add(row, sum)
    })
  }

  for class in @row_classes { @rows[class] = none }
  dealer.solve(if @fit is :partial { sums.find(0) } else { none })
}

// After a match, gives those blanks their items. That's only needed to show it.
pub fn Matcher.deal(edit self, within: Layout) {
  require @is_holding

  for uses in @plan.simple {
    var next = 0
    within.each_operand(@found[@plan.wants[uses[0]].parent], item => {
      if @owners[item] != free { return }
      @owners[item] = uses[next]
      if next + 1 < uses.size { next += 1 }
    })
  }

  last = @dealers.size - 1
  tied_uses = @plan.ties[last].uses
  if tied_uses.is_empty() { return }
  @portions.clear()
  for row in 0..@row_classes.size { @portions.extend(@dealers[last].portions(row)) }
  for blank, uses in tied_uses {
    for use in uses {
      for row, class in @row_classes { @wanted[class] = @portions[row * tied_uses.size + blank] }

      _ = @take_wanted(within, use)
    }
  }
}

// After `deal`, lists the parts that lie under one of a blank's uses, in the author's order.
pub fn Matcher.list_under(self, within: Layout, use: u32, edit parts: List<u32>) {
  parent = @plan.wants[use].parent
  parts.clear()
  if not has_items(@plan.wants[parent].head) { return parts.push(@found[use]) }
  within.each_operand(@found[parent], item => if @owners[item] == use { parts.push(item) })
}

// Likewise, the items that a partial match uses.
pub fn Matcher.list_used(self, within: Layout, edit parts: List<u32>) {
  parts.clear()
  within.each_operand(@found[0], item => if @owners[item] != free { parts.push(item) })
}
