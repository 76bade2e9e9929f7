// Works out the key of each distinct part of each formula, and lists the formulas by key.
import ./chunk { boundary }
import ./dictionary { Dictionary }
import ./key { Key, Outline }
import ./node { Term, first_term }
import ./numbering { Numbering }

// How many formulas a run can have, so that each is a u16.
const run_size = 1 << 16

// One key of a run. A formula is listed once, however many of its parts have the key.
pub data Entry { key: Key, end: u32, parts: u32 }

// Some formulas that follow each other in the journal, by key.
pub data Run {
  first_formula: Size,
  entries: List<Entry>,  // in order of key. Each one's formulas start where the last one's end
  formulas: List<u16>,   // counted from the first
}

pub inline fn Run.formulas_of(self, entry: Int) -> [u16] {
  start = if entry == 0 { 0 } else { @entries[entry - 1].end }
  @formulas[start..@entries[entry].end]
}

// Most of a formula's tokens are among the first small terms, whose keys are worked out just once.
pub const most_common_terms = 1 << 16

// `formula` is the last one that the term was filed for, counted from 1.
type Common { formula: u32, heads: u32, key_number: u16, left: u16, right: u16 }

// It's as if this had been filed for every formula already.
const never_filed = u32.max_value()

// What the filing of every chunk starts from.
pub type Start { nodes: [u64], keys: Numbering, common: List<Common> }

pub fn Start.new(terms: read Dictionary, common_terms: Size = most_common_terms) -> Start {
  require first_term <= common_terms <= most_common_terms

  var keys = Numbering.new()
  common = List.filled_by(min(terms.small_end, common_terms), term => {
    stored = node.unpack(terms.nodes[term]).without_name()
    is_filed = stored.head != node.nothing and stored.head != node.comma
    Common {
      formula: if is_filed { 0 } else { never_filed },
      heads: key.stored_outline(terms.nodes, u32(term)).heads,
      key_number: if is_filed { u16(keys.number(key.of_stored(terms.nodes, stored))) } else { 0 },
      left: u16(stored.left),
      right: u16(stored.right),
    }
  })

  Start { nodes: terms.nodes, keys, common }
}

type Filer {
  nodes: [u64],
  keys: Numbering,
  common: List<Common>,  // by term
  uses: List<u32> = [],  // the number of each part's key, a formula at a time
  ends: List<u32> = [],  // where each formula's uses end
  formula: u32 = 1,
  waiting_keys: List<Key> = [],  // keys are numbered in batches, which is quicker
  waiting_uses: List<u32> = [],  // and this is where those numbers go
  few_rare: List<Term> = [],     // the other terms that this formula has had
  more_rare: Set<Term> = Set(),  // and any more, once that list is long
  stack: List<Term> = [],
}

// Files a chunk's tokens.
pub fn file(start: Start, tokens: [u32], first_formula: Size) -> List<Run> {
  var runs = List<Run>(), at = 1
  while at < tokens.size {
    var filer = Filer { nodes: start.nodes, keys: start.keys, common: start.common }
    filer.uses.reserve(3 * tokens.size / 2)
    at = filer.add_formulas(tokens, at)
    filer.number_keys()
    runs.push(filer.sorted(first_formula + runs.size * run_size))
  }

  runs
}

// Returns where it stopped, which is at the end unless the run is full.
fn Filer.add_formulas(edit self, tokens: [u32], start: Int) -> Int {
  var operands = List<Outline>()
  for at in start..tokens.size {
    if tokens.get(at + 24) is some(later) {
      @nodes.prefetch(later)
      @common.prefetch(min(Int(later), @common.size))
    }

    token = tokens[at]
    if token >= first_term {
      if tokens[at + 1] == boundary {
        @add_whole(token)
      } else if token < @common.size {
        @add_common(token)
      } else {
        @add_parts(token)
      }

      operands.push(@outline(token))
    } else if token != boundary {
      head = Int(token)
      base = operands.size - 2 + Int(node.is_unary(head))
      first = operands[base]
      second = if node.is_unary(head) { Outline {} } else { operands[base + 1] }
      if head != node.comma {
        @add_key(key.of(head, first, second) | u64(Int(tokens[at + 1] == boundary)))
      }

      // This appears nowhere else, so it gets a number that no term has.
      operands[base] = key.outline((1 << 31) + u32(at), head, first, second)
      operands.truncate(base + 1)
    } else {
      operands.pop()
      @end_formula()
      if @ends.size == run_size { return at + 1 }
    }
  }

  tokens.size
}

inline fn Filer.end_formula(edit self) {
  @ends.push(u32(@uses.size))
  @formula += 1
  @few_rare.clear()
  if not @more_rare.is_empty() { @more_rare = Set() }
  if @waiting_keys.size >= 1024 { @number_keys() }
}

inline fn Filer.outline(self, term: Term) -> Outline {
  common = @common.get(term) else return key.stored_outline(@nodes, term)
  Outline { term, left: common.left, right: common.right, heads: common.heads }
}

inline fn Filer.add_key(edit self, part: Key) {
  @waiting_keys.push(part)
  @waiting_uses.push(u32(@uses.size))
  @uses.push(0)
}

fn Filer.number_keys(edit self) {
  @keys.number_each(@waiting_keys, (at, number) => { @uses[@waiting_uses[at]] = number })
  @waiting_keys.clear()
  @waiting_uses.clear()
}

// Adds a formula that's just one term.
fn Filer.add_whole(edit self, term: Term) {
  stored = node.unpack(@nodes[term]).without_name()
  @add_key(key.of_stored(@nodes, stored) | key.whole_formula)
  for operand in [stored.left, stored.right] { @add_parts(operand) }
}

// Adds a term and all that's in it, apart from what this formula has had already.
fn Filer.add_parts(edit self, outermost: Term) {
  var term = outermost
  loop {
    if term < @common.size {
      @add_common(term)
    } else if @is_new(term) {
      stored = node.unpack(@nodes[term]).without_name()
      if stored.head != node.comma {
        @add_key(key.of(stored.head, @outline(stored.left), @outline(stored.right)))
      }

      @stack.push(stored.right)
      term = stored.left
      continue
    }

    term = @stack.pop() else return
  }
}

// Notes a rare term, and returns false if this formula has had it already.
inline fn Filer.is_new(edit self, term: Term) -> Bool {
  if @few_rare.has(term) { return false }
  if @few_rare.size == 32 { return @more_rare.add(term) }
  @few_rare.push(term)
  true
}

// Adds a common term, whose operands can only be common names.
inline fn Filer.add_common(edit self, term: Term) {
  parts = [term, u32(@common[term].left), u32(@common[term].right)]

  // Whether each is new can't be predicted, so each is written, and then kept or not.
  var size = @uses.size
  @uses.extend([u32(0); 3])
  for part in parts {
    edit common = @common[part]
    @uses[size] = common.key_number
    size += Int(common.formula < @formula)
    common.formula = max(common.formula, @formula)
  }

  @uses.truncate(size)
}

// Where a key's formulas end so far, and the last of them, counted from 1.
type Tail { end: u32 = 0, formula: u32 = 0, parts: u32 = 0 }

// This is a counting sort. The first pass measures each key's list, and the second fills it in.
fn Filer.sorted(take self, first_formula: Size) -> Run {
  var tails = List.filled(@keys.keys.size, Tail {})
  @each_use((formula, number) => {
    edit tail = tails[number]
    tail.end += u32(Int(tail.formula != formula))
    tail.formula = formula
    tail.parts += 1
  })

  // Until they're in order, each entry has its key's number in place of its end.
  var entries = List.filled_by(tails.size, number => {
    Entry { key: @keys.keys[number], end: u32(number), parts: tails[number].parts }
  })

  entries.retain(entry => entry.parts > 0)
  entries.sort_by_int(entry => Int(entry.key))
  var total: u32 = 0
  for edit entry in entries {
    total += replace(edit tails[entry.end], Tail { end: total }).end
    entry.end = total
  }

  var formulas = List.filled(total, u16(0))
  @each_use((formula, number) => {
    edit tail = tails[number]
    tail.end += u32(Int(tail.formula != formula))
    tail.formula = formula
    formulas[tail.end - 1] = u16(formula - 1)
  })

  Run { first_formula, entries, formulas }
}

inline fn Filer.each_use(self, visit: fn(u32, u32)) {
  var start: u32 = 0
  for at, end in @ends {
    for number in @uses[start..end] { visit(u32(at + 1), number) }
    start = end
  }
}
