// Works out the key of each distinct part of each formula, and lists the formulas by key.
import hint
import ./chunk { boundary }
import ./dictionary { Dictionary }
import ./key { Key, Outline }
import ./node { Term, first_term }
import ./numbering { Numbering }

// How many formulas a run can have, so that each is a u16.
const run_size = 1 << 16

// One key of a run. A formula is listed once, however many of its parts have the key.
pub data Entry { key: Key, end: u32, parts: u32 }

// Some formulas that follow each other in the journal, by key.
pub data Run {
  first_formula: Size,
  entries: List<Entry>,  // in order of key. Each one's formulas start where the last one's end
  formulas: List<u16>,   // counted from the first
}

pub inline fn Run.formulas_of(self, entry: Int) -> [u16] {
  start = if entry == 0 { 0 } else { @entries[entry - 1].end }
  @formulas[start..@entries[entry].end]
}

// Most of a formula's tokens are among the first small terms, which have a table of their own.
pub const usual_common_terms = 1 << 16

// A filer counts formulas from 2, so that a common term's row can have these instead.
const unmet: u32 = 0
const not_yet: u32 = 1
const never_filed: u32 = 0xffff_ffff

// `formula` is the last one that the term was filed for.
type Common { formula: u32 = unmet, key_number: u32 = 0, outline: Outline = Outline {} }

type Filer {
  keys: Numbering = Numbering.new(),
  uses: List<u32> = [],  // the number of each part's key, a formula at a time
  ends: List<u32> = [],  // where each formula's uses end
  formula: u32 = not_yet + 1,
  common: List<Common>,               // by term
  rare: Numbering = Numbering.new(),  // the other terms that have been seen
  rare_formulas: List<u32> = [],      // and the last formula of each
  stack: List<Term> = [],
}

// Files a chunk's tokens.
pub fn file(
  terms: Dictionary,
  tokens: [u32],
  first_formula: Size,
  common_terms: Size = usual_common_terms,
) -> List<Run> {
  require common_terms >= first_term

  var runs = List<Run>(), at = 1
  while at < tokens.size {
    var filer = Filer { common: List.filled(min(terms.small_end, common_terms), Common {}) }
    filer.common[node.nothing].formula = never_filed
    at = filer.add_formulas(terms.nodes, tokens, at)
    runs.push(filer.sorted(first_formula + runs.size * run_size))
  }

  runs
}

// Returns where it stopped, which is at the end unless the run is full.
fn Filer.add_formulas(edit self, nodes: [u64], tokens: [u32], start: Int) -> Int {
  var operands = List<Outline>()
  for at in start..tokens.size {
    token = tokens[at]
    if token == boundary {
      operands.pop()
      @ends.push(u32(@uses.size))
      @formula += 1
      if @ends.size == run_size { return at + 1 }
    } else if token < first_term {
      head = Int(token)
      base = operands.size - 2 + Int(node.is_unary(head))
      first = operands[base]
      second = if node.is_unary(head) { Outline {} } else { operands[base + 1] }
      if head != node.comma {
        @uses.push(@keys.number(key.of(head, first, second) | u64(Int(tokens[at + 1] == boundary))))
      }

      // This appears nowhere else, so it gets a number that no term has.
      operands[base] = key.outline((1 << 31) + u32(at), head, first, second)
      operands.truncate(base + 1)
    } else {
      if tokens.get(at + 24) is some(later) { nodes.prefetch(later) }
      if tokens[at + 1] == boundary {
        @add_whole(nodes, token)
        operands.push(Outline {})
      } else if token < @common.size {
        @add_common(nodes, token)
        operands.push(@common[token].outline)
      } else {
        @add_parts(nodes, token)
        operands.push(key.stored_outline(nodes, token))
      }
    }
  }

  tokens.size
}

// Adds a formula that's just one term.
fn Filer.add_whole(edit self, nodes: [u64], term: Term) {
  stored = node.unpack(nodes[term]).without_name()
  @uses.push(@keys.number(key.of_stored(nodes, stored) | key.whole_formula))
  for operand in [stored.left, stored.right] { @add_parts(nodes, operand) }
}

// Adds a term and all that's in it, apart from what this formula has had already.
fn Filer.add_parts(edit self, nodes: [u64], outermost: Term) {
  @stack.push(outermost)
  while @stack.pop() is some(term) {
    if term < @common.size {
      @add_common(nodes, term)
      continue
    }

    number = @rare.number(u64(term))
    if number == @rare_formulas.size { @rare_formulas.push(0) }
    if replace(edit @rare_formulas[number], @formula) == @formula { continue }

    stored = node.unpack(nodes[term]).without_name()
    if stored.head != node.comma { @uses.push(@keys.number(key.of_stored(nodes, stored))) }
    @stack.push(stored.left)
    @stack.push(stored.right)
  }
}

// The same for a common term, whose operands can only be common names.
inline fn Filer.add_common(edit self, nodes: [u64], term: Term) {
  if @common[term].formula == unmet { @meet(nodes, term) }
  outline = @common[term].outline

  // Whether each is new can't be predicted, so each is written, and then kept or not.
  var size = @uses.size
  @uses.extend([u32(0); 3])
  for part in [term, outline.left, outline.right] {
    edit common = @common[part]
    @uses[size] = common.key_number
    size += Int(common.formula < @formula)
    common.formula = max(common.formula, @formula)
  }

  @uses.truncate(size)
}

// Fills in a common term's row, and its operands'.
fn Filer.meet(edit self, nodes: [u64], term: Term) {
  hint.no_inline()
  outline = key.stored_outline(nodes, term)
  for part in [term, outline.left, outline.right] {
    if @common[part].formula != unmet { continue }
    stored = node.unpack(nodes[part])
    is_filed = stored.head != node.comma
    @common[part] = Common {
      formula: if is_filed { not_yet } else { never_filed },
      key_number: if is_filed { @keys.number(key.of_stored(nodes, stored)) } else { 0 },
      outline: key.stored_outline(nodes, part),
    }
  }
}

// Where a key's formulas end so far, and the last of them, counted from 1.
type Tail { end: u32 = 0, formula: u32 = 0, parts: u32 = 0 }

// This is a counting sort. The first pass measures each key's list, and the second fills it in.
fn Filer.sorted(take self, first_formula: Size) -> Run {
  var tails = List.filled(@keys.keys.size, Tail {})
  @each_use((formula, number) => {
    edit tail = tails[number]
    tail.end += u32(Int(tail.formula != formula))
    tail.formula = formula
    tail.parts += 1
  })

  // Until they're in order, each entry has its key's number in place of its end.
  var entries = List.filled_by(tails.size, number => {
    Entry { key: @keys.keys[number], end: u32(number), parts: tails[number].parts }
  })

  entries.retain(entry => entry.parts > 0)
  entries.sort_by_int(entry => Int(entry.key))
  var total: u32 = 0
  for edit entry in entries {
    total += replace(edit tails[entry.end], Tail { end: total }).end
    entry.end = total
  }

  var formulas = List.filled(total, u16(0))
  @each_use((formula, number) => {
    edit tail = tails[number]
    tail.end += u32(Int(tail.formula != formula))
    tail.formula = formula
    formulas[tail.end - 1] = u16(formula - 1)
  })

  Run { first_formula, entries, formulas }
}

inline fn Filer.each_use(self, visit: fn(u32, u32)) {
  var start: u32 = 0
  for at, end in @ends {
    for number in @uses[start..end] { visit(u32(at + 1), number) }
    start = end
  }
}
