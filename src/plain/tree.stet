// The discrimination tree: a prefix tree over the keys of expressions, packed into flat bytes.
//
// An expression's key is its symbols' codes in operator-first order, with its variables numbered
// 0, 1, 2… as they first appear. So expressions that differ only by a renaming have the same key.
// The tree is a row of nodes, and each node is a block (packed.stet) that holds:
//
//   a size    twice the length of the label in bytes, plus 1 if the node is a leaf
//   the label one or more codes, which every key below the node has next
//   the rest  a row of child nodes, or in a leaf, the items that have this key
//
// A block begins with its length, so a search steps over a whole subtree in one move.
import ../codes { Code }
import ../packed { Damaged, Reader }
import ../pattern { Step }
import ./terms { Term }

// A key is cut off after this many symbols. Otherwise the keys of all of a deeply nested formula's
// parts would take space that's quadratic in its length. It changes no search's results.
pub const usual_key_length = 48

// Where a key and the item that follows it are, in a list of records.
type Entry { start: Size, key_end: Size, end: Size }

fn Entry.key(self, records: [u8]) -> [u8] { records[@start..@key_end] }

pub type Builder {
  key_length: Size,
  records: List<u8> = [],
  entries: List<Entry> = [],
  variables: List<Code> = [],  // working memory for `add`
  stack: List<Term> = [],      // likewise
}

pub fn Builder.new(key_length: Size) -> Builder {
  require key_length > 0

  Builder { key_length }
}

// Files an item under a term's key.
pub fn Builder.add(edit self, store: [u8], term: Term, item: [u8]) {
  start = @records.size
  @variables.clear()
  @stack.clear()
  @stack.push(term)
  for _ in 0..@key_length {
    next = @stack.pop() else break
    code = terms.open(store, next, edit @stack) catch _ { panic("the store was only just built") }
    numbered = if codes.is_variable(code) { codes.of_variable(@number_of(code)) } else { code }
    packed.put_size(edit @records, numbered)
  }

  key_end = @records.size
  @records.extend(item)
  @entries.push(Entry { start, key_end, end: @records.size })
}

fn Builder.number_of(edit self, variable: Code) -> Size {
  if @variables.find(variable) is some(number) { return number }
  @variables.push(variable)
  @variables.size - 1
}

// Returns the tree.
pub fn Builder.pack(take self) -> List<u8> {
  var entries = take @entries
  entries.sort_by(entry => entry.key(@records))
  records = gathered(take @records, edit entries)

  // A node's length is only known after its children's, so the tree is written back to front.
  var out = List<u8>()
  put_row_reversed(edit out, records, entries, 0)
  out.reverse()
  out
}

// Puts the records in the order of their entries, so that each subtree's are together in the cache.
fn gathered(take records: List<u8>, edit entries: [Entry]) -> List<u8> {
  var out = List<u8>()
  out.reserve(records.size)
  for at in 0..entries.size {
    if entries.get(at + 16) is some(later) { records.prefetch(later.start) }
    entry = entries[at]
    start = out.size
    out.extend(records[entry.start..entry.end])
    entries[at] = Entry { start, key_end: start + entry.key_end - entry.start, end: out.size }
  }

  out
}

// Writes a node for each symbol that follows the first `shared` bytes of some sorted entries' keys.
// This recurses no deeper than a key is long.
fn put_row_reversed(edit out: List<u8>, records: [u8], entries: [Entry], shared: Size) {
  var end = entries.size
  while end > 0 {
    last_key = entries[end - 1].key(records)[shared..]
    symbol = first_code(last_key)
    start = entries[..end].partition_point(entry => entry.key(records)[shared..] < symbol)
    label = whole_codes(last_key.common_prefix(entries[start].key(records)[shared..]))

    // No key is the start of a longer one, so if one ends here then they all do.
    is_leaf = label.size == last_key.size
    node_start = out.size
    if is_leaf {
      put_reversed(edit out, (edit bytes) => {
        for entry in entries[start..end] { bytes.extend(records[entry.key_end..entry.end]) }
      })
    } else {
      put_row_reversed(edit out, records, entries[start..end], shared + label.size)
    }

    put_reversed(edit out, (edit bytes) => {
      packed.put_size(edit bytes, 2 * label.size + Int(is_leaf))
      bytes.extend(label)
    })

    node_size = out.size - node_start
    put_reversed(edit out, (edit bytes) => packed.put_size(edit bytes, node_size))
    end = start
  }
}

inline fn put_reversed(edit out: List<u8>, put: fn(edit List<u8>)) {
  start = out.size
  put(edit out)
  out[start..].reverse()
}

// Only the last byte of a code is below 0x80.
fn first_code(bytes: [u8]) -> [u8] {
  bytes[..=bytes.find_where(byte => byte < 0x80) else panic("a key is made of whole codes")]
}

fn whole_codes(bytes: [u8]) -> [u8] {
  bytes[..=bytes.find_last_where(byte => byte < 0x80) else panic("the keys share a code")]
}

// How far a search has come, down one path of the tree.
type Progress {
  depth: Size = 0,   // how many symbols it has passed
  step: Size = 0,    // the step that the next symbol belongs to
  missing: Int = 0,  // how many operands that step's blank still lacks, if it has begun
}

// A search only reads the parts of these that its Progress has passed, so it has nothing to undo
// when it goes back to try another node.
type Trail {
  symbols: List<Code>,
  starts: List<Size>,  // where in `symbols` each step began
}

// Passes `visit` the items of each leaf whose key fits the steps. Those are exactly the expressions
// that match, except that one whose key was cut off may still differ further on.
pub fn search(tree: [u8], steps: [Step], visit: fn([u8]) fails Damaged) {
  var trail = Trail { symbols: [], starts: List<Size>.filled(steps.size, 0) }
  var rows: List<(Reader, Progress)> = [(Reader { rest: tree }, Progress {})]
  while rows.pop() is some((siblings, above)) {
    var row = siblings
    while not row.is_done() {
      var node = Reader { rest: row.block() }, progress = above
      header = node.size()
      if not trail.follow(steps, node.bytes(header / 2), edit progress) { continue }
      if header % 2 == 1 {
        visit(node.rest)
      } else {
        rows.push((row, above))
        rows.push((node, progress))
        break
      }
    }
  }
}

// Moves past a node's label. Returns false as soon as it doesn't fit the steps.
inline fn Trail.follow(edit self, steps: [Step], label: [u8], edit progress: Progress) -> Bool {
  @symbols.truncate(progress.depth)
  var reader = Reader { rest: label }
  while not reader.is_done() {
    code = reader.size()
    step = steps.get(progress.step) else fail Damaged {}  // The key runs past its expression's end.
    if progress.missing == 0 { @starts[progress.step] = progress.depth }
    if not @allows(steps, progress.step, code) { return false }

    @symbols.push(code)
    progress.depth += 1
    if step is :blank(_) {
      operands = max(progress.missing, 1) - 1
      progress.missing = operands.checked_add(codes.arity(code)) else fail Damaged {}
    }

    if progress.missing == 0 { progress.step += 1 }
  }

  true
}

// Whether `code` can come next, as part of the step at position `at`.
inline fn Trail.allows(self, steps: [Step], at: Size, code: Code) -> Bool {
  match steps[at] {
    :fixed(expected) => code == expected
    :variable(first) | :blank(first) if first < at => {
      code == @symbols[@starts[first] + @symbols.size - @starts[at]]
    }
    :variable(_) => codes.is_variable(code) and not @is_taken(steps[..at], code)
    :blank(_) => true
  }
}

fn Trail.is_taken(self, earlier_steps: [Step], variable: Code) -> Bool {
  for at, step in earlier_steps {
    if step is :variable(_) and @symbols[@starts[at]] == variable { return true }
  }

  false
}
