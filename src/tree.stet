// The discrimination tree: a prefix tree over the keys of subexpressions (key.stet), in flat bytes.
//
// The tree is a row of nodes, and each node is a block (packed.stet) that holds:
//
//   a label   one or more symbols, which every key below the node has next. The last has 0x80 added
//   the rest  a row of child nodes, or where the keys end, a leaf
//
// A block begins with its length, so a search steps over a whole subtree in one move. A leaf holds:
//
//   a size    twice the number of formulas that have a part with this key, plus 1 if any has several
//   a size    in that case, how many more such parts there are than formulas
//   the rest  those formulas (postings.stet)
//
// The top row is cut into pages, each for a range of keys, which are written and searched on all
// cores. Where a range ends inside a subtree, the next page repeats the path to it.
part proofs/tree

import parallel
import ./filing { Run }
import ./key { Key }
import ./packed { Damaged, Reader }
import ./postings { FormulaCount }

const ends_label: u8 = 0x80

// About how many formulas a page's leaves list in all, unless one of them has more.
pub const usual_page_postings = 50_000

// Returns the pages of a tree that has all the runs' keys.
pub fn pack(
  runs: [Run],
  total: FormulaCount,
  page_postings: Size = usual_page_postings,
) -> List<List<u8>> {
  firsts = first_keys(runs, page_postings)
  parallel.filled_by(firsts.size, page => {
    entries = entries_between(runs, firsts[page], firsts.get(page + 1) else u64.max_value())
    var out = List<u8>()
    put_row(edit out, runs, total, entries, 0)
    out.shrink_to_fit()
    out
  })
}

// Each run's keys are sorted, so samples that all began at 0 would favor the same few. Each run's
// begins this much later than the last one's, wrapping round. Any number that has no factor in
// common with the stride would do, but another would change an index's bytes.
const sample_stagger = 37

// Chooses where each page starts, from a sample of the keys in which each counts by its formulas.
fn first_keys(runs: [Run], page_postings: Size) -> List<Key> {
  stride = max(page_postings / 64, 1)
  var sample = List<Key>()
  for number, run in runs {
    for at in number * sample_stagger % stride..run.formulas.size by stride {
      sample.push(run.entries[run.entries.partition_point(entry => entry.end <= at)].key)
    }
  }

  sample.sort()
  var firsts: List<Key> = [0]
  for at in 0..sample.size by max(page_postings / stride, 1) {
    if at > 0 { firsts.push(sample[at]) }
  }

  firsts.dedup()
  firsts
}

// Where one of the runs has a key.
type RunEntry { key: Key, run: u32, entry: u32 }

// Returns the entries for a range of keys, by key and then in the journal's order.
fn entries_between(runs: [Run], first: Key, end: Key) -> List<RunEntry> {
  var entries = List<RunEntry>()
  for number, run in runs {
    for at in run.entries.partition_point(entry => entry.key < first)..run.entries.size {
      if run.entries[at].key >= end { break }
      entries.push(RunEntry { key: run.entries[at].key, run: u32(number), entry: u32(at) })
    }
  }

  entries.sort_by_int(one => Int(one.key))
  entries
}

// Writes a node for each symbol that follows the first `depth` of some sorted keys.
fn put_row(edit out: List<u8>, runs: [Run], total: FormulaCount, entries: [RunEntry], depth: Size) {
  var rest = entries
  while rest.first() is some(first) {
    symbol = key.symbol(first.key, depth)
    below = rest[..rest.find_where(one => key.symbol(one.key, depth) != symbol) else rest.size]
    shared = key.shared_length(first.key, below[below.size - 1].key)
    start = packed.begin_block(edit out)
    for place in depth..shared { out.push(key.symbol(first.key, place)) }
    out[out.size - 1] |= ends_label
    if shared == key.length {
      put_leaf(edit out, runs, total, below)
    } else {
      put_row(edit out, runs, total, below, shared)
    }

    packed.end_block(edit out, start)
    rest = rest[below.size..]
  }
}

fn put_leaf(edit out: List<u8>, runs: [Run], total: FormulaCount, entries: [RunEntry]) {
  var count = 0, parts = 0
  for one in entries {
    count += runs[one.run].formulas_of(one.entry).size
    parts += runs[one.run].entries[one.entry].parts
  }

  packed.put_size(edit out, 2 * count + Int(parts > count))
  if parts > count { packed.put_size(edit out, parts - count) }
  postings.put(edit out, count, total, add => {
    for one in entries {
      run = runs[one.run]
      for formula in run.formulas_of(one.entry) { add(run.first_formula + formula) }
    }
  })
}

// For each place in a key, a bit for each symbol that may be there.
pub type Filter = [u64; key.length]

pub data Leaf { is_whole: Bool, parts: Size, count: Size, formulas: [u8] }

pub spec fn passes(filter: Filter, symbols: [u8]) -> Bool {
  every at in 0..min(symbols.size, key.length) { has_bit(filter[at], symbols[at] % 64) }
}

// A key and the bytes of its leaf. Where the tree is damaged, it's the symbols above there and
// none.
pub spec data Filed { symbols: [u8], bytes: [u8]? }

pub spec fn Filed.leaf(self) -> Leaf? {
  bytes = try @bytes
  if bytes.size > Size.max_items() { return none }
  read_leaf(bytes, try @symbols.last()) catch _ { return none }
}

spec fn label_size_of(block: [u8], depth: Int) -> Int? {
  (try block.first_items(max(key.length - depth, 0)).find_where(byte => byte >= ends_label)) + 1
}

// All that's in a row of nodes, with nothing skipped.
pub spec fn filed_in(row: [u8], above: [u8]) -> [Filed] {
  decreases row.size

  if row.is_empty() { return [] }
  damage = Filed { symbols: above, bytes: none }
  (block, rest) = packed.split_block(row) else return [damage]
  label_size = label_size_of(block, above.size)
    else return [Filed { symbols: above + block, bytes: none }] + filed_in(rest, above)

  symbols = above + block[..label_size]
  if symbols.size == key.length {
    [Filed { symbols, bytes: block[label_size..] }] + filed_in(rest, above)
  } else {
    filed_in(block[label_size..], symbols) + filed_in(rest, above)
  }
}

pub spec fn passing_in(filter: Filter, row: [u8], above: [u8]) -> [Filed] {
  opaque

  claim if row.is_empty() { result == [] }

  filed_in(row, above).filter(filed => passes(filter, filed.symbols))
}

// The nodes of a row that haven't been looked at, and how many symbols are above them.
type Row { nodes: Reader, depth: Size where it < key.length, above: ProofOnly<List<u8>> }

spec fn Row.is_reached(self, filter: Filter) -> Bool {
  @above.size == @depth and passes(filter, @above)
}

spec fn passing_in_rows(filter: Filter, rows: [Row]) -> [Filed] {
  last = rows.last() else return []
  passing_in(filter, last.nodes.rest, last.above) + passing_in_rows(filter, rows[..rows.size - 1])
}

// Goes through the leaves of a page whose keys get through a filter.
pub type Walk {
  filter: Filter,
  row: Row,
  outer_rows: List<Row> = [],  // from the top down
}
  claim @row.is_reached(@filter) and every row in @outer_rows { row.is_reached(@filter) }

pub spec fn Walk.remaining(self) -> [Filed] {
  passing_in(@filter, @row.nodes.rest, @row.above) + passing_in_rows(@filter, @outer_rows)
}

pub inline fn Walk.new(page: [u8], filter: Filter) -> Walk {
  claim result.remaining() == passing_in(filter, page, [])

  Walk { filter, row: Row { nodes: Reader { rest: page }, depth: 0, above: proof_only([]) } }
}

// Each move of a walk makes this smaller.
pub spec fn Walk.work_left(self) -> Int {
  claim result >= 0

  2 * @row.nodes.rest.size + @outer_rows.sum(row => 2 * row.nodes.rest.size + 1)
}

pub inline fn Walk.next(edit self) -> Leaf? {
  claim never panics
  claim terminates
  claim if succeeds and result is not none { @work_left() < (old self).work_left() }

  // It gives each leaf that gets through the filter and no other, and fails only at damage.
  spec due = (old self).remaining()
  claim fails == (due.size > 0 and due[0].leaf() is none)
  claim if succeeds {
    if due.is_empty() {
      result is none
    } else {
      result == due[0].leaf() and @remaining() == due[1..]
    }
  }

  loop {
    invariant @work_left() <= (old self).work_left() and @remaining() == due
    decreases @work_left()

    if @row.nodes.is_done() {
      @row = try @outer_rows.pop()
      continue
    }

    proof by_first_node(@filter, @row.nodes.rest, @row.above)
    block = @row.nodes.block()
    label_size = passing_label(block, @filter, @row.depth, @row.above) else continue
    depth = @row.depth + label_size
    if depth == key.length { return read_leaf(block[label_size..], block[label_size - 1]) }
    @outer_rows.push(@row)
    spec above = @row.above + block[..label_size]
    @row = Row { nodes: Reader { rest: block[label_size..] }, depth, above: proof_only(above) }
  }
}

// Returns the size of a node's label, or none if the filter stops it.
inline fn passing_label(
  block: [u8],
  filter: Filter,
  depth: Size,
  above: ProofOnly<List<u8>>,
) -> Size? {
  proved require above.size == depth < key.length and passes(filter, above)
  spec size = label_size_of(block, depth)
  claim if not passes(filter, above + block[..size else block.size]) {
    succeeds and result is none
  } else if size is none {
    fails
  } else {
    succeeds and result == size
  }

  for at, byte in block.first_items(key.length - depth) {
    if (filter[depth + at] >> Int(byte % 64)) & 1 == 0 { return none }
    if byte >= ends_label { return at + 1 }
  }

  fail Damaged {}
}

inline fn read_leaf(bytes: [u8], last_symbol: u8) -> Leaf {
  var reader = Reader { rest: bytes }
  header = reader.size()
  more = if header % 2 == 1 { reader.size() } else { 0 }
  parts = u32.of(header / 2 + more) else fail Damaged {}
  is_whole = u64(last_symbol) & key.whole_formula != 0
  Leaf { is_whole, parts, count: header / 2, formulas: reader.rest }
}
