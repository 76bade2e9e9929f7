// Finds the subexpressions that recur, and replaces each with one token.
//
// It works upward in rounds. An operator is ready once its operands are all terms, and equal
// subexpressions get ready in the same round. One that appears just once is left as it is, and then
// nothing that contains it can recur, so most large subexpressions are never looked up.
import parallel
import ./node { Node, Term, first_term }
import ./numbering { Numbering, has_no_repeats }

// Tokens stay in their places until the last round. A new term takes its operator's place, and its
// operands become a gap before it. Each of a gap's tokens has this bit, and the first and the last
// also have its length.
const gap: u32 = 1 << 31

// Each round's nodes are dealt into buckets by their hashes, so that a bucket's table fits in a
// core's cache.
pub const usual_bucket_size = 16_384
const most_buckets = 256

type Work {
  chunk: Size,
  tokens: List<u32>,
  ready: List<u32> = [],   // the positions of this round's operators, in order
  buckets: List<u8> = [],  // the bucket of each
  nodes: List<u64> = [],   // their packed nodes, by bucket
  bounds: List<u32> = [],  // where each bucket starts in `nodes`, and where the last ends
}

// What a round found in one bucket.
type Tally {
  recurring: List<u64>,
  numbers: List<u32>,  // for each node in turn, its position in `recurring` plus one, or else 0
  starts: List<Int>,   // where each busy chunk's are in `numbers`
  first_term: Int = 0,
}

// Adds to `nodes` each subexpression that recurs in the chunks' tokens.
pub fn share(
  edit nodes: List<u64>,
  edit chunks: [List<u32>],
  bucket_size: Size = usual_bucket_size,
) {
  require bucket_size > 0

  var works = List.filled_by(chunks.size, at => Work { chunk: at, tokens: chunks[at].take() })
  works.parallel_each((_, edit work) => work.find_ready())

  var busy = put_busy_first(edit works)
  while busy > 0 {
    count = works[..busy].sum(work => work.ready.size)
    share_ready(edit nodes, edit works[..busy], min(count.ceil_div(bucket_size), most_buckets))
    busy = put_busy_first(edit works[..busy])
  }

  works.parallel_each((_, edit work) => work.close_gaps())
  for edit work in works { chunks[work.chunk] = work.tokens.take() }
}

// Returns how many chunks have operators that are ready, and keeps those in order. The others are
// finished, so the many rounds of one long formula don't have to visit them.
fn put_busy_first(edit works: [Work]) -> Size {
  var busy = 0
  for at in 0..works.size {
    if works[at].ready.is_empty() { continue }
    works.swap(busy, at)
    busy += 1
  }

  busy
}

fn share_ready(edit nodes: List<u64>, edit works: [Work], bucket_count: Size) {
  for_each(edit works, bucket_count > 1, (_, edit work) => work.deal(bucket_count))

  var tallies = parallel.filled_by(bucket_count, bucket => tally(works, bucket))
  for edit found in tallies {
    found.first_term = nodes.size
    nodes.extend(found.recurring)
  }

  for_each(edit works, bucket_count > 1, (at, edit work) => work.replace(tallies, at))
}

inline fn is_term(token: u32) -> Bool { token >= first_term }

inline fn is_binary(token: u32) -> Bool {
  (token != node.nothing) & (token < first_term) & (not node.is_unary(token))
}

fn Work.find_ready(edit self) {
  var ready = List.filled(@tokens.size / 2 + 1, u32(0)), count = 0
  for at in 2..@tokens.size {
    token = @tokens[at]
    has_operands = node.is_unary(token) | (is_binary(token) & is_term(@tokens[at - 2]))
    ready[count] = u32(at)
    count += Int(has_operands & is_term(@tokens[at - 1]))
  }

  @ready = copy ready[..count]
}

// Returns the position of the token before the term at `at`.
inline fn before(tokens: [u32], at: Int) -> Int {
  at - 1 - if tokens[at - 1] >= gap { Int(tokens[at - 1] - gap) } else { 0 }
}

inline fn after(tokens: [u32], at: Int) -> Int {
  at + 1 + if tokens[at + 1] >= gap { Int(tokens[at + 1] - gap) } else { 0 }
}

fn Work.deal(edit self, bucket_count: Size) {
  nodes = @ready.map(at => node_at(@tokens, at).packed())
  @buckets = nodes.map(packed => u8(Int(numbering.hash(packed) >> 56) * bucket_count / 256))
  @bounds = List.filled(bucket_count + 1, u32(0))
  for bucket in @buckets { @bounds[Int(bucket) + 1] += 1 }
  for bucket in 0..bucket_count { @bounds[bucket + 1] += @bounds[bucket] }

  var next = copy @bounds
  @nodes = List.filled(nodes.size, u64(0))
  for at, bucket in @buckets {
    @nodes[next[bucket]] = nodes[at]
    next[bucket] += 1
  }
}

inline fn node_at(tokens: [u32], at: Int) -> Node {
  head = Int(tokens[at])
  if node.is_unary(head) { return Node { head, left: tokens[at - 1] } }
  Node { head, left: tokens[before(tokens, at - 1)], right: tokens[at - 1] }
}

fn Work.nodes_in(self, bucket: Int) -> [u64] { @nodes[@bounds[bucket]..@bounds[bucket + 1]] }

spec fn nodes_of(works: [Work], bucket: Int) -> [u64] {
  works.flat_map(work => {
    work.nodes.slice(work.bounds.get(bucket) else 0, work.bounds.get(bucket + 1) else 0) else []
  })
}

fn tally(works: [Work], bucket: Int) -> Tally {
  // A node that recurs gets one term, which is the same each time, and any other gets none.
  spec all = nodes_of(works, bucket)
  claim has_no_repeats(result.recurring)
  claim result.numbers.size == all.size and every at, number in result.numbers {
    if all.count_of(all[at]) > 1 {
      result.recurring.get(number - 1) == all[at]
    } else {
      number == 0
    }
  }

  count = works.sum(work => work.nodes_in(bucket).size)
  var seen = Numbering.new(count), numbers = List<u32>(), starts = List<Int>()
  numbers.reserve_exact(count)
  for at, work in works {
    invariant are_numbers_for(nodes_of(works[..at], bucket), numbers, seen.keys)

    starts.push(numbers.size)
    add_numbers(edit numbers, edit seen, work.nodes_in(bucket))
  }

  prove every at in 0..all.size { all.count_of(all[at]) == numbers.count_of(numbers[at]) } by {
    counts_agree(all, numbers, seen.keys, numbers[at])
  }

  recurring = keep_recurring(edit numbers, seen.keys)
  Tally { recurring, numbers, starts }
}

spec fn are_numbers_for(nodes: [u64], numbers: [u32], keys: [u64]) -> Bool {
  numbers.size == nodes.size and every at, number in numbers { keys.get(number) == nodes[at] }
}

proof fn counts_agree(nodes: [u64], numbers: [u32], keys: [u64], number: u32) {
  require are_numbers_for(nodes, numbers, keys), has_no_repeats(keys), number < keys.size
  claim nodes.count_of(keys[number]) == numbers.count_of(number)

  if nodes.size > 0 {
    counts_agree(nodes[..nodes.size - 1], numbers[..nodes.size - 1], keys, number)
  }
}

inline fn add_numbers(edit numbers: List<u32>, edit seen: Numbering, nodes: [u64]) {
  spec start = old numbers.size
  claim (old numbers).is_prefix_of(numbers) and (old seen.keys).is_prefix_of(seen.keys)
  claim numbers.size >= start and are_numbers_for(nodes, numbers[start..], seen.keys)

  seen.number_each(nodes, (_, number) => numbers.push(number))
}

// Returns the keys whose numbers recur, and changes the numbers to those of a Tally.
inline fn keep_recurring(edit numbers: [u32], keys: [u64]) -> List<u64> {
  proved require has_no_repeats(keys)
  claim has_no_repeats(result)
  claim every at, was in old numbers {
    if (old numbers).count_of(was) > 1 {
      result.get(numbers[at] - 1) == keys.get(was)
    } else {
      numbers[at] == 0
    }
  }

  var counts = List.filled(keys.size, u32(0)), recurring = List<u64>()
  for at, number in numbers {
    invariant every one: u32 {
      one >= keys.size or counts[one] == numbers[..at].count_of(one)
    }

    counts[number] += 1
  }

  spec times = counts
  for number in 0..keys.size {
    invariant has_no_repeats(recurring) and every one in recurring { keys[..number].has(one) }
    invariant every done in 0..number {
      if times[done] > 1 {
        recurring.get(counts[done] - 1) == keys[done]
      } else {
        counts[done] == 0
      }
    }

    if counts[number] > 1 { recurring.push(keys[number]) }
    counts[number] = if counts[number] > 1 { u32(recurring.size) } else { 0 }
  }

  for edit number in numbers { number = counts[number] }
  recurring
}

// Replaces the operators that recur with their terms, and notes those that are then ready.
fn Work.replace(edit self, tallies: [Tally], position: Int) {
  @nodes = []
  var next = tallies.map(found => found.starts[position]), ready = List<u32>()
  for turn, at in @ready {
    bucket = @buckets[turn]
    number = tallies[bucket].numbers[next[bucket]]
    next[bucket] += 1
    if number == 0 { continue }

    start = put_term(edit @tokens, at, u32(tallies[bucket].first_term + number - 1))
    if ready_parent(@tokens, start, at) is some(parent) { ready.push(u32(parent)) }
  }

  @ready = ready
  @buckets = []
}

// Returns where the gap that it leaves starts.
inline fn put_term(edit tokens: [u32], at: Int, term: Term) -> Int {
  first = if node.is_unary(tokens[at]) { at - 1 } else { before(tokens, at - 1) }
  start = before(tokens, first) + 1
  tokens[first] = gap
  tokens[start] = gap + u32(at - start)
  tokens[at - 1] = gap + u32(at - start)
  tokens[at] = term
  start
}

// Returns the position of the operator over a new term, if that was the last operand that it
// needed.
inline fn ready_parent(tokens: [u32], start: Int, at: Int) -> Int? {
  next = after(tokens, at)
  if is_term(tokens[next]) {
    return if is_binary(tokens[next + 1]) { next + 1 } else { none }
  }

  is_ready = node.is_unary(tokens[next]) | (is_binary(tokens[next]) & is_term(tokens[start - 1]))
  if is_ready { next } else { none }
}

fn Work.close_gaps(edit self) {
  var count = 0
  for at in 0..@tokens.size {
    token = @tokens[at]
    @tokens[count] = token
    count += Int(token < gap)
  }

  @tokens.truncate(count)
}

// A long formula that appears twice takes a round for each level, and those are too small to be
// worth waking the other cores.
inline fn for_each(edit works: [Work], is_large: Bool, f: pure fn(Int, edit Work)) {
  if is_large {
    works.parallel_each(f)
  } else {
    for at, edit work in works { f(at, edit work) }
  }
}
