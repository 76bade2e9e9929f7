// An expression's parts, as a search in any order sees them.
//
// A sum is one part with any number of terms, and a product likewise. `a - b` is a sum of `a` and
// `-b`, and `a > b` is `b < a`. The parts stay in the author's order, outermost first, so a part's
// first operand comes straight after it, and each other one after all that's in the one before.
import ../node { first_term, head_of }
import ../numbering { Numbering }
import ../packed { Damaged }
import ../tokens
import ./flat

pub const sum = u32(head_of(:add))
pub const product = u32(head_of(:multiply))
pub const negation = u32(head_of(:negate))
pub const difference = u32(head_of(:subtract))
pub const comma = u32(node.comma)

// Whether it's the head of a sum or a product, whose terms or factors are its items.
pub inline fn has_items(head: u32) -> Bool { head == sum or head == product }

pub inline fn is_unordered(head: u32) -> Bool {
  has_items(head) or head == u32(head_of(:equal)) or head == u32(head_of(:not_equal))
}

// Returns the head that a token counts as, and whether its operands then change places.
pub inline fn counted_as(token: u32) -> (u32, Bool) {
  if token == difference { return (sum, false) }
  if token == u32(head_of(:greater)) { return (u32(head_of(:less)), true) }
  if token == u32(head_of(:at_least)) { return (u32(head_of(:at_most)), true) }
  (token, false)
}

// Commas are laid out like parts, though they aren't any.
pub data Part {
  head: u32,  // or a name's token
  parent: u32,
  is_second: Bool,              // which of its parent's operands it counts as, where order matters
  start: u32,                   // the position of its first token
  is_subtracted: Bool = false,  // it's the `-b` of `a - b`, so its tokens are just those of `b`
  arity: u32 = 0,
  size: u32 = 1,  // how many parts it has, with itself

  // A bit for each path down from here, chosen by the heads along it. A match has all the paths
  // that the query does, so this rules out most parts at once.
  marks: u64,
}

// A blank may be anything, and all variables are alike.
inline fn mark_of(head: u32) -> u64 {
  bit = if flat.is_variable(head) { 0 } else { head % 64 }
  u64(Int(not flat.is_blank(head))) << bit
}

// Returns a mark for each head that some flat tokens would have, without laying them out. A formula
// that has a match has all those of the query.
pub fn heads_in(expression: [u32]) -> u64 {
  var written: u64 = 0
  for token in expression { written |= mark_of(token) }
  var heads = written
  for token in [difference, u32(head_of(:greater)), u32(head_of(:at_least))] {
    if written & mark_of(token) != 0 {
      heads = (heads & ~mark_of(token)) | mark_of(counted_as(token).0)
    }
  }

  if written & mark_of(difference) != 0 { heads | mark_of(negation) } else { heads }
}

// An operand's marks are rotated by its parent's head and by its side, so that different paths tend
// to end on different bits. The first factor is odd, so each operator gets its own rotation, and
// the second is just far from 0 and 64. Paths that share a bit only make a search slower.
const rotation_per_head = 11
const rotation_for_second = 29

// Returns the marks that an operand gives its parent.
inline fn marks_within(outer: Part, inner: Part) -> u64 {
  side = Int(inner.is_second & (not is_unordered(outer.head)))
  inner.marks.rotate_left((rotation_per_head * outer.head + rotation_for_second * side) % 64)
}

// An operand whose tokens are still to come.
type Hole { parent: u32, is_second: Bool = false, is_subtracted: Bool = false }

// It keeps its memory from one expression to the next.
pub type Layout {
  pub readonly parts: List<Part> = [],

  // `classify` fills these in. Two parts have the same class just when they count as the same.
  // Classes depend on the letters, so no choice may go by their order.
  pub readonly classes: List<u32> = [],
  pub readonly class_count: Size = 0,

  // For each operand whose order doesn't matter, the last one before it that's the same, or else 0.
  pub readonly repeats: List<u32> = [],

  holes: List<Hole> = [],
  operands: List<u64> = [],
  numbering: Numbering = Numbering.new(),
}

pub fn Layout.new() -> Layout { Layout {} }

// Lays out some flat tokens (flat.stet), in place of the last ones.
pub fn Layout.load(edit self, expression: [u32]) {
  @parts.clear()
  @classes.clear()
  @holes.clear()
  @holes.push(Hole { parent: 0 })
  for start, token in expression {
    hole = @holes.pop() else fail Damaged {}
    if token == u32(node.nothing) { fail Damaged {} }
    @add(token, u32(start), hole)
  }

  if not @holes.is_empty() { fail Damaged {} }
  for at in reverse 1..@parts.size {
    inner = @parts[at]
    edit outer = @parts[inner.parent]
    outer.arity += 1
    outer.size += inner.size
    outer.marks |= marks_within(outer, inner)
  }
}

inline fn Layout.add(edit self, token: u32, start: u32, hole: Hole) {
  var parent = hole.parent
  if hole.is_subtracted {
    @parts.push(Part {
      head: negation,
      parent,
      is_second: false,
      start,
      is_subtracted: true,
      marks: mark_of(negation),
    })

    parent = u32(@parts.size - 1)
  }

  // A sum that's a term of a sum has no part of its own, and so for products.
  (head, is_turned) = counted_as(token)
  if not (has_items(head) and @parts.get(parent)?.head == head) {
    is_second = hole.is_second and not hole.is_subtracted
    @parts.push(Part { head, parent, is_second, start, marks: mark_of(head) })
    parent = u32(@parts.size - 1)
  }

  arity = tokens.arity_of(token)
  if arity == 2 {
    @holes.push(Hole { parent, is_second: not is_turned, is_subtracted: token == difference })
  }

  if arity > 0 { @holes.push(Hole { parent, is_second: is_turned }) }
}

// Returns the position after a part and all that's in it. That's its parent's next operand, if any.
pub inline fn Layout.after(self, part: u32) -> u32 { part + @parts[part].size }

// Passes `visit` each of a part's operands, in the author's order.
pub inline fn Layout.each_operand(self, part: u32, visit: fn(u32)) {
  var operand = part + 1
  for _ in 0..@parts[part].arity {
    visit(operand)
    operand = @after(operand)
  }
}

// Returns an operand of a part whose operands' order matters.
pub inline fn Layout.operand(self, part: u32, is_second: Bool) -> u32 {
  if @parts[part + 1].is_second == is_second { part + 1 } else { @after(part + 1) }
}

// Whether a query's part is a blank that may stand for several terms or factors.
pub fn Layout.is_blank_item(self, part: u32) -> Bool {
  flat.is_blank(@parts[part].head) and has_items(@parts[@parts[part].parent].head)
}

// Works out the classes and the repeats. Most formulas are ruled out without them.
pub fn Layout.classify(edit self) {
  @classes.grow_to(@parts.size, 0)
  @repeats.clear()
  @repeats.grow_to(@parts.size, 0)

  // A name's key is its token. Any other's is a pair: what stands for its head and all but its last
  // operand, and then the class of that one.
  @numbering.clear(2 * @parts.size)
  for at in reverse 0..u32(@parts.size) {
    head = @parts[at].head
    if head >= first_term {
      @classes[at] = @numbering.number(u64(head))
      continue
    }

    @sort_operands(at)
    var so_far = head
    for operand in @operands {
      so_far = first_term + @numbering.number((u64(so_far) << 32) | (operand >> 32))
    }

    @classes[at] = so_far - first_term
  }

  @class_count = @numbering.keys.size
}

// Lists a part's operands, in an order that's the same for every part that counts as the same. Each
// has its class in the high half, and its position in the low one.
inline fn Layout.sort_operands(edit self, part: u32) {
  @operands.clear()
  var operand = part + 1
  for _ in 0..@parts[part].arity {
    @operands.push((u64(@classes[operand]) << 32) | u64(operand))
    operand = @after(operand)
  }

  if not is_unordered(@parts[part].head) {
    if @parts[part + 1].is_second { @operands.reverse() }
    return
  }

  @operands.sort()
  for at in 1..@operands.size {
    (earlier, later) = (@operands[at - 1], @operands[at])
    if earlier >> 32 == later >> 32 { @repeats[u32.wrap(later)] = u32.wrap(earlier) }
  }
}
