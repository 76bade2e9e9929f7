// Expressions as the index holds them. A node is a first symbol and at most two operands.
//
// So a call's operands are its function and its argument, and several arguments are joined by
// commas: f(a, b, c) is `call f , , a b c`. A comma's node isn't a subexpression of the formula.
import ./notation { Operator }

// A node's first symbol. An operator's is its position in Operator, plus one.
pub type Head = Int where 0 <= it < 1 << head_bits

pub const head_bits = 6

pub const nothing: Head = 0  // where an operand is missing
pub const call: Head = 18
pub const comma: Head = 19
pub const variable: Head = 20

// The commonest constants have a head each, and the others share the rest.
pub const first_constant: Head = 21
pub const first_shared_head: Head = 53

pub inline fn head_of(operator: Operator) -> Head { Int(operator) + 1 }

// Constants are numbered from the commonest.
pub fn head_of_constant(number: Size) -> Head {
  if first_constant + number < first_shared_head {
    first_constant + number
  } else {
    first_shared_head + number % ((1 << head_bits) - first_shared_head)
  }
}

pub inline fn is_name(head: Int) -> Bool { head >= variable }

pub inline fn is_unary(head: Int) -> Bool { head_of(:negate) <= head <= head_of(:prime) }

// The number of a node. A missing operand is 0.
pub type Term = u32

// A formula is stored as tokens, with operands before their operator. A token is an operator's
// head or a term, so terms are numbered from here.
pub const first_term: Term = 20

// Every term is below 2^29, so that a node fits in a u64.
pub const term_bits = 29

// A name has its number in `left`, and a unary operator its operand.
pub data Node { head: Head, left: Term = 0, right: Term = 0 }

// Returns the node with nothing but operands in `left` and `right`.
pub inline fn Node.without_name(self) -> Node {
  Node { head: @head, left: @left * u32(Int(not is_name(@head))), right: @right }
}

// Returns the node as one number, in which each operand takes `bits` bits.
pub inline fn Node.packed(self, bits: Int = term_bits) -> u64 {
  require 0 <= bits <= term_bits

  (((u64(@right) << bits) | u64(@left)) << head_bits) | u64(@head)
}

pub inline fn unpack(packed: u64, bits: Int = term_bits) -> Node {
  require 0 <= bits <= term_bits

  mask = (u64(1) << bits) - 1
  Node {
    head: Int(packed & ((1 << head_bits) - 1)),
    left: u32((packed >> head_bits) & mask),
    right: u32((packed >> (head_bits + bits)) & mask),
  }
}

// So two nodes are the same just when they pack to the same number, in memory or in a page.
pub proof fn a_packed_node_unpacks_to_itself(node: Node, bits: Int) {
  require 0 <= bits <= term_bits, max(node.left, node.right) < 1 << bits
  claim unpack(node.packed(bits), bits) == node by { cases bits }
}

test "heads agree with the table of operators" {
  operator = each(Operator.all)
  expect nothing < head_of(operator) < call
  expect is_unary(head_of(operator)) == (operator.arity() == 1)
}

test "a packed node unpacks to itself" (head: Head) {
  bits = each(1, 13, term_bits)
  node = Node { head, left: each(0, (1 << bits) - 1), right: each(0, (1 << bits) - 1) }
  expect unpack(node.packed(bits), bits) == node
}
