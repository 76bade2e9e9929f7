// One stored formula at a time, laid out flat to be matched and printed.
import ./node { Node, Term, first_term }
import ./packed { Damaged }
import ./store { Terms }
import ./tokens

// What a search knows about a token before it starts, with a bit for each of these.
pub const matches: u8 = 1        // it's a common term, and it matches
pub const left_matches: u8 = 2   // or its first operand does
pub const right_matches: u8 = 4  // or its second
pub const is_rare: u8 = 8        // it's a term that nothing is known about
pub const may_start: u8 = 16     // it's the operator that a match has

// It may be a match's first operand. `is_lead` shifts this bit onto `may_start`.
pub const may_follow: u8 = may_start << 1

// A term that has any of these is a lead, which means that it may have a match.
const may_have_match = matches | left_matches | right_matches | is_rare

// An operator is one if it may start a match, and the token after it may follow that. This has no
// branch, since the answer can't be predicted.
inline fn is_lead(marks: u8, next_marks: u8) -> Bool {
  own = marks & (may_have_match | may_start)
  own & (may_have_match | (next_marks >> 1)) != 0
}

// The marks for each operator and common term, and then one for all the rest.
pub data Guide { marks: List<u8> } where marks.size > 0

pub inline fn Guide.marks_of(self, token: u32) -> u8 { @marks[min(Int(token), @marks.size - 1)] }

// The subexpressions that only this formula has are numbered by their positions, from here.
pub const first_own: Term = 1 << 30

// Where the expression that starts at a position ends.
spec fn end_of(formula: [u32], start: Int) -> Int {
  decreases formula.size - start
  claim result > start

  if not 0 <= start < formula.size { return start + 1 }
  match tokens.arity_of(formula[start]) {
    0 => start + 1
    1 => end_of(formula, start + 1)
    else => end_of(formula, min(end_of(formula, start + 1), formula.size))
  }
}

// What the terms of a formula stand for: those of the dictionary, and its own.
pub spec data Nodes { terms: Terms, tokens: [u32] }

pub spec fn Nodes.term_at(self, position: Int) -> Term {
  if not 0 <= position < min(@tokens.size, Int(first_own)) { return 0 }
  if @tokens[position] < first_term { u32(first_own + position) } else { @tokens[position] }
}

// A term that's missing or damaged has the head `nothing`.
pub spec fn Nodes.of(self, term: Term) -> Node {
  opaque

  if term < first_own {
    return @terms.node(term) catch _ { Node { head: node.nothing } }
  }

  at = Int(term) - first_own
  if at >= @tokens.size or @tokens[at] >= first_term { return Node { head: node.nothing } }
  right = if tokens.arity_of(@tokens[at]) == 2 { @term_at(end_of(@tokens, at + 1)) } else { 0 }
  Node { head: @tokens[at], left: @term_at(at + 1), right }
}

// Whether `right` is where the second operand starts, if the token at `at` has one.
spec fn is_link(formula: [u32], at: Int, right: Int) -> Bool {
  require 0 <= at < formula.size

  if tokens.arity_of(formula[at]) == 2 { right == end_of(formula, at + 1) < formula.size }
}

// Its lists only grow, so that loading a formula doesn't have to.
pub type Formula {
  terms: Terms,
  size: Size = 0,
  tokens: List<u32> = [],  // in operator-first order
  lead_count: Size = 0,
  leads: List<u32> = [],  // the positions of the tokens that may have a match
  is_linked: Bool = false,
  rights: List<u32> = [],  // where each operator's second operand starts, once that's needed
  stack: List<u32> = [],
}
  claim @leads.size == @tokens.size == @rights.size == @stack.size and @tokens.size < first_own
  claim @size == 0 or @size + tokens.margin <= @tokens.size
  claim @lead_count <= @size and every at in 0..@lead_count { @leads[at] < @size }
  claim if @is_linked {
    every at in 0..@size { is_link(@tokens[..@size], at, @rights[at]) }
  }

pub fn Formula.new(terms: Terms) -> Formula { Formula { terms } }

pub spec fn Formula.nodes(self) -> Nodes { Nodes { terms: @terms, tokens: @tokens[..@size] } }

// They differ at most in their working memory.
pub spec fn Formula.is_same_as(self, other: Formula) -> Bool {
  identical(@nodes(), other.nodes()) and @lead_list() == other.lead_list()
}

pub inline fn Formula.token_list(self) -> [u32] { @tokens[..@size] }

pub inline fn Formula.lead_list(self) -> [u32] { @leads[..@lead_count] }

// Reads a formula, in place of the last one, and passes `prefetch` each of its tokens.
pub inline fn Formula.load(edit self, bytes: [u8], guide: Guide, prefetch: fn(u32)) {
  claim never panics
  claim terminates
  claim if succeeds { @size > 0 }

  if bytes.size <= tokens.margin or bytes.size >= first_own { fail Damaged {} }
  (@size, @lead_count, @is_linked) = (0, 0, false)
  if @tokens.size < bytes.size { @grow(bytes.size) }
  var size: u32 = 0, count = 0, last_marks: u8 = 0
  tokens.read(bytes, token => {
    invariant if size == 0 { count == 0 and last_marks == 0 } else { 0 <= count < size }
    invariant every at in 0..count { @leads[at] < size }

    prefetch(token)
    @tokens[size] = token

    // To save a branch, the last token is always listed, and then kept only if it's a lead.
    marks = guide.marks_of(token)
    @leads[count] = size -% 1
    count += Int(is_lead(last_marks, marks))
    size += 1
    last_marks = marks
  })

  @leads[count] = size - 1
  @lead_count = count + Int(last_marks & may_have_match != 0)
  @size = size
}

fn Formula.grow(edit self, size: Size) {
  require size < first_own

  @tokens.grow_to(size, 0)
  @leads.grow_to(size, 0)
  @rights.grow_to(size, 0)
  @stack.grow_to(size, 0)
}

// Returns the term that starts at one of the formula's tokens.
pub inline fn Formula.term_at(self, position: u32) -> Term {
  token = @tokens[position]
  if token < first_term { first_own + position } else { token }
}

pub inline fn Formula.node(edit self, term: Term) -> Node {
  claim never panics
  claim terminates
  claim @is_same_as(old self)
  claim if succeeds { result == @nodes().of(term) }

  if term < first_own { return @terms.node(term) }
  at = term - first_own
  if at + 1 >= @size or @tokens[at] >= first_term { fail Damaged {} }
  if not @is_linked { @link() }
  right = if tokens.arity_of(@tokens[at]) == 2 { @term_at(@rights[at]) } else { 0 }
  Node { head: @tokens[at], left: @term_at(at + 1), right }
}

// Fills in `rights`, and checks that every operator has its operands.
fn Formula.link(edit self) {
  require @size > 0 and not @is_linked

  // The stack has where each finished operand starts, above two items that are never used.
  var size = 2
  (@stack[0], @stack[1]) = (0, 0)
  for at, token in reverse @tokens[..@size] {
    invariant every i in 0..size { @stack[i] < @size }
    invariant size == 2 or @stack[size - 1] == at
    invariant every i in 3..size { @stack[i - 1] == end_of(@tokens[..@size], @stack[i]) }

    @rights[at] = @stack[size - 2]
    size += 1 - Int(tokens.arity_of(token))
    if size < 3 { fail Damaged {} }
    @stack[size - 1] = u32(at)
  }

  @is_linked = true
}
