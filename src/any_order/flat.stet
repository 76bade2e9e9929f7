// An expression that's spelled out in full, so that it's the same from either kind of index.
//
// Its tokens are in operator-first order. Each is an operator's head (node.stet), a variable, a
// constant, or in a query, a blank.
import ../codes { Code }
import ../node { Node, Term, first_term }
import ../notation { Operator }
import ../packed { Damaged }
import ../pattern { Pattern }
import ../printer { Font, Names }
import ../store { Terms }
import ../tokens

const first_blank: u32 = 1 << 31

pub inline fn of_variable(number: Size) -> u32 { first_term + u32(2 * number) }

pub inline fn of_constant(number: Size) -> u32 { of_variable(number) + 1 }

pub inline fn of_blank(number: Size) -> u32 { first_blank + u32(number) }

pub inline fn number_of_blank(token: u32) -> Size { token - first_blank }

pub inline fn is_blank(token: u32) -> Bool { token >= first_blank }

pub inline fn is_variable(token: u32) -> Bool {
  first_term <= token < first_blank and token % 2 == first_term % 2
}

// Returns the first token of a formula from a page.
pub fn top_in_page(bytes: [u8], terms: Terms) -> u32 {
  var first: u32? = none
  tokens.read(bytes, token => { first = first else token })
  top = first else fail Damaged {}
  if top < first_term { top } else { of_node(terms.node(top)) }
}

inline fn of_node(stored: Node) -> u32 {
  if not node.is_name(stored.head) { return u32(stored.head) }
  if stored.head == node.variable { of_variable(stored.left) } else { of_constant(stored.left) }
}

pub inline fn of_code(code: Code) -> u32 {
  number = codes.number_of(code)
  if number >= 1 << node.term_bits { fail Damaged {} }
  match codes.kind_of(code) {
    :operator => u32(node.head_of(Operator.all.get(number) else fail Damaged {}))
    :call => u32(node.call)
    :variable => of_variable(number)
    :constant => of_constant(number)
  }
}

// Spells out a formula from a page (store.stet). `waiting` is working memory.
pub fn from_page(edit out: List<u32>, bytes: [u8], terms: Terms, edit waiting: List<Term>) {
  out.clear()
  waiting.clear()

  // Memory is slow, so all of the terms are asked for before any is needed.
  tokens.read(bytes, token => terms.prefetch(token))
  tokens.read(bytes, token => {
    if token < first_term {
      out.push(token)
    } else {
      add_term(edit out, terms, token, edit waiting)
    }
  })
}

inline fn add_term(edit out: List<u32>, terms: Terms, outermost: Term, edit waiting: List<Term>) {
  var term = outermost
  loop {
    stored = terms.node(term)
    out.push(of_node(stored))
    if node.is_name(stored.head) {
      term = waiting.pop() else return
    } else {
      if not node.is_unary(stored.head) { waiting.push(stored.right) }
      term = stored.left
    }
  }
}

// Spells out one whole expression's codes.
pub fn from_codes(edit out: List<u32>, expression: [Code]) {
  // For each call whose function is being read: how many operands are missing once it has been, and
  // how many commas come then.
  var calls = List<(Int, Int)>(), missing = 1
  out.clear()
  for code in expression {
    out.push(of_code(code))
    missing += codes.arity(code) - 1
    if codes.kind_of(code) is :call { calls.push((missing - 1, codes.number_of(code) - 1)) }
    if calls.last() is some((after, commas)) and after == missing {
      for _ in 0..commas { out.push(u32(node.comma)) }
      calls.pop()
    }
  }
}

// Spells out a query. Each variable and blank is numbered by the position of its first symbol.
pub fn of_query(pattern: Pattern) -> List<u32> {
  expression = pattern.steps.map(step => match step {
    :fixed(code) => code
    :variable(first) | :blank(first) => codes.of_variable(first)
  })

  var out = List<u32>()
  from_codes(edit out, expression) catch _ { panic("a pattern only has valid codes") }
  for edit token in out {
    if is_variable(token) and pattern.steps[(token - first_term) / 2] is :blank(first) {
      token = of_blank(first)
    }
  }

  out
}

// Returns where the expression that starts at a position ends.
pub fn end_of(expression: [u32], start: Size) -> Size {
  var end = start, missing = 1
  while missing > 0 {
    missing += Int(tokens.arity_of(expression[end])) - 1
    end += 1
  }

  end
}

// A dictionary in which each name's term is its token, so that the usual printer can write these.
pub type Alphabet { names: Names, pages: List<List<u8>>, bits: store.Bits }

pub fn Alphabet.new(take names: Names) -> Alphabet {
  // Variables and constants take turns, so there have to be as many of each.
  count = max(names.variables.size, names.constants.size)
  names.variables.grow_to(count, "")
  names.constants.grow_to(count, "")

  var nodes = List.filled(first_term, u64(0))
  for number in 0..count {
    for head in [node.variable, node.head_of_constant(number)] {
      nodes.push(Node { head, left: u32(number) }.packed())
    }
  }

  Alphabet { names, pages: store.term_pages(nodes), bits: store.bits_for(nodes) }
}

// The first `common_terms` are written ahead.
pub fn Alphabet.font(self, common_terms: Size) -> Font {
  count = first_term + min(2 * @names.variables.size, common_terms)
  Font.new(@names, Terms { pages: @pages, bits: @bits }, count)
}
