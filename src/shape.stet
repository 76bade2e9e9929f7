// What it means for a stored term to match a query. Only claims use this, and the tests' model
// (model.tests) says the same of plain trees.
import ./codes
import ./formula { Nodes }
import ./key { Outline }
import ./node { Head, Term }
import ./notation { Symbol }
import ./pattern { Pattern, Step, keeps_names }

// The way from an expression down to one of its parts.
pub spec type Route = top | left(Route) | right(Route)

pub spec fn term_under(nodes: Nodes, term: Term, route: Route) -> Term {
  match route {
    :top => term
    :left(above) => nodes.of(term_under(nodes, term, above)).without_name().left
    :right(above) => nodes.of(term_under(nodes, term, above)).right
  }
}

// Where one of a query's symbols is.
pub spec data Position { route: Route, is_first_argument: Bool = false }

// These three list the last first.
pub spec fn arguments(list: Route, count: Int) -> [Position] {
  if count <= 1 { return [Position { route: list, is_first_argument: true }] }
  [Position { route: :right(list) }] + arguments(:left(list), count - 1)
}

pub spec fn operands(symbol: Symbol, route: Route) -> [Position] {
  first = Position { route: :left(route) }
  match symbol {
    :operator(operator) if operator.arity() == 2 => [Position { route: :right(route) }, first]
    :operator(_) => [first]
    :call(count) => arguments(:right(route), count) + [first]
    :variable(_) | :constant(_) | :blank(_) => []
  }
}

pub spec fn still_to_come(query: [Symbol], done: Int) -> [Position] {
  if not 0 < done <= query.size { return [Position { route: :top }] }
  before = still_to_come(query, done - 1)
  next = before.last() else return []
  before[..before.size - 1] + operands(query[done - 1], next.route)
}

pub spec fn position_of(query: [Symbol], at: Int) -> Position {
  still_to_come(query, at).last() else Position { route: :top }
}

// What a part of a match has to be. `heads` has a bit for each head that will do.
pub spec data Demand { route: Route, heads: u64, constant: Int? = none }

spec fn just(head: Head) -> u64 { u64(1) << head }

pub spec fn commas(list: Route, count: Int) -> [Demand] {
  if count <= 1 { return [] }
  [Demand { route: list, heads: just(node.comma) }] + commas(:left(list), count - 1)
}

pub spec fn demands_of(symbol: Symbol, step: Step, position: Position) -> [Demand] {
  route = position.route
  match symbol {
    :operator(operator) => [Demand { route, heads: just(node.head_of(operator)) }]
    :call(count) => [Demand { route, heads: just(node.call) }] + commas(:right(route), count)
    :variable(_) => [Demand { route, heads: just(node.variable) }]
    :constant(_) => {
      number = if step is :fixed(code) { codes.number_of(code) } else { 0 }
      [Demand { route, heads: just(node.head_of_constant(number)), constant: number }]
    }
    // One blank never stands for several arguments.
    :blank(_) if position.is_first_argument => [
      Demand { route, heads: ~(just(node.nothing) | just(node.comma)) },
    ]
    :blank(_) => []
  }
}

// Those of the query's first few symbols.
pub spec fn demands(pattern: Pattern, done: Int) -> [Demand] {
  if not 0 < done <= pattern.query.size { return [] }
  at = done - 1
  demands(pattern, at)
    + demands_of(pattern.query[at], pattern.steps[at], position_of(pattern.query, at))
}

pub spec fn meets(nodes: Nodes, term: Term, demand: Demand) -> Bool {
  part = nodes.of(term_under(nodes, term, demand.route))
  has_bit(demand.heads, part.head) and if demand.constant is some(number) { part.left == number }
}

// The term that lies under each of the query's symbols.
pub spec fn terms_under(query: [Symbol], nodes: Nodes, term: Term) -> [Int] {
  range_list(0, query.size).map(at => Int(term_under(nodes, term, position_of(query, at).route)))
}

pub spec fn is_match(pattern: Pattern, nodes: Nodes, term: Term) -> Bool {
  (every demand in demands(pattern, pattern.query.size) { meets(nodes, term, demand) })
    and keeps_names(pattern.query, terms_under(pattern.query, nodes, term))
}

// Whether two queries differ only in the letters of their variables, one for one.
spec fn is_renaming(one: Pattern, other: Pattern) -> Bool {
  one.query.size == other.query.size and every at, symbol in one.query {
    if symbol is :variable(_) {
      other.query[at] is :variable(_) and every i in 0..one.query.size {
        (one.query[i] == symbol) == (other.query[i] == other.query[at])
      }
    } else {
      other.query[at] == symbol and other.steps[at] == one.steps[at]
    }
  }
}

pub proof fn renaming_a_query_changes_nothing(
  one: Pattern,
  other: Pattern,
  nodes: Nodes,
  term: Term,
) {
  require is_renaming(one, other)
  claim is_match(one, nodes, term) == is_match(other, nodes, term)
  claim terms_under(one.query, nodes, term) == terms_under(other.query, nodes, term)

  prove every at in 0..one.query.size {
    position_of(one.query, at) == position_of(other.query, at)
  } by {
    renaming_keeps_demands(one, other, at)
  }

  prove terms_under(one.query, nodes, term) == terms_under(other.query, nodes, term)
}

proof fn renaming_keeps_demands(one: Pattern, other: Pattern, done: Int) {
  require is_renaming(one, other), 0 <= done <= one.query.size
  claim still_to_come(one.query, done) == still_to_come(other.query, done)
  claim demands(one, done) == demands(other, done)

  if done > 0 { renaming_keeps_demands(one, other, done - 1) }
}

// The part of a term that has its head at a place of the term's key.
pub spec fn key_part(nodes: Nodes, term: Term, place: Int) -> Term {
  left = nodes.of(term).without_name().left
  right = nodes.of(term).right
  parts = [
    term,
    left,
    nodes.of(left).without_name().left,
    nodes.of(left).right,
    right,
    nodes.of(right).without_name().left,
    nodes.of(right).right,
  ]

  parts.get(place) else 0
}

// Whether these are the symbols that a term should be filed under.
pub spec fn is_key_of(symbols: [u8], nodes: Nodes, term: Term) -> Bool {
  symbols.size == key.length
    and (every place in 0..key.head_count {
      symbols[place] % 64 == key.symbol_for(nodes.of(key_part(nodes, term, place)).head, place)
    })
    and every pair in 0..key.pairs.size {
      key.says_same(symbols, pair)
        == (key_part(nodes, term, key.pairs[pair].0) == key_part(nodes, term, key.pairs[pair].1))
    }
}

// Whether each constant has the head that its number gives it.
pub spec fn has_right_constants(nodes: Nodes) -> Bool {
  every term: Term {
    if nodes.of(term).head >= node.first_constant {
      nodes.of(term).head == node.head_of_constant(nodes.of(term).left)
    }
  }
}

pub spec fn is_outline_of(outline: Outline, nodes: Nodes, term: Term) -> Bool {
  stored = nodes.of(term).without_name()
  outline.term == term
    and outline.left == stored.left
    and outline.right == stored.right
    and outline.has_heads(stored.head, nodes.of(stored.left).head, nodes.of(stored.right).head)
}

// Given its operands' outlines, a part gets the key that the filters expect.
pub proof fn keys_are_right(nodes: Nodes, term: Term, first: Outline, second: Outline) {
  require is_outline_of(first, nodes, nodes.of(term).without_name().left)
  require is_outline_of(second, nodes, nodes.of(term).right)
  claim is_key_of(key.symbols_of(key.of(nodes.of(term).head, first, second)), nodes, term)

  symbols = key.symbols_of(key.of(nodes.of(term).head, first, second))
  prove every place in 0..key.head_count {
    symbols[place] == key.symbol_for(nodes.of(key_part(nodes, term, place)).head, place)
  }
}
