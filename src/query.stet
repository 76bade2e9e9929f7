// A query, made ready for an index: a filter for the tree's keys, and a matcher for stored terms.
part filters, matcher, proofs/filters

import ./codes
import ./formula { Formula, Guide, Nodes }
import ./key
import ./node { Head, Term, first_term }
import ./notation { Symbol }
import ./numbering { has_no_repeats }
import ./pattern { Pattern, Step, keeps_names }
import ./shape { Demand, Position, Route, is_key_of, is_match, meets, term_under }
import ./store { Terms, most_symbols }
import ./tree { Filter, passes }

// A test of the term in one of a matcher's slots. Slot 0 has the term that's being tried, and then
// each place in turn adds two slots, for its term's operands.
type Place {
  slot: Size,
  heads: u64,  // a bit for each that may be there
  constant: Term? = none,
  route: ProofOnly<Route>,
}
  claim not has(@heads, node.nothing)
  claim if @constant is some(number) { @heads == only(node.head_of_constant(number)) }

spec fn Place.demand(self) -> Demand {
  if @constant is some(number) {
    return Demand { route: @route, heads: @heads, constant: Int(number) }
  }

  Demand { route: @route, heads: @heads }
}

// Whether `routes` has the route to each slot's term.
spec fn are_routes_for(places: [Place], routes: [Route]) -> Bool {
  routes.size == 2 * places.size + 1 and routes[0] == :top and every at, place in places {
    place.slot <= 2 * at
      and routes[place.slot] == place.route
      and routes[2 * at + 1] == :left(place.route)
      and routes[2 * at + 2] == :right(place.route)
  }
}

// Whether `slots` has the slot for each of a query's first few symbols.
spec fn are_slots_for(query: [Symbol], slots: [Size], routes: [Route]) -> Bool {
  every at, slot in slots {
    slot < routes.size and routes[slot] == shape.position_of(query, at).route
  }
}

// Whether each of the query's blanks is listed, and with a position where that blank is.
spec fn are_blanks_of(query: [Symbol], blanks: [(Size, Str)]) -> Bool {
  (every blank in blanks { query.get(blank.0) == Symbol.blank(blank.1) })
    and every symbol in query {
      if symbol is :blank(name) {
        any blank in blanks { blank.1 == name }
      }
    }
}

const any_subexpression = ~(only(node.nothing) | only(node.comma))

inline fn only(head: Head) -> u64 { u64(1) << head }

inline fn has(heads: u64, head: Head) -> Bool { (heads >> head) & 1 == 1 }

pub type Query {
  pub readonly pattern: read Pattern,
  pub readonly blanks: List<(Size, Str)>,  // each one's first position, and its name
  places: List<Place>,                     // a blank that can't lie over a comma has none
  slots: List<Size>,                       // for each of the query's symbols
  depth: Size,                             // how many operators deep it is
  routes: ProofOnly<List<Route>>,
}
  claim are_routes_for(@places, @routes)
  claim @slots.size == @pattern.query.size and are_slots_for(@pattern.query, @slots, @routes)
  claim are_blanks_of(@pattern.query, @blanks)
  claim @places.map(place => place.demand()) == shape.demands(@pattern, @pattern.query.size)

// The pattern was compiled for the dictionary's constants.
pub fn Query.new(pattern: read Pattern) -> Query {
  var draft = Draft {}, blanks = List<(Size, Str)>()
  for at, symbol in pattern.query {
    // The places so far ask just what the symbols so far do.
    invariant draft.demands() == shape.demands(pattern, at)
    invariant draft.positions() == shape.still_to_come(pattern.query, at)
    invariant draft.slots.size == at and are_slots_for(pattern.query, draft.slots, draft.routes)

    draft.add(symbol, pattern.steps[at])
    if symbol is :blank(name) and pattern.steps[at] == :blank(at) { blanks.push((at, name)) }
  }

  Draft { places, slots, depth, routes, .. } = take draft
  Query { pattern, blanks, places, slots, depth, routes }
}

// An operand of the query whose symbols are still to come.
type Hole { slot: Size, depth: Size, is_first_argument: Bool = false, route: ProofOnly<Route> }

spec fn Hole.position(self) -> Position {
  Position { route: @route, is_first_argument: @is_first_argument }
}

spec fn Hole.is_in(self, routes: [Route]) -> Bool {
  @slot < routes.size and routes[@slot] == @route
}

// The places for a query's first few symbols.
type Draft {
  places: List<Place> = [],
  slots: List<Size> = [],
  // with the next one last
  holes: List<Hole> = [Hole { slot: 0, depth: 0, route: proof_only(:top) }],
  depth: Size = 0,
  routes: ProofOnly<List<Route>> = proof_only([:top]),
}
  claim are_routes_for(@places, @routes)
  claim every hole in @holes { hole.is_in(@routes) }

spec fn Draft.positions(self) -> [Position] { @holes.map(hole => hole.position()) }

spec fn Draft.demands(self) -> [Demand] { @places.map(place => place.demand()) }

fn Draft.add(edit self, symbol: Symbol, step: Step) {
  spec before = (old self).positions()
  claim before.last() is some(next)
    and @positions() == before[..before.size - 1] + shape.operands(symbol, next.route)
    and @demands() == (old self).demands() + shape.demands_of(symbol, step, next)
  claim (old @holes).last() is some(next) and @slots == old @slots + [next.slot]
  claim (old @routes).is_prefix_of(@routes)

  hole = @holes.pop() else panic("a query is one whole expression")
  @slots.push(hole.slot)
  @depth = max(@depth, hole.depth)
  match symbol {
    :operator(operator) => {
      (left, right) = @add_place(hole, only(node.head_of(operator)))
      if operator.arity() == 2 { @holes.push(right) }
      @holes.push(left)
    }
    :call(count) => {
      (function, arguments) = @add_place(hole, only(node.call))
      @add_arguments(arguments, count)
      @holes.push(function)
    }
    :constant(_) => {
      :fixed(code) = step else panic("a constant has a fixed step")
      number = codes.number_of(code)
      _ = @add_place(hole, only(node.head_of_constant(number)), u32(number))
    }
    :variable(_) => _ = @add_place(hole, only(node.variable))
    :blank(_) => if hole.is_first_argument { _ = @add_place(hole, any_subexpression) }
  }
}

// Each comma takes one argument off the end of the list.
fn Draft.add_arguments(edit self, list: Hole, count: Size) {
  proved require list.is_in(@routes)
  spec positions = (old self).positions() + shape.arguments(list.route, count)
  spec demands = (old self).demands() + shape.commas(list.route, count)
  claim @positions() == positions and @demands() == demands
  claim @slots == old @slots and (old @routes).is_prefix_of(@routes)

  var rest = list
  for taken in 0..max(count - 1, 0) {
    invariant rest.is_in(@routes)
    invariant @positions() + shape.arguments(rest.route, count - taken) == positions
    invariant @demands() + shape.commas(rest.route, count - taken) == demands
    invariant @slots == old @slots and (old @routes).is_prefix_of(@routes)

    (others, last) = @add_place(rest, only(node.comma))
    @holes.push(last)
    rest = others
  }

  @holes.push(Hole { ..rest, is_first_argument: true })
}

// Returns the holes for the place's operands.
fn Draft.add_place(edit self, hole: Hole, heads: u64, constant: Term? = none) -> (Hole, Hole) {
  proved require hole.is_in(@routes) and not has(heads, node.nothing)
  proved require if constant is some(number) { heads == only(node.head_of_constant(number)) }
  claim @demands()
    == (old self).demands()
      + [Place { slot: hole.slot, heads, constant, route: hole.route }.demand()]
  claim result.0.is_in(@routes) and result.0.position() == Position { route: :left(hole.route) }
  claim result.1.is_in(@routes) and result.1.position() == Position { route: :right(hole.route) }
  claim identical(@holes, old @holes) and @slots == old @slots
  claim (old @routes).is_prefix_of(@routes)

  (slot, depth) = (2 * @places.size + 1, hole.depth + 1)
  left = Hole { slot, depth, route: proof_only(:left(hole.route)) }
  right = Hole { slot: slot + 1, depth, route: proof_only(:right(hole.route)) }
  @places.push(Place { slot: hole.slot, heads, constant, route: hole.route })
  @routes = proof_only(@routes + [left.route, right.route])
  (left, right)
}
