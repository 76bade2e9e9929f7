// A query, made ready for an index: a filter for the tree's keys, and a matcher for stored terms.
part filters, matcher

import ./codes
import ./formula { Formula, Guide }
import ./key
import ./node { Head, Term, first_term }
import ./notation { Symbol }
import ./pattern { Pattern, Step, keeps_names }
import ./store { Terms }
import ./tree { Filter }

// A test of the term in one of a matcher's slots. Slot 0 has the term that's being tried, and then
// each place in turn adds two slots, for its term's operands.
type Place {
  slot: Size,
  heads: u64,  // a bit for each that may be there
  constant: Term? = none,
}

const any_subexpression = ~(only(node.nothing) | only(node.comma))

inline fn only(head: Head) -> u64 { u64(1) << head }

inline fn has(heads: u64, head: Head) -> Bool { (heads >> head) & 1 == 1 }

pub type Query {
  pub readonly pattern: read Pattern,
  pub readonly blanks: List<(Size, Str)>,  // each one's first position, and its name
  places: List<Place>,                     // a blank that can't lie over a comma has none
  slots: List<Size>,                       // for each of the query's symbols
  depth: Size,                             // how many operators deep it is
}

// The pattern was compiled for the dictionary's constants.
pub fn Query.new(pattern: read Pattern) -> Query {
  var plan = Plan {}, blanks = List<(Size, Str)>()
  for at, symbol in pattern.query {
    plan.add(symbol, pattern.steps[at])
    if symbol is :blank(name) and pattern.steps[at] == :blank(at) { blanks.push((at, name)) }
  }

  Query { pattern, blanks, places: take plan.places, slots: take plan.slots, depth: plan.depth }
}

// An operand of the query whose symbols are still to come.
type Hole { slot: Size, depth: Size, is_first_argument: Bool = false }

// The places for a query's first few symbols.
type Plan {
  places: List<Place> = [],
  slots: List<Size> = [],
  holes: List<Hole> = [Hole { slot: 0, depth: 0 }],  // with the next one last
  depth: Size = 0,
}

fn Plan.add(edit self, symbol: Symbol, step: Step) {
  hole = @holes.pop() else panic("a query is one whole expression")
  @slots.push(hole.slot)
  @depth = max(@depth, hole.depth)
  match symbol {
    :operator(operator) => {
      (left, right) = @add_place(hole, only(node.head_of(operator)))
      if operator.arity() == 2 { @holes.push(right) }
      @holes.push(left)
    }
    :call(count) => {
      (function, arguments) = @add_place(hole, only(node.call))
      @add_arguments(arguments, count)
      @holes.push(function)
    }
    :constant(_) => {
      :fixed(code) = step else panic("a constant has a fixed step")
      number = codes.number_of(code)
      _ = @add_place(hole, only(node.head_of_constant(number)), u32(number))
    }
    :variable(_) => _ = @add_place(hole, only(node.variable))
    :blank(_) => if hole.is_first_argument { _ = @add_place(hole, any_subexpression) }
  }
}

// Each comma takes one argument off the end of the list.
fn Plan.add_arguments(edit self, list: Hole, count: Size) {
  var rest = list
  for _ in 1..count {
    (others, last) = @add_place(rest, only(node.comma))
    @holes.push(last)
    rest = others
  }

  @holes.push(Hole { ..rest, is_first_argument: true })
}

// Returns the holes for the place's operands.
fn Plan.add_place(edit self, hole: Hole, heads: u64, constant: Term? = none) -> (Hole, Hole) {
  left = Hole { slot: 2 * @places.size + 1, depth: hole.depth + 1 }
  @places.push(Place { slot: hole.slot, heads, constant })
  (left, Hole { ..left, slot: left.slot + 1 })
}
