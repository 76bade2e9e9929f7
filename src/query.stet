// A query, made ready for an index: a filter for the tree's keys, and a matcher for stored terms.
part filters, matcher

import ./codes
import ./formula { Formula, Guide }
import ./key
import ./node { Term, first_term }
import ./pattern { Pattern, keeps_names }
import ./store { Terms }
import ./tree { Filter }

// One node of the query. A matcher has a slot for the term under each: first those for the query's
// symbols, in order, then one for missing operands, and then those for commas.
type Place {
  slot: Size,
  heads: u64,  // a bit for each that may be there
  constant: Term? = none,
  left: Size,
  right: Size,
}

const any_subexpression = ~((u64(1) << node.nothing) | (u64(1) << node.comma))

pub type Query {
  pub readonly pattern: read Pattern,
  pub readonly blanks: List<(Size, Str)>,  // each one's first slot, and its name
  places: List<Place>,  // each before its operands. A blank that can't lie over a comma has none
  slot_count: Size,
  depth: Size,                           // how many operators deep it is
  pub readonly is_settled_by_key: Bool,  // whether all that gets through the filter matches
}

// An operand of the query.
type Part { slot: Size, depth: Size }

// The pattern was compiled for the dictionary's constants.
pub fn Query.new(pattern: read Pattern) -> Query {
  missing = Part { slot: pattern.steps.size, depth: 0 }
  var places = List<Place>(), parts = List<Part>(), slot_count = missing.slot + 1
  for slot, symbol in reverse pattern.query {
    var head = node.variable, constant: Term? = none, left = missing, right = missing
    if symbol.arity() > 0 { left = parts.remove(parts.size - 1) }
    if symbol.arity() > 1 { right = parts.remove(parts.size - 1) }
    match symbol {
      :operator(operator) => head = node.head_of(operator)
      :call(arguments) => {
        head = node.call
        if pattern.query[right.slot] is :blank(_) {
          places.push(Place {
            slot: right.slot,
            heads: any_subexpression,
            left: missing.slot,
            right: missing.slot,
          })
        }

        for _ in 1..arguments {
          next = parts.remove(parts.size - 1)
          heads = u64(1) << node.comma
          places.push(Place { slot: slot_count, heads, left: right.slot, right: next.slot })
          right = Part { slot: slot_count, depth: max(right.depth, next.depth) + 1 }
          slot_count += 1
        }
      }
      :constant(_) => {
        :fixed(code) = pattern.steps[slot] else panic("a constant has a fixed step")
        head = node.head_of_constant(codes.number_of(code))
        constant = u32(codes.number_of(code))
      }
      :variable(_) | :blank(_) => {}
    }

    if symbol is not :blank(_) {
      places.push(Place {
        slot,
        heads: u64(1) << head,
        constant,
        left: left.slot,
        right: right.slot,
      })
    }

    depth = if symbol.arity() == 0 { 0 } else { max(left.depth, right.depth) + 1 }
    parts.push(Part { slot, depth })
  }

  var blanks = List<(Size, Str)>()
  for slot, symbol in pattern.query {
    if symbol is :blank(name) and pattern.steps[slot] == :blank(slot) { blanks.push((slot, name)) }
  }

  places.reverse()
  depth = parts[0].depth
  Query {
    pattern,
    blanks,
    slot_count,
    depth,
    is_settled_by_key: depth <= 2 and places.all(place => {
      node.head_of_constant(place.constant else 0) < node.first_shared_head
    }),
    places,
  }
}
