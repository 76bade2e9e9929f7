// What can be told about each of a query's parts before any step is planned (plan.stet).
//
// A name is a variable or a blank. It's a part's own if the query uses it nowhere else.
import ./flat
import ./layout { Layout }

// The kinds of name that are in a part.
pub data NameKinds {
  has_repeated: Bool = false,  // one that the query uses more than once
  has_blank: Bool = false,
  has_own_variable: Bool = false,
}

// Operands of one part are copies if their order doesn't matter and they differ only in their own
// names, as in `a^2 + b^2`.
pub data Copies { first: u32, previous: u32? = none, later: Size = 0 }

// Both layouts have the same parts in the same places.
pub type Survey {
  pub readonly shape: Layout,
  pub readonly blurred_tokens: List<u32>,  // with all own variables made the same, and own blanks
  pub readonly blurred: Layout,            // of those, with its classes

  // By part:
  pub readonly names: List<NameKinds>,
  pub readonly copies: List<Copies>,
  pub readonly alike: List<Int>,  // how many operands of its parent differ from it only in names
  pub readonly has_blank_item: List<Bool>,
}

// Takes a query's flat tokens.
pub fn Survey.new(query: [u32]) -> Survey {
  shape = laid_out(query)
  blurred_tokens = without_own_names(query)
  blurred = classified(blurred_tokens)
  Survey {
    names: names_in(query, blurred),
    copies: copies_in(blurred),
    alike: count_alike(query),
    has_blank_item: blank_items_in(shape),
    shape,
    blurred_tokens,
    blurred,
  }
}

fn without_own_names(query: [u32]) -> List<u32> {
  var uses = Map<u32, Int>()
  for token in query { uses.increment(token) }
  query.map(token => if uses.get(token) == 1 { unnamed(query, token) } else { token })
}

// No name has this number, so it can stand for many. Any other token stays as it is.
pub fn unnamed(query: [u32], token: u32) -> u32 {
  if flat.is_blank(token) { return flat.of_blank(query.size) }
  if flat.is_variable(token) { flat.of_variable(query.size) } else { token }
}

fn laid_out(tokens: [u32]) -> Layout {
  var shape = Layout.new()
  shape.load(tokens) catch _ { panic("a query is one whole expression") }
  shape
}

pub fn classified(tokens: [u32]) -> Layout {
  var shape = laid_out(tokens)
  shape.classify()
  shape
}

fn names_in(query: [u32], blurred: Layout) -> List<NameKinds> {
  var names = List.filled(blurred.parts.size, NameKinds {})
  for at, part in reverse blurred.parts {
    if flat.is_blank(part.head) or flat.is_variable(part.head) {
      is_own = part.head == unnamed(query, part.head)
      names[at] = NameKinds {
        has_repeated: not is_own,
        has_blank: flat.is_blank(part.head),
        has_own_variable: is_own and flat.is_variable(part.head),
      }
    }

    names[part.parent] = names[part.parent].joined(names[at])
  }

  names
}

fn NameKinds.joined(self, more: NameKinds) -> NameKinds {
  NameKinds {
    has_repeated: @has_repeated or more.has_repeated,
    has_blank: @has_blank or more.has_blank,
    has_own_variable: @has_own_variable or more.has_own_variable,
  }
}

fn copies_in(blurred: Layout) -> List<Copies> {
  var copies = List<Copies>()
  for at, previous in blurred.repeats {
    copies.push(
      if previous == 0 {
        Copies { first: u32(at) }
      } else {
        Copies { first: copies[previous].first, previous }
      }
    )
  }

  for at in reverse 0..copies.size {
    if copies[at].previous is some(previous) { copies[previous].later = copies[at].later + 1 }
  }

  copies
}

fn count_alike(query: [u32]) -> List<Int> {
  shape = classified(query.map(token => unnamed(query, token)))
  kinds = List.filled_by(shape.parts.size, at => (shape.parts[at].parent, shape.classes[at]))
  var counts = Map<(u32, u32), Int>()
  for kind in kinds { counts.increment(kind) }
  kinds.map(kind => counts.get(kind) else panic("it was counted"))
}

fn blank_items_in(shape: Layout) -> List<Bool> {
  var has_blank_item = List.filled(shape.parts.size, false)
  for at, part in shape.parts {
    if shape.is_blank_item(u32(at)) { has_blank_item[part.parent] = true }
  }

  has_blank_item
}
