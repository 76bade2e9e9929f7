// Decides which of a query's terms or factors to try first, and finds those that could change
// places. Neither changes what matches, but a long sum would be slow without them.
import ../node { first_term }
import ./flat
import ./layout { Layout }

// Operands of one part are twins if they differ only in names that the query uses nowhere else, as
// in `a^2 + b^2`. The plan adds those that symmetry.stet finds.
pub data Twins {
  previous: u32? = none,
  later: Size = 0,
  must_differ: Bool = false,  // no two can lie over operands that are the same
}

// The kinds of name that are in a part.
data Names { has_repeated: Bool = false, has_blank: Bool = false, has_own_variable: Bool = false }

// Each list is by part.
pub type Ranking {
  pub readonly twins: List<Twins>,
  pub readonly alike: List<Int>,  // how many operands of its parent differ from it only in names
  keys: List<(Int, Int, u32)>,    // the lowest is tried first
}

// Takes a query's flat tokens.
pub fn Ranking.new(query: [u32]) -> Ranking {
  shape = classified(without_own_names(query))
  var names = List.filled(shape.parts.size, Names {})
  var twins = List.filled(shape.parts.size, Twins {})
  for at, part in reverse shape.parts {
    inner = if flat.is_blank(part.head) or flat.is_variable(part.head) {
      is_own = part.head == unnamed(query, part.head)
      Names {
        has_repeated: not is_own,
        has_blank: flat.is_blank(part.head),
        has_own_variable: is_own and flat.is_variable(part.head),
      }
    } else {
      names[at]
    }

    names[at] = inner
    names[part.parent].add(inner)
    twins[at].must_differ = inner.has_own_variable and not inner.has_blank
    if shape.repeats[at] > 0 {
      twins[at].previous = shape.repeats[at]
      twins[shape.repeats[at]].later = twins[at].later + 1
    }
  }

  var keys = List<(Int, Int, u32)>()
  for at, part in shape.parts {
    keys.push(
      if twins[at].previous is some(twin) {
        keys[twin]
      } else {
        (names[at].freedom(), -Int(part.size), u32(at))
      }
    )
  }

  Ranking { twins, alike: count_alike(query), keys }
}

// Makes all the variables that are used once the same, and likewise the blanks.
pub fn without_own_names(query: [u32]) -> List<u32> {
  var uses = Map<u32, Int>()
  for token in query { uses.increment(token) }
  query.map(token => if uses.get(token) == 1 { unnamed(query, token) } else { token })
}

// No name has this number, so it can stand for many. Any other token stays as it is.
pub fn unnamed(query: [u32], token: u32) -> u32 {
  if flat.is_blank(token) { return flat.of_blank(query.size) }
  if flat.is_variable(token) { flat.of_variable(query.size) } else { token }
}

pub fn classified(tokens: [u32]) -> Layout {
  var shape = Layout.new()
  shape.load(tokens) catch _ { panic("a query is one whole expression") }
  shape.classify()
  shape
}

fn count_alike(query: [u32]) -> List<Int> {
  shape = classified(query.map(token => unnamed(query, token)))
  kinds = List.filled_by(shape.parts.size, at => (shape.parts[at].parent, shape.classes[at]))
  var counts = Map<(u32, u32), Int>()
  for kind in kinds { counts.increment(kind) }
  kinds.map(kind => counts.get(kind) else panic("it was counted"))
}

fn Names.add(edit self, more: Names) {
  @has_repeated = @has_repeated or more.has_repeated
  @has_blank = @has_blank or more.has_blank
  @has_own_variable = @has_own_variable or more.has_own_variable
}

// A part with no names has one choice at most. Nothing depends on one whose names are all its own.
fn Names.freedom(self) -> Int {
  if @has_repeated { 1 } else if @has_blank or @has_own_variable { 2 } else { 0 }
}

// Puts some operands in the order to try them. Twins stay together, and in the author's order.
pub fn Ranking.sort(self, edit operands: [u32]) { operands.sort_by(operand => @keys[operand]) }

// Whether a part has a name that the query uses more than once.
pub fn Ranking.has_repeated(self, part: u32) -> Bool { @keys[part].0 == 1 }
