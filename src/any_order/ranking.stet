// Decides which of a query's terms or factors to try first, and finds those that could change
// places. Neither changes what matches, but a long sum would be slow without them.
import ../node { first_term }
import ./flat
import ./layout { Layout }

// Operands of one part are twins if they differ only in names that the query uses nowhere else, as
// in `a^2 + b^2`.
pub data Twins {
  previous: u32? = none,
  later: Size = 0,
  must_differ: Bool = false,  // no two can lie over operands that are the same
}

// The kinds of name that are in a part.
data Names { has_repeated: Bool = false, has_blank: Bool = false, has_own_variable: Bool = false }

pub type Ranking {
  pub readonly twins: List<Twins>,  // by part
  keys: List<(Int, Int, u32)>,      // likewise, with the lowest to be tried first
}

// Takes a query's flat tokens.
pub fn Ranking.new(query: [u32]) -> Ranking {
  var uses = Map<u32, Int>(), shape = Layout.new()
  for token in query { uses.increment(token) }

  // No name has this number, so it stands for all those that are used once.
  (own_variable, own_blank) = (flat.of_variable(query.size), flat.of_blank(query.size))
  shape.load(query.map(token => {
    if uses.get(token) != 1 { return token }
    if flat.is_blank(token) {
      own_blank
    } else if flat.is_variable(token) {
      own_variable
    } else {
      token
    }
  })) catch _ {
    panic("a query is one whole expression")
  }

  shape.classify()

  var names = List.filled(shape.parts.size, Names {})
  var twins = List.filled(shape.parts.size, Twins {})
  for at, part in reverse shape.parts {
    inner = if flat.is_blank(part.head) or flat.is_variable(part.head) {
      Names {
        has_repeated: part.head != own_variable and part.head != own_blank,
        has_blank: flat.is_blank(part.head),
        has_own_variable: part.head == own_variable,
      }
    } else {
      names[at]
    }

    names[at] = inner
    names[part.parent].add(inner)
    twins[at].must_differ = inner.has_own_variable and not inner.has_blank
    if shape.repeats[at] > 0 {
      twins[at].previous = shape.repeats[at]
      twins[shape.repeats[at]].later = twins[at].later + 1
    }
  }

  var keys = List<(Int, Int, u32)>()
  for at, part in shape.parts {
    keys.push(
      if twins[at].previous is some(twin) {
        keys[twin]
      } else {
        (names[at].freedom(), -Int(part.size), u32(at))
      }
    )
  }

  Ranking { twins, keys }
}

fn Names.add(edit self, more: Names) {
  @has_repeated = @has_repeated or more.has_repeated
  @has_blank = @has_blank or more.has_blank
  @has_own_variable = @has_own_variable or more.has_own_variable
}

// A part with no names has one choice at most. Nothing depends on one whose names are all its own.
fn Names.freedom(self) -> Int {
  if @has_repeated { 1 } else if @has_blank or @has_own_variable { 2 } else { 0 }
}

// Puts some operands in the order to try them. Twins stay together, and in the author's order.
pub fn Ranking.sort(self, edit operands: [u32]) { operands.sort_by(operand => @keys[operand]) }
