// Decides which of a query's operands to lay over the formula next. That doesn't change what
// matches. But a wrong choice is only found out by a later use of the same name, and all the
// choices in between are tried first, so the uses of a name have to come close together.
import ./flat
import ./layout { Layout, has_items }
import ./ranking { Ranking }
import ./symmetry { Symmetry }

// How little is known about a name that no step has come to. It's 0 for one that has a value.
const full_doubt = 1024

// The query's outermost sum may lie within one of any length. So its terms wait until the last one
// that was begun has been finished, unless a name links them.
const any_number = Int.max_value()

// A use only counts for the parts this far above it, so that a deep query isn't slow to plan.
const most_levels = 32

// What the steps so far have settled about one of the query's parts.
data Outlook {
  doubt: Int = 0,           // the sum over its uses of names
  choices: Int,             // an estimate of how many of the formula's operands it could lie over
  has_spare: Bool,          // its parent has a blank item, so there may be a few more
  is_linked: Bool = false,  // a step has come to one of its names
}

// The lowest goes first.
fn Outlook.key(self) -> (Int, Bool, Int) {
  if @doubt == 0 { return (0, false, 0) }
  if @is_linked { (@choices, false, @doubt) } else { (@choices, @has_spare, any_number) }
}

type Name { uses: List<u32> = [], doubt: Int = full_doubt }

pub type Agenda {
  shape: read Layout,
  ranked: read Ranking,
  symmetry: Symmetry,
  open: List<u32> = [],  // the operands that could go next, with the latest last
  names: Map<u32, Name> = Map(),

  // By part:
  outlooks: List<Outlook>,
  is_placed: List<Bool>,
}

pub fn Agenda.new(query: [u32], shape: read Layout, ranked: read Ranking) -> Agenda {
  var has_blank_item = List.filled(shape.parts.size, false)
  for at, part in shape.parts {
    if shape.is_blank_item(u32(at)) { has_blank_item[part.parent] = true }
  }

  var outlooks = List<Outlook>(), names = Map<u32, Name>()
  for at, part in shape.parts {
    is_outermost = part.parent == 0 and has_items(shape.parts[0].head)
    outlooks.push(Outlook {
      choices: if is_outermost and not flat.is_blank(part.head) {
        any_number
      } else {
        ranked.alike[at]
      },
      has_spare: has_blank_item[part.parent],
    })
  }

  for at, part in reverse shape.parts {
    if flat.is_blank(part.head) or flat.is_variable(part.head) {
      names.get_or_insert(part.head, Name {}).uses.push(u32(at))
      outlooks[at].doubt = full_doubt
    }

    if at > 0 { outlooks[part.parent].doubt += outlooks[at].doubt }
  }

  Agenda {
    shape,
    ranked,
    symmetry: Symmetry.new(query),
    names,
    outlooks,
    is_placed: List.filled(shape.parts.size, false),
  }
}

// Other things being equal, these go before any that were added earlier, and in this order.
pub fn Agenda.add(edit self, operands: [u32]) { @open.append(operands.reversed()) }

// Removes the operand that should go next.
pub fn Agenda.next(edit self) -> u32? {
  // If it has no name that the rest could settle, it gains nothing by waiting.
  if not @has_open_name(try @open.last()) { return @open.pop() }

  var best = @open.size - 1
  for at, operand in reverse @open {
    outlook = @outlooks[operand]
    if outlook.doubt > 0 and not @ranked.has_repeated(operand) { continue }
    if outlook.key() < @outlooks[@open[best]].key() { best = at }
  }

  @open.remove(best)
}

// It's false if all of a part's names have values, or all are its own.
fn Agenda.has_open_name(self, at: u32) -> Bool {
  @ranked.has_repeated(at) and @outlooks[at].doubt > 0
}

// Lists the operands that could change places with the one that's about to be placed. Returns none
// if the ranking already has them all.
pub fn Agenda.twins_of(edit self, at: u32) -> List<u32>? {
  if not @has_open_name(at) { return none }
  part = @shape.parts[at]
  var twins = List<u32>()
  for other in @open {
    if @shape.parts[other].parent == part.parent
        and @shape.parts[other].marks == part.marks
        and @outlooks[other] == @outlooks[at]
        and @symmetry.are_twins(at, other, @is_placed) {
      twins.push(other)
    }
  }

  twins
}

// Notes that a step has laid this part over the formula. If it's a name, that gives it a value.
pub fn Agenda.place(edit self, at: u32) {
  @is_placed[at] = true
  if @names.has(@shape.parts[at].head) { @lower_doubt(at, _ => 0) }
}

// Notes that a blank with no value is an item of a part that has been placed.
pub fn Agenda.narrow(edit self, at: u32) { @lower_doubt(at, doubt => doubt.ceil_div(2)) }

fn Agenda.lower_doubt(edit self, at: u32, lowered: fn(Int) -> Int) {
  edit name = @names.get(@shape.parts[at].head) else panic("it's a name")
  change = name.doubt - lowered(name.doubt)
  if change == 0 { return }
  name.doubt -= change
  for use in name.uses {
    var part = use
    for _ in 0..most_levels {
      if @is_placed[part] { break }
      edit outlook = @outlooks[part]
      outlook.doubt -= change
      outlook.is_linked = true

      // The formula is likely to use the name about as often as the query does.
      if part != use { outlook.choices = min(outlook.choices, name.uses.size) }
      part = @shape.parts[part].parent
    }
  }
}
