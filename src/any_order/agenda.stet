// Decides which of a query's operands the plan (plan.stet) lays over the formula next. That doesn't
// change what matches. But a wrong choice is only found out by a later use of the same name, and
// all the choices in between are tried first, so the uses of a name have to come close together.
import ./flat
import ./layout { has_items }
import ./survey { NameKinds, Survey }

// A name's doubt is how little is known about it. It starts as this, and is 0 once it has a value.
// That leaves room for `Agenda.narrow` to halve it ten times.
const full_doubt = 1024

// The query's outermost sum may lie within one of any length. So its terms wait until the last one
// that was begun has been finished, unless a name links them.
const countless_choices = Int.max_value()

// A use only counts for the parts this far above it, so that a deep query isn't slow to plan.
const most_levels = 32

// What the steps so far have settled about one of the query's parts.
data Outlook {
  doubt: Int = 0,           // the sum over its uses of names
  choices: Int,             // an estimate of how many of the formula's operands it could lie over
  has_spare: Bool,          // its parent has a blank item, so there may be a few more
  is_linked: Bool = false,  // a step has come to one of its names
}

// The lowest goes first, and an earlier field counts for more.
data Cost { choices: Int = 0, has_spare: Bool = false, is_unlinked: Bool = false, doubt: Int = 0 }

Cost is Ordered

fn Outlook.cost(self) -> Cost {
  // With all of its names settled it's only a check, which may save choices.
  if @doubt == 0 { return Cost {} }
  if @is_linked { return Cost { choices: @choices, doubt: @doubt } }
  Cost { choices: @choices, has_spare: @has_spare, is_unlinked: true }
}

// Where costs don't decide, a part's operands go in this order. A part with no names has one choice
// at most, and nothing depends on one whose names are all its own.
type Freedom = no_names | repeated_names | own_names

fn freedom_of(names: NameKinds) -> Freedom {
  if names.has_repeated { return :repeated_names }
  if names.has_blank or names.has_own_variable { :own_names } else { :no_names }
}

type Name { uses: List<u32> = [], doubt: Int = full_doubt }

pub type Agenda {
  query: read Survey,
  open: List<u32> = [],  // the operands that could go next, with the latest last
  names: Map<u32, Name>,

  // By part:
  outlooks: List<Outlook>,
  pub readonly is_placed: List<Bool>,
}

pub fn Agenda.new(query: read Survey) -> Agenda {
  parts = query.shape.parts
  var outlooks = List<Outlook>(), names = Map<u32, Name>()
  for at, part in parts {
    is_outermost = part.parent == 0 and has_items(parts[0].head) and not flat.is_blank(part.head)
    outlooks.push(Outlook {
      choices: if is_outermost { countless_choices } else { query.alike[at] },
      has_spare: query.has_blank_item[part.parent],
    })
  }

  for at, part in reverse parts {
    if flat.is_blank(part.head) or flat.is_variable(part.head) {
      names.get_or_insert(part.head, Name {}).uses.push(u32(at))
      outlooks[at].doubt = full_doubt
    }

    if at > 0 { outlooks[part.parent].doubt += outlooks[at].doubt }
  }

  Agenda { query, names, outlooks, is_placed: List.filled(parts.size, false) }
}

// Puts a part's operands in the order to add them: by freedom, and then the largest first, since
// it's the likeliest to fail. Copies stay together, and in the author's order.
pub fn Agenda.sort(self, edit operands: [u32]) {
  operands.sort_by(at => {
    freedom = freedom_of(@query.names[at])
    (Int(freedom), -Int(@query.shape.parts[at].size), @query.copies[at].first)
  })
}

// Other things being equal, these go before any that were added earlier, and in this order.
pub fn Agenda.add(edit self, operands: [u32]) { @open.append(operands.reversed()) }

// Removes the operand that should go next.
pub fn Agenda.next(edit self) -> u32? {
  // If it has no name that the rest could settle, it gains nothing by waiting.
  latest = try @open.last()
  if not @has_open_name(latest) { return @open.pop() }

  var best = @open.size - 1, lowest = @outlooks[latest].cost()
  for at, operand in reverse @open {
    cost = @outlooks[operand].cost()
    if cost >= lowest { continue }

    // One whose names are all its own would settle nothing by going early.
    if @outlooks[operand].doubt == 0 or @query.names[operand].has_repeated {
      (best, lowest) = (at, cost)
    }
  }

  @open.remove(best)
}

// It's false if all of a part's names have values, or all are its own.
pub fn Agenda.has_open_name(self, at: u32) -> Bool {
  @query.names[at].has_repeated and @outlooks[at].doubt > 0
}

// Passes `visit` each waiting operand of the same part that has the same marks and outlook.
pub inline fn Agenda.each_look_alike(self, at: u32, visit: fn(u32)) {
  parts = @query.shape.parts
  (parent, marks, outlook) = (parts[at].parent, parts[at].marks, @outlooks[at])
  for other in @open {
    if parts[other].parent == parent
        and parts[other].marks == marks
        and @outlooks[other] == outlook {
      visit(other)
    }
  }
}

// Notes that a step has laid this part over the formula. If it's a name, that gives it a value.
pub fn Agenda.place(edit self, at: u32) {
  @is_placed[at] = true
  if @names.has(@query.shape.parts[at].head) { @lower_doubt(at, _ => 0) }
}

// Notes that a blank with no value is an item of a part that has been placed. Its value has to come
// from that part's items, so each such use leaves it fewer, but none settles it. Halving its doubt
// puts a blank with more of these uses sooner, and rounding up keeps it from reaching 0.
pub fn Agenda.narrow(edit self, at: u32) { @lower_doubt(at, doubt => doubt.ceil_div(2)) }

fn Agenda.lower_doubt(edit self, at: u32, lowered: fn(Int) -> Int) {
  parts = @query.shape.parts
  edit name = @names.get(parts[at].head) else panic("it's a name")
  change = name.doubt - lowered(name.doubt)
  if change == 0 { return }
  name.doubt -= change
  for use in name.uses {
    var part = use
    for _ in 0..most_levels {
      if @is_placed[part] { break }
      edit outlook = @outlooks[part]
      outlook.doubt -= change
      outlook.is_linked = true

      // The formula is likely to use the name about as often as the query does.
      if part != use { outlook.choices = min(outlook.choices, name.uses.size) }
      part = parts[part].parent
    }
  }
}
