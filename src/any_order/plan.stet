// A query, made ready for a search in any order: the steps that lay each of its parts over one of a
// formula's, and what's left to do after them.
//
// A blank that's an item of a sum or a product is never given items by trial. It takes those of its
// value as soon as another use has fixed that, and otherwise gets what the steps leave over.
import ../node { first_term }
import ../pattern { Pattern }
import ./agenda { Agenda }
import ./flat
import ./layout { Layout, Part, has_items, is_unordered }
import ./portions { Puzzle }
import ./ranking { Ranking, Twins }

// What one of the query's parts asks for.
pub data Want {
  head: u32,
  parent: u32,
  is_second: Bool,
  arity: u32,
  size: u32,
  marks: u64,
  source: u32,                   // for a name, the use that the steps come to first
  has_blank_item: Bool = false,  // so it may have more items than the query does
  twins: Twins,
}

// Whether it may lie over a part that has this head.
pub inline fn Want.allows(self, head: u32) -> Bool {
  // One blank never stands for several arguments.
  if flat.is_blank(@head) { return head != layout.comma }
  if flat.is_variable(@head) { flat.is_variable(head) } else { head == @head }
}

// Each has the position of one of the query's parts.
pub type Step =
  | place(u32)   // lay it over the operand that it has to be
  | choose(u32)  // lay it over each free operand in turn
  | count(u32)   // see that there are operands enough for it and its twins
  | take(u32)    // give this blank the items of its value
  // A blank that's both a term and a factor stands for a single item in one place or the other. So
  // try each of those as its value.
  | guess(factor: u32, term: u32)

// The blanks that get what the steps leave over.
pub data Leftovers {
  // The sums and products that have none of them, so that nothing may be left.
  closed: List<u32> = [],
  // For each that only has blanks that are used once, those blanks.
  simple: List<List<u32>> = [],
  // The others, the uses of each blank in them, and the puzzle that those make.
  tied: List<u32> = [],
  tied_uses: List<List<u32>> = [],
  puzzle: Puzzle = Puzzle.new([]),
}

pub type Plan {
  pub readonly pattern: read Pattern,
  pub readonly wants: List<Want>,  // by part
  pub readonly steps: List<Step>,
  pub readonly leftovers: Leftovers,
  pub readonly tokens: List<u32>,
  pub readonly heads: u64,                 // the marks of those tokens
  pub readonly blanks: List<(u32, Text)>,  // each one's first use in the query, and its name
}

pub fn Plan.new(pattern: read Pattern) -> Plan {
  tokens = flat.of_query(pattern)
  var shape = Layout.new(), wants = List<Want>(), blanks = List<(u32, Text)>(), seen = Set<u32>()
  shape.load(tokens) catch _ { panic("a query is one whole expression") }
  ranked = Ranking.new(tokens)
  for at, part in shape.parts {
    Part { head, parent, is_second, arity, size, marks, .. } = part
    wants.push(Want {
      head,
      parent,
      is_second,
      arity,
      size,
      marks,
      source: u32(at),
      twins: ranked.twins[at],
    })

    if not flat.is_blank(head) { continue }
    if has_items(wants[parent].head) { wants[parent].has_blank_item = true }
    if seen.add(head) and pattern.query[flat.number_of_blank(head)] is :blank(name) {
      blanks.push((u32(at), name))
    }
  }

  var planner = Planner { wants }
  planner.add_steps(tokens, shape, ranked)
  open = planner.add_guesses()
  leftovers = leftovers_of(planner.wants, open)
  Plan {
    pattern,
    wants: take planner.wants,
    steps: take planner.steps,
    leftovers,
    heads: layout.heads_in(tokens),
    tokens,
    blanks,
  }
}

type Planner {
  wants: List<Want>,
  steps: List<Step> = [],
  sources: Map<u32, u32> = Map(),        // for each name that has a value by now
  waiting: Map<u32, List<u32>> = Map(),  // for each blank that hasn't, its uses as an item so far
}

// A step that leaves no choice comes as early as it can, since it may save some.
fn Planner.add_steps(edit self, query: [u32], shape: Layout, ranked: Ranking) {
  var forced: List<u32> = [0], choices = Agenda.new(query, shape, ranked)
  loop {
    is_forced = not forced.is_empty()
    at = forced.pop() else choices.next() else return
    @steps.push(if is_forced { :place(at) } else { :choose(at) })
    if not is_forced and choices.twins_of(at) is some(twins) {
      @wants[at].twins.later = twins.size
      for twin in twins { @wants[twin].twins.previous = at }
    }

    choices.place(at)
    head = @wants[at].head
    if head >= first_term { @add_use(at) }

    var operands = List<u32>()
    shape.each_operand(at, operand => {
      if has_items(head) and flat.is_blank(@wants[operand].head) {
        @add_item(operand)
      } else {
        operands.push(operand)
      }
    })

    if is_unordered(head) {
      ranked.sort(edit operands)
      for operand in operands {
        if operand != operands[0] and @wants[operand].twins.previous is none {
          @steps.push(:count(operand))
        }
      }

      choices.add(operands)
    } else {
      forced.append(operands.reversed())
    }
  }
}

// Notes that a name has a value from now on, if it didn't already.
fn Planner.add_use(edit self, at: u32) {
  name = @wants[at].head
  @wants[at].source = @sources.get_or_insert(name, at)

  // The latest is likely to be in the shortest sum, where a wrong value is quickest to rule out.
  uses = @waiting.swap_remove(name) else return
  for use in reverse uses { @add_item(use) }
}

fn Planner.add_item(edit self, at: u32) {
  name = @wants[at].head
  if @sources.get(name) is some(source) {
    @wants[at].source = source
    @steps.push(:take(at))
  } else {
    @waiting.get_or_insert(name, []).push(at)
  }
}

// Returns the uses of each blank that still has no value.
fn Planner.add_guesses(edit self) -> List<List<u32>> {
  var waiting = @waiting.values(), open = List<List<u32>>()
  waiting.sort_by(uses => uses.min() else 0)
  for uses in waiting {
    factor = uses.first_where(use => @wants[@wants[use].parent].head == layout.product)
    term = uses.first_where(use => @wants[@wants[use].parent].head == layout.sum)
    if (factor, term) is (some(one), some(other)) {
      @steps.push(:guess(one, other))
      @add_use(one)
    } else {
      open.push(uses)
    }
  }

  open
}

fn leftovers_of(wants: [Want], open: [List<u32>]) -> Leftovers {
  var tied_uses = open.filter(uses => uses.size > 1)
  var tied = Map<u32, Size>(), simple = Map<u32, List<u32>>(), closed = List<u32>()
  for use in tied_uses.flatten() {
    next = tied.size
    _ = tied.get_or_insert(wants[use].parent, next)
  }

  for uses in open {
    [use] = uses else continue
    parent = wants[use].parent
    if tied.has(parent) { tied_uses.push(uses) } else { simple.get_or_insert(parent, []).push(use) }
  }

  for at, want in wants {
    if want.has_blank_item and not tied.has(u32(at)) and not simple.has(u32(at)) {
      closed.push(u32(at))
    }
  }

  sums = tied_uses.map(uses => uses.map(use => tied.get(wants[use].parent) else panic("it's tied")))
  puzzle = Puzzle.new(sums)
  Leftovers { closed, simple: simple.values(), tied: tied.keys(), tied_uses, puzzle }
}
