// A query, made ready for a search in any order: the steps that lay each of its parts over one of a
// formula's, and what's left to do after them.
//
// A blank that's an item of a sum or a product is never tried with each set of items. It takes
// those of its value as soon as another use has fixed that, and otherwise gets what the steps leave
// over.
//
// The planner walks the query from the top down, and writes the steps. Three modules advise it, and
// their advice changes how long a search takes, but never what matches:
//
//   survey.stet  has the facts about each part that hold from the start. The other two read it
//   agenda.stet  picks the next operand to place, wherever there's a choice
//   twins.stet   then says which others could change places with that one, with symmetry.stet's help
import ../node { first_term }
import ../pattern { Pattern }
import ./agenda { Agenda }
import ./flat
import ./layout { Part, is_unordered }
import ./portions { Puzzle }
import ./survey { Survey }
import ./twins { TwinFinder, Twins }

// What one of the query's parts asks for.
pub data Want {
  head: u32,
  parent: u32,
  is_second: Bool,
  arity: u32,
  size: u32,
  marks: u64,
  source: u32,              // for a name, the use that the steps come to first
  has_blank_item: Bool,     // so it may have more items than the query does
  twins: Twins = Twins {},  // if a step chooses or guesses what it lies over
}

// Whether it may lie over a part that has this head.
pub inline fn Want.allows(self, head: u32) -> Bool {
  // One blank never stands for several arguments.
  if flat.is_blank(@head) { return head != layout.comma }
  if flat.is_variable(@head) { flat.is_variable(head) } else { head == @head }
}

// Each u32 is the position of one of the query's parts.
pub type Step =
  | place(u32)   // lay it over the operand that it has to be
  | choose(u32)  // lay it over each free operand in turn
  | count(u32)   // see that there are operands enough for it and its twins
  | take(u32)    // give this blank the items of its value
  | close(u32)   // see that it has no item to spare, now that all of its blanks have theirs
  | deal(Size)   // see that the blanks in this one of the ties could share what's left
  // A blank that's both a term and a factor stands for a single item in one place or the other. So
  // try each of those as its value.
  | guess(factor: u32, term: u32)

// Some sums and products that share blanks with no value, the uses of each blank in them, and the
// puzzle that those make.
pub data Tie { sums: List<u32>, uses: List<List<u32>>, puzzle: Puzzle }

// Each early tie has the sums of all those before it. So in a huge query they stop after this many
// sums, and leave the rest to the last tie.
const most_early_ties = 128

pub type Plan {
  pub readonly pattern: read Pattern,
  pub readonly wants: List<Want>,  // by part
  pub readonly steps: List<Step>,
  pub readonly ties: List<Tie>,          // the last is for what all the steps leave over
  pub readonly simple: List<List<u32>>,  // for each sum outside that, its blanks with no value
  pub readonly tokens: List<u32>,
  pub readonly heads: u64,                 // the marks of those tokens
  pub readonly blanks: List<(u32, Text)>,  // each one's first use in the query, and its name
}

pub fn Plan.new(pattern: read Pattern) -> Plan {
  tokens = flat.of_query(pattern)
  query = Survey.new(tokens)
  var planner = Planner.new(query)
  planner.add_steps()
  var open = planner.waiting.values()
  open.sort_by(uses => uses.min() else 0)
  last = tie_of(planner.wants, open)
  simple = untied(planner.wants, open, last)
  planner.ties.push(last)
  Plan {
    pattern,
    wants: take planner.wants,
    steps: take planner.steps,
    ties: take planner.ties,
    simple,
    heads: layout.heads_in(tokens),
    tokens,
    blanks: blanks_of(pattern, query.shape.parts),
  }
}

fn blanks_of(pattern: Pattern, parts: [Part]) -> List<(u32, Text)> {
  var blanks = List<(u32, Text)>(), seen = Set<u32>()
  for at, part in parts {
    if not flat.is_blank(part.head) or not seen.add(part.head) { continue }
    if pattern.query[flat.number_of_blank(part.head)] is :blank(name) {
      blanks.push((u32(at), name))
    }
  }

  blanks
}

type Planner {
  query: read Survey,
  agenda: Agenda,
  twin_finder: TwinFinder,
  wants: List<Want>,
  needs_no_guess: Set<u32>,  // the blanks that some step is sure to give a value
  steps: List<Step> = [],
  ties: List<Tie> = [],
  sources: Map<u32, u32> = Map(),        // for each name that has a value by now
  waiting: Map<u32, List<u32>> = Map(),  // for each blank that hasn't, its uses as an item so far

  // For each sum or product with blank items that has been placed:
  missing: Map<u32, Missing> = Map(),
  // Those that have just been left with nothing else to place, and how many ever have.
  just_filled: List<u32> = [],
  filled_count: Size = 0,
}

// How many of a part's items have no step yet.
data Missing { blanks: Int, others: Int }

fn Planner.new(query: read Survey) -> Planner {
  var wants = List<Want>(), needs_no_guess = Set<u32>()
  for at, part in query.shape.parts {
    Part { head, parent, is_second, arity, size, marks, .. } = part
    has_blank_item = query.has_blank_item[at]
    wants.push(Want {
      head,
      parent,
      is_second,
      arity,
      size,
      marks,
      source: u32(at),
      has_blank_item,
    })

    if flat.is_blank(head) and not query.shape.is_blank_item(u32(at)) { needs_no_guess.add(head) }
  }

  (agenda, twin_finder) = (Agenda.new(query), TwinFinder.new(query))
  Planner { query, agenda, twin_finder, wants, needs_no_guess }
}

// A step that leaves no choice comes as early as it can, since it may save some.
fn Planner.add_steps(edit self) {
  var forced: List<u32> = [0]
  loop {
    if forced.pop() is some(at) {
      @steps.push(:place(at))
      @enter(at, edit forced)
      continue
    }

    at = @agenda.next() else return
    @add_early_tie()
    @wants[at].twins = @twin_finder.twins_of(at, @agenda)
    if @query.shape.is_blank_item(at) {
      @steps.push(:guess(at, @waiting_use(at, layout.sum) else panic("it's why it's guessed")))
    } else {
      @steps.push(:choose(at))
      @note_placed(@wants[at].parent, 1)
    }

    @enter(at, edit forced)
  }
}

// Goes on from a part that has just been placed.
fn Planner.enter(edit self, at: u32, edit forced: List<u32>) {
  @agenda.place(at)
  head = @wants[at].head
  if head >= first_term { @add_use(at) }

  shape = @query.shape
  var operands = List<u32>(), blanks = List<u32>()
  shape.each_operand(at, operand => {
    if shape.is_blank_item(operand) { blanks.push(operand) } else { operands.push(operand) }
  })

  if not is_unordered(head) { return forced.append(operands.reversed()) }
  if not blanks.is_empty() {
    @missing[at] = Missing { blanks: blanks.size, others: operands.size }
  }

  for blank in blanks { @add_item(blank) }
  @note_placed(at, 0)

  // Each set of copies is counted before any choice. The first is about to be chosen anyway.
  @agenda.sort(edit operands)
  for operand in operands {
    if operand != operands[0] and @query.copies[operand].previous is none {
      @steps.push(:count(operand))
    }
  }

  @agenda.add(operands)
}

// Notes that so many more of a part's operands have been placed.
fn Planner.note_placed(edit self, part: u32, count: Int) {
  edit left = @missing.get(part) else return
  left.others -= count
  if left.others == 0 and left.blanks > 0 {
    @just_filled.push(part)
    @filled_count += 1
  }
}

// Once only blanks are missing from a sum, it's known which items they have to share. Checking
// that before the next choice is what keeps `?a ?b + ?a ?c + ...` from trying every order.
fn Planner.add_early_tie(edit self) {
  filled = replace(edit @just_filled, [])
  if filled.is_empty() or @filled_count > most_early_ties { return }

  // A blank's terms and its factors are left apart, since they aren't the same items.
  var open = List<List<u32>>()
  for _, uses in @waiting {
    for head in [layout.sum, layout.product] {
      open.push(uses.filter(use => {
        parent = @wants[use].parent
        @wants[parent].head == head and @missing.get(parent)?.others == 0
      }))
    }
  }

  tie = tie_of(@wants, open)
  if filled.any(part => tie.sums.has(part)) {
    @steps.push(:deal(@ties.size))
    @ties.push(tie)
  }
}

// Notes that a name has a value from now on, if it didn't already.
fn Planner.add_use(edit self, at: u32) {
  name = @wants[at].head
  @wants[at].source = @sources.get_or_insert(name, at)

  // The latest is likely to be in the shortest sum, where a wrong value is quickest to rule out.
  uses = @waiting.swap_remove(name) else return
  for use in reverse uses { @add_item(use) }
}

fn Planner.add_item(edit self, at: u32) {
  name = @wants[at].head
  if @sources.get(name) is some(source) {
    @wants[at].source = source
    @steps.push(:take(at))
    parent = @wants[at].parent
    edit left = @missing.get(parent) else panic("it has been placed")
    left.blanks -= 1
    if left.blanks == 0 { @steps.push(:close(parent)) }
  } else {
    @waiting.get_or_insert(name, []).push(at)
    @agenda.narrow(at)
    @offer_guess(at)
  }
}

// A blank can be guessed once it has been seen as both a term and a factor.
fn Planner.offer_guess(edit self, at: u32) {
  name = @wants[at].head
  if @needs_no_guess.has(name) or @waiting_use(at, layout.sum) is none { return }
  factor = @waiting_use(at, layout.product) else return
  @needs_no_guess.add(name)
  @agenda.add([factor])
}

// Returns the first waiting use of the same blank that's an item of a sum, or of a product.
fn Planner.waiting_use(self, at: u32, head: u32) -> u32? {
  uses = try @waiting.get(@wants[at].head)
  uses.first_where(use => @wants[@wants[use].parent].head == head)
}

// Takes the uses of each blank.
fn tie_of(wants: [Want], open: [List<u32>]) -> Tie {
  var tied_uses = open.filter(uses => uses.size > 1), tied = Map<u32, Size>()
  for use in tied_uses.flatten() {
    next = tied.size
    _ = tied.get_or_insert(wants[use].parent, next)
  }

  tied_uses.append(open.filter(uses => uses is [use] and tied.has(wants[use].parent)))
  sums = tied_uses.map(uses => uses.map(use => tied.get(wants[use].parent) else panic("it's tied")))
  Tie { sums: tied.keys(), uses: tied_uses, puzzle: Puzzle.new(sums) }
}

// Lists the blanks of each sum or product that isn't in the tie. They're all used once.
fn untied(wants: [Want], open: [List<u32>], tie: Tie) -> List<List<u32>> {
  var simple = Map<u32, List<u32>>()
  tied = Set.of(tie.sums)
  for use in open.flatten() {
    if not tied.has(wants[use].parent) { simple.get_or_insert(wants[use].parent, []).push(use) }
  }

  simple.values()
}
