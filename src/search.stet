// Answers a query from an index. The tree proposes formulas, and the matcher has the last word on
// each that's shown.
//
// Nothing is shown until every page has been checked. So the pages are searched as they're checked,
// and one is read a second time only if it has many matches to show.
//
// The tree's keys follow the author's order, so a search in any order tries every formula.
import cores
import ./any_order/flat { Alphabet }
import ./any_order/plan { Plan }
import ./any_order/report as any_order
import ./batches { Batch, Counts, Cursor }
import ./candidates { Candidates, Offer, Scope }
import ./index { Contents, Page }
import ./notation { Symbol }
import ./options { Options }
import ./packed { Damaged }
import ./pattern { Pattern }
import ./query { Query }
import ./recency { Stretch }
import ./report { Context }
import ./showing { Job, has_wholes_first }
import ./source { Source }
import ./store { Formulas, PagePosition, Terms }

// How the work is cut up, which changes no answer. Tests make these small.
pub data Budgets {
  first: Size = 8192,            // how much text a page may give in its first reading
  later: Size = 1 << 22,         // and in each later one
  common_terms: Size = 1 << 15,  // how many are worked out ahead, if there are as many candidates
}

// Passes `write` the text of the matches within the limit, and returns how many there are in all.
// The file has to start with the index's magic.
pub fn run<E: Copy>(
  file: Source,
  symbols: [Symbol],
  options: Options,
  write: concurrent fn([u8]) fails E,
  budgets: Budgets = Budgets {},
) -> Counts {
  contents = open(file)
  compiled = pattern.compile(symbols, contents.names.constants) else {
    check_each(file, contents.tree + contents.terms + contents.formulas)
    return Counts {}
  }

  searching = Search { file, contents, options, budgets }
  match options.order {
    :as_written => searching.run_as_written(compiled, write)
    :any_order => searching.run_in_any_order(compiled, write)
  }
}

type Search { file: read Source, contents: read Contents, options: Options, budgets: Budgets }

fn Search.run_as_written<E: Copy>(
  self,
  compiled: Pattern,
  write: concurrent fn([u8]) fails E,
) -> Counts {
  shape = Query.new(compiled)

  // The tree can cut its candidates down to the oldest few, but not to the newest.
  tree_limit = match @options.direction {
    :oldest_first => @options.limit
    :newest_first => @contents.formula_count
  }

  (wanted, pages) = read_tree(@file, @contents, shape, tree_limit)
  common_terms = min(wanted.sum(scoped => scoped.count()), @budgets.common_terms)
  context = Context.new(@contents, Terms { pages, bits: @contents.bits }, shape, common_terms)
  method = Method.as_written(Proposed { wanted, context })
  seen = @show(method, @first_batches(method), write)
  if not shape.is_settled_by_key() { return seen }

  // The tree has counted the matches, and not all were looked at.
  Counts { wholes: wanted[Int(Scope.wholes)].parts, parts: wanted[Int(Scope.parts)].parts }
}

fn Search.run_in_any_order<E: Copy>(
  self,
  compiled: Pattern,
  write: concurrent fn([u8]) fails E,
) -> Counts {
  check_each(@file, @contents.tree)
  pages = cores.map(@contents.terms, page => read(@file, page))
  steps = Plan.new(compiled)
  alphabet = Alphabet.new(@contents.names)
  context = any_order.Context { plan: steps, font: alphabet.font(@budgets.common_terms) }
  method = Method.any_order(Terms { pages, bits: @contents.bits }, context)
  @show(method, @first_batches(method), write)
}

fn open(file: Source) -> Contents {
  prefix = file.read(0, index.prefix_size) else fail Damaged {}
  list = file.read(index.prefix_size, index.list_size(prefix, file.size())) else fail Damaged {}
  index.contents(prefix, list, file.size())
}

fn read(file: Source, page: Page) -> List<u8> {
  bytes = file.read(page.at, page.size) else fail Damaged {}
  page.check(bytes)
  bytes
}

// A core takes this many pages at a time, and reads them all into one buffer that stays in its
// cache.
const pages_per_turn = 8

inline fn read_each<E>(file: Source, pages: [Page], visit: fn(Page, [u8]) fails E) {
  var buffer = List.filled((pages.map(page => page.size).max() else 0).round_up(1 << 17), u8(0))
  for page in pages {
    if not file.read_into(page.at, edit buffer[..page.size]) { fail Damaged {} }
    page.check(buffer[..page.size])
    visit(page, buffer[..page.size])
  }
}

fn check_each(file: Source, pages: [Page]) {
  _ = cores.map(pages.chunks(pages_per_turn).list(), turn => read_each(file, turn, (_, _) => {}))
}

// What some pages of the tree offer, for each filter in turn, or else some pages of terms.
type Reading = tree(List<[Offer; 2]>) | terms(List<List<u8>>)

// Returns the candidates for each scope, and the pages of terms.
fn read_tree(
  file: Source,
  contents: Contents,
  shape: Query,
  limit: Size,
) -> ([Candidates; 2], List<List<u8>>) {
  filters = [shape.filter()] + shape.part_filters()
  needed = if shape.is_settled_by_key() { limit } else { contents.formula_count }
  turns = contents.terms.chunks(2).map(pages => (pages, false))
    + contents.tree.chunks(pages_per_turn).map(pages => (pages, true))
  var (offered, term_pages) = cores.fold(
    turns,
    :in_order,
    (filters.map(_ => [Candidates.new(:wholes), Candidates.new(:parts)]), List<List<u8>>()),
    ((pages, is_tree)) => {
      if not is_tree { return Reading.terms(pages.map(page => read(file, page))) }
      var offers = filters.map(_ => [Offer {}, Offer {}])
      read_each(file, pages, (_, bytes) => {
        for at, filter in filters {
          candidates.add_offers(edit offers[at], bytes, filter, contents.formula_count, needed)
        }
      })

      Reading.tree(offers)
    },
    (edit so_far, take reading) => match take reading {
      :tree(offers) => for at, scoped in offers {
        for scope, offer in scoped { so_far.0[at][scope].add(offer) }
      }
      :terms(pages) => so_far.1.append(pages)
    },
  )

  var wanted = offered.remove(0)
  for edit scoped in wanted {
    for others in offered { scoped.keep_only(others[Int(Scope.parts)]) }
    if needed < contents.formula_count { scoped.keep_first(needed) }
  }

  (wanted, term_pages)
}

// How the matches among a page's formulas are found.
type Method = as_written(Proposed) | any_order(Terms, read any_order.Context)

type Proposed { wanted: [Candidates], context: read Context }
  where wanted.size == 2 and Scope.all.all(scope => wanted[Int(scope)].scope == scope)

// Lists those of a page's formulas that may have a match, in the journal's order.
fn Method.positions_in(self, page: Page, scope: Scope) -> List<PagePosition> {
  require page.first_formula <= page.end_formula <= 1 << 30
  claim never panics
  claim terminates

  match self {
    :as_written(proposed) => {
      var positions = List<PagePosition>(), next = page.first_formula
      while proposed.wanted[Int(scope)].first_in(next, page.end_formula) is some(formula) {
        positions.push(formula - page.first_formula)
        next = formula + 1
      }

      positions
    }
    :any_order(_, _) =>
      List.filled_by(page.end_formula - page.first_formula, at => PagePosition(at))
  }
}

fn Method.scan(
  self,
  bytes: [u8],
  positions: [PagePosition],
  scope: Scope,
  start: Cursor,
  limit: Size,
  most_bytes: Size,
) -> Batch {
  claim if succeeds { result.scope == scope }

  match self {
    :as_written(proposed) =>
      report.scan(proposed.context, bytes, positions, scope, start, limit, most_bytes)
    :any_order(terms, context) => {
      // Each reads through the page just once.
      var tops = Formulas.new(bytes), formulas = Formulas.new(bytes), articles = Formulas.new(bytes)
      var waiting = List<u32>()
      any_order.scan(
        context,
        scope,
        start,
        positions.size,
        limit,
        most_bytes,
        at => flat.top_in_page(tops.bytes(positions[at]), terms),
        (at, edit out) => flat.from_page(
          edit out,
          formulas.bytes(positions[at]),
          terms,
          edit waiting,
        ),
        at => articles.article(positions[at]),
      )
    }
  }
}

// The formulas to go through in a page, for one scope.
type Itinerary { positions: List<PagePosition>, stretches: List<Stretch> = [] }

fn Search.itinerary(self, method: Method, page: Page, bytes: [u8], scope: Scope) -> Itinerary {
  var positions = method.positions_in(page, scope)
  if positions.is_empty() { return Itinerary { positions } }
  match @options.direction {
    :oldest_first => Itinerary {
      stretches: [Stretch { start: 0, end: positions.size, rank: 0 }],
      positions,
    }
    :newest_first => {
      // Titles may repeat, so an article is known by where it starts in the journal.
      var formulas = Formulas.new(bytes)
      articles = positions.map(position => page.first_formula + formulas.article_start(position))
      recency.put_newest_first(edit positions, articles)
      Itinerary { positions, stretches: recency.stretches(articles) }
    }
  }
}

type PageStretch { page: Page, stretch: Stretch }

// Checks each page of formulas, and returns the stretches that have matches, in the order that
// they're shown.
fn Search.first_batches(self, method: Method) -> List<Job<PageStretch>> {
  claim if succeeds { has_wholes_first(result) }

  by_turn = cores.map(@contents.formulas.chunks(pages_per_turn).list(), pages => {
    var jobs = List<Job<PageStretch>>()
    read_each(
      @file,
      pages,
      (page, bytes) => for scope in Scope.all {
        itinerary = @itinerary(method, page, bytes, scope)
        for stretch in itinerary.stretches {
          positions = itinerary.positions[stretch.start..stretch.end]
          batch = method.scan(
            bytes,
            positions,
            scope,
            Cursor { formula: 0 },
            @options.limit,
            @budgets.first,
          )
          if batch.count > 0 {
            jobs.push(Job { formulas: PageStretch { page, stretch }, first: batch })
          }
        }
      },
    )

    jobs
  })

  var jobs = List<Job<PageStretch>>()
  for some_jobs in take by_turn { jobs.append(some_jobs) }
  in_order(jobs)
}

// Puts whole formulas first, then goes by rank, and otherwise keeps the pages' order.
fn in_order(take jobs: List<Job<PageStretch>>) -> List<Job<PageStretch>> {
  claim is_permutation(result, old jobs)
  claim has_wholes_first(result)
  claim every at in 1..result.size {
    if result[at - 1].first.scope == result[at].first.scope {
      result[at - 1].formulas.stretch.rank <= result[at].formulas.stretch.rank
    }
  }

  jobs.sort_by(job => (job.first.scope is :parts, job.formulas.stretch.rank))
  jobs
}

// Writes each stretch's first batch and the rest of its matches.
fn Search.show<E: Copy>(
  self,
  method: Method,
  take jobs: List<Job<PageStretch>>,
  write: concurrent fn([u8]) fails E,
) -> Counts {
  proved require has_wholes_first(jobs)

  showing.show(
    jobs,
    @options.limit,
    (formulas, scope, start, limit) => @later_batch(method, formulas, scope, start, limit),
    write,
  )
}

// Reads the stretch's page again.
fn Search.later_batch(
  self,
  method: Method,
  formulas: PageStretch,
  scope: Scope,
  start: Cursor,
  limit: Size,
) -> Batch {
  claim if succeeds { result.scope == scope }

  PageStretch { page, stretch } = formulas
  bytes = read(@file, page)
  itinerary = @itinerary(method, page, bytes, scope)
  method.scan(
    bytes,
    itinerary.positions[stretch.start..stretch.end],
    scope,
    start,
    limit,
    @budgets.later,
  )
}
