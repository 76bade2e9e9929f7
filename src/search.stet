// Answers a query from an index. The tree proposes formulas, and the matcher has the last word on
// each that's shown.
//
// Nothing is shown until every page has been checked. So the pages are searched as they're checked,
// and one is read a second time only if it has many matches to show.
import cores
import ./candidates { Candidates, Offer, Scope }
import ./index { Contents, Page }
import ./notation { Symbol }
import ./packed { Damaged }
import ./pattern
import ./query { Query }
import ./report { Batch, Context, Counts, Cursor }
import ./source { Source }
import ./store { Terms }

// How the work is cut up, which changes no answer. Tests make these small.
pub data Budgets {
  first: Size = 8192,            // how much text a page may give in its first reading
  later: Size = 1 << 22,         // and in each later one
  common_terms: Size = 1 << 15,  // how many are worked out ahead, if there are as many candidates
}

// Passes `write` the text of the first `limit` matches, and returns how many there are in all. The
// file has to start with the index's magic.
pub fn run<E: Copy>(
  file: Source,
  symbols: [Symbol],
  limit: Size,
  write: concurrent fn([u8]) fails E,
  budgets: Budgets = Budgets {},
) -> Counts {
  contents = open(file)
  compiled = pattern.compile(symbols, contents.names.constants) else {
    pages = contents.tree + contents.terms + contents.formulas
    _ = cores.map(pages.chunks(pages_per_job).list(), job => read_each(file, job, (_, _) => {}))
    return Counts {}
  }

  shape = Query.new(compiled)
  (wanted, term_pages) = read_tree(file, contents, shape, limit)
  common_terms = min(wanted.sum(scoped => scoped.count()), budgets.common_terms)
  context =
    Context.new(contents, Terms { pages: term_pages, bits: contents.bits }, shape, common_terms)
  job = Search { file, contents, wanted, context, limit, budgets }
  seen = job.show(job.first_batches(), write)

  // If the key settles it then the tree has counted the matches, and not all were looked at.
  [wholes, parts] = if shape.is_settled_by_key() {
    [wanted[0].parts, wanted[1].parts]
  } else {
    seen
  }

  Counts { wholes, parts }
}

fn open(file: Source) -> Contents {
  prefix = file.read(0, index.prefix_size) else fail Damaged {}
  list = file.read(index.prefix_size, index.list_size(prefix, file.size())) else fail Damaged {}
  index.contents(prefix, list, file.size())
}

fn read(file: Source, page: Page) -> List<u8> {
  bytes = file.read(page.at, page.size) else fail Damaged {}
  page.check(bytes)
  bytes
}

// A core takes this many pages at a time, and reads them all into one buffer that stays in its
// cache.
const pages_per_job = 8

inline fn read_each<E>(file: Source, pages: [Page], visit: fn(Page, [u8]) fails E) {
  var buffer = List.filled((pages.map(page => page.size).max() else 0).round_up(1 << 17), u8(0))
  for page in pages {
    if not file.read_into(page.at, edit buffer[..page.size]) { fail Damaged {} }
    page.check(buffer[..page.size])
    visit(page, buffer[..page.size])
  }
}

// What some pages of the tree offer, for each filter in turn, or else some pages of terms.
type Reading = tree(List<[Offer; 2]>) | terms(List<List<u8>>)

// Returns the candidates for each scope, and the pages of terms.
fn read_tree(
  file: Source,
  contents: Contents,
  shape: Query,
  limit: Size,
) -> ([Candidates; 2], List<List<u8>>) {
  filters = [shape.filter()] + shape.part_filters()
  needed = if shape.is_settled_by_key() { limit } else { contents.formula_count }
  jobs = contents.terms.chunks(2).map(pages => (pages, false))
    + contents.tree.chunks(pages_per_job).map(pages => (pages, true))
  var (offered, term_pages) = cores.fold(
    jobs,
    :in_order,
    (filters.map(_ => [Candidates.new(:wholes), Candidates.new(:parts)]), List<List<u8>>()),
    ((pages, is_tree)) => {
      if not is_tree { return Reading.terms(pages.map(page => read(file, page))) }
      var offers = filters.map(_ => [Offer {}, Offer {}])
      read_each(file, pages, (_, bytes) => {
        for at, filter in filters {
          candidates.add_offers(edit offers[at], bytes, filter, contents.formula_count, needed)
        }
      })

      Reading.tree(offers)
    },
    (edit so_far, take reading) => match take reading {
      :tree(offers) => for at, scoped in offers {
        for scope, offer in scoped { so_far.0[at][scope].add(offer) }
      }
      :terms(pages) => so_far.1.append(pages)
    },
  )

  var wanted = offered.remove(0)
  for edit scoped in wanted {
    for others in offered { scoped.keep_only(others[Int(Scope.parts)]) }
    if needed < contents.formula_count { scoped.keep_first(needed) }
  }

  (wanted, term_pages)
}

type Search {
  file: read Source,
  contents: read Contents,
  wanted: [Candidates],
  context: read Context,
  limit: Size,
  budgets: Budgets,
}

// A page's first batch in one scope.
type Opening { scope: Scope, page: Page, batch: Batch }

// Checks each page of formulas, and returns those that have matches, in the order that they're
// shown.
fn Search.first_batches(self) -> List<Opening> {
  by_job = cores.map(@contents.formulas.chunks(pages_per_job).list(), pages => {
    var openings = List<Opening>()
    read_each(
      @file,
      pages,
      (page, bytes) => for scoped in @wanted {
        formula = scoped.first_in(page.first_formula, page.end_formula) else continue
        batch =
          report.scan(@context, page, bytes, scoped, Cursor { formula }, @limit, @budgets.first)
        if batch.count > 0 { openings.push(Opening { scope: scoped.scope, page, batch }) }
      },
    )

    openings
  })

  var openings = List<Opening>()
  for some_openings in take by_job { openings.append(some_openings) }
  in_order(openings)
}

// Puts whole formulas first, and otherwise keeps the journal's order.
fn in_order(take openings: List<Opening>) -> List<Opening> {
  claim is_permutation(result, old openings)
  claim every i in 0..result.size {
    every j in i..result.size {
      if result[j].scope is :wholes { result[i].scope is :wholes }
    }
  }

  openings.sort_by(opening => opening.scope is :parts)
  openings
}

// Writes each page's first batch and the rest of its matches. Returns how many each scope has.
fn Search.show<E: Copy>(
  self,
  openings: [Opening],
  write: concurrent fn([u8]) fails E,
) -> [Size; 2] {
  var printout = Printout { room: @limit }
  if openings.all(opening => opening.batch.rest is none) {
    for opening in openings { printout.add(opening.scope, opening.batch, write) }
  } else {
    printout = cores.fold(
      List.filled_by(openings.size, at => at),
      :in_order,
      printout,
      at => (at, @next_batch(openings[at], openings[at].batch.rest, @limit)),
      (edit so_far, take result) => {
        opening = openings[result.0]
        so_far.add(opening.scope, opening.batch, write)
        var batch = take result.1
        loop {
          so_far.add(opening.scope, batch, write)
          if batch.rest is none { break }
          batch = @next_batch(opening, batch.rest, so_far.room)
        }
      },
    )
  }

  printout.flush(write)
  printout.counts
}

fn Search.next_batch(self, opening: Opening, rest: Cursor?, limit: Size) -> Batch {
  start = rest else return Batch {}
  bytes = read(@file, opening.page)
  wanted = @wanted[Int(opening.scope)]
  report.scan(@context, opening.page, bytes, wanted, start, limit, @budgets.later)
}

// Short texts are gathered, to save calls of the system.
const smallest_write = 1 << 15

type Printout { room: Size, counts: [Size; 2] = [0, 0], waiting: List<u8> = [] }

fn Printout.add<E>(edit self, scope: Scope, batch: Batch, write: fn([u8]) fails E) {
  @counts[Int(scope)] += batch.count
  shown = batch.ends.first_items(@room)
  @room -= shown.size
  text = batch.text.bytes[..shown.last() else 0]
  if @waiting.size + text.size >= smallest_write { @flush(write) }
  if text.size >= smallest_write { write(text) } else { @waiting.extend(text) }
}

fn Printout.flush<E>(edit self, write: fn([u8]) fails E) {
  if not @waiting.is_empty() { write(@waiting) }
  @waiting.clear()
}
