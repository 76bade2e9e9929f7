// Searches an index in the first format in any order. Its tree follows the author's order too, so
// this tries every formula.
import cores
import ../batches { Batch, Counts, Cursor }
import ../candidates { Scope }
import ../options { Options }
import ../pattern { Pattern }
import ../plain/index { Index }
import ../plain/terms
import ../printer { Names }
import ../printout { Printout }
import ../recency
import ../search { Budgets }
import ../store { Article }
import ./flat { Alphabet }
import ./plan { Plan }
import ./report { Context }

// Passes `write` the text of the matches within the limit, and returns how many there are in all.
pub fn run<E: Copy>(
  source: Index,
  compiled: Pattern,
  options: Options,
  write: concurrent fn([u8]) fails E,
  budgets: Budgets = Budgets {},
  job_formulas: Size = store.usual_page_formulas,
) -> Counts {
  steps = Plan.new(compiled)
  alphabet = Alphabet.new(Names { variables: source.names, constants: source.names })
  context = Context { plan: steps, font: alphabet.font(budgets.common_terms) }
  var offsets = source.formula_offsets()
  if options.direction is :newest_first {
    articles = offsets.map(offset => Int(source.formula(offset).article))
    recency.put_newest_first(edit offsets, articles)
  }

  jobs = offsets.chunks(job_formulas).list()
  job = Search { source, context, most_bytes: budgets.later }
  wholes = job.show(jobs, :wholes, options.limit, write)
  Counts { wholes, parts: job.show(jobs, :parts, max(options.limit - wholes, 0), write) }
}

type Search { source: read Index, context: read Context, most_bytes: Size }

// One scope's matches, and how many jobs have been shown.
type Showing { scope: Scope, printout: Printout, done: Size = 0 }
  claim @printout.scope is :wholes or @scope is :parts

// Writes the first `limit` matches in one scope, and returns how many it has. Each job is the
// offsets of some formulas.
fn Search.show<E: Copy>(
  self,
  jobs: [[Size]],
  scope: Scope,
  limit: Size,
  write: concurrent fn([u8]) fails E,
) -> Size {
  showing = cores.fold(
    jobs,
    :in_order,
    Showing { scope, printout: Printout.new(limit) },
    offsets => @scan(offsets, scope, Cursor { formula: 0 }, limit),
    (edit so_far, take first) => so_far.add_job(self, jobs[so_far.done], first, write),
  )

  var printout = take showing.printout
  printout.flush(write)
  printout.counts.of(scope)
}

// Writes all of a job's matches, given its first batch.
fn Showing.add_job<E>(
  edit self,
  job: Search,
  offsets: [Size],
  take first: Batch,
  write: fn([u8]) fails E,
) {
  require first.scope == @scope

  @done += 1
  var batch = first
  loop {
    @printout.add(batch, write)
    start = batch.rest else return
    batch = job.scan(offsets, @scope, start, @printout.room)
  }
}

fn Search.scan(self, offsets: [Size], scope: Scope, start: Cursor, limit: Size) -> Batch {
  claim if succeeds { result.scope == scope }

  report.scan(
    @context,
    scope,
    start,
    offsets.size,
    limit,
    @most_bytes,
    at => flat.of_code(terms.first_code(@source.store, @source.formula(offsets[at]).term)),
    (at, edit out) => {
      flat.from_codes(edit out, terms.expand(@source.store, @source.formula(offsets[at]).term))
    },
    at => {
      formula = @source.formula(offsets[at])
      Article { formula: at, number: formula.number, title: formula.title }
    },
  )
}
