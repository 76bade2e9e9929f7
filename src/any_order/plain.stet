// Searches an index in the first format in any order. Its tree follows the author's order too, so
// this tries every formula.
import ../batches { Batch, Counts, Cursor }
import ../candidates { Scope }
import ../options { Options }
import ../pattern { Pattern }
import ../plain/index { Index }
import ../plain/terms
import ../printer { Names }
import ../recency
import ../search { Budgets }
import ../showing { Job }
import ../store { Article }
import ./flat { Alphabet }
import ./plan { Plan }
import ./report { Context }

// Passes `write` the text of the matches within the limit, and returns how many there are in all.
pub fn run<E: Copy>(
  source: Index,
  compiled: Pattern,
  options: Options,
  write: concurrent fn([u8]) fails E,
  budgets: Budgets = Budgets {},
  job_formulas: Size = store.usual_page_formulas,
) -> Counts {
  steps = Plan.new(compiled)
  alphabet = Alphabet.new(Names { variables: source.names, constants: source.names })
  context = Context { plan: steps, font: alphabet.font(budgets.common_terms) }
  var offsets = source.formula_offsets()
  if options.direction is :newest_first {
    articles = offsets.map(offset => Int(source.formula(offset).article))
    recency.put_newest_first(edit offsets, articles)
  }

  // The whole formulas go first, so that no part is put into text if they use up the limit.
  searching = Search { source, context, offsets, job_formulas, most_bytes: budgets.later }
  wholes = searching.show(:wholes, options.limit, write)
  Counts { wholes, parts: searching.show(:parts, max(options.limit - wholes, 0), write) }
}

type Search {
  source: read Index,
  context: read Context,
  offsets: [Size],  // of all the formulas, in the order that they're shown
  job_formulas: Size,
  most_bytes: Size,
}

// Writes the first `limit` matches in one scope, and returns how many it has.
fn Search.show<E: Copy>(
  self,
  scope: Scope,
  limit: Size,
  write: concurrent fn([u8]) fails E,
) -> Size {
  jobs = List.filled_by(@offsets.size.ceil_div(@job_formulas), number => {
    Job { formulas: number * @job_formulas, first: Batch.unstarted(scope) }
  })

  counts = showing.show(
    jobs,
    limit,
    (first, within, start, room) => @scan(first, within, start, room),
    write,
  )
  counts.of(scope)
}

// Goes through the job whose formulas begin at `first`.
fn Search.scan(self, first: Size, scope: Scope, start: Cursor, limit: Size) -> Batch {
  claim if succeeds { result.scope == scope }

  offsets = @offsets[first..].first_items(@job_formulas)
  report.scan(
    @context,
    scope,
    start,
    offsets.size,
    limit,
    @most_bytes,
    at => flat.of_code(terms.first_code(@source.store, @source.formula(offsets[at]).term)),
    (at, edit out) => {
      flat.from_codes(edit out, terms.expand(@source.store, @source.formula(offsets[at]).term))
    },
    at => {
      formula = @source.formula(offsets[at])
      Article { formula: at, number: formula.number, title: formula.title }
    },
  )
}
