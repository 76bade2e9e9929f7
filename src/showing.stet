// Shows the matches of a search whose formulas have been divided into jobs. All cores work ahead,
// and the batches are written in the jobs' order.
import cores
import ./batches { Batch, Counts, Cursor }
import ./candidates { Scope }
import ./printout { Printout }

// Some formulas to go through in one scope, and the batch that they have given so far. Each kind of
// index has its own way, `W`, to say where the formulas are.
pub data Job<W> { formulas: W, first: Batch }

pub spec fn has_wholes_first<W>(jobs: [Job<W>]) -> Bool {
  every i in 0..jobs.size {
    every j in i..jobs.size {
      if jobs[j].first.scope is :wholes { jobs[i].first.scope is :wholes }
    }
  }
}

// Passes `write` the text of the first `limit` matches, and returns how many there are in all.
// `scan` gives the batch that some formulas have in a scope, from a cursor on and within a limit.
pub fn show<W: Plain, E: Copy>(
  take jobs: List<Job<W>>,
  limit: Size,
  scan: concurrent fn(W, Scope, Cursor, Size) -> Batch fails E,
  write: concurrent fn([u8]) fails E,
) -> Counts {
  proved require has_wholes_first(jobs)

  rests = jobs.map(job => rest_of(job.formulas, job.first))
  var showing = Showing { jobs, printout: Printout.new(limit) }
  if rests.all(rest => rest.start is none) {
    for rest in rests { showing.add_job(Batch.new(rest.scope), scan, write) }
  } else {
    showing = cores.fold(
      rests,
      :in_order,
      showing,
      rest => rest.next_batch(limit, scan),
      (edit so_far, take second) => so_far.add_job(second, scan, write),
    )
  }

  var printout = take showing.printout
  printout.flush(write)
  printout.counts
}

// The jobs to show, and how many of them have been.
type Showing<W: Plain> { jobs: List<Job<W>>, done: Size = 0, printout: Printout }
  claim has_wholes_first(@jobs)
  claim if @printout.scope is :parts {
    every at in @done..@jobs.size { @jobs[at].first.scope is :parts }
  }

// Writes all of the next job's matches, given its second batch.
fn Showing.add_job<W: Plain, E>(
  edit self,
  take second: Batch,
  scan: fn(W, Scope, Cursor, Size) -> Batch fails E,
  write: fn([u8]) fails E,
) {
  require @jobs.get(@done)?.first.scope == second.scope

  @done += 1
  job = @jobs[@done - 1]
  @printout.add(job.first, write)
  var batch = second
  loop {
    @printout.add(batch, write)
    if batch.rest is none { return }
    batch = rest_of(job.formulas, batch).next_batch(@printout.room, scan)
  }
}

// What a batch left of its job.
type Rest<W> { formulas: W, scope: Scope, start: Cursor? }

fn rest_of<W: Plain>(formulas: W, batch: Batch) -> Rest<W> {
  Rest { formulas, scope: batch.scope, start: batch.rest }
}

fn Rest.next_batch<W, E>(
  self,
  limit: Size,
  scan: fn(W, Scope, Cursor, Size) -> Batch fails E,
) -> Batch {
  claim if succeeds { result.scope == @scope }

  start = @start else return Batch.new(@scope)
  scan(@formulas, @scope, start, limit)
}
