// The `index` command, which reads some journal files and saves an index of them.
import cli
import cores
import io
import ../chunk
import ../formats { Built }
import ../index
import ../journal
import ../plain/index as plain_index
import ../reading
import ../source { Source }
import ./destination { FreeStream, Refusal }
import ./status { complain, failed, report_lost_output }

const most_open_files = 128  // journals after these are read into memory

// Each of them has been printed.
data Mistakes { count: Size }

// `name` is how the user wrote `out`.
pub fn run(journals: [cli.File], out: Path, name: Str) -> u8 {
  {
    destination.check_early(out, journals.map(file => file.path()))
    built = build(journals, out)
    print_totals(built, destination.save(built, out))
  } catch e {
    match e {
      Refusal(refusal) => complain(refusal.message(name) else return failed)
      Mistakes(found) =>
        complain("{found.count.with_noun("mistake", "mistakes")}, so no index was saved")
      io.Error(reason) => complain(reason.unquoted())
    }
  }
}

fn build(journals: [cli.File], out: Path) -> Built {
  var files = List<Source>()
  open_journals(journals, out, edit files) catch e {
    _ = print_mistakes(journals, edit files)
    fail e
  }

  if paged_index(files) is some(built) { return built }

  // That's usually because of a mistake, but a file may have changed, or be too large.
  count = print_mistakes(journals, edit files)
  if count > 0 { fail Mistakes { count } }
  if total_size(files) > index.most_journal_bytes { return plain_index_of(files) }
  paged_index(files) else panic("both parsers accept the same journals")
}

fn open_journals(journals: [cli.File], out: Path, edit files: List<Source>) {
  require files.is_empty()

  // However many journals there are, they use at most half of the 256 files that a Mac allows.
  claim files.count(file => file is :opened(_, _)) <= 128

  var size = 0
  for file in journals {
    destination.check_apart(out, file.path())
    var opened = source.open(file.path())
    size += opened.size()
    if size > index.most_journal_bytes or files.size >= most_open_files { opened.hold(file.path()) }
    files.push(opened)
  }
}

// Returns how many there are. Afterward the files are all held, so they can't change.
fn print_mistakes(journals: [cli.File], edit files: [Source]) -> Size {
  var count = 0
  for at, edit file in files {
    file.hold(journals[at].path())
    for mistake in journal.check(file.held_bytes()) {
      io.print_error("{journals[at].text()}:{mistake.line}:{mistake.column}: {mistake.message}")
      count += 1
    }
  }

  count
}

fn total_size(files: [Source]) -> Int { files.sum(file => file.size()) }

fn paged_index(files: [Source]) -> Built? {
  size = total_size(files)
  if size > index.most_journal_bytes { return none }
  if size <= reading.usual_chunk_size / 16 { cores.at_most(1) }

  gathered = reading.gather(files) catch chunk.Refused { return none }
  if files.any(file => file.has_changed()) { return none }
  index.build(gathered) catch chunk.Refused { return none }
}

// The files have to be held, and have no mistakes.
pub fn plain_index_of(files: [Source]) -> Built {
  var builder = plain_index.Builder.new()
  for file in files {
    if not journal.add_to(edit builder, file.held_bytes()).is_empty() { panic("it was checked") }
  }

  totals = builder.totals()
  Built { totals, pieces: [builder.finish()] }
}

// Returns the exit code.
fn print_totals(built: Built, stream: FreeStream) -> u8 {
  totals = [
    built.totals.articles.with_noun("article", "articles"),
    built.totals.formulas.with_noun("formula", "formulas"),
    built.totals.terms.with_noun("distinct subexpression", "distinct subexpressions"),
    built.size().with_noun("byte", "bytes"),
  ].join(", ")

  match stream {
    :stdout => io.write_stdout("{totals}\n") catch e {
      return report_lost_output(e, "the index was saved, but its totals couldn't be shown")
    }
    :stderr => io.print_error(totals)
    :neither => {}
  }

  0
}
