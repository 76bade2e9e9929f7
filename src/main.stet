// The command line of `shapes`. Only this module and source.stet read or write anything.
import cli
import cores
import file_details
import io
import system
import ./any_order/plain as plain_any_order
import ./batches { Counts }
import ./chunk
import ./formats { Built, NotAnIndex }
import ./index
import ./journal
import ./lines
import ./notation { Symbol }
import ./options { Options }
import ./packed
import ./parser
import ./pattern
import ./plain/index as plain_index
import ./plain/report as plain_report
import ./reading
import ./request { Flags, Request }
import ./search
import ./source { Source }

const nothing_found: u8 = 1
const failed: u8 = 2
const most_open_files = 128  // journals after these are read into memory
const closed_pipe: u8 = 141  // what a shell reports for a program that SIGPIPE ends

// A print can't report that its text was lost, so the commands write by calls that can fail.
claim never uses Console except [io.write_stdout, io.with_stdout, cli.read, cli.report]

// Only `save` changes a file, so its claims are about the whole program.
claim never uses files except [files.read, save]

// Finds a journal's formulas by their shape, whatever letters they use.
type Command =
  | index(journals: Journals, IndexOptions)          // build an index of some journal files
  | search(index: cli.File, query: cli.Rest, Flags)  // find a shape, such as '?a^2 + x'

type Journals = List<cli.File> where it.size > 0

data IndexOptions {
  out: cli.File,  // where to save the index
}

Command is cli.Cli
IndexOptions is cli.Cli { out as "-o --out INDEX" }

fn main() -> u8 {
  command = cli.read<Command>("shapes") catch e { return cli.report(e) }
  match command {
    :index(journals, options) => run_index(journals, options.out.path(), options.out.text())
    :search(file, rest, flags) => {
      asked = request.read(flags, rest.texts()) catch e { return cli.report(e) }
      search_index(file, asked)
    }
  }
}

// The index would be only a part of the file that a stream leads to.
type Appended = would_be | was

fn run_index(journals: [cli.File], out: Path, name: Str) -> u8 {
  // No index can be saved there, and a message to say so would spoil the one that's there now.
  if (leads_to_index_on_stderr(out) catch _ { false }) { return failed }

  build_index(journals, out) catch e {
    complain(match e {
      NotAnIndex(_) => "{name} isn't an index, so it wasn't replaced"
      Appended(:would_be) => "{name} leads to a file that isn't empty, so no index was added to it"
      Appended(:was) => "{name} got more than the index, so it's damaged"
      io.Error(reason) => reason.unquoted()
    })
  }
}

// A name such as /dev/stdout is a link. A file that's named directly is replaced as usual.
fn leads_to_index_on_stderr(out: Path) -> Bool {
  check_replaceable(out)
  has_contents(out)
    and file_details.metadata(out, follow: false)?.kind == :link
    and io.is_same_file(out, "/dev/stderr")
}

fn build_index(journals: [cli.File], out: Path) -> u8 {
  // This spares the wait for an index that can't be saved. An input has its own refusal below.
  check_replaceable(out) catch e {
    if not journals.any(file => io.is_same_file(file.path(), out)) { fail e }
  }

  var files = List<Source>()
  are_all_open = open_journals(journals, out, edit files) catch e {
    _ = print_mistakes(journals, edit files)
    fail e
  }

  if not are_all_open {
    _ = print_mistakes(journals, edit files)
    return complain("--out is one of the journal files")
  }

  if paged_index(files) is some(built) { return save(built, out) }

  // That's usually because of a mistake, but a file may have changed, or be too large.
  mistake_count = print_mistakes(journals, edit files)
  if mistake_count > 0 {
    return complain("{mistake_count.with_noun("mistake", "mistakes")}, so no index was saved")
  }

  if total_size(files) > index.most_journal_bytes { return save(plain_index_of(files), out) }
  save(paged_index(files) else panic("both parsers accept the same journals"), out)
}

// Stops and returns false if one of them is the output.
fn open_journals(journals: [cli.File], out: Path, edit files: List<Source>) -> Bool {
  require files.is_empty()

  // However many journals there are, they use at most half of the 256 files that a Mac allows.
  claim files.count(file => file is :opened(_, _)) <= 128

  var size = 0
  for file in journals {
    if io.is_same_file(file.path(), out) { return false }
    var opened = source.open(file.path())
    size += opened.size()
    if size > index.most_journal_bytes or files.size >= most_open_files { opened.hold(file.path()) }
    files.push(opened)
  }

  true
}

// Returns how many there are. Afterward the files are all held, so they can't change.
fn print_mistakes(journals: [cli.File], edit files: [Source]) -> Size {
  var count = 0
  for at, edit file in files {
    file.hold(journals[at].path())
    for mistake in journal.check(file.held_bytes()) {
      io.print_error("{journals[at].text()}:{mistake.line}:{mistake.column}: {mistake.message}")
      count += 1
    }
  }

  count
}

fn total_size(files: [Source]) -> Int { files.sum(file => file.size()) }

fn paged_index(files: [Source]) -> Built? {
  size = total_size(files)
  if size > index.most_journal_bytes { return none }
  if size <= reading.usual_chunk_size / 16 { cores.at_most(1) }

  gathered = reading.gather(files) catch chunk.Refused { return none }
  if files.any(file => file.has_changed()) { return none }
  index.build(gathered) catch chunk.Refused { return none }
}

fn plain_index_of(files: [Source]) -> Built {
  var builder = plain_index.Builder.new()
  for file in files {
    if not journal.add_to(edit builder, file.held_bytes()).is_empty() { panic("it was checked") }
  }

  totals = builder.totals()
  Built { totals, pieces: [builder.finish()] }
}

// Returns none unless it leads to an ordinary file.
fn file_size(path: Path) -> Int? {
  stat = try io.stat(path)
  if stat.kind is :file { stat.size } else { none }
}

fn has_contents(path: Path) -> Bool { file_size(path) is some(1..) }

// Fails if it leads to an ordinary file that isn't empty, and doesn't begin as an index does.
fn check_replaceable(path: Path) {
  stat = io.stat(path) else return
  if stat.kind is not :file or stat.size == 0 { return }

  start = io.open(path).read_exact(0, index.magic.size)
  if start != index.magic.bytes and start != plain_index.magic.bytes { fail NotAnIndex {} }
}

// A look at this path found no ordinary file, an empty one, or one that begins as an index does.
spec fn has_nothing_to_lose(path: Path) -> Bool {
  any io.stat(seen) returned found {
    seen == path
      and if found is some(stat) and stat.kind is :file and stat.size > 0 {
        any io.File.read_exact(file, at, _) returned some(start) {
          file.name == path.display()
            and at == 0
            and (start == "SHAPES\n1".bytes or start == "SHAPES\n2".bytes)
        }
      }
  }
}

fn save(built: Built, out: Path) -> u8 {
  claim before io.save_with(path, _, _) { has_nothing_to_lose(path) }
  claim before io.save(path, _, _) { has_nothing_to_lose(path) }
  claim never uses files except [files.read, io.save, io.save_with]

  // The file may have appeared or changed while the index was being built.
  check_replaceable(out)

  size = built.size()
  var is_stdout = false, is_stderr = false
  io.save_with(
    out,
    add => for piece in built.pieces { add(piece) },
  ) catch io.Error { reason: :invalid, .. } {
    // A device can only be saved to all at once, and a standard stream is added to, not replaced.
    is_stdout = io.is_same_file(out, "/dev/stdout")
    is_stderr = io.is_same_file(out, "/dev/stderr")
    if (is_stdout or is_stderr) and has_contents(out) { fail Appended.would_be }
    io.save(out, built.pieces.flatten())
    if file_size(out) is some(saved) and saved != size { fail Appended.was }
  }

  counts = [
    built.totals.articles.with_noun("article", "articles"),
    built.totals.formulas.with_noun("formula", "formulas"),
    built.totals.terms.with_noun("distinct subexpression", "distinct subexpressions"),
    size.with_noun("byte", "bytes"),
  ]

  // The totals mustn't end up in the index.
  totals = counts.join(", ")
  if not is_stdout {
    io.write_stdout("{totals}\n") catch e {
      return report_lost_output(e, "the index was saved, but its totals couldn't be shown")
    }
  } else if not is_stderr or io.stat(out)?.kind == :char_device {
    // A terminal keeps nothing, so it may get both.
    io.print_error(totals)
  }

  0
}

// Tells a failure to write the matches from a failure to read the index.
data LostOutput { error: io.Error }

fn search_index(file: cli.File, asked: Request) -> u8 {
  symbols = parser.parse_query(asked.query) catch e {
    return complain("column {e.column} of the query: {e.message}")
  }

  counts = print_matches(file.path(), symbols, asked.options) catch e {
    return match e {
      NotAnIndex(_) => complain("{file.text()} isn't an index that this version can read")
      packed.Damaged(_) => complain("{file.text()} is damaged, so build it again")
      LostOutput(lost) => report_lost_output(lost.error, "the output is incomplete")
      io.Error(reason) => complain(reason.unquoted())
    }
  }

  // The summary goes to standard error, so that standard output has only matches.
  io.print_error(lines.summary(counts, asked.options.limit))
  if counts == Counts {} { nothing_found } else { 0 }
}

fn print_matches(path: Path, symbols: [Symbol], options: Options) -> Counts {
  var file = source.open(path)
  if file.starts_with(index.magic) {
    if file.size() <= source.usual_largest_held { cores.at_most(1) }
    return search.run(file, symbols, options, text => print(text))
  }

  if not file.starts_with(plain_index.magic) { fail NotAnIndex {} }
  file.hold(path)
  print_plain_matches(file.held_bytes(), symbols, options)
}

fn print(text: [u8]) {
  io.write_stdout(text) catch error { fail LostOutput { error } }
}

fn print_plain_matches(saved: [u8], symbols: [Symbol], options: Options) -> Counts {
  opened = plain_index.open(saved)
  query = pattern.compile(symbols, opened.names) else return Counts {}
  if options.order is :any_order {
    return plain_any_order.run(opened, query, options, text => print(text))
  }

  var counts = Counts {}
  io.with_stdout(add => {
    counts = plain_report.run(opened, query, options, add)
  }) catch io.Error(error) {
    fail LostOutput { error }
  }

  counts
}

fn report_lost_output(error: io.Error, message: Str) -> u8 {
  if error.reason is :closed { closed_pipe } else { complain("{message}: {error.unquoted()}") }
}

fn complain(message: Str) -> u8 { io.report(failed, "shapes: {system.unquoted_line(message)}") }
