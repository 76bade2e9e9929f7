// The command line of `shapes`. This is the only module that reads or writes anything.
import cli
import io
import system
import ./plain/index
import ./journal
import ./notation { Symbol }
import ./packed
import ./parser
import ./pattern
import ./plain/report as plain_report
import ./report
import ./plain/search
import ./plain/uses { Use }

const nothing_found: u8 = 1
const failed: u8 = 2

// Finds a journal's formulas by their shape, whatever letters they use.
type Command =
  | index(journals: Journals, IndexOptions)  // build an index of some journal files
  | search(index: cli.File, query: cli.AnyText, SearchOptions)  // find a shape, such as '?a^2 + x'

type Journals = List<cli.File> where it.size > 0

data IndexOptions {
  out: cli.File,  // where to save the index
}

data SearchOptions {
  limit: Size?,  // show only the first N matches
}

Command is cli.Cli
IndexOptions is cli.Cli { out as "-o --out INDEX" }
SearchOptions is cli.Cli { limit as "-n --limit N" }

fn main() -> u8 {
  command = cli.read<Command>("shapes") catch e { return cli.report(e) }
  match command {
    :index(journals, options) => build_index(journals, options.out.path())
    :search(file, query, options) => search_index(file, query.text(), options.limit)
  } catch e {
    complain(e.unquoted())
  }
}

fn build_index(journals: [cli.File], out: Path) -> u8 {
  var builder = index.Builder.new(), mistake_count = 0
  for file in journals {
    if io.is_same_file(file.path(), out) { return complain("--out is one of the journal files") }
    for mistake in journal.add_to(edit builder, io.read(file.path())) {
      io.print_error("{file.text()}:{mistake.line}:{mistake.column}: {mistake.message}")
      mistake_count += 1
    }
  }

  if mistake_count > 0 {
    return complain("{mistake_count.with_noun("mistake", "mistakes")}, so no index was saved")
  }

  totals = builder.totals()
  saved = builder.finish()
  io.save(out, saved)
  counts = [
    totals.articles.with_noun("article", "articles"),
    totals.formulas.with_noun("formula", "formulas"),
    totals.terms.with_noun("distinct subexpression", "distinct subexpressions"),
    saved.size.with_noun("byte", "bytes"),
  ]

  Console.print(counts.join(", "))
  0
}

fn search_index(file: cli.File, query: Str, limit: Size?) -> u8 {
  symbols = parser.parse_query(query) catch e {
    return complain("column {e.column} of the query: {e.message}")
  }

  saved = io.read(file.path())
  print_matches(saved, symbols, limit) catch e {
    complain(match e {
      index.NotAnIndex(_) => "{file.text()} isn't an index that this version can read"
      packed.Damaged(_) => "{file.text()} is damaged, so build it again"
      io.Error(reason) => "the output is incomplete: {reason.unquoted()}"
    })
  }
}

fn print_matches(saved: [u8], symbols: [Symbol], limit: Size?) -> u8 {
  source = index.open(saved)
  query = pattern.compile(symbols, source.names) else return summarize([], 0)
  found = search.find(source, query)
  shown = found.first_items(limit else found.size)
  io.with_stdout(add => plain_report.write(source, query, shown, add))
  summarize(found, shown.size)
}

// The summary goes to standard error, so that standard output has only matches.
fn summarize(found: [Use], shown: Size) -> u8 {
  wholes = found.count(use => use.is_whole())
  io.print_error(report.summary(report.Counts { wholes, parts: found.size - wholes }, shown))
  if found.is_empty() { nothing_found } else { 0 }
}

fn complain(message: Str) -> u8 { io.report(failed, "shapes: {system.unquoted_line(message)}") }
