// The command line of `shapes`. This is the only module that reads or writes anything.
import cli
import io
import system
import ./index
import ./journal

const failed: u8 = 2

// Finds a journal's formulas by their shape, whatever letters they use.
type Command =
  | index(journals: Journals, IndexOptions)  // build an index of some journal files

type Journals = List<cli.File> where it.size > 0

data IndexOptions {
  out: cli.File,  // where to save the index
}

Command is cli.Cli
IndexOptions is cli.Cli { out as "-o --out INDEX" }

fn main() -> u8 {
  command = cli.read<Command>("shapes") catch e { return cli.report(e) }
  match command {
    :index(journals, options) => build_index(journals, options.out.path())
  } catch e {
    complain(e.unquoted())
  }
}

fn build_index(journals: [cli.File], out: Path) -> u8 {
  var builder = index.Builder.new(), mistake_count = 0
  for file in journals {
    if io.is_same_file(file.path(), out) { return complain("--out is one of the journal files") }
    for mistake in journal.add_to(edit builder, io.read(file.path())) {
      io.print_error("{file.text()}:{mistake.line}:{mistake.column}: {mistake.message}")
      mistake_count += 1
    }
  }

  if mistake_count > 0 {
    return complain("{mistake_count.with_noun("mistake", "mistakes")}, so no index was saved")
  }

  totals = builder.totals()
  saved = builder.finish()
  io.save(out, saved)
  counts = [
    totals.articles.with_noun("article", "articles"),
    totals.formulas.with_noun("formula", "formulas"),
    totals.terms.with_noun("distinct subexpression", "distinct subexpressions"),
    saved.size.with_noun("byte", "bytes"),
  ]

  Console.print(counts.join(", "))
  0
}

fn complain(message: Str) -> u8 { io.report(failed, "shapes: {system.unquoted_line(message)}") }
