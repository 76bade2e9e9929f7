// The `search` command, for an index in either format.
import cli
import cores
import io
import ../any_order/plain as plain_any_order
import ../batches { Counts }
import ../formats { NotAnIndex }
import ../index
import ../lines
import ../notation { Symbol }
import ../options { Options }
import ../packed
import ../parser
import ../pattern
import ../plain/index as plain_index
import ../plain/report as plain_report
import ../search
import ../source
import ./request { Request }
import ./status { complain, nothing_found, report_lost_output }

// Tells a failure to write the matches from a failure to read the index.
data LostOutput { error: io.Error }

pub fn run(file: cli.File, asked: Request) -> u8 {
  symbols = parser.parse_query(asked.query) catch e {
    return complain("column {e.column} of the query: {e.message}")
  }

  counts = print_matches(file.path(), symbols, asked.options) catch e {
    return match e {
      NotAnIndex(_) => complain("{file.text()} isn't an index that this version can read")
      packed.Damaged(_) => complain("{file.text()} is damaged, so build it again")
      LostOutput(lost) => report_lost_output(lost.error, "the output is incomplete")
      io.Error(reason) => complain(reason.unquoted())
    }
  }

  // The summary goes to standard error, so that standard output has only matches.
  io.print_error(lines.summary(counts, asked.options.limit))
  if counts == Counts {} { nothing_found } else { 0 }
}

fn print_matches(path: Path, symbols: [Symbol], options: Options) -> Counts {
  var file = source.open(path)
  if file.starts_with(index.magic) {
    if file.size() <= source.usual_largest_held { cores.at_most(1) }
    return search.run(file, symbols, options, text => print(text))
  }

  if not file.starts_with(plain_index.magic) { fail NotAnIndex {} }
  file.hold(path)
  print_plain_matches(file.held_bytes(), symbols, options)
}

fn print(text: [u8]) {
  io.write_stdout(text) catch error { fail LostOutput { error } }
}

fn print_plain_matches(saved: [u8], symbols: [Symbol], options: Options) -> Counts {
  opened = plain_index.open(saved)
  query = pattern.compile(symbols, opened.names) else return Counts {}
  if options.order is :any_order {
    return plain_any_order.run(opened, query, options, text => print(text))
  }

  var counts = Counts {}
  io.with_stdout(add => {
    counts = plain_report.run(opened, query, options, add)
  }) catch io.Error(error) {
    fail LostOutput { error }
  }

  counts
}
