// The command line of `shapes`. The commands are in command/, and only they and source.stet read or
// write anything.
import cli
import io
import ./command/destination
import ./command/indexing
import ./command/request { Flags }
import ./command/searching

// A print can't report that its text was lost, so the commands write by calls that can fail.
claim never uses Console except [io.write_stdout, io.with_stdout, cli.read, cli.report]

// Only `destination.save` changes a file, so its claims are about the whole program.
claim never uses files except [files.read, destination.save]

// Finds a journal's formulas by their shape, whatever letters they use.
type Command =
  | index(journals: Journals, IndexOptions)          // build an index of some journal files
  | search(index: cli.File, query: cli.Rest, Flags)  // find a shape, such as '?a^2 + x'

type Journals = List<cli.File> where it.size > 0

data IndexOptions {
  out: cli.File,  // where to save the index
}

Command is cli.Cli
IndexOptions is cli.Cli { out as "-o --out INDEX" }

pub fn main() -> u8 {
  command = cli.read<Command>("shapes") catch e { return cli.report(e) }
  match command {
    :index(journals, options) => indexing.run(journals, options.out.path(), options.out.text())
    :search(file, rest, flags) => {
      asked = request.read(flags, rest.texts()) catch e { return cli.report(e) }
      searching.run(file, asked)
    }
  }
}
