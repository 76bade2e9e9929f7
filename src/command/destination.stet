// The rules for the file that `-o` names. Nothing else in the program changes a file.
import file_details
import io
import ../formats { Built }
import ../index
import ../plain/index as plain_index

// Why an index isn't saved, or isn't any use. A stream is standard output or standard error.
pub type Refusal =
  | is_journal         // it's one of the files that are being indexed
  | not_an_index       // it's an ordinary file that isn't empty, and doesn't begin as an index does
  | stream_not_empty   // it's a stream's file, which can only be added to, and isn't empty
  | index_gets_errors  // the same, where the file is an index and standard error goes to it
  | stream_got_more    // it's a stream's file, and ended up with more than the index

// Returns none if a message would spoil the index that's there now.
pub fn Refusal.message(self, name: Str) -> Text? {
  match self {
    :is_journal => "--out is one of the journal files"
    :not_an_index => "{name} isn't an index, so it wasn't replaced"
    :stream_not_empty => "{name} leads to a file that isn't empty, so no index was added to it"
    :index_gets_errors => none
    :stream_got_more => "{name} got more than the index, so it's damaged"
  }
}

// Call this first. It spares the wait for an index that can't be saved, and it has to come before
// anything is printed.
pub fn check_early(out: Path, journals: [Path]) {
  check_replaceable(out) catch e {
    // A journal gets its own refusal, after the mistakes of those before it.
    if journals.any(journal => io.is_same_file(journal, out)) { return }
    fail e
  }

  if (leads_to_errors(out) catch _ { false }) { fail Refusal.index_gets_errors }
}

// A name such as /dev/stdout is a link. A file that's named directly is replaced as usual.
fn leads_to_errors(out: Path) -> Bool {
  has_contents(out)
    and file_details.metadata(out, follow: false)?.kind == :link
    and io.is_same_file(out, "/dev/stderr")
}

// Call this before opening each journal.
pub fn check_apart(out: Path, journal: Path) {
  if io.is_same_file(journal, out) { fail Refusal.is_journal }
}

// Where more can be printed without ending up in the index.
pub type FreeStream = stdout | stderr | neither

// Call this last.
pub fn save(built: Built, out: Path) -> FreeStream {
  claim before io.save_with(path, _, _) { has_nothing_to_lose(path) }
  claim before io.save(path, _, _) { has_nothing_to_lose(path) }
  claim never uses files except [files.read, io.save, io.save_with]

  // The file may have appeared or changed while the index was being built.
  check_replaceable(out)
  io.save_with(
    out,
    add => for piece in built.pieces { add(piece) },
  ) catch io.Error { reason: :invalid, .. } {
    return save_to_device(built, out)
  }

  :stdout
}

// A device can only be saved to all at once, and a standard stream is added to, not replaced.
fn save_to_device(built: Built, out: Path) -> FreeStream {
  is_stdout = io.is_same_file(out, "/dev/stdout")
  is_stderr = io.is_same_file(out, "/dev/stderr")
  if (is_stdout or is_stderr) and has_contents(out) { fail Refusal.stream_not_empty }
  io.save(out, built.pieces.flatten())
  if file_size(out) is some(saved) and saved != built.size() { fail Refusal.stream_got_more }

  if not is_stdout { return :stdout }

  // A terminal keeps nothing, so it may get both.
  if not is_stderr or io.stat(out)?.kind == :char_device { :stderr } else { :neither }
}

fn check_replaceable(path: Path) {
  stat = io.stat(path) else return
  if stat.kind is not :file or stat.size == 0 { return }

  start = io.open(path).read_exact(0, index.magic.size)
  if start != index.magic.bytes and start != plain_index.magic.bytes { fail Refusal.not_an_index }
}

// A look at this path found no ordinary file, an empty one, or one that begins as an index does.
spec fn has_nothing_to_lose(path: Path) -> Bool {
  any io.stat(seen) returned found {
    seen == path
      and if found is some(stat) and stat.kind is :file and stat.size > 0 {
        any io.File.read_exact(file, at, _) returned some(start) {
          file.name == path.display()
            and at == 0
            and (start == "SHAPES\n1".bytes or start == "SHAPES\n2".bytes)
        }
      }
  }
}

// Returns none unless it leads to an ordinary file.
fn file_size(path: Path) -> Int? {
  stat = try io.stat(path)
  if stat.kind is :file { stat.size } else { none }
}

fn has_contents(path: Path) -> Bool { file_size(path) is some(1..) }
