import io
import system { FakeDisk }
import ./index
import ./journal
import ./plain/index as plain_index

with Fs, Disk, FileInfo, FileControl = FakeDisk.new()

fn held(texts: [Str]) -> List<Source> { texts.map(text => :held(copy text.bytes)) }

fn totals_of(texts: [Str], chunk_size: Size) -> (Int, Int, Int) {
  totals = index.build(gather(held(texts), chunk_size)).totals
  (totals.articles, totals.formulas, totals.terms)
}

test "each line is read once, wherever the chunks are cut" {
  texts = ["\u{feff}[One]\r\nx + λ\r\n\n\ny\n", "", "\u{feff}", "# Last\n[Two]\n2\n10*x"]
  expect totals_of(texts, each(1..50)) == (2, 4, 7)
}

test "a chunk may be cut anywhere among mixed line ends" {
  text = "\u{feff}# Old\r[One]\rx + λ\r\r\ny\n\r[Two]\r\n2\r10*x\r"
  expect totals_of([text], each(1..50)) == (2, 4, 7)
}

test "a line may be much longer than a chunk" {
  long = "[One]\nx{" + x".repeat(2000)}{each("", "\n", "\n\n", "\r", "\r\n")}"
  expect totals_of([long], each(100, 5000)) == (1, 1, 2001)
}

table Line   | text: Str {
  blank      | ""
  spaces     | " \t"
  comment    | "# a note"
  heading    | "[Title] "
  letter     | "y"
  sum        | " x + 1"
  call       | "f(λ)!"
  unfinished | "x +"
}

table End   | text: Str {
  line_feed | "\n"
  carriage  | "\r"
  pair      | "\r\n"
}

// Returns a journal's mistakes, its plain index and any paged one.
fn readings_of(text: Str) -> (List<journal.Mistake>, List<u8>, List<u8>?) {
  var builder = plain_index.Builder.new()
  mistakes = journal.add_to(edit builder, text)
  paged = index.build(gather(held([text]))).pieces.flatten() catch chunk.Refused { none }

  (mistakes, builder.finish(), paged)
}

test "a journal's line ends change neither its indexes nor its mistakes" (
  lines: List<(End, Line)>,
  last: End?,
) {
  var mixed = "[First]", usual = "[First]"
  for (end, line) in lines {
    // These two would be a pair, and so one end.
    if mixed.ends_with("\r") and end is :line_feed { mixed.add("\r") }
    mixed.add("{end.text}{line.text}")
    usual.add("\n{line.text}")
  }

  mixed.add(last?.text else "")
  expect readings_of(mixed) == readings_of(usual)
}

// Whether some "[" comes after a start of the line that has as many of each bracket.
fn opens_again(line: Str) -> Bool {
  for at in 1..line.size {
    for end in 1..=at {
      start = line.bytes[..end]
      is_closed = start.count(byte => byte == '[') == start.count(byte => byte == ']')
      if is_closed and line[at] == '[' { return true }
    }
  }

  false
}

test "a line in brackets is a title just if it doesn't open again once it's closed" {
  size = each(1..=6)
  for number in 0..3.pow(size) {
    inside = List.filled_by(size, place => ["[", "]", "x"][number / 3.pow(place) % 3]).join("")
    line = "[{inside}]"
    (mistakes, _, paged) = readings_of(" {line}\ny")
    places = mistakes.map(mistake => (mistake.line, mistake.column))
    if opens_again(line) {
      expect (line, places, paged) == (line, [(1, 1)], none)
    } else {
      expect (line, places) == (line, []) and paged is not none
    }
  }
}

// Else one core would parse it all, and hold it all in memory.
test "each chunk has the lines that start in it, however they end" {
  end = each(End.all)
  (line, chunk_size) = ("x + 1{end.text}", each(1..20))
  files = held([line.repeat(10)])
  for at, pieces in pieces_by_chunk(files, chunk_size) {
    starts = List.filled_by(10, n => n * line.size)
    expect parse(files, pieces).formula_count == starts.count(start => start / chunk_size == at)
  }
}

test "an article doesn't run on into the next file" {
  expect totals_of(["[First]\nx\n", "y\n"], each(1..15)) fails chunk.Refused {}
}

test "a byte order mark is only allowed at the start of a file" {
  expect totals_of(["[First]\n\u{feff}x\n"], each(1..15)) fails chunk.Refused {}
}

test "a journal that shrinks after it's opened is refused" {
  io.save("journal", "[Title]\nx\ny\n")
  file = source.open("journal", largest_held: 0)
  io.open_to_write("journal").resize(10)
  expect gather([file], each(1, 100)) fails chunk.Refused {}
}
