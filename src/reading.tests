import io
import system { FakeDisk }
import ./index

with Fs, Disk, FileInfo, FileControl = FakeDisk.new()

fn held(texts: [Str]) -> List<Source> { texts.map(text => :held(copy text.bytes)) }

fn totals_of(texts: [Str], chunk_size: Size) -> (Int, Int, Int) {
  totals = index.build(gather(held(texts), chunk_size)).totals
  (totals.articles, totals.formulas, totals.terms)
}

test "each line is read once, wherever the chunks are cut" {
  texts = ["\u{feff}[One]\r\nx + λ\r\n\n\ny\n", "", "\u{feff}", "# Last\n[Two]\n2\n10*x"]
  expect totals_of(texts, each(1..50)) == (2, 4, 7)
}

test "a line may be much longer than a chunk" {
  long = "[One]\nx{" + x".repeat(2000)}{each("", "\n", "\n\n")}"
  expect totals_of([long], each(100, 5000)) == (1, 1, 2001)
}

test "an article doesn't run on into the next file" {
  expect totals_of(["[First]\nx\n", "y\n"], each(1..15)) fails chunk.Refused {}
}

test "a byte order mark is only allowed at the start of a file" {
  expect totals_of(["[First]\n\u{feff}x\n"], each(1..15)) fails chunk.Refused {}
}

test "a journal that shrinks after it's opened is refused" {
  io.save("journal", "[Title]\nx\ny\n")
  file = source.open("journal", largest_held: 0)
  io.open_to_write("journal").resize(10)
  expect gather([file], each(1, 100)) fails chunk.Refused {}
}
