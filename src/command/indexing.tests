import system { FakeDisk }

test "no index is made from the pieces of a journal that has changed"
    with Fs, Disk, FileInfo, FileControl = FakeDisk.new() {
  io.save("journal", "[Title]\nx\n")
  files = [source.open("journal", largest_held: 0)]
  expect paged_index(files) is not none
  io.append_lines("journal", "y\n")
  expect paged_index(files) is none
}

const journal_pieces: List<Text> = [
  "[T]\n",
  "[T]",
  "[",
  "]",
  "#",
  "x",
  "+",
  "\n",
  "\n",
  "\r",
  " ",
  "\t",
  "\u{b}",
  "\u{c}",
  "\u{feff}",
]

test "journals get a paged index just when they have no mistakes" (
  first: List<u8>,
  second: List<u8>,
) {
  files = [first, second].map(choices => {
    pieces = choices.map(choice => journal_pieces[Int(choice) % journal_pieces.size])
    Source.held(pieces.join("").into_bytes())
  })

  expect (paged_index(files) is not none)
    == files.all(file => journal.check(file.held_bytes()).is_empty())
}
