import system { FakeDisk }
import server/scenarios { CommandResult, run_command }
import ./tool { first_volume, refusal, with_tool }

test "index says what it stored" with scenarios {
  with_tool(() => {
    result = run_command("index one two -o both")
    size = (scenarios.read_file_bytes("both") else panic("no index was saved")).size
    totals = "3 articles, 5 formulas, 44 distinct subexpressions, {size} bytes\n"
    expect result == CommandResult { stdout: totals }
  })
}

test "an index run that's refused changes no file" with scenarios {
  with_tool(() => {
    before = scenarios.read_file_bytes("saved")
    scenarios.write_file("bad", "[Title]\nx +\nx\n(y")
    expect run_command("index two bad -o saved") == CommandResult {
      exit_code: 2,
      stderr: "bad:2:4: expected an expression\nbad:4:3: expected \")\"\n"
        + "shapes: 2 mistakes, so no index was saved\n",
    }

    expect run_command("index bad gone -o saved").stderr
      == "bad:2:4: expected an expression\nbad:4:3: expected \")\"\nshapes: gone: no such file or folder\n"
    expect run_command("index two gone -o saved") == refusal("gone: no such file or folder")
    expect run_command("index two one -o one") == refusal("--out is one of the journal files")
    scenarios.write_file("untitled", "x\n[Title]\ny")
    expect run_command("index two untitled -o saved") == CommandResult {
      exit_code: 2,
      stderr: "untitled:1:1: expected an article's [title] before this formula\n"
        + "shapes: 1 mistake, so no index was saved\n",
    }

    expect run_command("index -o saved").exit_code == 2
    expect scenarios.read_file_bytes("saved") == before
    expect scenarios.read_file("one") == first_volume
  })
}

test "no index is made from the pieces of a journal that has changed"
    with Fs, Disk, FileInfo, FileControl = FakeDisk.new() {
  io.save("journal", "[Title]\nx\n")
  files = [source.open("journal", largest_held: 0)]
  expect paged_index(files) is not none
  io.append_lines("journal", "y\n")
  expect paged_index(files) is none
}

const journal_pieces: List<Text> = [
  "[T]\n",
  "[T]",
  "[",
  "]",
  "#",
  "x",
  "+",
  "\n",
  "\n",
  "\r",
  " ",
  "\t",
  "\u{b}",
  "\u{c}",
  "\u{feff}",
]

test "journals get a paged index just when they have no mistakes" (
  first: List<u8>,
  second: List<u8>,
) {
  files = [first, second].map(choices => {
    pieces = choices.map(choice => journal_pieces[Int(choice) % journal_pieces.size])
    Source.held(pieces.join("").into_bytes())
  })

  expect (paged_index(files) is not none)
    == files.all(file => journal.check(file.held_bytes()).is_empty())
}
