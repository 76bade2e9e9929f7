import system { FakeDisk }
import server/scenarios { CommandResult, run_command }
import ../options { Order }
import ./tool { in_first_format, refusal, with_mixed_volume, with_tool }

test "search shows articles, parts and blanks, with whole formulas first" with scenarios {
  with_tool(() => {
    expected = """
      Right triangles, formula 1: a^2 + b^2
        whole formula
          ?u := a
          ?v := b
      Circles, formula 1: r = sqrt(x^2 + y^2)
        part: x^2 + y^2
          ?u := x
          ?v := y
      Circles, formula 2: sin(t)^2 + cos(t)^2 = 1
        part: sin(t)^2 + cos(t)^2
          ?u := sin(t)
          ?v := cos(t)
      Right triangles, formula 2: d^2 = a^2 + a^2
        part: a^2 + a^2
          ?u := a
          ?v := a

      """

    expect run_command("search saved ?u^2+?v^2") == CommandResult {
      stdout: expected,
      stderr: "4 matches: 1 whole, 3 inside larger formulas\n",
    }
  })
}

test "a blank that's used twice stands for one expression" with scenarios {
  with_mixed_volume(() => {
    expect run_command("search j.idx ?a/?a") == CommandResult {
      stdout: """
        Signs, formula 2: (g(t) + 1)/(g(t) + 1)
          whole formula
            ?a := g(t) + 1
        Means, formula 3: (u + 1)/(u + 1) = 1
          part: (u + 1)/(u + 1)
            ?a := u + 1

        """,
      stderr: "2 matches: 1 whole, 1 inside larger formulas\n",
    }
  })
}

test "one formula's parts share a heading, and a limit keeps the first matches" with scenarios {
  with_tool(() => {
    expect run_command("search saved q^2 --limit 3") == CommandResult {
      stdout: "Circles, formula 1: r = sqrt(x^2 + y^2)\n  part: x^2\n  part: y^2\n"
        + "Right triangles, formula 1: a^2 + b^2\n  part: a^2\n",
      stderr: "6 matches: 0 whole, 6 inside larger formulas (3 shown)\n",
    }
  })
}

test "a match exits with 0, even if it's the only one and the limit hides it" with scenarios {
  with_tool(() => {
    summary = "1 match: 1 whole, 0 inside larger formulas"
    expect run_command("search saved ?a=1 --limit 0")
      == CommandResult { stderr: "{summary} (0 shown)\n" }
    expect run_command("search saved s=sqrt(u^2+v^2) --limit 1") == CommandResult {
      stdout: "Circles, formula 1: r = sqrt(x^2 + y^2)\n  whole formula\n",
      stderr: "{summary}\n",
    }
  })
}

test "finding nothing exits with 1" with scenarios {
  with_tool(() => {
    nothing = CommandResult { exit_code: 1, stderr: "no matches\n" }
    expect run_command("search saved x+x") == nothing
    expect run_command("search saved tan(x)") == nothing
    expect run_command("index empty -o saved").exit_code == 0
    expect run_command("search saved ?a") == nothing
    expect run_command("search saved ?a --any-order") == nothing
    expect run_command("search saved ?a --newest-first") == nothing
    scenarios.write_file("old", in_first_format([]))
    expect run_command("search old ?a --any-order --newest-first") == nothing
    expect run_command("search old ?a --any-order") == nothing
  })
}

test "a search that can't be done exits with 2" with scenarios {
  with_tool(() => {
    expect run_command("search saved x+")
      == refusal("column 3 of the query: expected an expression")
    expect run_command("search gone x") == refusal("gone: no such file or folder")
    expect run_command("search one x") == refusal("one isn't an index that this version can read")
    saved = scenarios.read_file_bytes("saved") else panic("no index was saved")
    scenarios.write_file("cut", saved[..saved.size - 1])
    expect run_command("search cut x") == refusal("cut is damaged, so build it again")
  })
}

test "an index that's cut short after its magic is damaged, with both options too" with scenarios {
  with_tool(() => {
    scenarios.write_file("cut.idx", "SHAPES\n2cut")
    expect run_command("search cut.idx x --any-order --newest-first")
      == refusal("cut.idx is damaged, so build it again")
  })
}

test "an index with any bit of its magic flipped is refused" with scenarios {
  with_tool(() => {
    saved = scenarios.read_file_bytes("saved") else panic("no index was saved")
    for bit in 0..8 * index.magic.size {
      var changed = copy saved
      changed[bit / 8] ^= u8(1) << (bit % 8)
      scenarios.write_file("changed", changed)
      expect run_command("search changed x")
        == refusal("changed isn't an index that this version can read")
    }
  })
}

test "a large file that isn't an index is refused by its first bytes"
    with Fs, Disk, FileInfo, FileControl = FakeDisk.new() {
  start = each("", "[Title]\nx\n", "SHAPES\n3")
  io.save("other", "{start}{" ".repeat(2 * source.usual_largest_held)}")
  symbols = parser.parse_query("x")
  options = Options { order: each(Order.all) }
  expect print_matches("other", symbols, options) fails NotAnIndex {}
  expect Fs.read never called
}
