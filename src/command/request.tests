import server/scenarios { CommandResult, run_command }
import ./tool { with_mixed_volume, with_tool }

test "a query may start with a minus sign" with scenarios {
  with_tool(() => {
    expect run_command("index two -o saved").exit_code == 0
    expect run_command("search saved -?a").stdout
      == "Waves, formula 1: -f'(θ) = %e^(pi*θ_0)/2.5!\n  part: -f'(θ)\n    ?a := f'(θ)\n"
  })
}

test "a query may start like an option" with scenarios {
  with_tool(() => {
    scenarios.write_file("signs", "[Signs]\n-x + 1")
    expect run_command("index signs -o saved").exit_code == 0
    heading = "Signs, formula 1: -x + 1\n"
    expect run_command("search saved '-n + 1'").stdout == "{heading}  whole formula\n"
    expect run_command("search saved -h").stdout == "{heading}  part: -x\n"
  })
}

test "a query that starts with -n sets no limit" with scenarios {
  with_mixed_volume(() => {
    expect run_command("search j.idx '-n + 1'") == CommandResult {
      stdout: "Signs, formula 1: -k + 1\n  whole formula\n",
      stderr: "1 match: 1 whole, 0 inside larger formulas\n",
    }
  })
}

test "renaming a query's variable changes nothing, wherever the options are" with scenarios {
  set_time_limit(120s)
  (before, after) = each(
    ("saved", "-n 1"),
    ("saved", "--limit=1"),
    ("saved -n 1", ""),
    ("-n 1 saved", ""),
    ("--limit 1 saved --", ""),
  )

  with_tool(() => {
    scenarios.write_file("signs", "[Signs]\n-x\n-x^2\n-x = 1\n--x\n-x + 1")
    expect run_command("index signs -o saved").exit_code == 0
    for query in ["-x", "-x1", "-x^2", "-x=1", "--x", "-x + 1"] {
      expected = run_command("search --limit 1 saved -- '{query}'")
      expect expected.exit_code == 0
      for letter in "abcdefghijklmnopqrstuvwxyz".chars {
        renamed = query.replace("x", "{letter}")
        expect run_command("search {before} '{renamed}' {after}") == expected
      }
    }
  })
}

test "an option that can't be the query is still an option" with scenarios {
  with_tool(() => {
    help = run_command("search --help")
    expect help.exit_code == 0 and help.stdout.starts_with("usage: shapes search")
    for line in ["-h", "-h saved", "-n 1 -h"] { expect run_command("search {line}") == help }
    for line in ["saved --help", "saved x -h"] {
      expect run_command("search {line}") == CommandResult {
        stdout: help.stdout.replace("[options] INDEX [QUERY...]", "INDEX [options] QUERY"),
      }
    }

    for (line, message) in [
      ("x -n", "--limit needs a value after it: N"),
      ("-n 1", "too few arguments for QUERY: expected 1"),
      ("", "too few arguments for QUERY: expected 1"),
      ("x + 1", "too many arguments for QUERY: expected 1"),
    ] {
      expect run_command("search saved {line}")
        == CommandResult { exit_code: 2, stderr: "shapes search INDEX: {message} (see --help)\n" }
    }
  })
}

test "a limit after the index outranks one before it" with scenarios {
  with_mixed_volume(() => {
    expect run_command("search --limit 1 j.idx 't + 1' --limit 2") == CommandResult {
      stdout: "Means, formula 3: (u + 1)/(u + 1) = 1\n  part: u + 1\n"
        + "Signs, formula 3: (v + 1)/(w + 1)\n  part: v + 1\n",
      stderr: "3 matches: 0 whole, 3 inside larger formulas (2 shown)\n",
    }
  })
}

test "--any-order may go wherever --limit may, and has no short form" with scenarios {
  with_tool(() => {
    scenarios.write_file("signs", "[Signs]\n1 - x")
    expect run_command("index signs -o saved").exit_code == 0
    expected = "Signs, formula 1: 1 - x\n  part: -x\n"
    for line in ["--any-order saved -a", "saved --any-order -h", "saved -a --any-order"] {
      expect run_command("search {line}").stdout == expected
    }

    for query in ["-a", "--a"] { expect run_command("search saved {query}").exit_code == 1 }
    for option in ["-a", "--any"] { expect run_command("search saved x {option}").exit_code == 2 }
  })
}

test "--newest-first may go wherever --any-order may, and has no short form" with scenarios {
  with_tool(() => {
    scenarios.write_file("signs", "[Old]\n-x\n[New]\n-y")
    expect run_command("index signs -o saved").exit_code == 0
    expected = "New, formula 1: -y\n  whole formula\nOld, formula 1: -x\n  whole formula\n"
    for line in ["--newest-first saved -n", "saved --newest-first -h", "saved -n --newest-first"] {
      expect run_command("search {line}").stdout == expected
    }

    for option in ["-f", "--newest"] {
      expect run_command("search saved x {option}").exit_code == 2
    }

    expect run_command("search --help").stdout.contains("--newest-first")
  })
}
