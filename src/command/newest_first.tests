// Searches with --newest-first.
import server/scenarios { CommandResult, run_command }
import ./tool { in_first_format, refusal, with_tool }

const volume_nine = """
  [Circles]
  r = sqrt(x^2 + y^2)
  A = pi r^2
  epsilon > 0
  [Triangles]
  h = sqrt(p q)
  d = sqrt(1 + v^2 + u^2)

  """

const volume_ten = """
  [Waves]
  E = m c^2
  v = sqrt(g h) + sqrt(T/mu)
  0 < k
  w = sqrt(k/m)
  t > 0
  [Notices]
  [Circles]
  s = sqrt(a^2 + b^2)
  R > 0
  u^2 + w^2

  """

fn expect_newest_first() {
  expect run_command("search j.idx 'sqrt(?a)' --newest-first") == CommandResult {
    stdout: """
      Circles, formula 1: s = sqrt(a^2 + b^2)
        part: sqrt(a^2 + b^2)
          ?a := a^2 + b^2
      Waves, formula 2: v = sqrt(g*h) + sqrt(T/mu)
        part: sqrt(g*h)
          ?a := g*h
        part: sqrt(T/mu)
          ?a := T/mu
      Waves, formula 4: w = sqrt(k/m)
        part: sqrt(k/m)
          ?a := k/m
      Triangles, formula 1: h = sqrt(p*q)
        part: sqrt(p*q)
          ?a := p*q
      Triangles, formula 2: d = sqrt(1 + v^2 + u^2)
        part: sqrt(1 + v^2 + u^2)
          ?a := 1 + v^2 + u^2
      Circles, formula 1: r = sqrt(x^2 + y^2)
        part: sqrt(x^2 + y^2)
          ?a := x^2 + y^2

      """,
    stderr: "7 matches: 0 whole, 7 inside larger formulas\n",
  }

  expect run_command("search j.idx 'sqrt(?a)' --newest-first --limit 2") == CommandResult {
    stdout: """
      Circles, formula 1: s = sqrt(a^2 + b^2)
        part: sqrt(a^2 + b^2)
          ?a := a^2 + b^2
      Waves, formula 2: v = sqrt(g*h) + sqrt(T/mu)
        part: sqrt(g*h)
          ?a := g*h

      """,
    stderr: "7 matches: 0 whole, 7 inside larger formulas (2 shown)\n",
  }

  expect run_command("search --newest-first j.idx 'x > 0'") == CommandResult {
    stdout: """
      Circles, formula 2: R > 0
        whole formula
      Waves, formula 5: t > 0
        whole formula
      Circles, formula 3: epsilon > 0
        whole formula

      """,
    stderr: "3 matches: 3 whole, 0 inside larger formulas\n",
  }

  expect run_command("search j.idx --newest-first 'x > 0' --any-order --limit 3") == CommandResult {
    stdout: """
      Circles, formula 2: R > 0
        whole formula
      Waves, formula 3: 0 < k
        whole formula
      Waves, formula 5: t > 0
        whole formula

      """,
    stderr: "4 matches: 4 whole, 0 inside larger formulas (3 shown)\n",
  }

  expect run_command("search j.idx 'a^2 + b^2' --any-order --newest-first") == CommandResult {
    stdout: """
      Circles, formula 3: u^2 + w^2
        whole formula
      Circles, formula 1: s = sqrt(a^2 + b^2)
        part: a^2 + b^2
      Triangles, formula 2: d = sqrt(1 + v^2 + u^2)
        part: 1 + v^2 + u^2
          using: v^2 + u^2
      Circles, formula 1: r = sqrt(x^2 + y^2)
        part: x^2 + y^2

      """,
    stderr: "4 matches: 1 whole, 3 inside larger formulas\n",
  }

  expect run_command("search j.idx 'x^3' --newest-first")
    == CommandResult { exit_code: 1, stderr: "no matches\n" }
}

test "--newest-first shows later articles first, from either kind of index" with scenarios {
  with_tool(() => {
    scenarios.write_file("vol9.txt", volume_nine)
    scenarios.write_file("vol10.txt", volume_ten)
    expect run_command("index vol9.txt vol10.txt -o j.idx").stdout
      == "5 articles, 13 formulas, 69 distinct subexpressions, 722 bytes\n"
    expect_newest_first()

    saved = in_first_format([volume_nine, volume_ten])
    scenarios.write_file("j.idx", saved)
    expect_newest_first()

    scenarios.write_file("cut", saved[..saved.size - 1])
    expect run_command("search cut x --newest-first")
      == refusal("cut is damaged, so build it again")
  })
}

test "with --newest-first, an older whole formula still comes before a newer part" with scenarios {
  with_tool(() => {
    scenarios.write_file("j.txt", "[Old]\nx^2\n-y^2\n[New]\n-z^2\nw^2\n")
    expect run_command("index j.txt -o j.idx").exit_code == 0
    expect run_command("search j.idx t^2 --newest-first").stdout
      == "New, formula 2: w^2\n  whole formula\nOld, formula 1: x^2\n  whole formula\n"
        + "New, formula 1: -z^2\n  part: z^2\nOld, formula 2: -y^2\n  part: y^2\n"
  })
}

test "with --newest-first, the newest article comes last if it has only a part" with scenarios {
  with_tool(() => {
    scenarios.write_file(
      "j.txt",
      "[Old]\n2^n - 1\n[Middle]\nx\ny\n2^k - 1\n[New]\nx\ny\nm = 2^p - 1",
    )
    expect run_command("index j.txt -o j.idx").exit_code == 0
    expect run_command("search j.idx '2^x - 1' --newest-first").stdout == """
      Middle, formula 3: 2^k - 1
        whole formula
      Old, formula 1: 2^n - 1
        whole formula
      New, formula 3: m = 2^p - 1
        part: 2^p - 1

      """
  })
}
