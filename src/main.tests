// These tests run the real main on a simulated machine.
import codec
import crc
import file_details
import server/scenarios { CommandResult, check_all_or_nothing, check_concurrent, run_command }
import ./any_order/plain as plain_any_order
import ./command/indexing { plain_index_of }
import ./index
import ./journal
import ./notation { Symbol }
import ./options { Options, Order }
import ./parser
import ./pattern
import ./plain/index as plain_index
import ./plain/report as plain_report
import ./recency { Direction }
import ./source { Source }

const first_volume = """
  # Volume 1
  [Circles]
  r = sqrt(x^2 + y^2)
  sin(t)^2 + cos(t)^2 = 1

  [Right triangles]
  a^2 + b^2
  d^2 = a^2 + a^2
  """

const second_volume = "[Waves]\n-f'(θ) = %e^(pi θ_0)/2.5!"

// Runs a test's commands on a machine that has some journal files, and an index of the first.
fn with_tool(scene: fn()) {
  files = [("one", first_volume.bytes), ("two", second_volume.bytes), ("empty", "".bytes)]
  scenarios.run(main, autostart: false, files: files, () => {
    expect run_command("index one -o saved").exit_code == 0
    scene()
  })
}

fn refusal(message: Str) -> CommandResult {
  CommandResult { exit_code: 2, stderr: "shapes: {message}\n" }
}

test "index says what it stored" with scenarios {
  with_tool(() => {
    result = run_command("index one two -o both")
    size = (scenarios.read_file_bytes("both") else panic("no index was saved")).size
    totals = "3 articles, 5 formulas, 44 distinct subexpressions, {size} bytes\n"
    expect result == CommandResult { stdout: totals }
  })
}

test "an index run that's refused changes no file" with scenarios {
  with_tool(() => {
    before = scenarios.read_file_bytes("saved")
    scenarios.write_file("bad", "[Title]\nx +\nx\n(y")
    expect run_command("index two bad -o saved") == CommandResult {
      exit_code: 2,
      stderr: "bad:2:4: expected an expression\nbad:4:3: expected \")\"\n"
        + "shapes: 2 mistakes, so no index was saved\n",
    }

    expect run_command("index bad gone -o saved").stderr
      == "bad:2:4: expected an expression\nbad:4:3: expected \")\"\nshapes: gone: no such file or folder\n"
    expect run_command("index two gone -o saved") == refusal("gone: no such file or folder")
    expect run_command("index two one -o one") == refusal("--out is one of the journal files")
    scenarios.write_file("untitled", "x\n[Title]\ny")
    expect run_command("index two untitled -o saved") == CommandResult {
      exit_code: 2,
      stderr: "untitled:1:1: expected an article's [title] before this formula\n"
        + "shapes: 1 mistake, so no index was saved\n",
    }

    expect run_command("index -o saved").exit_code == 2
    expect scenarios.read_file_bytes("saved") == before
    expect scenarios.read_file("one") == first_volume
  })
}

test "a journal isn't replaced by an index, but a damaged index is" with scenarios {
  with_tool(() => {
    scenarios.write_file("vol1.txt", "[One]\nx + 1\n")
    scenarios.write_file("vol2.txt", "[Two]\ny^2\n")
    expect run_command("index -o vol1.txt vol2.txt")
      == refusal("vol1.txt isn't an index, so it wasn't replaced")
    expect scenarios.read_file("vol1.txt") == "[One]\nx + 1\n"

    scenarios.write_file("old.idx", "SHAPES\n2cut")
    expect run_command("index vol1.txt vol2.txt -o old.idx")
      == CommandResult { stdout: "2 articles, 2 formulas, 6 distinct subexpressions, 199 bytes\n" }
  })
}

table Opening | text: Str {
  paged       | "SHAPES\n2"
  plain       | "SHAPES\n1"
  later       | "SHAPES\n3"
  cut_short   | "SHAPES\n"
  indented    | " SHAPES\n2"
  journal     | "[Title]\nx\n"
  nothing     | ""
}

fn make_link(target: Path, at: Path) {
  scenarios.main_host().edit_disk(disk => with Fs, Disk, FileInfo, FileControl = edit disk {
    expect file_details.make_symlink(target, at) succeeds
  })
}

fn set_mode(path: Path, mode: Int) {
  scenarios.main_host().edit_disk(disk => with Fs, Disk, FileInfo, FileControl = edit disk {
    expect file_details.chmod(path, mode) succeeds
  })
}

test "just an empty file, or one that begins as an index does, is replaced" (
  opening: Opening,
  rest: List<u8>,
  is_linked: Bool,
) with scenarios {
  set_time_limit(120s)
  contents = concat([opening.text, rest])
  name = if is_linked { "link" } else { "./target" }
  with_tool(() => {
    scenarios.write_file("target", contents)
    make_link("target", "link")
    result = run_command("index one -o {name}")
    if contents.is_empty()
        or contents.starts_with("SHAPES\n1")
        or contents.starts_with("SHAPES\n2") {
      expect result.exit_code == 0
      expect scenarios.read_file_bytes("target") == scenarios.read_file_bytes("saved")
    } else {
      expect result == refusal("{name} isn't an index, so it wasn't replaced")
      expect scenarios.read_file_bytes("target") == contents
    }
  })
}

test "a file that may be written but not read isn't replaced" with scenarios {
  with_tool(() => {
    set_mode("two", 0o200)
    expect run_command("index one -o two") == refusal("two: access is denied")
    set_mode("two", 0o600)
    expect scenarios.read_file("two") == second_volume
  })
}

test "whatever fails, the index is the old one or the new one" with scenarios {
  with_tool(() => check_all_or_nothing("index one two -o saved", reads: ["search saved ?a"]))
}

test "a carriage return ends a line, and CR LF ends just one" with scenarios {
  with_tool(() => {
    scenarios.write_file("j.txt", "# volume 3\r[Old]\rx + 1\ry\r\r[Mixed]\r\n# a note\rz + 1\nw\r")
    expect run_command("index j.txt -o j.idx")
      == CommandResult { stdout: "2 articles, 4 formulas, 7 distinct subexpressions, 190 bytes\n" }
    expect run_command("search j.idx '?a + 1'").stdout
      == "Old, formula 1: x + 1\n  whole formula\n    ?a := x\n"
        + "Mixed, formula 1: z + 1\n  whole formula\n    ?a := z\n"

    scenarios.write_file("j.txt", "[A]\r\nx\r\ry +\rz\n")
    expect run_command("index j.txt -o j.idx") == CommandResult {
      exit_code: 2,
      stderr: "j.txt:4:4: expected an expression\nshapes: 1 mistake, so no index was saved\n",
    }
  })
}

test "a formula in square brackets isn't taken for a title" with scenarios {
  formula = each("[x,y] = -[y,x]", "[[x,y],z] = -[z,[x,y]]")
  with_tool(() => {
    scenarios.write_file("j.txt", "[Lie algebras]\n{formula}\nx + 1\n")
    expect run_command("index j.txt -o j.idx") == CommandResult {
      exit_code: 2,
      stderr: "j.txt:2:1: a title can't have a \"[\" after its first is closed, and a formula can't "
        + "have square brackets\nshapes: 1 mistake, so no index was saved\n",
    }

    expect scenarios.read_file_bytes("j.idx") is none
  })
}

test "a superscript letter isn't taken for a factor" with scenarios {
  advice = "\"ⁿ\" is a superscript or a subscript: write ^ or _ before a plain letter"
  with_tool(() => {
    scenarios.write_file("j.txt", "[Mersenne]\nx + 1\n2ⁿ - 1\n")
    expect run_command("index j.txt -o j.idx") == CommandResult {
      exit_code: 2,
      stderr: "j.txt:3:2: {advice}\nshapes: 1 mistake, so no index was saved\n",
    }

    expect run_command("search saved '2ⁿ - 1'") == refusal("column 2 of the query: {advice}")
    expect run_command("search saved '-n + 2ⁿ'") == refusal("column 7 of the query: {advice}")
  })
}

test "a title or a comment may have superscripts" with scenarios {
  with_tool(() => {
    scenarios.write_file("j.txt", "[Primes of the form 2ⁿ - 1]\n# aₙ is the nth of them\n2^n - 1")
    expect run_command("index j.txt -o j.idx").exit_code == 0
    expect run_command("search j.idx '2^x - 1'").stdout
      == "Primes of the form 2ⁿ - 1, formula 1: 2^n - 1\n  whole formula\n"
  })
}

table Concurrent | arguments: Str {
  index_two      | "index two -o saved"
  search         | "search saved ?a"
  index_both     | "index one two -o saved"
}

test "two commands at once act as if one ran after the other" (
  first: Concurrent,
  second: Concurrent,
) with scenarios {
  with_tool(() => check_concurrent(first.arguments, second.arguments))
}

test "search shows articles, parts and blanks, with whole formulas first" with scenarios {
  with_tool(() => {
    expected = """
      Right triangles, formula 1: a^2 + b^2
        whole formula
          ?u := a
          ?v := b
      Circles, formula 1: r = sqrt(x^2 + y^2)
        part: x^2 + y^2
          ?u := x
          ?v := y
      Circles, formula 2: sin(t)^2 + cos(t)^2 = 1
        part: sin(t)^2 + cos(t)^2
          ?u := sin(t)
          ?v := cos(t)
      Right triangles, formula 2: d^2 = a^2 + a^2
        part: a^2 + a^2
          ?u := a
          ?v := a

      """

    expect run_command("search saved ?u^2+?v^2") == CommandResult {
      stdout: expected,
      stderr: "4 matches: 1 whole, 3 inside larger formulas\n",
    }
  })
}

test "one formula's parts share a heading, and a limit keeps the first matches" with scenarios {
  with_tool(() => {
    expect run_command("search saved q^2 --limit 3") == CommandResult {
      stdout: "Circles, formula 1: r = sqrt(x^2 + y^2)\n  part: x^2\n  part: y^2\n"
        + "Right triangles, formula 1: a^2 + b^2\n  part: a^2\n",
      stderr: "6 matches: 0 whole, 6 inside larger formulas (3 shown)\n",
    }
  })
}

test "a match exits with 0, even if it's the only one and the limit hides it" with scenarios {
  with_tool(() => {
    summary = "1 match: 1 whole, 0 inside larger formulas"
    expect run_command("search saved ?a=1 --limit 0")
      == CommandResult { stderr: "{summary} (0 shown)\n" }
    expect run_command("search saved s=sqrt(u^2+v^2) --limit 1") == CommandResult {
      stdout: "Circles, formula 1: r = sqrt(x^2 + y^2)\n  whole formula\n",
      stderr: "{summary}\n",
    }
  })
}

const unordered_volume = """
  [Triangles]
  w = sqrt(1 + u^2 + v^2)
  r^2 = y^2 + x^2
  s^2 + s^2 = t^2
  p^2 + 1 + q^2
  u^2 + v^2
  [Ratios]
  (1 + y + x)/(x - 1 + y)
  (p + 1)/(1 - p)
  (1 + 2k)/(-1 + k*2) > 0
  [Roots]
  0 = c + t b + 2t^2 k
  D = -4p r + q^2
  b^2 + d - c*4*a
  b^2 - (4a c + d)
  [Bounds]
  0 < sin(x y) + sin(y x)
  sin(x) < 0
  sin(t) >= 0

  """

fn expect_matches_in_any_order() {
  expect run_command("search j.idx 'a^2 + b^2' --any-order") == CommandResult {
    stdout: """
      Triangles, formula 5: u^2 + v^2
        whole formula
      Triangles, formula 1: w = sqrt(1 + u^2 + v^2)
        part: 1 + u^2 + v^2
          using: u^2 + v^2
      Triangles, formula 2: r^2 = y^2 + x^2
        part: y^2 + x^2
      Triangles, formula 4: p^2 + 1 + q^2
        part: p^2 + 1 + q^2
          using: p^2 + q^2

      """,
    stderr: "4 matches: 1 whole, 3 inside larger formulas\n",
  }

  expect run_command("search j.idx --any-order '(?a + 1)/(?a - 1)'") == CommandResult {
    stdout: """
      Ratios, formula 1: (1 + y + x)/(x - 1 + y)
        whole formula
          ?a := y + x
      Ratios, formula 3: (1 + 2*k)/(-1 + k*2) > 0
        part: (1 + 2*k)/(-1 + k*2)
          ?a := 2*k

      """,
    stderr: "2 matches: 1 whole, 1 inside larger formulas\n",
  }

  expect run_command("search j.idx '?a x^2 + ?b x + ?c = 0' --any-order") == CommandResult {
    stdout: """
      Roots, formula 1: 0 = c + t*b + 2*t^2*k
        whole formula
          ?a := 2*k
          ?b := b
          ?c := c

      """,
    stderr: "1 match: 1 whole, 0 inside larger formulas\n",
  }

  expect run_command("search j.idx 'b^2 - 4a c' --any-order") == CommandResult {
    stdout: """
      Roots, formula 2: D = -4*p*r + q^2
        part: -4*p*r + q^2
      Roots, formula 3: b^2 + d - c*4*a
        part: b^2 + d - c*4*a
          using: b^2 - c*4*a

      """,
    stderr: "2 matches: 0 whole, 2 inside larger formulas\n",
  }

  expect run_command("search j.idx '0 < ?a' --any-order --limit 1") == CommandResult {
    stdout: """
      Ratios, formula 3: (1 + 2*k)/(-1 + k*2) > 0
        whole formula
          ?a := (1 + 2*k)/(-1 + k*2)

      """,
    stderr: "2 matches: 2 whole, 0 inside larger formulas (1 shown)\n",
  }

  expect run_command("search j.idx 'sin(?a*?b)' --any-order") == CommandResult {
    stdout: """
      Bounds, formula 1: 0 < sin(x*y) + sin(y*x)
        part: sin(x*y)
          ?a := x
          ?b := y

      """,
    stderr: "1 match: 0 whole, 1 inside larger formulas\n",
  }

  expect run_command("search j.idx 'sqrt(a^2 + b^2)' --any-order")
    == CommandResult { exit_code: 1, stderr: "no matches\n" }
}

test "--any-order finds a formula however it's written" with scenarios {
  with_tool(() => {
    scenarios.write_file("j.txt", unordered_volume)
    expect run_command("index j.txt -o j.idx").stdout
      == "4 articles, 15 formulas, 87 distinct subexpressions, 1,090 bytes\n"
    expect_matches_in_any_order()
  })
}

test "--any-order finds the same in an index in the first format" with scenarios {
  with_tool(() => {
    saved = plain_index_of([Source.held(copy unordered_volume.bytes)]).pieces.flatten()
    scenarios.write_file("j.idx", saved)
    expect_matches_in_any_order()

    scenarios.write_file("cut", saved[..saved.size - 1])
    expect run_command("search cut x --any-order") == refusal("cut is damaged, so build it again")
  })
}

const hard_volume = """
  [Primes of the form 2ⁿ - 1]
  # aₙ is the nth of them
  2^n - 1
  [On (0,1]]
  (1a + 2b + 3c + 4d + 5e + 6f + 7g + 8h + 9i + 10j + 11k + 12l)/(l + k + j + i + h + g + f + e + d + c + b + a)
  (a + b + c + d + e + f + g + h + i + j + k + l)/12 >= (a b c d e f g h i j k z)^(1/12)
  2^k - 1
  [On L^2[0,1] and Z[x]]
  a b + a c + b c + a d + b d + c d + a e + b e + c e + d e + a f + b f + c f + d f + e f
  1 + 2x + k y + z + w + 2x k y + 2x z + 2x w + k y z + k y w + z w + 2x k y z + 2x k y w + 2x z w + k y z w + 2x k y z w
  m = 2^p - 1

  """

fn with_hard_volume(scene: fn()) {
  with_tool(() => {
    scenarios.write_file("j.txt", hard_volume)
    expect run_command("index j.txt -o j.idx").stdout
      == "3 articles, 7 formulas, 156 distinct subexpressions, 1,292 bytes\n"
    scene()
  })
}

test "--newest-first keeps whole formulas first, among titles with brackets" with scenarios {
  with_hard_volume(() => {
    expect run_command("search j.idx '2^x - 1' --newest-first").stdout == """
      On (0,1], formula 3: 2^k - 1
        whole formula
      Primes of the form 2ⁿ - 1, formula 1: 2^n - 1
        whole formula
      On L^2[0,1] and Z[x], formula 3: m = 2^p - 1
        part: 2^p - 1

      """
  })
}

test "--any-order finds a weighted mean, and rules out a near miss" with scenarios {
  weighted = "1a + 2b + 3c + 4d + 5e + 6f + 7g + 8h + 9i + 10j + 11k + 12l"
  sum = "a + b + c + d + e + f + g + h + i + j + k + l"
  with_hard_volume(() => {
    expect run_command("search j.idx '({weighted})/({sum})' --any-order") == CommandResult {
      stdout: "On (0,1], formula 1: (1*a + 2*b + 3*c + 4*d + 5*e + 6*f + 7*g + 8*h + 9*i + 10*j"
        + " + 11*k + 12*l)/(l + k + j + i + h + g + f + e + d + c + b + a)\n  whole formula\n",
      stderr: "1 match: 1 whole, 0 inside larger formulas\n",
    }

    means = "({sum})/12 >= (a b c d e f g h i j k l)^(1/12)"
    expect run_command("search j.idx '{means}' --any-order")
      == CommandResult { exit_code: 1, stderr: "no matches\n" }
  })
}

test "--any-order finds textbook expansions with blanks" with scenarios {
  pairs = "?a ?b + ?a ?c + ?a ?d + ?a ?e + ?a ?f + ?b ?c + ?b ?d + ?b ?e + ?b ?f + ?c ?d + ?c ?e"
    + " + ?c ?f + ?d ?e + ?d ?f + ?e ?f"
  six = "?a ?b + ?a ?c + ?a ?d + ?b ?c + ?b ?d + ?c ?d"
  expansion =
    "1 + ?a + ?b + ?c + ?d + {six} + ?a ?b ?c + ?a ?b ?d + ?a ?c ?d + ?b ?c ?d" + " + ?a ?b ?c ?d"
  with_hard_volume(() => {
    for query in [pairs, expansion] {
      expect run_command("search j.idx '{query}' --any-order --limit 0")
        == CommandResult { stderr: "1 match: 1 whole, 0 inside larger formulas (0 shown)\n" }
    }

    unrelated = List.filled_by(24, n => "a{n + 1} b{n + 1}").join(" + ")
    scenarios.write_file("j.txt", "[Title]\n{unrelated}")
    expect run_command("index j.txt -o j.idx").exit_code == 0
    expect run_command("search j.idx '{six}' --any-order")
      == CommandResult { exit_code: 1, stderr: "no matches\n" }
  })
}

test "--any-order may go wherever --limit may, and has no short form" with scenarios {
  with_tool(() => {
    scenarios.write_file("signs", "[Signs]\n1 - x")
    expect run_command("index signs -o saved").exit_code == 0
    expected = "Signs, formula 1: 1 - x\n  part: -x\n"
    for line in ["--any-order saved -a", "saved --any-order -h", "saved -a --any-order"] {
      expect run_command("search {line}").stdout == expected
    }

    for query in ["-a", "--a"] { expect run_command("search saved {query}").exit_code == 1 }
    for option in ["-a", "--any"] { expect run_command("search saved x {option}").exit_code == 2 }
  })
}

const volume_nine = """
  [Circles]
  r = sqrt(x^2 + y^2)
  A = pi r^2
  epsilon > 0
  [Triangles]
  h = sqrt(p q)
  d = sqrt(1 + v^2 + u^2)

  """

const volume_ten = """
  [Waves]
  E = m c^2
  v = sqrt(g h) + sqrt(T/mu)
  0 < k
  w = sqrt(k/m)
  t > 0
  [Notices]
  [Circles]
  s = sqrt(a^2 + b^2)
  R > 0
  u^2 + w^2

  """

fn expect_newest_first() {
  expect run_command("search j.idx 'sqrt(?a)' --newest-first") == CommandResult {
    stdout: """
      Circles, formula 1: s = sqrt(a^2 + b^2)
        part: sqrt(a^2 + b^2)
          ?a := a^2 + b^2
      Waves, formula 2: v = sqrt(g*h) + sqrt(T/mu)
        part: sqrt(g*h)
          ?a := g*h
        part: sqrt(T/mu)
          ?a := T/mu
      Waves, formula 4: w = sqrt(k/m)
        part: sqrt(k/m)
          ?a := k/m
      Triangles, formula 1: h = sqrt(p*q)
        part: sqrt(p*q)
          ?a := p*q
      Triangles, formula 2: d = sqrt(1 + v^2 + u^2)
        part: sqrt(1 + v^2 + u^2)
          ?a := 1 + v^2 + u^2
      Circles, formula 1: r = sqrt(x^2 + y^2)
        part: sqrt(x^2 + y^2)
          ?a := x^2 + y^2

      """,
    stderr: "7 matches: 0 whole, 7 inside larger formulas\n",
  }

  expect run_command("search j.idx 'sqrt(?a)' --newest-first --limit 2") == CommandResult {
    stdout: """
      Circles, formula 1: s = sqrt(a^2 + b^2)
        part: sqrt(a^2 + b^2)
          ?a := a^2 + b^2
      Waves, formula 2: v = sqrt(g*h) + sqrt(T/mu)
        part: sqrt(g*h)
          ?a := g*h

      """,
    stderr: "7 matches: 0 whole, 7 inside larger formulas (2 shown)\n",
  }

  expect run_command("search --newest-first j.idx 'x > 0'") == CommandResult {
    stdout: """
      Circles, formula 2: R > 0
        whole formula
      Waves, formula 5: t > 0
        whole formula
      Circles, formula 3: epsilon > 0
        whole formula

      """,
    stderr: "3 matches: 3 whole, 0 inside larger formulas\n",
  }

  expect run_command("search j.idx --newest-first 'x > 0' --any-order --limit 3") == CommandResult {
    stdout: """
      Circles, formula 2: R > 0
        whole formula
      Waves, formula 3: 0 < k
        whole formula
      Waves, formula 5: t > 0
        whole formula

      """,
    stderr: "4 matches: 4 whole, 0 inside larger formulas (3 shown)\n",
  }

  expect run_command("search j.idx 'a^2 + b^2' --any-order --newest-first") == CommandResult {
    stdout: """
      Circles, formula 3: u^2 + w^2
        whole formula
      Circles, formula 1: s = sqrt(a^2 + b^2)
        part: a^2 + b^2
      Triangles, formula 2: d = sqrt(1 + v^2 + u^2)
        part: 1 + v^2 + u^2
          using: v^2 + u^2
      Circles, formula 1: r = sqrt(x^2 + y^2)
        part: x^2 + y^2

      """,
    stderr: "4 matches: 1 whole, 3 inside larger formulas\n",
  }

  expect run_command("search j.idx 'x^3' --newest-first")
    == CommandResult { exit_code: 1, stderr: "no matches\n" }
}

test "--newest-first shows later articles first, from either kind of index" with scenarios {
  with_tool(() => {
    scenarios.write_file("vol9.txt", volume_nine)
    scenarios.write_file("vol10.txt", volume_ten)
    expect run_command("index vol9.txt vol10.txt -o j.idx").stdout
      == "5 articles, 13 formulas, 69 distinct subexpressions, 722 bytes\n"
    expect_newest_first()

    files = [Source.held(copy volume_nine.bytes), Source.held(copy volume_ten.bytes)]
    saved = plain_index_of(files).pieces.flatten()
    scenarios.write_file("j.idx", saved)
    expect_newest_first()

    scenarios.write_file("cut", saved[..saved.size - 1])
    expect run_command("search cut x --newest-first")
      == refusal("cut is damaged, so build it again")
  })
}

test "with --newest-first, an older whole formula still comes before a newer part" with scenarios {
  with_tool(() => {
    scenarios.write_file("j.txt", "[Old]\nx^2\n-y^2\n[New]\n-z^2\nw^2\n")
    expect run_command("index j.txt -o j.idx").exit_code == 0
    expect run_command("search j.idx t^2 --newest-first").stdout
      == "New, formula 2: w^2\n  whole formula\nOld, formula 1: x^2\n  whole formula\n"
        + "New, formula 1: -z^2\n  part: z^2\nOld, formula 2: -y^2\n  part: y^2\n"
  })
}

test "--newest-first may go wherever --any-order may, and has no short form" with scenarios {
  with_tool(() => {
    scenarios.write_file("signs", "[Old]\n-x\n[New]\n-y")
    expect run_command("index signs -o saved").exit_code == 0
    expected = "New, formula 1: -y\n  whole formula\nOld, formula 1: -x\n  whole formula\n"
    for line in ["--newest-first saved -n", "saved --newest-first -h", "saved -n --newest-first"] {
      expect run_command("search {line}").stdout == expected
    }

    for option in ["-f", "--newest"] {
      expect run_command("search saved x {option}").exit_code == 2
    }

    expect run_command("search --help").stdout.contains("--newest-first")
  })
}

test "varphi and its like are variables" with scenarios {
  journal_text = """
    [Totients]
    varphi(p) = p - 1
    %varphi(p) = p - 1
    var(p) = p - 1
    [Bounds]
    varepsilon < epsilon
    varepsilon < varepsilon
    varpi2 < varGamma

    """

  with_tool(() => {
    scenarios.write_file("j.txt", journal_text)
    scenarios.write_file("j.idx", "")
    expect run_command("index j.txt -o j.idx")
      == CommandResult { stdout: "2 articles, 6 formulas, 19 distinct subexpressions, 413 bytes\n" }
    expect run_command("search j.idx 'f(n) = n - 1'").stdout
      == "Totients, formula 1: varphi(p) = p - 1\n  whole formula\n"
    expect run_command("search j.idx 'vartheta < theta'").stdout
      == "Bounds, formula 1: varepsilon < epsilon\n  whole formula\n"
        + "Bounds, formula 3: varpi2 < varGamma\n  whole formula\n"
  })
}

test "a query may start with a minus sign" with scenarios {
  with_tool(() => {
    expect run_command("index two -o saved").exit_code == 0
    expect run_command("search saved -?a").stdout
      == "Waves, formula 1: -f'(θ) = %e^(pi*θ_0)/2.5!\n  part: -f'(θ)\n    ?a := f'(θ)\n"
  })
}

test "a query may start like an option" with scenarios {
  with_tool(() => {
    scenarios.write_file("signs", "[Signs]\n-x + 1")
    expect run_command("index signs -o saved").exit_code == 0
    heading = "Signs, formula 1: -x + 1\n"
    expect run_command("search saved '-n + 1'").stdout == "{heading}  whole formula\n"
    expect run_command("search saved -h").stdout == "{heading}  part: -x\n"
  })
}

test "renaming a query's variable changes nothing, wherever the options are" with scenarios {
  set_time_limit(120s)
  (before, after) = each(
    ("saved", "-n 1"),
    ("saved", "--limit=1"),
    ("saved -n 1", ""),
    ("-n 1 saved", ""),
    ("--limit 1 saved --", ""),
  )

  with_tool(() => {
    scenarios.write_file("signs", "[Signs]\n-x\n-x^2\n-x = 1\n--x\n-x + 1")
    expect run_command("index signs -o saved").exit_code == 0
    for query in ["-x", "-x1", "-x^2", "-x=1", "--x", "-x + 1"] {
      expected = run_command("search --limit 1 saved -- '{query}'")
      expect expected.exit_code == 0
      for letter in "abcdefghijklmnopqrstuvwxyz".chars {
        renamed = query.replace("x", "{letter}")
        expect run_command("search {before} '{renamed}' {after}") == expected
      }
    }
  })
}

test "an option that can't be the query is still an option" with scenarios {
  with_tool(() => {
    help = run_command("search --help")
    expect help.exit_code == 0 and help.stdout.starts_with("usage: shapes search")
    for line in ["-h", "-h saved", "-n 1 -h"] { expect run_command("search {line}") == help }
    for line in ["saved --help", "saved x -h"] {
      expect run_command("search {line}") == CommandResult {
        stdout: help.stdout.replace("[options] INDEX [QUERY...]", "INDEX [options] QUERY"),
      }
    }

    for (line, message) in [
      ("x -n", "--limit needs a value after it: N"),
      ("-n 1", "too few arguments for QUERY: expected 1"),
      ("", "too few arguments for QUERY: expected 1"),
      ("x + 1", "too many arguments for QUERY: expected 1"),
    ] {
      expect run_command("search saved {line}")
        == CommandResult { exit_code: 2, stderr: "shapes search INDEX: {message} (see --help)\n" }
    }
  })
}

const mixed_volume = """
  [Means]
  (x + y + z)/(z x)
  (p + q + r)/(p s)
  (u + 1)/(u + 1) = 1
  [Signs]
  -k + 1
  (g(t) + 1)/(g(t) + 1)
  (v + 1)/(w + 1)
  [Doubles]
  x + 2(y + x) + y
  m n + n*2m
  x y + 2(x + y)

  """

fn with_mixed_volume(scene: fn()) {
  with_tool(() => {
    scenarios.write_file("j.txt", mixed_volume)
    expect run_command("index j.txt -o j.idx")
      == CommandResult { stdout: "3 articles, 9 formulas, 47 distinct subexpressions, 588 bytes\n" }
    scene()
  })
}

test "a blank that's used twice stands for one expression" with scenarios {
  with_mixed_volume(() => {
    expect run_command("search j.idx ?a/?a") == CommandResult {
      stdout: """
        Signs, formula 2: (g(t) + 1)/(g(t) + 1)
          whole formula
            ?a := g(t) + 1
        Means, formula 3: (u + 1)/(u + 1) = 1
          part: (u + 1)/(u + 1)
            ?a := u + 1

        """,
      stderr: "2 matches: 1 whole, 1 inside larger formulas\n",
    }
  })
}

test "a limit after the index outranks one before it" with scenarios {
  with_mixed_volume(() => {
    expect run_command("search --limit 1 j.idx 't + 1' --limit 2") == CommandResult {
      stdout: "Means, formula 3: (u + 1)/(u + 1) = 1\n  part: u + 1\n"
        + "Signs, formula 3: (v + 1)/(w + 1)\n  part: v + 1\n",
      stderr: "3 matches: 0 whole, 3 inside larger formulas (2 shown)\n",
    }
  })
}

test "a query that starts with -n sets no limit" with scenarios {
  with_mixed_volume(() => {
    expect run_command("search j.idx '-n + 1'") == CommandResult {
      stdout: "Signs, formula 1: -k + 1\n  whole formula\n",
      stderr: "1 match: 1 whole, 0 inside larger formulas\n",
    }
  })
}

test "--any-order tells a term that's used again from one that isn't" with scenarios {
  with_mixed_volume(() => {
    expect run_command("search j.idx '(a + b + c)/(a b)' --any-order") == CommandResult {
      stdout: "Means, formula 1: (x + y + z)/(z*x)\n  whole formula\n",
      stderr: "1 match: 1 whole, 0 inside larger formulas\n",
    }
  })
}

test "--any-order finds a blank that's both a term and a factor" with scenarios {
  with_mixed_volume(() => {
    expect run_command("search j.idx '?a + 2 ?a' --any-order") == CommandResult {
      stdout: """
        Doubles, formula 1: x + 2*(y + x) + y
          whole formula
            ?a := x + y
        Doubles, formula 2: m*n + n*2*m
          whole formula
            ?a := m*n

        """,
      stderr: "2 matches: 2 whole, 0 inside larger formulas\n",
    }
  })
}

test "an index that's cut short after its magic is damaged, with both options too" with scenarios {
  with_tool(() => {
    scenarios.write_file("cut.idx", "SHAPES\n2cut")
    expect run_command("search cut.idx x --any-order --newest-first")
      == refusal("cut.idx is damaged, so build it again")
  })
}

test "a journal isn't replaced by its own index" with scenarios {
  with_mixed_volume(() => {
    expect run_command("index j.txt -o j.txt") == refusal("--out is one of the journal files")
    expect scenarios.read_file("j.txt") == mixed_volume
  })
}

test "finding nothing exits with 1" with scenarios {
  with_tool(() => {
    nothing = CommandResult { exit_code: 1, stderr: "no matches\n" }
    expect run_command("search saved x+x") == nothing
    expect run_command("search saved tan(x)") == nothing
    expect run_command("index empty -o saved").exit_code == 0
    expect run_command("search saved ?a") == nothing
    expect run_command("search saved ?a --any-order") == nothing
    expect run_command("search saved ?a --newest-first") == nothing
    scenarios.write_file("old", plain_index_of([]).pieces.flatten())
    expect run_command("search old ?a --any-order --newest-first") == nothing
    expect run_command("search old ?a --any-order") == nothing
  })
}

test "a search that can't be done exits with 2" with scenarios {
  with_tool(() => {
    expect run_command("search saved x+")
      == refusal("column 3 of the query: expected an expression")
    expect run_command("search gone x") == refusal("gone: no such file or folder")
    expect run_command("search one x") == refusal("one isn't an index that this version can read")
    saved = scenarios.read_file_bytes("saved") else panic("no index was saved")
    scenarios.write_file("cut", saved[..saved.size - 1])
    expect run_command("search cut x") == refusal("cut is damaged, so build it again")
  })
}

// The first release saved this, for the journal "[Circles]\nr = sqrt(x^2 + y^2)\n".
const first_format = "5348415045530a310d017204737172740178013201790807436972636c657303000111140f12"
  + "3000010a3000052002060705090c02140d10570e03020102000905020006100200010e130507"
  + "2030020f30060f0d0200020603070c02000306030f000200071017140205072030060f300a0f"
  + "110200000c0f2030020f30060f090200040c0730020f02020008060200051a9051f2"

test "an index in the first format still opens" with scenarios {
  with_tool(() => {
    saved = codec.from_hex(first_format) else panic("it's hexadecimal")
    scenarios.write_file("old", saved)
    expect run_command("search old ?a^2 --limit 1") == CommandResult {
      stdout: "Circles, formula 1: r = sqrt(x^2 + y^2)\n  part: x^2\n    ?a := x\n",
      stderr: "2 matches: 0 whole, 2 inside larger formulas (1 shown)\n",
    }

    expect run_command("search old 'sqrt(b^2 + a^2) = c' --any-order").stdout
      == "Circles, formula 1: r = sqrt(x^2 + y^2)\n  whole formula\n"
    expect run_command("search old tan(x)")
      == CommandResult { exit_code: 1, stderr: "no matches\n" }
    scenarios.write_file("cut", saved[..saved.size - 1])
    expect run_command("search cut x") == refusal("cut is damaged, so build it again")
  })
}

// This was saved for "[Totients]\nvarphi(p) = p - 1\n", when varphi wasn't a variable.
const fixed_varphi = "5348415045530a3227000000c2092f930519020170090676617270686901310748a699f5"
  + "d40700073a92c4abf30700071a87f8b7a50d010b061215140a1416088102010b0a1400001600003f8002010b1215"
  + "00001400003f8002010b140000000000003fbe02010b150000000000003fbe02010b160000000000003fbe020100"
  + "0000000000000000000000000000000000000000000000000000000000000000000000000000001400150052a556"
  + "000abd00000000000000000b000108546f7469656e74730404000000080000000003061618"

test "a name that an earlier index has as fixed stays so, and is shown so" with scenarios {
  with_tool(() => {
    scenarios.write_file("old", codec.from_hex(fixed_varphi) else panic("it's hexadecimal"))
    expect run_command("search old '%varphi(n) = n - 1'").stdout
      == "Totients, formula 1: %varphi(p) = p - 1\n  whole formula\n"
    expect run_command("search old 'varphi(n) = n - 1'").exit_code == 1
  })
}

// This was saved for "[Old]\n2ⁿ - %aₖ\n", when a name could have such letters.
const raised_letters = "5348415045530a322700000094d6c62605180403e281bf0701320461e28296073ca6"
  + "a2cd840c00073888f3ede70d000715c6e9b9fb0c010b0a0b1514160000208102010b0b1500001400003f8002010b"
  + "140000000000003fbe02010b150000000000003fbe02010b160000000000003fbe02010000000000000000000000"
  + "0000000000000000000000000000000000000000000000000000000000150014000bad5600000000000000000006"
  + "0001034f6c6404040000000800000000030a1617"

test "an earlier index that has superscripts still opens and shows them" with scenarios {
  with_tool(() => {
    scenarios.write_file("old", codec.from_hex(raised_letters) else panic("it's hexadecimal"))
    expect run_command("search old '2x - ?a' {each("", "--any-order")}").stdout
      == "Old, formula 1: 2*ⁿ - %aₖ\n  whole formula\n    ?a := %aₖ\n"
  })
}

test "a journal that's too large for pages gets the index that the first release saved" {
  file = Source.held(copy "[Circles]\nr = sqrt(x^2 + y^2)\n".bytes)
  expect codec.hex(plain_index_of([file]).pieces.flatten()) == first_format
}

test "an index with any bit of its magic flipped is refused" with scenarios {
  with_tool(() => {
    saved = scenarios.read_file_bytes("saved") else panic("no index was saved")
    for bit in 0..8 * index.magic.size {
      var changed = copy saved
      changed[bit / 8] ^= u8(1) << (bit % 8)
      scenarios.write_file("changed", changed)
      expect run_command("search changed x")
        == refusal("changed isn't an index that this version can read")
    }
  })
}

// Such a file may give wrong answers, since nothing can tell it from another journal's index.
test "a changed plain index with a correct checksum never panics or hangs" {
  set_time_limit(120s)
  var builder = plain_index.Builder.new()
  expect journal.add_to(edit builder, "{first_volume}\n{second_volume}").is_empty()
  saved = builder.finish()
  symbols = parser.parse_query(each("?a", "?a + ?a", "?f(x)^2 + ?g(x)^2", "x^2 + y^2"))
  options = Options { order: each(Order.all), direction: each(Direction.all) }
  for at in 0..saved.size - 4 {
    for byte in [u8(0), 1, 2, 32, 0x7f, 0xff, saved[at] +% 1, saved[at] -% 1] {
      var file = copy saved[..saved.size - 4]
      file[at] = byte
      file.put_le32(crc.crc32c(0, file))
      search_quietly(file, symbols, options) catch _ {}
    }
  }
}

fn search_quietly(file: [u8], symbols: [Symbol], options: Options) {
  opened = plain_index.open(file)
  query = pattern.compile(symbols, opened.names) else return
  _ = match options.order {
    :as_written => plain_report.run(opened, query, options, _ => {})
    :any_order => plain_any_order.run(opened, query, options, _ => {})
  }
}
