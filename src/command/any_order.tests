// Searches with --any-order.
import server/scenarios { CommandResult, run_command }
import ./tool { in_first_format, refusal, with_journal, with_mixed_volume, with_tool }

const unordered_volume = """
  [Triangles]
  w = sqrt(1 + u^2 + v^2)
  r^2 = y^2 + x^2
  s^2 + s^2 = t^2
  p^2 + 1 + q^2
  u^2 + v^2
  [Ratios]
  (1 + y + x)/(x - 1 + y)
  (p + 1)/(1 - p)
  (1 + 2k)/(-1 + k*2) > 0
  [Roots]
  0 = c + t b + 2t^2 k
  D = -4p r + q^2
  b^2 + d - c*4*a
  b^2 - (4a c + d)
  [Bounds]
  0 < sin(x y) + sin(y x)
  sin(x) < 0
  sin(t) >= 0

  """

fn expect_matches_in_any_order() {
  expect run_command("search j.idx 'a^2 + b^2' --any-order") == CommandResult {
    stdout: """
      Triangles, formula 5: u^2 + v^2
        whole formula
      Triangles, formula 1: w = sqrt(1 + u^2 + v^2)
        part: 1 + u^2 + v^2
          using: u^2 + v^2
      Triangles, formula 2: r^2 = y^2 + x^2
        part: y^2 + x^2
      Triangles, formula 4: p^2 + 1 + q^2
        part: p^2 + 1 + q^2
          using: p^2 + q^2

      """,
    stderr: "4 matches: 1 whole, 3 inside larger formulas\n",
  }

  expect run_command("search j.idx --any-order '(?a + 1)/(?a - 1)'") == CommandResult {
    stdout: """
      Ratios, formula 1: (1 + y + x)/(x - 1 + y)
        whole formula
          ?a := y + x
      Ratios, formula 3: (1 + 2*k)/(-1 + k*2) > 0
        part: (1 + 2*k)/(-1 + k*2)
          ?a := 2*k

      """,
    stderr: "2 matches: 1 whole, 1 inside larger formulas\n",
  }

  expect run_command("search j.idx '?a x^2 + ?b x + ?c = 0' --any-order") == CommandResult {
    stdout: """
      Roots, formula 1: 0 = c + t*b + 2*t^2*k
        whole formula
          ?a := 2*k
          ?b := b
          ?c := c

      """,
    stderr: "1 match: 1 whole, 0 inside larger formulas\n",
  }

  expect run_command("search j.idx 'b^2 - 4a c' --any-order") == CommandResult {
    stdout: """
      Roots, formula 2: D = -4*p*r + q^2
        part: -4*p*r + q^2
      Roots, formula 3: b^2 + d - c*4*a
        part: b^2 + d - c*4*a
          using: b^2 - c*4*a

      """,
    stderr: "2 matches: 0 whole, 2 inside larger formulas\n",
  }

  expect run_command("search j.idx '0 < ?a' --any-order --limit 1") == CommandResult {
    stdout: """
      Ratios, formula 3: (1 + 2*k)/(-1 + k*2) > 0
        whole formula
          ?a := (1 + 2*k)/(-1 + k*2)

      """,
    stderr: "2 matches: 2 whole, 0 inside larger formulas (1 shown)\n",
  }

  expect run_command("search j.idx 'sin(?a*?b)' --any-order") == CommandResult {
    stdout: """
      Bounds, formula 1: 0 < sin(x*y) + sin(y*x)
        part: sin(x*y)
          ?a := x
          ?b := y

      """,
    stderr: "1 match: 0 whole, 1 inside larger formulas\n",
  }

  expect run_command("search j.idx 'sqrt(a^2 + b^2)' --any-order")
    == CommandResult { exit_code: 1, stderr: "no matches\n" }
}

test "--any-order finds a formula however it's written" with scenarios {
  totals = "4 articles, 15 formulas, 87 distinct subexpressions, 1,090 bytes"
  with_journal(unordered_volume, totals, () => expect_matches_in_any_order())
}

test "--any-order finds the same in an index in the first format" with scenarios {
  with_tool(() => {
    saved = in_first_format([unordered_volume])
    scenarios.write_file("j.idx", saved)
    expect_matches_in_any_order()

    scenarios.write_file("cut", saved[..saved.size - 1])
    expect run_command("search cut x --any-order") == refusal("cut is damaged, so build it again")
  })
}

test "--any-order tells a term that's used again from one that isn't" with scenarios {
  with_mixed_volume(() => {
    expect run_command("search j.idx '(a + b + c)/(a b)' --any-order") == CommandResult {
      stdout: "Means, formula 1: (x + y + z)/(z*x)\n  whole formula\n",
      stderr: "1 match: 1 whole, 0 inside larger formulas\n",
    }
  })
}

test "--any-order finds a blank that's both a term and a factor" with scenarios {
  with_mixed_volume(() => {
    expect run_command("search j.idx '?a + 2 ?a' --any-order") == CommandResult {
      stdout: """
        Doubles, formula 1: x + 2*(y + x) + y
          whole formula
            ?a := x + y
        Doubles, formula 2: m*n + n*2*m
          whole formula
            ?a := m*n

        """,
      stderr: "2 matches: 2 whole, 0 inside larger formulas\n",
    }
  })
}

const means_volume = """
  [Means]
  (1a + 2b + 3c + 4d + 5e + 6f + 7g + 8h + 9i + 10j + 11k + 12l)/(l + k + j + i + h + g + f + e + d + c + b + a)
  (a + b + c + d + e + f + g + h + i + j + k + l)/12 >= (a b c d e f g h i j k z)^(1/12)
  """

test "--any-order finds a weighted mean, and rules out a near miss" with scenarios {
  weighted = "1a + 2b + 3c + 4d + 5e + 6f + 7g + 8h + 9i + 10j + 11k + 12l"
  sum = "a + b + c + d + e + f + g + h + i + j + k + l"
  with_journal(means_volume, "1 article, 2 formulas, 86 distinct subexpressions, 908 bytes", () => {
    expect run_command("search j.idx '({weighted})/({sum})' --any-order") == CommandResult {
      stdout: "Means, formula 1: (1*a + 2*b + 3*c + 4*d + 5*e + 6*f + 7*g + 8*h + 9*i + 10*j"
        + " + 11*k + 12*l)/(l + k + j + i + h + g + f + e + d + c + b + a)\n  whole formula\n",
      stderr: "1 match: 1 whole, 0 inside larger formulas\n",
    }

    means = "({sum})/12 >= (a b c d e f g h i j k l)^(1/12)"
    expect run_command("search j.idx '{means}' --any-order")
      == CommandResult { exit_code: 1, stderr: "no matches\n" }
  })
}

const expansions_volume = """
  [Expansions]
  a b + a c + b c + a d + b d + c d + a e + b e + c e + d e + a f + b f + c f + d f + e f
  1 + 2x + k y + z + w + 2x k y + 2x z + 2x w + k y z + k y w + z w + 2x k y z + 2x k y w + 2x z w + k y z w + 2x k y z w
  """

test "--any-order finds textbook expansions with blanks" with scenarios {
  pairs = "?a ?b + ?a ?c + ?a ?d + ?a ?e + ?a ?f + ?b ?c + ?b ?d + ?b ?e + ?b ?f + ?c ?d + ?c ?e"
    + " + ?c ?f + ?d ?e + ?d ?f + ?e ?f"
  six = "?a ?b + ?a ?c + ?a ?d + ?b ?c + ?b ?d + ?c ?d"
  expansion =
    "1 + ?a + ?b + ?c + ?d + {six} + ?a ?b ?c + ?a ?b ?d + ?a ?c ?d + ?b ?c ?d" + " + ?a ?b ?c ?d"
  totals = "1 article, 2 formulas, 71 distinct subexpressions, 537 bytes"
  with_journal(expansions_volume, totals, () => {
    for query in [pairs, expansion] {
      expect run_command("search j.idx '{query}' --any-order --limit 0")
        == CommandResult { stderr: "1 match: 1 whole, 0 inside larger formulas (0 shown)\n" }
    }

    unrelated = List.filled_by(24, n => "a{n + 1} b{n + 1}").join(" + ")
    scenarios.write_file("j.txt", "[Title]\n{unrelated}")
    expect run_command("index j.txt -o j.idx").exit_code == 0
    expect run_command("search j.idx '{six}' --any-order")
      == CommandResult { exit_code: 1, stderr: "no matches\n" }
  })
}
