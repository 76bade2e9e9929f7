// How the commands read a journal's lines, its titles and its notation.
import server/scenarios { CommandResult, run_command }
import ./tool { refusal, with_journal, with_tool }

test "a carriage return ends a line, and CR LF ends just one" with scenarios {
  with_tool(() => {
    scenarios.write_file("j.txt", "# volume 3\r[Old]\rx + 1\ry\r\r[Mixed]\r\n# a note\rz + 1\nw\r")
    expect run_command("index j.txt -o j.idx")
      == CommandResult { stdout: "2 articles, 4 formulas, 7 distinct subexpressions, 190 bytes\n" }
    expect run_command("search j.idx '?a + 1'").stdout
      == "Old, formula 1: x + 1\n  whole formula\n    ?a := x\n"
        + "Mixed, formula 1: z + 1\n  whole formula\n    ?a := z\n"

    scenarios.write_file("j.txt", "[A]\r\nx\r\ry +\rz\n")
    expect run_command("index j.txt -o j.idx") == CommandResult {
      exit_code: 2,
      stderr: "j.txt:4:4: expected an expression\nshapes: 1 mistake, so no index was saved\n",
    }
  })
}

test "a formula in square brackets isn't taken for a title" with scenarios {
  formula = each("[x,y] = -[y,x]", "[[x,y],z] = -[z,[x,y]]")
  with_tool(() => {
    scenarios.write_file("j.txt", "[Lie algebras]\n{formula}\nx + 1\n")
    expect run_command("index j.txt -o j.idx") == CommandResult {
      exit_code: 2,
      stderr: "j.txt:2:1: a title can't have a \"[\" after its first is closed, and a formula can't "
        + "have square brackets\nshapes: 1 mistake, so no index was saved\n",
    }

    expect scenarios.read_file_bytes("j.idx") is none
  })
}

test "a title may have brackets" with scenarios {
  text = """
    [Primes of the form 2ⁿ - 1]
    # aₙ is the nth of them
    2^n - 1
    [On (0,1]]
    2^k - 1
    [On L^2[0,1] and Z[x]]
    m = 2^p - 1

    """

  with_journal(text, "3 articles, 3 formulas, 13 distinct subexpressions, 289 bytes", () => {
    expect run_command("search j.idx '2^x - 1'").stdout == """
      Primes of the form 2ⁿ - 1, formula 1: 2^n - 1
        whole formula
      On (0,1], formula 1: 2^k - 1
        whole formula
      On L^2[0,1] and Z[x], formula 1: m = 2^p - 1
        part: 2^p - 1

      """
  })
}

test "a superscript letter isn't taken for a factor" with scenarios {
  advice = "\"ⁿ\" is a superscript or a subscript: write ^ or _ before a plain letter"
  with_tool(() => {
    scenarios.write_file("j.txt", "[Mersenne]\nx + 1\n2ⁿ - 1\n")
    expect run_command("index j.txt -o j.idx") == CommandResult {
      exit_code: 2,
      stderr: "j.txt:3:2: {advice}\nshapes: 1 mistake, so no index was saved\n",
    }

    expect run_command("search saved '2ⁿ - 1'") == refusal("column 2 of the query: {advice}")
    expect run_command("search saved '-n + 2ⁿ'") == refusal("column 7 of the query: {advice}")
  })
}

test "a title or a comment may have superscripts" with scenarios {
  with_tool(() => {
    scenarios.write_file("j.txt", "[Primes of the form 2ⁿ - 1]\n# aₙ is the nth of them\n2^n - 1")
    expect run_command("index j.txt -o j.idx").exit_code == 0
    expect run_command("search j.idx '2^x - 1'").stdout
      == "Primes of the form 2ⁿ - 1, formula 1: 2^n - 1\n  whole formula\n"
  })
}

test "varphi and its like are variables" with scenarios {
  journal_text = """
    [Totients]
    varphi(p) = p - 1
    %varphi(p) = p - 1
    var(p) = p - 1
    [Bounds]
    varepsilon < epsilon
    varepsilon < varepsilon
    varpi2 < varGamma

    """

  with_tool(() => {
    scenarios.write_file("j.txt", journal_text)
    scenarios.write_file("j.idx", "")
    expect run_command("index j.txt -o j.idx")
      == CommandResult { stdout: "2 articles, 6 formulas, 19 distinct subexpressions, 413 bytes\n" }
    expect run_command("search j.idx 'f(n) = n - 1'").stdout
      == "Totients, formula 1: varphi(p) = p - 1\n  whole formula\n"
    expect run_command("search j.idx 'vartheta < theta'").stdout
      == "Bounds, formula 1: varepsilon < epsilon\n  whole formula\n"
        + "Bounds, formula 3: varpi2 < varGamma\n  whole formula\n"
  })
}
