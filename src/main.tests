// These tests run the real main on a simulated machine.
import server/scenarios { CommandResult, check_all_or_nothing, check_concurrent, run_command }

const first_volume = """
  # Volume 1
  [Circles]
  r = sqrt(x^2 + y^2)
  sin(t)^2 + cos(t)^2 = 1

  [Right triangles]
  a^2 + b^2
  d^2 = a^2 + a^2
  """

const second_volume = "[Waves]\n-f'(θ) = %e^(pi θ_0)/2.5!"

// Runs a test's commands on a machine that has two journal files, and an index of the first.
fn with_tool(scene: fn()) {
  files = [("one", first_volume.bytes), ("two", second_volume.bytes)]
  scenarios.run(main, autostart: false, files: files, () => {
    expect run_command("index one -o saved").exit_code == 0
    scene()
  })
}

fn refusal(message: Str) -> CommandResult {
  CommandResult { exit_code: 2, stderr: "shapes: {message}\n" }
}

test "index says what it stored" with scenarios {
  with_tool(() => {
    result = run_command("index one two -o both")
    size = (scenarios.read_file_bytes("both") else panic("no index was saved")).size
    totals = "3 articles, 5 formulas, 44 distinct subexpressions, {size} bytes\n"
    expect result == CommandResult { stdout: totals }
  })
}

test "an index run that's refused changes no file" with scenarios {
  with_tool(() => {
    before = scenarios.read_file_bytes("saved")
    scenarios.write_file("bad", "[Title]\nx +\nx\n(y")
    expect run_command("index two bad -o saved") == CommandResult {
      exit_code: 2,
      stderr: "bad:2:4: expected an expression\nbad:4:3: expected \")\"\n"
        + "shapes: 2 mistakes, so no index was saved\n",
    }

    expect run_command("index two gone -o saved") == refusal("gone: no such file or folder")
    expect run_command("index two one -o one") == refusal("--out is one of the journal files")
    expect run_command("index -o saved").exit_code == 2
    expect scenarios.read_file_bytes("saved") == before
    expect scenarios.read_file("one") == first_volume
  })
}

test "whatever fails, the index is the old one or the new one" with scenarios {
  with_tool(() => check_all_or_nothing("index one two -o saved"))
}

table Concurrent | arguments: Str {
  index_two      | "index two -o saved"
  index_both     | "index one two -o saved"
}

test "two commands at once act as if one ran after the other" (
  first: Concurrent,
  second: Concurrent,
) with scenarios {
  with_tool(() => check_concurrent(first.arguments, second.arguments))
}
