// What the tests in this folder share. They run the real main on a simulated machine.
import server/scenarios { CommandResult, run_command }
import ../main
import ../source { Source }
import ./indexing

pub const first_volume = """
  # Volume 1
  [Circles]
  r = sqrt(x^2 + y^2)
  sin(t)^2 + cos(t)^2 = 1

  [Right triangles]
  a^2 + b^2
  d^2 = a^2 + a^2
  """

pub const second_volume = "[Waves]\n-f'(θ) = %e^(pi θ_0)/2.5!"

// Runs a test's commands on a machine that has some journal files, and an index of the first.
pub fn with_tool(scene: fn()) {
  files = [("one", first_volume.bytes), ("two", second_volume.bytes), ("empty", "".bytes)]
  scenarios.run(main.main, autostart: false, files: files, () => {
    expect run_command("index one -o saved").exit_code == 0
    scene()
  })
}

pub fn refusal(message: Str) -> CommandResult {
  CommandResult { exit_code: 2, stderr: "shapes: {message}\n" }
}

// The same, with a journal in j.txt and its index in j.idx. Indexing it has to print `totals`.
pub fn with_journal(text: Str, totals: Str, scene: fn()) {
  with_tool(() => {
    scenarios.write_file("j.txt", text)
    expect run_command("index j.txt -o j.idx") == CommandResult { stdout: "{totals}\n" }
    scene()
  })
}

pub const mixed_volume = """
  [Means]
  (x + y + z)/(z x)
  (p + q + r)/(p s)
  (u + 1)/(u + 1) = 1
  [Signs]
  -k + 1
  (g(t) + 1)/(g(t) + 1)
  (v + 1)/(w + 1)
  [Doubles]
  x + 2(y + x) + y
  m n + n*2m
  x y + 2(x + y)

  """

pub fn with_mixed_volume(scene: fn()) {
  with_journal(mixed_volume, "3 articles, 9 formulas, 47 distinct subexpressions, 588 bytes", scene)
}

pub fn in_first_format(journals: [Str]) -> List<u8> {
  indexing.plain_index_of(journals.map(text => Source.held(copy text.bytes))).pieces.flatten()
}
