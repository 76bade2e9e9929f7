import server/scenarios { CommandResult, check_all_or_nothing, check_concurrent, run_command }
import ./tool { mixed_volume, refusal, second_volume, with_mixed_volume, with_tool }

test "a journal isn't replaced by an index, but a damaged index is" with scenarios {
  with_tool(() => {
    scenarios.write_file("vol1.txt", "[One]\nx + 1\n")
    scenarios.write_file("vol2.txt", "[Two]\ny^2\n")
    expect run_command("index -o vol1.txt vol2.txt")
      == refusal("vol1.txt isn't an index, so it wasn't replaced")
    expect scenarios.read_file("vol1.txt") == "[One]\nx + 1\n"

    scenarios.write_file("old.idx", "SHAPES\n2cut")
    expect run_command("index vol1.txt vol2.txt -o old.idx")
      == CommandResult { stdout: "2 articles, 2 formulas, 6 distinct subexpressions, 199 bytes\n" }
  })
}

test "a journal isn't replaced by its own index" with scenarios {
  with_mixed_volume(() => {
    expect run_command("index j.txt -o j.txt") == refusal("--out is one of the journal files")
    expect scenarios.read_file("j.txt") == mixed_volume
  })
}

table Opening | text: Str {
  paged       | "SHAPES\n2"
  plain       | "SHAPES\n1"
  later       | "SHAPES\n3"
  cut_short   | "SHAPES\n"
  indented    | " SHAPES\n2"
  journal     | "[Title]\nx\n"
  nothing     | ""
}

fn make_link(target: Path, at: Path) {
  scenarios.main_host().edit_disk(disk => with Fs, Disk, FileInfo, FileControl = edit disk {
    expect file_details.make_symlink(target, at) succeeds
  })
}

fn set_mode(path: Path, mode: Int) {
  scenarios.main_host().edit_disk(disk => with Fs, Disk, FileInfo, FileControl = edit disk {
    expect file_details.chmod(path, mode) succeeds
  })
}

test "just an empty file, or one that begins as an index does, is replaced" (
  opening: Opening,
  rest: List<u8>,
  is_linked: Bool,
) with scenarios {
  set_time_limit(120s)
  contents = concat([opening.text, rest])
  name = if is_linked { "link" } else { "./target" }
  with_tool(() => {
    scenarios.write_file("target", contents)
    make_link("target", "link")
    result = run_command("index one -o {name}")
    if contents.is_empty()
        or contents.starts_with("SHAPES\n1")
        or contents.starts_with("SHAPES\n2") {
      expect result.exit_code == 0
      expect scenarios.read_file_bytes("target") == scenarios.read_file_bytes("saved")
    } else {
      expect result == refusal("{name} isn't an index, so it wasn't replaced")
      expect scenarios.read_file_bytes("target") == contents
    }
  })
}

test "a file that may be written but not read isn't replaced" with scenarios {
  with_tool(() => {
    set_mode("two", 0o200)
    expect run_command("index one -o two") == refusal("two: access is denied")
    set_mode("two", 0o600)
    expect scenarios.read_file("two") == second_volume
  })
}

test "whatever fails, the index is the old one or the new one" with scenarios {
  with_tool(() => check_all_or_nothing("index one two -o saved", reads: ["search saved ?a"]))
}

table Concurrent | arguments: Str {
  index_two      | "index two -o saved"
  search         | "search saved ?a"
  index_both     | "index one two -o saved"
}

test "two commands at once act as if one ran after the other" (
  first: Concurrent,
  second: Concurrent,
) with scenarios {
  with_tool(() => check_concurrent(first.arguments, second.arguments))
}
