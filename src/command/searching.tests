import system { FakeDisk }
import ../options { Order }

test "a large file that isn't an index is refused by its first bytes"
    with Fs, Disk, FileInfo, FileControl = FakeDisk.new() {
  start = each("", "[Title]\nx\n", "SHAPES\n3")
  io.save("other", "{start}{" ".repeat(2 * source.usual_largest_held)}")
  symbols = parser.parse_query("x")
  options = Options { order: each(Order.all) }
  expect print_matches("other", symbols, options) fails NotAnIndex {}
  expect Fs.read never called
}
