// Indexes in the first format, and others that earlier versions saved.
import codec
import crc
import server/scenarios { CommandResult, run_command }
import ../any_order/plain as plain_any_order
import ../notation { Symbol }
import ../options { Options, Order }
import ../parser
import ../pattern
import ../plain/index as plain_index
import ../plain/report as plain_report
import ../recency { Direction }
import ./tool { first_volume, in_first_format, refusal, second_volume, with_tool }

// The first release saved this, for the journal "[Circles]\nr = sqrt(x^2 + y^2)\n".
const first_format = "5348415045530a310d017204737172740178013201790807436972636c657303000111140f12"
  + "3000010a3000052002060705090c02140d10570e03020102000905020006100200010e130507"
  + "2030020f30060f0d0200020603070c02000306030f000200071017140205072030060f300a0f"
  + "110200000c0f2030020f30060f090200040c0730020f02020008060200051a9051f2"

test "an index in the first format still opens" with scenarios {
  with_tool(() => {
    saved = codec.from_hex(first_format) else panic("it's hexadecimal")
    scenarios.write_file("old", saved)
    expect run_command("search old ?a^2 --limit 1") == CommandResult {
      stdout: "Circles, formula 1: r = sqrt(x^2 + y^2)\n  part: x^2\n    ?a := x\n",
      stderr: "2 matches: 0 whole, 2 inside larger formulas (1 shown)\n",
    }

    expect run_command("search old 'sqrt(b^2 + a^2) = c' --any-order").stdout
      == "Circles, formula 1: r = sqrt(x^2 + y^2)\n  whole formula\n"
    expect run_command("search old tan(x)")
      == CommandResult { exit_code: 1, stderr: "no matches\n" }
    scenarios.write_file("cut", saved[..saved.size - 1])
    expect run_command("search cut x") == refusal("cut is damaged, so build it again")
  })
}

test "a journal that's too large for pages gets the index that the first release saved" {
  expect codec.hex(in_first_format(["[Circles]\nr = sqrt(x^2 + y^2)\n"])) == first_format
}

// Such a file may give wrong answers, since nothing can tell it from another journal's index.
test "a changed plain index with a correct checksum never panics or hangs" {
  set_time_limit(120s)
  saved = in_first_format([first_volume, second_volume])
  symbols = parser.parse_query(each("?a", "?a + ?a", "?f(x)^2 + ?g(x)^2", "x^2 + y^2"))
  options = Options { order: each(Order.all), direction: each(Direction.all) }
  expect search_quietly(saved, symbols, options) succeeds
  for at in 0..saved.size - 4 {
    for byte in [u8(0), 1, 2, 32, 0x7f, 0xff, saved[at] +% 1, saved[at] -% 1] {
      var file = copy saved[..saved.size - 4]
      file[at] = byte
      file.put_le32(crc.crc32c(0, file))
      search_quietly(file, symbols, options) catch _ {}
    }
  }
}

fn search_quietly(file: [u8], symbols: [Symbol], options: Options) {
  opened = plain_index.open(file)
  query = pattern.compile(symbols, opened.names) else return
  _ = match options.order {
    :as_written => plain_report.run(opened, query, options, _ => {})
    :any_order => plain_any_order.run(opened, query, options, _ => {})
  }
}

// This was saved for "[Totients]\nvarphi(p) = p - 1\n", when varphi wasn't a variable.
const fixed_varphi = "5348415045530a3227000000c2092f930519020170090676617270686901310748a699f5"
  + "d40700073a92c4abf30700071a87f8b7a50d010b061215140a1416088102010b0a1400001600003f8002010b1215"
  + "00001400003f8002010b140000000000003fbe02010b150000000000003fbe02010b160000000000003fbe020100"
  + "0000000000000000000000000000000000000000000000000000000000000000000000000000001400150052a556"
  + "000abd00000000000000000b000108546f7469656e74730404000000080000000003061618"

test "a name that an earlier index has as fixed stays so, and is shown so" with scenarios {
  with_tool(() => {
    scenarios.write_file("old", codec.from_hex(fixed_varphi) else panic("it's hexadecimal"))
    expect run_command("search old '%varphi(n) = n - 1'").stdout
      == "Totients, formula 1: %varphi(p) = p - 1\n  whole formula\n"
    expect run_command("search old 'varphi(n) = n - 1'").exit_code == 1
  })
}

// This was saved for "[Old]\n2ⁿ - %aₖ\n", when a name could have such letters.
const raised_letters = "5348415045530a322700000094d6c62605180403e281bf0701320461e28296073ca6"
  + "a2cd840c00073888f3ede70d000715c6e9b9fb0c010b0a0b1514160000208102010b0b1500001400003f8002010b"
  + "140000000000003fbe02010b150000000000003fbe02010b160000000000003fbe02010000000000000000000000"
  + "0000000000000000000000000000000000000000000000000000000000150014000bad5600000000000000000006"
  + "0001034f6c6404040000000800000000030a1617"

test "an earlier index that has superscripts still opens and shows them" with scenarios {
  with_tool(() => {
    scenarios.write_file("old", codec.from_hex(raised_letters) else panic("it's hexadecimal"))
    expect run_command("search old '2x - ?a' {each("", "--any-order")}").stdout
      == "Old, formula 1: 2*ⁿ - %aₖ\n  whole formula\n    ?a := %aₖ\n"
  })
}
