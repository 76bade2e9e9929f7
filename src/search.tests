// These compare all that a search writes with what the plain one does, which is tested against the
// model.
import crc
import io
import sim
import system { FakeDisk }
import ./any_order/model as unordered
import ./any_order/plain as plain_any_order
import ./fixtures
import ./index { Sizes }
import ./journal
import ./model { Case, Edit, Spelling, Tree, sums_of }
import ./options { Order, no_limit }
import ./parser
import ./plain/index as plain_index
import ./plain/report as plain_report
import ./recency { Direction }

with Fs, Disk, FileInfo, FileControl = FakeDisk.new()

type Written { bytes: List<u8> = [] }

shared port Screen = Written { add, text }

fn Written.add(edit self, text: [u8]) { @bytes.extend(text) }

fn Written.text(self) -> Text { @bytes.utf8_lossy() }

const in_any_order = Options { order: :any_order }

fn answer(
  file: [u8],
  text: Str,
  options: Options = Options {},
  budgets: Budgets = Budgets {},
) -> (Text, Counts) {
  symbols = parser.parse_query(text)
  with Screen = Written {} {
    counts = run(:held(copy file), symbols, options, bytes => Screen.add(bytes), budgets)
    (Screen.text(), counts)
  }
}

fn plain_file(text: Str) -> List<u8> {
  var builder = plain_index.Builder.new()
  expect journal.add_to(edit builder, text).is_empty()
  builder.finish()
}

// The same from an index in the first format. In any order, each job has three formulas.
fn plain_answer(
  file: [u8],
  text: Str,
  options: Options = Options {},
  budgets: Budgets = Budgets {},
) -> (Text, Counts) {
  opened = plain_index.open(file)
  symbols = parser.parse_query(text)
  compiled = pattern.compile(symbols, opened.names) else return ("", Counts {})
  with Screen = Written {} {
    counts = match options.order {
      :as_written => plain_report.run(opened, compiled, options, bytes => Screen.add(bytes))
      :any_order =>
        plain_any_order.run(opened, compiled, options, bytes => Screen.add(bytes), budgets, 3)
    }

    (Screen.text(), counts)
  }
}

const tiny_sizes = Sizes { bucket: 2, common_terms: 23, page_postings: 3, page_formulas: 2 }

fn file_of(text: Str, is_cut_small: Bool = false) -> List<u8> {
  built = if is_cut_small { fixtures.indexed(text, 3, tiny_sizes) } else { fixtures.indexed(text) }
  built.pieces.flatten()
}

fn journal_of(formulas: [Tree]) -> Text { "[Title]\n{formulas.map(one => one.text()).join("\n")}" }

test "a search writes what the plain one does, however the work is cut up" (
  case: Case,
  is_cut_small: Bool,
) {
  text = journal_of(case.formulas())
  (file, plain) = (file_of(text, is_cut_small), plain_file(text))
  budgets = if is_cut_small { Budgets { first: 0, later: 40, common_terms: 2 } } else { Budgets {} }
  for part in case.query().parts().first_items(3) {
    for limit in [no_limit, Int(case.way % 5)] {
      options = Options { limit }
      expect answer(file, part.text(), options, budgets)
        == plain_answer(plain, part.text(), options)
    }
  }
}

// A page that starts with the long title is written at once, and the others wait in a buffer.
test "whole formulas come first, when long and short batches are mixed" {
  text = "[Short]\n-x\ny\n[{"Long".repeat(9000)}]\nx + y\nx\n[Last]\nz\nz!"
  budgets = each(Budgets {}, Budgets { first: 1 << 20 })
  limit = each(no_limit, 2, 5)
  (written, counts) = answer(file_of(text, is_cut_small: true), "t", Options { limit }, budgets)
  expected: List<Str> = [
    "  whole formula", "  whole formula", "  whole formula",
    "  part: x", "  part: x", "  part: y", "  part: z",
  ]

  expect written.lines().filter(line => line.starts_with(" ")) == expected.first_items(limit)
  expect (written, counts) == plain_answer(plain_file(text), "t", Options { limit })
}

const sample: [u8] = embed "../sample/journal.txt"

test "each formula of the sample journal, and some shapes, as queries of that journal" {
  text = sample.utf8_lossy()
  (file, plain) = (file_of(text), plain_file(text))
  formulas = text.lines().filter(line => line.get(0) is some(first) and first is not '#' | '[')
  for asked in formulas + ["?a", "u^2 + v^2", "(?a + 1)/(?a - 1)", "?f(t)", "F_?n", "%e^?x"] {
    expect answer(file, asked) == plain_answer(plain, asked)
  }
}

test "renaming the query's variables changes nothing" (case: Case, way: u8) {
  file = file_of(journal_of(case.formulas()))
  expect answer(file, case.query().renamed(way).text()) == answer(file, case.query().text())
}

// Each formula is renamed in a different way.
test "renaming a formula's variables changes only those letters" (case: Case, way: u8) {
  formulas = case.formulas()
  renamed = List.filled_by(formulas.size, at => formulas[at].renamed(way +% u8.wrap(at)))
  answers = [formulas, renamed].map(trees => {
    (text, counts) = answer(file_of(journal_of(trees)), case.query().text())
    (text.bytes.map(byte => if byte is 'w'..='z' { u8('x') } else { byte }), counts)
  })

  expect answers[0] == answers[1]
}

// No other word in a journal, a query or an answer has a "y".
test "spelling out a variable, in the formulas or the query, changes only that name" (
  case: Case,
  spelling: Spelling,
) {
  (text, asked, name) = (journal_of(case.formulas()), case.query().text(), spelling.text())
  (written, counts) = answer(file_of(text), asked)
  expect answer(file_of(text), asked.replace("y", name)) == (written, counts)

  renamed = text.replace("y", name)
  expected = (written.replace("y", name), counts)
  expect answer(file_of(renamed), asked) == expected
  expect plain_answer(plain_file(renamed), asked) == expected
}

test "each spelled-out name is a variable of its own, unless it has a %" {
  names = model.greek_variables()
  letters = List.filled_by(names.size, n => "x{n}").join(" + ")
  file = file_of("[Title]\n{names.join(" + ")}\n{names.map(name => "%{name}(1)").join("\n")}")
  expect answer(file, letters).1 == Counts { wholes: 1 }
  expect answer(file, names.reversed().join(" + ")).1 == Counts { wholes: 1 }
  for at, name in names {
    expect answer(file, "{name}(1)").1 == Counts {}
    expect answer(file, "%{name}(1)").0 == "Title, formula {at + 2}: %{name}(1)\n  whole formula\n"
  }
}

test "two variables never stand in for one, however many there are" {
  count = each(2, 16, 17, 32, 33, 100)
  (one, other) = each((0, 1), (0, count - 1), (count - 2, count - 1))
  distinct = List.filled_by(count, n => "x{n}").join("+")
  merged = List.filled_by(count, n => "y{if n == other { one } else { n }}").join("+")
  blanked = List.filled_by(count, n => "{if n == one { "?" } else { "" }}z{n}").join("+")
  for (asked, wholes) in [(distinct, [1, 0]), (merged, [0, 1]), (blanked, [1, 1])] {
    for at, written in [distinct, merged] {
      expect answer(file_of("[Title]\n{written}"), asked).1.wholes == wholes[at]
    }
  }
}

// The key settles all of these, so their counts come from the tree alone.
test "every small query, on every small formula" {
  set_time_limit(120s)
  text = journal_of(sums_of(["x", "y", "2"], 2))
  (file, plain) = (file_of(text), plain_file(text))
  options = Options { limit: 3 }
  for small in sums_of(["x", "y", "?a", "?b"], 2) {
    expect answer(file, small.text(), options) == plain_answer(plain, small.text(), options)
  }
}

// Unlike a sketch, this has every operator, calls with many arguments, and many constants.
fn any_expression(depth: Int, names: [Text]) -> Text {
  if depth == 0 {
    return if Sim.below(5) == 0 { "{Sim.below(Sim.below(90) + 1)}" } else { sim.one_of(names) }
  }

  operands = List.filled_by(Sim.below(4) + 1, _ => any_expression(Sim.below(depth), names))
  signs: List<Text> = [
    "+", "+", "+", "-", "*", "/", "^", "_", "=", "<", "<=", ">", ">=", "->", "!=", "+/-",
  ]
  match Sim.below(8) {
    0 => "{sim.one_of(["f", "sin", "%f"])}({operands.join(", ")})"
    1 => sim.one_of(["-({operands[0]})", "({operands[0]})!", "({operands[0]})'"])
    else => "({operands[0]}) {sim.one_of(signs)} ({any_expression(depth - 1, names)})"
  }
}

test "generated journals and queries" (is_cut_small: Bool) {
  var lines: List<Text> = ["[First]", List.filled_by(Sim.below(60) + 1, n => "{n}").join("*")]
  for n in 0..30 {
    lines.push(match Sim.below(10) {
      0 => "[Article {n}]"
      1 => sim.one_of(lines)
      else => any_expression(Sim.below(5), ["x", "y", "λ"])
    })
  }

  text = lines.join("\n")
  (file, plain) = (file_of(text, is_cut_small), plain_file(text))
  for _ in 0..10 {
    asked = any_expression(Sim.below(4), ["x", "y", "?a", "?a", "?b", "?c"])
    options = Options { limit: sim.one_of([no_limit, 0, 1, 7]) }
    budgets = Budgets { first: sim.one_of([0, 100, 8192]), later: sim.one_of([0, 200]) }
    expect answer(file, asked, options, budgets) == plain_answer(plain, asked, options)
  }
}

// A query, and some formulas that have its shape in some order, or nearly do.
fn any_unordered_case(size: Int = 6) -> (Tree, List<Tree>) {
  asked = unordered.any_tree(1 + Sim.below(size), unordered.query_leaves)
  (asked, List.filled_by(4, _ => unordered.any_instance(asked)))
}

fn unordered_answer(formulas: [Tree], asked: Tree) -> (Text, Counts) {
  answer(file_of(journal_of(formulas)), asked.text(), in_any_order)
}

// Keeps the first few matches of an answer, and their headings.
fn first_matches(text: Str, limit: Int) -> Text {
  var kept = "", count = 0
  for line in text.lines() {
    if not line.starts_with("    ") and count == limit { break }
    count += Int(line.starts_with("  part") or line.starts_with("  whole"))
    kept.add("{line}\n")
  }

  kept
}

test "a search in any order agrees with the model, on any index and however it's cut up" (
  _seed: u64,
) {
  set_time_limit(120s)
  (asked, formulas) = any_unordered_case()
  (text, counts) = unordered_answer(formulas, asked)
  found = unordered.search(formulas, asked)
  wholes = found.count(one => one.is_whole)
  expect text == unordered.nearest_output(formulas, asked, text)
  expect counts == Counts { wholes, parts: found.size - wholes }

  file = file_of(journal_of(formulas), is_cut_small: true)
  plain = plain_file(journal_of(formulas))
  budgets = Budgets { first: 0, later: 40, common_terms: 2 }
  for limit in [no_limit, Sim.below(5)] {
    expected = (first_matches(text, limit), counts)
    options = Options { ..in_any_order, limit }
    expect answer(file, asked.text(), options, budgets) == expected
    expect plain_answer(plain, asked.text(), options, budgets) == expected
  }
}

// Returns the formula of each match, and whether it's whole.
fn outline_of(text: Str) -> List<(Text, Bool)> {
  var outline = List<(Text, Bool)>(), formula = ""
  for line in text.lines() {
    if not line.starts_with(" ") {
      formula = line.cut(':').0
    } else if not line.starts_with("    ") {
      outline.push((formula, line == "  whole formula"))
    }
  }

  outline
}

// This and the next two don't use the model's search, so they can try larger cases.
test "reordering a query or a formula changes no formula's matches in any order" (_seed: u64) {
  (asked, formulas) = any_unordered_case(12)
  expected = outline_of(unordered_answer(formulas, asked).0)
  reordered = formulas.map(formula => unordered.shuffled(formula))
  expect outline_of(unordered_answer(reordered, asked).0) == expected
  expect outline_of(unordered_answer(formulas, unordered.shuffled(asked)).0) == expected
}

test "what's found as written is found in any order, and a whole match is the same" (
  edits: List<Edit>,
  way: u8,
) {
  common = unordered.any_tree(1 + Sim.below(12), unordered.formula_leaves)
  longer = Tree { head: sim.one_of(["+", "-", "*"]), operands: [common.renamed(way), common] }
  file = file_of(journal_of([longer, common, unordered.shuffled(common)]))
  for part in common.edited(edits).parts().first_items(4) {
    (text, counts) = answer(file, part.text())
    more = answer(file, part.text(), in_any_order).0
    for (formula, is_whole) in outline_of(text) {
      expect outline_of(more).any(one => one.0 == formula and (one.1 or not is_whole))
    }

    for whole in first_matches(text, counts.wholes).split_text("Title") {
      expect more.contains(whole)
    }
  }
}

test "renaming variables changes only those letters of what's found in any order" (way: u8) {
  (asked, formulas) = any_unordered_case(12)
  expected = unordered_answer(formulas, asked)
  expect unordered_answer(formulas, asked.renamed(way)) == expected

  // The letters also decide how the index numbers its terms, which mustn't matter.
  renamed = List.filled_by(formulas.size, at => formulas[at].renamed(way +% u8.wrap(at)))
  texts = [expected.0, unordered_answer(renamed, asked).0].map(text => {
    text.bytes.map(byte => if byte is 'w'..='z' { u8('x') } else { byte })
  })

  expect texts[0] == texts[1]
}

// Puts the newest article first, in an answer whose titles are the articles' places in the journal.
// Whole formulas still come first.
fn with_newest_first(text: Str) -> Text {
  var entries = List<(Int, Text)>()
  for line in text.lines() {
    if not line.starts_with(" ") {
      entries.push((line.cut(',').0.to_int() else panic("titles are numbers"), ""))
    }

    entries[entries.size - 1].1.add("{line}\n")
  }

  entries.sort_by(((article, entry)) => (not entry.contains("whole formula"), -article))
  entries.map(entry => copy entry.1).join("")
}

// Gives the same title to each article of a journal or an answer, where they're numbered.
fn with_one_title(text: Str) -> Text {
  lines = text.lines().map(line => {
    if line.starts_with("[") { return "[Same]" }
    if line.cut_text(", formula ").1 is some(rest) { "Same, formula {rest}" } else { copy line }
  })

  lines.map(line => "{line}\n").join("")
}

// An article may be empty, or fill several pages, and a query matches some of its formulas.
fn any_numbered_journal() -> Text {
  formulas: List<Text> = ["x", "2", "x + y", "y + 1", "1 + x", "(x + 1)/(y + 1)", "-(z + 1) + x"]
  var text = ""
  for article in 0..Sim.below(12) {
    text.add("[{article}]\n")
    for _ in 0..sim.one_of([0, 1, 1, 2, 3, 12]) { text.add("{sim.one_of(formulas)}\n") }
  }

  text
}

// The last is deeper than a key.
const recent_queries: List<Text> = ["?a", "t", "?a + 1", "a + b", "?a/?b", "-(t + 1) + ?a"]

test "newest first changes only the order, and a limit keeps the start of that" (_seed: u64) {
  set_time_limit(120s)
  (numbered, asked) = (any_numbered_journal(), sim.one_of(recent_queries))
  plain = plain_file(with_one_title(numbered))
  sizes = Sizes { ..tiny_sizes, page_formulas: sim.one_of([1, 2, 5, 20, 100]) }
  file = fixtures.indexed(with_one_title(numbered), sim.one_of([3, 1000]), sizes).pieces.flatten()
  budgets = Budgets { first: sim.one_of([0, 100, 8192]), later: sim.one_of([0, 200]) }
  for order in Order.all {
    (text, counts) = answer(file_of(numbered), asked, Options { order })
    reordered = with_one_title(with_newest_first(text))
    for limit in [no_limit, Sim.below(3), Sim.below(counts.wholes + counts.parts + 2)] {
      expected = (first_matches(reordered, limit), counts)
      options = Options { limit, order, direction: :newest_first }
      expect answer(file, asked, options, budgets) == expected
      expect plain_answer(plain, asked, options, budgets) == expected
    }
  }
}

fn each_options() -> Options {
  Options { order: each(Order.all), direction: each(Direction.all) }
}

// Returns whether it's refused, with nothing written.
fn is_refused(file: [u8], text: Str, options: Options) -> Bool {
  symbols = parser.parse_query(text)
  with Screen = Written {} {
    _ = run(:held(copy file), symbols, options, bytes => Screen.add(bytes)) catch e {
      return e is Damaged(_) and Screen.text().is_empty()
    }
  }

  false
}

// A change to the magic is caught before a search starts.
test "an index that's cut short, extended or has any bit flipped is refused, whatever the query" {
  set_time_limit(120s)
  (text, options) = (each("?a", "x/y", "tan(x)"), each_options())
  var file = file_of("[Squares]\nx^2 + x^2\n[Roots]\ny\nx^2", is_cut_small: true)
  expect not is_refused(file, text, options)
  expect is_refused(file + [0], text, options)
  for at in index.magic.size..file.size {
    expect is_refused(file[..at], text, options)
    for bit in 0..8 {
      file[at] ^= u8(1) << bit
      expect is_refused(file, text, options)
      file[at] ^= u8(1) << bit
    }
  }
}

test "an index that's cut short after it's opened is refused" {
  saved = file_of("[Squares]\nx^2 + x^2\n[Roots]\ny\nx^2", is_cut_small: true)
  symbols = parser.parse_query(each("?a", "tan(x)"))
  options = Options { order: each(Order.all) }
  io.save("saved", saved)
  file = source.open("saved", largest_held: 0)
  expect run(file, symbols, options, _ => {}) succeeds
  for size in reverse 0..saved.size {
    io.open_to_write("saved").resize(size)
    expect run(file, symbols, options, _ => panic("nothing may be shown")) fails Damaged {}
  }
}

// With no budget, each match takes another reading of the page.
test "a page that changes between two readings is refused" {
  saved = file_of("[Title]\nx + y + z")
  at = saved.find_bytes("Title") else panic("titles are stored as they are")
  var changed = copy saved
  changed[at] = 't'
  (before, after) = (Source.held(saved), Source.held(changed))
  (contents, symbols) = (open(before), parser.parse_query("x"))
  compiled = pattern.compile(symbols, []) else panic("it has no constants")
  shape = Query.new(compiled)
  (wanted, pages) = read_tree(before, contents, shape, no_limit)
  context = Context.new(contents, Terms { pages, bits: contents.bits }, shape, 0)
  budgets = Budgets { first: 0, later: 0 }
  method = Method.as_written(Proposed { wanted, context })
  options = Options { direction: each(Direction.all) }
  job = Search { file: before, contents, options, budgets }
  expect job.show(method, job.first_batches(method), _ => {}) == Counts { parts: 3 }

  later = Search { ..job, file: after }
  expect later.show(method, job.first_batches(method), _ => {}) fails Damaged {}
}

// Gives a changed file the checksums that it should have, if its contents are still `listed`.
fn forge(edit file: [u8], listed: Contents) {
  list_end = listed.tree[0].at
  for page in listed.tree + listed.terms + listed.formulas {
    var old_sum = List<u8>(), new_sum = List<u8>()
    packed.put_size(edit old_sum, page.checksum)
    packed.put_size(edit new_sum, crc.crc32c(0, file[page.at..][..page.size]))
    if old_sum != new_sum and file[..list_end].find_bytes(old_sum) is some(at) {
      // A size may be written with more bytes than it needs.
      while new_sum.size < old_sum.size {
        new_sum[new_sum.size - 1] |= 0x80
        new_sum.push(0)
      }

      if new_sum.size == old_sum.size { file[at..][..new_sum.size].copy_from(new_sum) }
    }
  }

  file.store_le32(index.magic.size + 4, crc.crc32c(0, file[index.prefix_size..list_end]))
}

// Such a file may give wrong answers, since nothing can tell it from another journal's index.
test "a changed index with correct checksums never panics or hangs" {
  set_time_limit(120s)
  saved =
    file_of("[One]\nsin(t)^2 + f(t, 2)^2 = -1\nx^2 + y^2\n[Two]\nd! = (x^2 + y^2) + (x^2 + y^2)")
  listed = fixtures.contents_of(saved)
  text = each("?a", "?a + ?a", "?f(x)^2 + ?g(x, ?b)^2", "x^2 + y^2")
  options = each_options()
  for at in index.prefix_size..saved.size {
    for byte in [u8(0), 1, 2, 32, 0x7f, 0xff, saved[at] +% 1, saved[at] -% 1] {
      var file = copy saved
      file[at] = byte
      forge(edit file, listed)
      expect is_refused(file, text, options) succeeds
    }
  }
}

test "a title can't send commands to the terminal" {
  var file = file_of("[Title]\nx")
  listed = fixtures.contents_of(file)
  at = file.find_bytes("Title") else panic("titles are stored as they are")
  for (byte, is_safe) in [(u8('t'), true), (u8(0x1b), false)] {
    var forged = copy file
    forged[at] = byte
    forge(edit forged, listed)
    expect is_refused(forged, "x", each_options()) != is_safe
  }
}
