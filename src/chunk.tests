import sim
import unicode
import ./model { Sketch }
import ./notation { Symbol }

// Returns a node's symbols, given its operands'. A comma joins its operands, and has no symbol.
fn symbols_of(head: Int, left: List<Text>, right: List<Text>) -> List<Text> {
  if head == comma { return left + [","] + right }
  if head != call { return ["{Operator.all[head - 1].name}"] + left + right }
  ["call{1 + right.count(word => word == ",")}"] + left + right.filter(word => word != ",")
}

fn Chunk.expand(self, term: Term) -> List<Text> {
  if term == 0 { return [] }
  small = node.unpack(@small_terms.keys[term - first_term])
  if not node.is_name(small.head) {
    return symbols_of(small.head, @expand(small.left), @expand(small.right))
  }

  ["{if small.head == node.variable { "" } else { "%" }}{@names.keys()[small.left]}"]
}

// Lists a formula's symbols in operator-first order, or returns none if it's refused.
fn parsed(line: [u8]) -> List<Text>? {
  var reader = Parser.new(), stack = List<List<Text>>()

  // The second time, the names come from the parser's tables.
  reader.add(concat([line, "\n", line, "\n"]), starts_file: false) catch _ { return none }
  chunk = reader.finish()
  for token in chunk.tokens {
    if token >= first_term {
      stack.push(chunk.expand(token))
    } else if token != boundary {
      right = if node.is_unary(token) { List<Text>() } else { stack.remove(stack.size - 1) }
      stack.push(symbols_of(token, stack.remove(stack.size - 1), right))
    }
  }

  expect stack.size == chunk.formula_count and stack.get(0) == stack.get(1)
  stack.pop()
}

fn plainly_parsed(line: [u8]) -> List<Text>? {
  symbols = parser.parse_formula(try line.utf8()) catch _ { return none }
  symbols.map(symbol => match symbol {
    :operator(operator) => "{operator.name}"
    :call(arguments) => "call{arguments}"
    :variable(name) => "{name}"
    :constant(name) | :blank(name) => "%{name}"
  })
}

test "it parses formulas as the plain parser does" (sketch: Sketch) {
  text = sketch.tree().text()
  expect parsed(text) is not none and parsed(text) == plainly_parsed(text)
}

test "it agrees with the plain parser on all short runs of the trickiest pieces" {
  set_time_limit(120s)
  pieces: List<Text> = ["x", "2", "(", ")", " ", "-", "_", "^", "'", ",", "(x)"]
  first = each(pieces)
  for number in 0..pieces.size.pow(3) {
    middle = [1, pieces.size, pieces.size.pow(2)].map(place => pieces[number / place % pieces.size])
    text = "f{first}{middle.join("")}x)"
    expect parsed(text) == plainly_parsed(text)
    expect parsed(text.trim_suffix(")")) == plainly_parsed(text.trim_suffix(")"))
  }
}

test "it agrees with the plain parser on any byte, wherever it comes" {
  (before, after) = each(("", "x"), ("x", ""), ("x", "y"), ("1", "2"), ("%", "e"), ("x<", "1"))
  for byte in 0..256 {
    line = concat([before, [u8(byte)], after])
    if byte is not '\n' | '\r' and line[0] != '#' { expect parsed(line) == plainly_parsed(line) }
  }
}

// These are the modifier letters that are another form of a plain one, apart from a Greek accent
// and three narrow Japanese marks, and also the two ordinal signs.
fn is_raised_or_lowered(letter: Char) -> Bool {
  if letter is 'ª' | 'º' { return true }
  unicode.category(letter) is :modifier_letter
    and unicode.nfkd("{letter}") != unicode.nfd("{letter}")
    and letter is not '\u{37a}' | '\u{ff70}' | '\u{ff9e}' | '\u{ff9f}'
}

fn mistake_in(query: Str) -> Text {
  _ = parser.parse_query(query) catch e { return "{e.column}: {e.message}" }
  ""
}

test "every letter is a name, except that no formula may have a superscript or a subscript" {
  set_time_limit(120s)
  var names = List<Text>()
  for code in 0..0x110000 {
    letter = Char.of(u32(code)) else continue
    if not unicode.is_letter(letter) { continue }
    if not is_raised_or_lowered(letter) {
      names.push("{letter}")
      continue
    }

    for before in ["", "2", "λ", "x1", "(x)", "x + ", "x_", "%e", "%", "sin", "?", "?a"] {
      line = "{before}{letter}(y)"
      expect (line, parsed(line)) == (line, none)
      expect mistake_in(line)
        .starts_with("{before.char_count() + 1}: \"{letter}\" is a superscript")
    }
  }

  for some_names in names.chunks(100) {
    line = some_names.join(" ")
    expect parsed(line) is not none and parsed(line) == plainly_parsed(line)
  }
}

const operands: List<Text> = [
  "x", "y1", "2", "02", "3.14", "1234567890", "λ", "Omega", "epsilon12", "pi", "π", "%π", "%x",
  "pi2", "sin(x)", "factorial(n)", "λμ(x)", "%sin", "f(a, b,c)", "(a+b)", "(x)", "-x", "- -2", "𝑥",
  "varpi", "varEpsilon2", "%varphi", "var(x)",
]

const links: List<Text> = [
  "+", " - ", "*", "/", "^", "_", "=", "!=", "<", "<=", ">", ">=", "->", "+/-", " ", "", "!", "'",
  "\t", "! ", "'\t", "_-", "^-",
]

const slips: List<Text> = ["(", ")", ",", "sin", "mc", "1.", ".", "?a", "%", "≤", "+/", "=>", "#"]

test "it agrees with the plain parser on generated lines, right or wrong" (size: u8) {
  var text = sim.one_of(operands)
  for _ in 0..size % 8 {
    text.add(sim.one_of(if Sim.below(20) == 0 { slips } else { links }))
    text.add(sim.one_of(operands))
  }

  expect parsed(text) == plainly_parsed(text)
}

test "headings, comments and blank lines" {
  var reader = Parser.new()
  reader.add("\u{feff}# Volume 1\r\n[ On [0, 1] ]\r\n\r\n  x + 1\r\n  # y\n", starts_file: true)
  reader.add("x\n\t[Empty]\n", starts_file: false)
  headings = reader.finish().headings.map(heading => (heading.formula, heading.title else "-"))
  expect headings == [(0, "-"), (0, "On [0, 1]"), (2, "Empty")]
}

test "a wrong heading or comment is refused" {
  var reader = Parser.new()
  line: List<u8> =
    each(concat(["[Open\n"]), concat(["[ ]\n"]), concat(["[a\tb]\n"]), ['#', 0xff, '\n'])
  expect reader.add(line, starts_file: true) fails Refused {}
}
