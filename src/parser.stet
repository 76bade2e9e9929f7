// Reads a formula or a query, in the notation that README.md describes.
//
// This is a shunting-yard parser. It keeps each operand as a chain of symbols in operator-first
// order, so applying an operator only has to link its operands' chains behind it.
import scan { Scanner }
import unicode
import ./notation { Level, Operator, Symbol }

const digits = ascii_set("0123456789")

const greek_letters: List<Text> = [
  "alpha", "beta", "gamma", "delta", "epsilon", "zeta", "eta", "theta", "iota", "kappa", "lambda",
  "mu", "nu", "xi", "omicron", "rho", "sigma", "tau", "upsilon", "phi", "chi", "psi", "omega",
]

// The letters whose decomposition Unicode 17 tags as <super> or <sub>. std doesn't have the tags.
pub fn is_raised_or_lowered(letter: Char) -> Bool {
  match Int(letter) {
    0xaa | 0xba | 0x2b0..=0x2b8 | 0x2e0..=0x2e4 | 0x10fc | 0x1d2c..=0x1d2e | 0x1d30..=0x1d3a => true
    0x1d3c..=0x1d4d | 0x1d4f..=0x1d6a | 0x1d78 | 0x1d9b..=0x1dbf | 0x2071 | 0x207f => true
    0x2090..=0x209c | 0x2c7c | 0x2c7d | 0x2d6f | 0xa69c | 0xa69d | 0xa770 | 0xa7f1..=0xa7f4 => true
    0xa7f8 | 0xa7f9 | 0xab5c..=0xab5f | 0xab69 | 0x10781..=0x10785 | 0x10787..=0x107b0 => true
    0x107b2..=0x107ba | 0x1e030..=0x1e06d => true
    else => false
  }
}

// Whether it may be in a name.
pub fn is_plain_letter(character: Char) -> Bool {
  unicode.is_letter(character) and not is_raised_or_lowered(character)
}

pub fn parse_formula(text: Str) -> List<Symbol> { parse(text, allows_blanks: false) }

pub fn parse_query(text: Str) -> List<Symbol> { parse(text, allows_blanks: true) }

// A variable is one letter or the name of a Greek one, and may end in digits. A Greek name may have
// "var" before it, and "pi" has to.
pub fn is_variable(name: Str) -> Bool {
  letters = name.trim_end_chars(digits)
  if letters.char_count() == 1 or letters.equals_no_case_ascii("varpi") { return true }

  stem = if letters.starts_with_no_case_ascii("var") { letters.bytes[3..] } else { letters.bytes }
  greek_letters.any(greek => stem.equals_no_case_ascii(greek))
}

type Link { symbol: Symbol, next: Size = 0 }

// The ends of a chain of links. A "(" straight after an operand that `is_callable` starts a call.
type Operand { first: Size, last: Size, is_callable: Bool }

// Something that has begun, and is waiting for the rest of its operands.
type Pending = operator(Operator, Level) | group | call(arguments: Size)

type Parser {
  input: Scanner,
  allows_blanks: Bool,
  links: List<Link> = [],
  operands: List<Operand> = [],
  pending: List<Pending> = [],
}

fn parse(text: Str, allows_blanks: Bool) -> List<Symbol> {
  var parser = Parser { input: scan.new(text), allows_blanks }
  loop {
    parser.read_operand()
    if not parser.read_operator() { break }
  }

  parser.apply_operators(:relation)
  if not parser.pending.is_empty() { fail parser.input.error("expected \")\"") }

  var symbols = List<Symbol>(), at = parser.operands[0].first
  symbols.reserve(parser.links.size)
  for _ in 0..parser.links.size {
    symbols.push(parser.links[at].symbol)
    at = parser.links[at].next
  }

  symbols
}

// Reads any minus signs and opening brackets, and then a number, a name or a blank.
fn Parser.read_operand(edit self) {
  loop {
    if @input.eat_token("(") {
      @pending.push(:group)
    } else if @input.eat("-") {
      @pending.push(:operator(:negate, @negation_level()))
    } else {
      break
    }
  }

  is_number = @input.peek_byte() is some('0'..='9')
  symbol = if is_number { Symbol.constant(read_number(edit @input)) } else { @read_named() }
  @operands.push(Operand { first: @links.size, last: @links.size, is_callable: not is_number })
  @links.push(Link { symbol })
}

// A minus sign covers a whole product, as in -a*b, but never reaches beyond the operand that it
// begins, so e^-x*y is (e^(-x))*y.
fn Parser.negation_level(self) -> Level {
  if @pending.last() is some(:operator(_, level)) and Int(level) > Int(Level.negation) {
    level
  } else {
    :negation
  }
}

fn read_number(edit input: Scanner) -> Str {
  start = input.offset()
  input.skip_while(digits)
  if input.eat(".") and input.eat_while(digits).is_empty() { fail input.error("expected a digit") }
  input.text_since(start)
}

fn Parser.read_named(edit self) -> Symbol {
  start = @input.offset()
  if @input.eat("?") {
    if not @allows_blanks { fail @input.error_at(start, "only a query can have blanks") }
    return :blank(read_name(edit @input, "expected the blank's name"))
  }

  is_fixed = @input.eat("%")
  name = read_name(edit @input, if is_fixed { "expected a name" } else { "expected an expression" })
  if name == "pi" or name == "π" { return :constant("pi") }
  if is_fixed { return :constant(name) }
  if is_variable(name) { return :variable(name) }
  if @input.peek_byte() == '(' { return :constant(name) }

  // Any guess at what "mc" means would make some searches miss it without saying so.
  advice = "write {name}(...) for a function, %{name} for a constant, or * between variables"
  fail @input.error_at(start, "\"{name}\" isn't a variable: {advice}")
}

// A name is some letters, and then any digits.
fn read_name(edit input: Scanner, complaint: Str) -> Str {
  start = input.offset()
  letters = input.eat_chars_while(is_plain_letter)
  if input.peek() is some(next) and is_raised_or_lowered(next) {
    advice = "write ^ or _ before a plain letter"
    fail input.error("\"{next}\" is a superscript or a subscript: {advice}")
  }

  if letters.is_empty() { fail input.error(complaint) }
  input.skip_while(digits)
  input.text_since(start)
}

// Reads all that comes between one operand and the next. Returns false if the text ends instead.
fn Parser.read_operator(edit self) -> Bool {
  loop {
    if @input.peek_byte() == '(' and @begin_call() { return true }
    next = @input.skip_to_token() else return false
    if next == ')' {
      @close_bracket()
    } else if next == ',' {
      @next_argument()
      return true
    } else {
      operator = read_infix_or_postfix(edit @input)

      // Only powers group to the right.
      @apply_operators(if operator is :power { :postfix } else { operator.level })
      if operator.form is :infix {
        @pending.push(:operator(operator, operator.level))
        return true
      }

      @apply(:operator(operator))
    }
  }
}

// Two operands side by side are a product, unless the second is a number.
fn read_infix_or_postfix(edit input: Scanner) -> Operator {
  // The table lists each spelling before any shorter one that it starts with.
  for operator in Operator.all {
    if input.eat(operator.spelling) { return operator }
  }

  if input.peek() is some(next) and (next is '(' | '?' | '%' or unicode.is_letter(next)) {
    return :multiply
  }

  fail input.error("expected an operator")
}

fn Parser.begin_call(edit self) -> Bool {
  @apply_operators(:subscript)
  if not @operands[@operands.size - 1].is_callable { return false }
  _ = @input.eat("(")
  @pending.push(:call(1))
  true
}

fn Parser.next_argument(edit self) {
  @apply_operators(:relation)
  some(:call(arguments)) = @pending.pop() else fail @input.error("a comma has to be in a call")
  _ = @input.eat(",")
  @pending.push(:call(arguments + 1))
}

fn Parser.close_bracket(edit self) {
  @apply_operators(:relation)
  opener = @pending.pop() else fail @input.error("this \")\" has no \"(\"")
  _ = @input.eat(")")
  if opener is :call(arguments) { @apply(:call(arguments)) }
  @operands[@operands.size - 1].is_callable = false
}

// Applies the pending operators that are at least this tight, back to the nearest open bracket.
fn Parser.apply_operators(edit self, loosest: Level) {
  while @pending.last() is some(:operator(operator, level)) and Int(level) >= Int(loosest) {
    @apply(:operator(operator))
    @pending.pop()
  }
}

// Replaces the symbol's operands, which are the latest ones, with the expression that they make.
fn Parser.apply(edit self, symbol: Symbol) {
  from symbol

  base = @operands.size - symbol.arity()
  first = @links.size
  @links.push(Link { symbol })
  var last = first
  for operand in @operands[base..] {
    @links[last].next = operand.first
    last = operand.last
  }

  @operands.truncate(base)
  @operands.push(Operand { first, last, is_callable: symbol is :operator(:subscript | :prime) })
}
