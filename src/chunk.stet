// Parses a chunk of a journal, which is some whole lines, into tokens (node.stet). Chunks don't
// depend on each other, so they can be parsed on several cores.
//
// This accepts just the lines that journal.stet and parser.stet do, and leaves it to them to say
// what's wrong with the others.
import ./journal
import ./lookup
import ./node { Head, Node, Term, call, comma, first_term, head_of }
import ./notation { Level, Operator }
import ./numbering { Numbering }
import ./parser

pub data Refused {}

// An article starts at this formula of the chunk. With no title it's the start of a file, which
// ends the article before it.
pub data Heading { formula: Size, title: Text? }

// The token before and after each formula.
pub const boundary: u32 = 0

// Small terms, which are names and operators over names, recur the most. So each of those is
// already one token, and the chunk numbers them in its own way.
pub type Chunk {
  pub tokens: List<u32> = [boundary],
  pub formula_count: Size = 0,
  pub headings: List<Heading> = [],
  pub small_terms: Numbering = Numbering.new(),  // packed nodes, from first_term on
  pub names: Map<Text, u32> = Map(),             // each with the number that its node has
  pub counts: List<u32> = [],                    // how often each token appears
}

// What a name or a number means. A word such as "sin" may only be written before a "(".
type Meaning { term: Term, must_be_called: Bool }

// An operator that's waiting for its last operand, or an open bracket, which has the level 0.
type Pending { head: u8, level: u8 }

pub type Parser {
  chunk: Chunk = Chunk {},
  characters: [Term; 256] = [0; 256],      // for each letter or digit that has been seen alone
  spellings: Numbering = Numbering.new(),  // the others that have been seen, if they fit in a u64
  meanings: List<Meaning> = [],            // of those spellings
  pending: List<Pending> = [],
  trailing_names: Size = 0,  // how many of the last tokens are names
}

pub fn Parser.new() -> Parser { Parser {} }

pub fn Parser.finish(take self) -> Chunk {
  var counts = List.filled(first_term + @chunk.small_terms.keys.size, u32(0))
  for token in @chunk.tokens { counts[token] += 1 }
  @chunk.counts = counts
  take @chunk
}

// Adds some whole lines. The last one's end stops every loop below, so none has to test the size.
// Lines aren't counted here, so the LF of a CR LF is just a blank line.
pub fn Parser.add(edit self, text: [u8], starts_file: Bool) {
  require text.is_empty() or kinds[text[text.size - 1]] is :end

  var at = 0
  if starts_file {
    @chunk.headings.push(Heading { formula: @chunk.formula_count, title: none })
    if text.starts_with(journal.byte_order_mark) { at = journal.byte_order_mark.size }
  }

  while at < text.size {
    at = skip_spaces(text, at)
    at = match text[at] {
      '\n' | '\r' => at + 1
      '#' | '[' => @other_line(text, at)
      else => @formula(text, at)
    }
  }
}

inline fn skip_spaces(text: [u8], from: Int) -> Int {
  var at = from
  while kinds[text[at]] is :space { at += 1 }
  at
}

// Reads a comment or a heading, and returns where the next line starts.
fn Parser.other_line(edit self, text: [u8], start: Int) -> Int {
  end = start + text[start..].find_in_or_end(journal.line_ends)
  line = text[start..end].utf8() else fail Refused {}
  if line.trim().strip_prefix("[") is some(heading) {
    if journal.heading_mistake(heading) is not none { fail Refused {} }
    @chunk.headings.push(Heading {
      formula: @chunk.formula_count,
      title: journal.title_of(heading),
    })
  }

  end + 1
}

// What a byte can begin.
type Kind = space | digit | letter | wide | percent | open | close | comma | sign | end | other

table kind_of(byte: u8) -> Kind {
  ' ' or '\t' or 0x0c    => :space
  '0'..='9'              => :digit
  'a'..='z' or 'A'..='Z' => :letter
  0x80..=0xff            => :wide
  '%'                    => :percent
  '('                    => :open
  ')'                    => :close
  ','                    => :comma
  '+' or '-' or '*' or '/' or '^' or '_' or '=' or '<' or '>' or '!' or '\'' => :sign
  '\n' or '\r'           => :end
  else                   => :other
}

const kinds: [Kind; 256] = lookup.table_of(byte => kind_of(u8(byte)))

inline fn level_of(level: Level) -> u8 { u8(Int(level) + 1) }

// An operator that follows an operand. It applies those before it that are at least `loosest`.
type Sign { head: u8, level: u8, loosest: u8, is_infix: Bool }

fn sign_of(operator: Operator) -> Sign {
  Sign {
    head: u8(head_of(operator)),
    level: level_of(operator.level),
    // It groups to the right.
    loosest: level_of(if operator is :power { :postfix } else { operator.level }),
    is_infix: operator.form is :infix,
  }
}

const product = sign_of(:multiply)

// What each byte stands for by itself, if it's a sign.
const signs: [Sign; 256] = lookup.table_of(byte => {
  sign_of(Operator.all.first_where(one => one.spelling.bytes == [u8(byte)]) else :multiply)
})

// Reads a formula by the shunting-yard method, and returns where the next line starts.
fn Parser.formula(edit self, text: [u8], start: Int) -> Int {
  var at = start
  @pending.clear()
  @pending.push(Pending { head: u8(boundary), level: 0 })
  while @read_operator(text, edit at, @read_operand(text, edit at)) {}

  @apply_operators(level_of(:relation))
  if @pending.size > 1 { fail Refused {} }
  @chunk.tokens.push(boundary)
  @chunk.formula_count += 1
  at + 1
}

// Reads any minus signs and opening brackets, and then a number or a name. Returns whether a "("
// straight after it would start a call.
inline fn Parser.read_operand(edit self, text: [u8], edit at: Int) -> Bool {
  loop {
    byte = text[at]
    kind = kinds[byte]
    if kind is :letter | :digit | :wide | :percent {
      is_alone = (kinds[text[at + 1]] is not :digit | :letter | :wide) & (text[at + 1] != '.')
      if is_alone & (@characters[byte] != 0) {
        @chunk.tokens.push(@characters[byte])
        at += 1
      } else {
        at = @read_name(text, at)
      }

      @trailing_names += 1
      return kind is not :digit
    }

    if byte == '(' {
      @pending.push(Pending { head: u8(node.nothing), level: 0 })
    } else if byte == '-' {
      // A minus sign never reaches beyond the operand that it begins.
      level = max(@innermost().level, level_of(:negation))
      @pending.push(Pending { head: u8(head_of(:negate)), level })
    } else if kind is not :space {
      fail Refused {}
    }

    at += 1
  }
}

// Adds the token for a name or a number, and returns where it ends.
fn Parser.read_name(edit self, text: [u8], start: Int) -> Int {
  end = if text[start].is_digit() { end_of_number(text, start) } else { end_of_name(text, start) }
  spelling = text[start..end]
  meaning = if spelling.size > 8 {
    @meaning_of(spelling)
  } else {
    number =
      @spellings.number(text[start..].load_le64_padded() & (~u64(0) >> (64 - 8 * spelling.size)))
    if number == @meanings.size { @meanings.push(@meaning_of(spelling)) }
    @meanings[number]
  }

  if meaning.must_be_called and text[end] != '(' { fail Refused {} }
  if spelling.size == 1 { @characters[spelling[0]] = meaning.term }
  @chunk.tokens.push(meaning.term)
  end
}

inline fn skip_digits(text: [u8], from: Int) -> Int {
  var at = from
  while text[at].is_digit() { at += 1 }
  at
}

inline fn end_of_number(text: [u8], start: Int) -> Int {
  end = skip_digits(text, start)
  if text[end] != '.' { return end }
  if not text[end + 1].is_digit() { fail Refused {} }
  skip_digits(text, end + 1)
}

inline fn end_of_name(text: [u8], start: Int) -> Int {
  letters = start + Int(text[start] == '%')
  var at = letters
  loop {
    while kinds[text[at]] is :letter { at += 1 }
    if kinds[text[at]] is not :wide { break }

    // No operator has such a character, so it has to be a letter.
    (character, size) = text.decode_char(at) else fail Refused {}
    if not parser.is_plain_letter(character) { fail Refused {} }
    at += size
  }

  if at == letters { fail Refused {} }
  skip_digits(text, at)
}

fn Parser.meaning_of(edit self, spelling: [u8]) -> Meaning {
  written = spelling.utf8() else panic("its characters were just decoded")
  name = if written is "π" | "%π" { "pi" } else { written.trim_prefix("%") }
  is_word = not (spelling[0] is '0'..='9' | '%' or name == "pi")
  is_variable = is_word and parser.is_variable(name)

  next = u32(@chunk.names.size)
  head = if is_variable { node.variable } else { node.first_constant }
  term = @small_term(Node { head, left: @chunk.names.get_or_insert(name, next) })
  Meaning { term, must_be_called: is_word and not is_variable }
}

// Reads all that comes between one operand and the next. Returns false if the line ends instead.
inline fn Parser.read_operator(edit self, text: [u8], edit at: Int, is_after_name: Bool) -> Bool {
  var is_callable = is_after_name
  loop {
    if text[at] == '(' and (is_callable or @innermost().level == level_of(:subscript)) {
      @apply_operators(level_of(:subscript))
      @pending.push(Pending { head: u8(call), level: 0 })
      at += 1
      return true
    }

    at += Int(text[at] == ' ')
    kind = kinds[text[at]]
    if kind is :sign {
      sign = read_sign(text, edit at)
      if sign.is_infix {
        @begin_infix(sign)
        at += Int(text[at] == ' ')
        return true
      }

      @apply_operators(sign.loosest)
      @apply(sign.head)
      is_callable = sign.head == head_of(:prime)
    } else if kind is :close {
      @end_argument()
      if @pending.size == 1 { fail Refused {} }
      if @innermost().head == call { @apply(call) }
      @pending.pop()
      at += 1
      is_callable = false
    } else if kind is :end {
      return false
    } else if kind is :comma {
      @end_argument()
      if @innermost().head != call { fail Refused {} }
      @pending.push(Pending { head: u8(comma), level: 0 })
      at += 1
      return true
    } else if kind is :space {
      // A bracket after a space never starts a call.
      at = skip_spaces(text, at)
      if text[at] == '(' { break }
    } else if kind is :digit | :other {
      fail Refused {}
    } else {
      break
    }
  }

  @begin_infix(product)
  true
}

inline fn read_sign(text: [u8], edit at: Int) -> Sign {
  start = at
  if text[start + 1] is '=' | '>' | '/' {
    // The table lists each spelling before any shorter one that it starts with.
    for operator in Operator.all {
      if text[start..].starts_with(operator.spelling) {
        at += operator.spelling.size
        return sign_of(operator)
      }
    }
  }

  at += 1
  signs[text[start]]
}

inline fn Parser.innermost(self) -> Pending { @pending[@pending.size - 1] }

inline fn Parser.begin_infix(edit self, sign: Sign) {
  @apply_operators(sign.loosest)
  @pending.push(Pending { head: sign.head, level: sign.level })
}

// Applies all that's pending since the nearest open bracket.
inline fn Parser.end_argument(edit self) {
  @apply_operators(level_of(:relation))
  if @innermost().head == comma {
    @apply(comma)
    @pending.pop()
  }
}

// Applies the pending operators that are at least this tight, back to the nearest open bracket.
inline fn Parser.apply_operators(edit self, loosest: u8) {
  while @innermost().level >= loosest {
    @apply(@innermost().head)
    @pending.pop()
  }
}

// Adds an operator's token, or if its operands are names, replaces them with a small term.
inline fn Parser.apply(edit self, head: Head) {
  arity = 2 - Int(node.is_unary(head))
  if @trailing_names >= arity {
    base = @chunk.tokens.size - arity
    right = if arity == 2 { @chunk.tokens[base + 1] } else { 0 }
    @chunk.tokens[base] = @small_term(Node { head, left: @chunk.tokens[base], right })
    @chunk.tokens.truncate(base + 1)
  } else {
    @chunk.tokens.push(u32(head))
  }

  @trailing_names = 0
}

inline fn Parser.small_term(edit self, small: Node) -> Term {
  first_term + @chunk.small_terms.number(small.packed())
}
