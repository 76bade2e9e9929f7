// Writes a stored expression in the usual notation, exactly as plain/printer.stet would.
import ./lookup
import ./node { Node, Term, first_term }
import ./notation { Level, Operator }
import ./packed { Damaged }
import ./plain/printer as plain { left_level, right_level }
import ./store { Terms, most_symbols }

pub data Names { variables: List<Text>, constants: List<Text> }

// Text is written in whole words, so it has room after its end.
pub type Output { pub readonly bytes: List<u8> = [], pub readonly size: Size = 0 }
  claim @size <= @bytes.size

pub fn Output.new() -> Output { Output {} }

inline fn Output.make_room(edit self, more: Size) {
  if @bytes.size < @size + more { @grow(@size + more) }
}

fn Output.grow(edit self, size: Size) {
  claim @bytes.size >= size

  @bytes.grow_to(max(size + 256, @bytes.size + @bytes.size / 2), 0)
}

pub inline fn Output.add(edit self, text: [u8]) {
  @make_room(text.size)
  @bytes[@size..][..text.size].copy_from(text)
  @size += text.size
}

pub inline fn Output.add_number(edit self, number: Size) {
  if number >= 100 { return @add("{number}") }
  @make_room(2)
  @bytes[@size] = '0' + u8(number / 10)
  @size += Int(number >= 10)
  @bytes[@size] = '0' + u8(number % 10)
  @size += 1
}

// A token is put in brackets if its level is below the loosest that its place allows. A fixed
// function's name has the lowest level of all, and gets a "%" instead, which only a call spares it.
const function_level: u8 = 0

inline fn level_of(level: Level) -> u8 { u8(Int(level) + 1) }

const longest_glyph = 12

// The text of a term, as its first eight bytes and four more. If it's too long then the size is 0.
data Glyph {
  start: u64 = 0,
  end: u32 = 0,
  size: u8 where it <= longest_glyph = 0,
  level: u8 = 0,
  opener: u8 = '(',  // what comes first if its level is too low
  closers: u8 = 0,   // and how many brackets then follow it
}

fn glyph_of(text: [u8], level: u8) -> Glyph {
  if text.size > longest_glyph { return Glyph {} }
  Glyph {
    start: text.load_le64_padded(),
    end: u32(text[min(8, text.size)..].load_le64_padded()),
    size: u8(text.size),
    level,
    opener: if level == function_level { '%' } else { '(' },
    closers: u8(Int(level != function_level)),
  }
}

// How to write an operator.
data Style {
  link: u64,  // the text that follows its first operand
  link_size: u8 where it <= 8,
  level: u8,
  first: u8,                      // the loosest that its first operand may be
  second: u8,                     // likewise
  minuses: u8 where it <= 1 = 0,  // before its first operand
  closers: u8 = 0,                // after its last
  is_unary: Bool = false,
}

fn style_of(link: Str, level: Level, first: u8, second: Level) -> Style {
  Style {
    link: link.bytes.load_le64_padded(),
    link_size: u8(link.size),
    level: level_of(level),
    first,
    second: level_of(second),
  }
}

const styles: [Style; first_term] = lookup.table_of(head => {
  if head == node.call {
    return Style { ..style_of("(", :postfix, function_level, :relation), closers: 1 }
  }

  operator =
    Operator.all.get(head - 1) else return style_of(", ", :relation, level_of(:relation), :relation)
  space = if operator.level is :relation | :sum { " " } else { "" }
  link = if operator.form is :prefix { "" } else { "{space}{operator.spelling}{space}" }
  style = style_of(
    link,
    operator.level,
    level_of(left_level(operator.level)),
    right_level(operator.level),
  )
  Style { ..style, minuses: u8(Int(operator is :negate)), is_unary: operator.arity() == 1 }
})

// The glyphs of the commonest terms.
pub type Font { names: read Names, terms: Terms, glyphs: List<Glyph> }

// Makes glyphs for the tokens below `count`.
pub fn Font.new(names: read Names, terms: Terms, count: Size) -> Font {
  require count < 1 << 32
  claim never panics
  claim terminates

  var font = Font { names, terms, glyphs: List.filled(first_term, Glyph {}) }
  var writer = Printer.new(), text = Output.new()
  font.glyphs.reserve_exact(count)
  for term in Int(first_term)..count {
    stored = terms.node(u32(term))
    if node.is_name(stored.head) {
      (name, level) = font.name_of(stored)
      font.glyphs.push(glyph_of(name, level))
    } else if font.has(stored.left) and (node.is_unary(stored.head) or font.has(stored.right)) {
      text.size = 0
      writer.write(edit text, font, [u32(stored.head), stored.left, stored.right])
      font.glyphs.push(glyph_of(text.bytes[..text.size], styles[stored.head].level))
    } else {
      font.glyphs.push(Glyph {})
    }
  }

  font
}

// Starts fetching what it will take to write a token.
pub inline fn Font.prefetch(self, token: u32) {
  @glyphs.prefetch(min(Int(token), @glyphs.size))
  @terms.prefetch(token * u32(Int(token >= @glyphs.size)))
}

fn Font.has(self, term: Term) -> Bool { @glyphs.get(term) is some(glyph) and glyph.size > 0 }

// Returns a name's text and its level.
fn Font.name_of(self, name: Node) -> (Text, u8) {
  if name.head == node.variable {
    return (@names.variables.get(name.left) else fail Damaged {}, level_of(:atom))
  }

  constant = @names.constants.get(name.left) else fail Damaged {}
  if plain.needs_percent(constant, is_called: true) { return ("%{constant}", level_of(:atom)) }
  is_function = plain.needs_percent(constant, is_called: false)
  (constant, if is_function { function_level } else { level_of(:atom) })
}

// An operator whose first operand is being written, and how many brackets close after its last.
type Frame { head: u32 where it < first_term, closers: u32 }

// How far the writing has got.
type Pen {
  size: Size,
  loosest: u8 = level_of(:relation),  // that the next token may be
  closers: u32 = 0,                   // how many brackets close after it
}

pub type Printer {
  frames: List<Frame> = [],
  waiting: List<Term> = [],  // the second operands within a term that has no glyph
}

pub fn Printer.new() -> Printer { Printer {} }

// Writes the expression that `tokens` start with.
pub fn Printer.write(edit self, edit out: Output, font: Font, tokens: [u32]) {
  claim never panics
  claim terminates

  var pen = Pen { size: out.size }
  @frames.clear()
  for token in tokens {
    invariant pen.size <= out.bytes.size

    if token < first_term {
      @open(edit out, edit pen, token)
    } else if font.glyphs.get(token) is some(glyph) and glyph.size > 0 {
      if @put_glyph(edit out, edit pen, glyph) { return }
    } else {
      pen = @spell(edit out, pen, font, token) else return
    }
  }

  fail Damaged {}
}

// Writes a term that has no glyph. Returns none if that finishes the expression.
fn Printer.spell(edit self, edit out: Output, start: Pen, font: Font, outermost: Term) -> Pen? {
  proved require start.size <= out.bytes.size
  claim never panics
  claim terminates
  claim if succeeds and result is some(end) { end.size <= out.bytes.size }

  var pen = start, term = outermost
  @waiting.clear()
  loop {
    decreases most_symbols(term) + @waiting.sum(other => most_symbols(other))

    if font.glyphs.get(term) is some(glyph) and glyph.size > 0 {
      if @put_glyph(edit out, edit pen, glyph) { return none }
    } else {
      stored = font.terms.node(term)
      if not node.is_name(stored.head) {
        @open(edit out, edit pen, u32(stored.head))
        if not node.is_unary(stored.head) { @waiting.push(stored.right) }
        term = stored.left
        continue
      }

      (text, level) = font.name_of(stored)
      out.size = pen.size
      if level < pen.loosest { out.add("%") }
      out.add(text)
      pen.size = out.size
      if @close(edit out, edit pen) { return none }
    }

    term = @waiting.pop() else return pen
  }
}

// Writes what comes before an operator's first operand.
inline fn Printer.open(edit self, edit out: Output, edit pen: Pen, head: u32) {
  require head < first_term

  style = styles[head]
  brackets = Int(style.level < pen.loosest)
  if out.bytes.size < pen.size + 2 { out.grow(pen.size + 2) }

  // This is "(-" or "--", of which just the start may be kept.
  out.bytes.store_le16(pen.size, 0x2d2d - u16(('-' - '(') * brackets))
  pen.size += brackets + style.minuses
  closers = pen.closers.checked_add(u32(brackets) + style.closers) else fail Damaged {}
  @frames.push(Frame { head, closers })
  (pen.loosest, pen.closers) = (style.first, 0)
}

// Returns whether that finishes the expression.
inline fn Printer.put_glyph(edit self, edit out: Output, edit pen: Pen, glyph: Glyph) -> Bool {
  if out.bytes.size < pen.size + 16 { out.grow(pen.size + 16) }
  edit room = out.bytes[pen.size..][..16]
  is_low = Int(glyph.level < pen.loosest)
  room[0] = glyph.opener
  room.store_le64(is_low, glyph.start)
  room.store_le32(is_low + 8, glyph.end)
  pen.size += is_low + glyph.size
  pen.closers = pen.closers.checked_add(u32(is_low) & u32(glyph.closers)) else fail Damaged {}
  @close(edit out, edit pen)
}

// Goes up to the nearest operator that has an operand left to write. Returns true if there's none.
inline fn Printer.close(edit self, edit out: Output, edit pen: Pen) -> Bool {
  proved require pen.size <= out.bytes.size
  claim never panics
  claim terminates
  claim pen.size <= out.bytes.size

  loop {
    end = pen.size + pen.closers
    if out.bytes.size < end + 8 { out.grow(end + 8) }
    out.bytes.store_le64(pen.size, 0x2929_2929_2929_2929)
    if pen.closers > 8 { out.bytes[pen.size..end].fill(')') }
    frame = @frames.pop() else {
      out.size = end
      return true
    }

    style = styles[frame.head]
    out.bytes.store_le64(end, style.link)
    pen = Pen { size: end + style.link_size, loosest: style.second, closers: frame.closers }
    if not style.is_unary { return false }
  }
}
