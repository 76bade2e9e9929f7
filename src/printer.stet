// Writes a stored term in the usual notation, exactly as plain/printer.stet would.
import arrays
import ./node { Term }
import ./notation { Level, Operator }
import ./packed { Damaged }
import ./plain/printer as plain { left_level, right_level }
import ./store { Terms }

pub data Names { variables: List<Text>, constants: List<Text> }

// How to write a node that has operands. The levels are positions in Level.
type Style {
  level: u8,
  left: u8,       // the loosest that the first operand can be without brackets
  right: u8 = 0,  // likewise
  between: Word,  // what follows the first operand
}

// Up to eight bytes of text, which can be written in one step.
type Word { bytes: u64, size: u8 }

fn word(text: Str) -> Word {
  Word { bytes: text.bytes.load_le64_padded(), size: u8(text.size) }
}

inline fn put_word(edit out: List<u8>, bytes: u64, size: Size) {
  end = out.size + size
  out.put_le64(bytes)
  out.truncate(end)
}

const styles: [Style; node.variable] = arrays.filled_by(head => style_of(head))

fn style_of(head: Int) -> Style {
  if head == node.call {
    return Style { level: u8(Int(Level.postfix)), left: 0, between: word("(") }
  }

  operator = Operator.all.get(head - 1) else return Style { level: 0, left: 0, between: word(", ") }
  space = if operator.level is :relation | :sum { " " } else { "" }
  Style {
    level: u8(Int(operator.level)),
    left: u8(Int(left_level(operator.level))),
    right: u8(Int(right_level(operator.level))),
    between: word(if operator.form is :prefix { "" } else { "{space}{operator.spelling}{space}" }),
  }
}

// A node whose first operand is being written, and how many brackets close after its last.
type Frame { head: u8, right: Term, closers: u32 }

pub type Printer { names: read Names, frames: List<Frame> = [] }

pub fn Printer.new(names: read Names) -> Printer { Printer { names } }

pub fn Printer.write(edit self, edit out: List<u8>, terms: Terms, whole: Term) {
  var term = whole, loosest: u8 = 0, closers: u32 = 0, is_called = false
  @frames.clear()
  loop {
    next = terms.node(term)
    if not node.is_name(next.head) {
      style = styles[next.head]
      is_bracketed = style.level < loosest
      put_word(edit out, '(', Int(is_bracketed))
      put_word(edit out, '-', Int(next.head == node.head_of(:negate)))
      is_called = next.head == node.call
      closers += u32(Int(is_bracketed) + Int(is_called))
      @frames.push(Frame { head: u8(next.head), right: next.right, closers })
      (term, loosest, closers) = (next.left, style.left, 0)
      continue
    }

    @write_name(edit out, next, is_called)
    is_called = false

    // Go up to the nearest node that has an operand left to write.
    loop {
      put_closers(edit out, closers)
      frame = @frames.pop() else return
      style = styles[frame.head]
      put_word(edit out, style.between.bytes, style.between.size)
      (term, loosest, closers) = (frame.right, style.right, frame.closers)
      if term != 0 { break }
    }
  }
}

inline fn put_closers(edit out: List<u8>, count: u32) {
  if count <= 8 {
    put_word(edit out, 0x2929_2929_2929_2929, count)
  } else {
    out.grow_by(count, ')')
  }
}

fn Printer.write_name(self, edit out: List<u8>, name: node.Node, is_called: Bool) {
  if name.head == node.variable {
    out.extend(@names.variables.get(name.left) else fail Damaged {})
  } else {
    constant = @names.constants.get(name.left) else fail Damaged {}
    if plain.needs_percent(constant, is_called) { out.push('%') }
    out.extend(constant)
  }
}
