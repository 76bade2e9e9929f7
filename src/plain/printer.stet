// Writes an expression in the usual notation, with only the brackets that it needs.
import ../notation { Level, Symbol }
import ../parser

// A symbol whose operands are being written.
type Frame { symbol: Symbol, operands_done: Size = 0, is_bracketed: Bool }

// Appends text that parses back to the same symbols.
pub fn write(edit out: Text, symbols: [Symbol]) {
  var open = List<Frame>()
  for symbol in symbols {
    var is_bracketed = false, is_called = false
    if open.last() is some(parent) {
      write_before_operand(edit out, parent.symbol, parent.operands_done)
      is_bracketed = Int(level_of(symbol)) < Int(level_needed(parent.symbol, parent.operands_done))
      is_called = parent.symbol is :call(_) and parent.operands_done == 0
    }

    if is_bracketed { out.push('(') }
    match symbol {
      :operator(_) | :call(_) => {
        open.push(Frame { symbol, is_bracketed })
        continue
      }
      :variable(name) => out.add(name)
      :constant(name) => out.add(if needs_percent(name, is_called) { "%{name}" } else { name })
      :blank(name) => out.add("?{name}")
    }

    close_finished(edit out, edit open)
  }
}

// Counts one more operand as written, and closes each expression that this completes.
fn close_finished(edit out: Text, edit open: List<Frame>) {
  while edit open.last() is some(frame) {
    frame.operands_done += 1
    if frame.operands_done < frame.symbol.arity() { return }
    if frame.symbol is :call(_) { out.push(')') }
    if frame.symbol is :operator(operator) and operator.form is :postfix {
      out.add(operator.spelling)
    }

    if frame.is_bracketed { out.push(')') }
    open.pop()
  }
}

fn write_before_operand(edit out: Text, parent: Symbol, operand: Size) {
  if parent is :call(_) and operand > 0 {
    out.add(if operand == 1 { "(" } else { ", " })
  }

  :operator(operator) = parent else return
  if operator.form is :prefix { out.add(operator.spelling) }
  if operand == 1 {
    space = if operator.level is :relation | :sum { " " } else { "" }
    out.add("{space}{operator.spelling}{space}")
  }
}

fn level_of(symbol: Symbol) -> Level {
  match symbol {
    :operator(operator) => operator.level
    :call(_) => :postfix
    :variable(_) | :constant(_) | :blank(_) => :atom
  }
}

// Returns the loosest level that can be this operand of `parent` without brackets.
fn level_needed(parent: Symbol, operand: Size) -> Level {
  :operator(operator) = parent else return :relation
  if operand == 0 { left_level(operator.level) } else { right_level(operator.level) }
}

pub table left_level(level: Level) -> Level {
  :relation             => :relation
  :sum                  => :sum
  :negation or :product => :product
  else                  => :postfix
}

pub table right_level(level: Level) -> Level {
  :relation  => :sum
  :sum       => :product
  :subscript => :atom
  else       => :power
}

pub fn needs_percent(name: Str, is_called: Bool) -> Bool {
  if name == "pi" or name.get(0) is some('0'..='9') { return false }
  not is_called or parser.is_variable(name)
}
