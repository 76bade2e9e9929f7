// Expressions as plain trees, for tests to generate. Nothing here calls the program's own code.

// There are few of each kind of symbol, so that generated expressions often share parts.
pub table Leaf | text: Str {
  x            | "x"
  y            | "y"
  z            | "z"
  two          | "2"
  sine         | "%sin"
  fixed_x      | "%x"
}

pub table Infix | text: Str {
  add           | "+"
  multiply      | "*"
  subtract      | "-"
  divide        | "/"
  power         | "^"
  subscript     | "_"
  equal         | "="
  unequal       | "!="
}

pub type Sketch =
  | leaf(Leaf)
  | infix(Infix, Sketch, Sketch)
  | negate(Sketch)
  | factorial(Sketch)
  | call(Leaf, Sketch)
  | call_prime(Sketch, Sketch, Sketch)

pub data Tree { head: Text, operands: List<Tree> = [] }

pub fn Sketch.tree(self) -> Tree {
  match self {
    :leaf(leaf) => Tree { head: leaf.text }
    :infix(infix, left, right) => Tree { head: infix.text, operands: [left.tree(), right.tree()] }
    :negate(inner) => Tree { head: "negate", operands: [inner.tree()] }
    :factorial(inner) => Tree { head: "!", operands: [inner.tree()] }
    :call(leaf, argument) => {
      // A number can't be called.
      function = Tree { head: if leaf is :two { "pi" } else { leaf.text } }
      Tree { head: "call", operands: [function, argument.tree()] }
    }
    :call_prime(inner, first, second) => {
      function = Tree { head: "'", operands: [inner.tree()] }
      Tree { head: "call", operands: [function, first.tree(), second.tree()] }
    }
  }
}

// Writes it with brackets around every operand.
pub fn Tree.text(self) -> Text {
  parts = @operands.map(operand => operand.text())
  if parts.is_empty() { return @head }
  match @head {
    "call" => "{parts[0]}({parts[1..].join(", ")})"
    "negate" => "-({parts[0]})"
    "!" | "'" => "({parts[0]}){@head}"
    else => "({parts[0]}) {@head} ({parts[1]})"
  }
}

// Lists the tree and all that's inside it, outermost first and then from left to right.
pub fn Tree.parts(self) -> List<Tree> {
  var parts: List<Tree> = [self]
  for operand in @operands { parts.append(operand.parts()) }
  parts
}
