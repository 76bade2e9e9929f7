// Expressions as plain trees, for tests to generate. Nothing here calls the program's own code.

// There are few of each kind of symbol, so that generated expressions often share parts.
pub table Leaf | text: Str {
  x            | "x"
  y            | "y"
  z            | "z"
  two          | "2"
  sine         | "%sin"
  fixed_x      | "%x"
}

pub table Infix | text: Str {
  add           | "+"
  multiply      | "*"
  subtract      | "-"
  divide        | "/"
  power         | "^"
  subscript     | "_"
  equal         | "="
  unequal       | "!="
}

pub type Sketch =
  | leaf(Leaf)
  | infix(Infix, Sketch, Sketch)
  | negate(Sketch)
  | factorial(Sketch)
  | call(Leaf, Sketch)
  | call_prime(Sketch, Sketch, Sketch)

pub data Tree { head: Text, operands: List<Tree> = [] }

pub fn Sketch.tree(self) -> Tree {
  match self {
    :leaf(leaf) => Tree { head: leaf.text }
    :infix(infix, left, right) => Tree { head: infix.text, operands: [left.tree(), right.tree()] }
    :negate(inner) => Tree { head: "negate", operands: [inner.tree()] }
    :factorial(inner) => Tree { head: "!", operands: [inner.tree()] }
    :call(leaf, argument) => {
      // A number can't be called.
      function = Tree { head: if leaf is :two { "pi" } else { leaf.text } }
      Tree { head: "call", operands: [function, argument.tree()] }
    }
    :call_prime(inner, first, second) => {
      function = Tree { head: "'", operands: [inner.tree()] }
      Tree { head: "call", operands: [function, first.tree(), second.tree()] }
    }
  }
}

// Writes it with brackets around every operand.
pub fn Tree.text(self) -> Text {
  parts = @operands.map(operand => operand.text())
  if parts.is_empty() { return @head }
  match @head {
    "call" => "{parts[0]}({parts[1..].join(", ")})"
    "negate" => "-({parts[0]})"
    "!" | "'" => "({parts[0]}){@head}"
    else => "({parts[0]}) {@head} ({parts[1]})"
  }
}

// Lists the tree and all that's inside it, outermost first and then from left to right.
pub fn Tree.parts(self) -> List<Tree> {
  var parts: List<Tree> = [self]
  for operand in @operands { parts.append(operand.parts()) }
  parts
}

// A query that's made by editing a formula is likely to match it, or nearly to.
pub data Edit { position: u8, replacement: Replacement }

pub table Replacement | text: Str {
  a                   | "?a"
  b                   | "?b"
  c                   | "?c"
  x                   | "x"
  w                   | "w"
}

pub fn Tree.edited(self, edits: [Edit]) -> Tree {
  var tree = self
  for change in edits.first_items(4) {
    // The root is replaced only if it's all that there is, since little would be left to match.
    size = tree.parts().size
    tree = tree.replacing(
      if size == 1 { 0 } else { 1 + Int(change.position) % (size - 1) },
      change.replacement.text,
    )
  }

  tree
}

fn Tree.replacing(self, position: Int, leaf: Str) -> Tree {
  if position == 0 { return Tree { head: leaf } }
  var start = 1, operands = List<Tree>()
  for operand in @operands {
    operands.push(operand.replacing(position - start, leaf))
    start += operand.parts().size
  }

  Tree { head: @head, operands }
}

pub fn Tree.is_variable(self) -> Bool { @head is "w" | "x" | "y" | "z" }

fn Tree.is_blank(self) -> Bool { @head.starts_with("?") }

// The spec's rules for a match. Returns what each blank stands for, in order of first use.
pub fn bindings(query: Tree, tree: Tree) -> List<(Text, Tree)>? {
  pairs = try paired(query, tree)
  for (name, part) in pairs {
    for (other_name, other_part) in pairs {
      if name == other_name and part != other_part { return none }
      if name.is_variable() and other_name.is_variable() and name != other_name {
        if part == other_part { return none }
      }
    }
  }

  var blanks = List<(Text, Tree)>()
  for (name, part) in pairs {
    if name.is_blank() { blanks.push_unique((name.head, part)) }
  }

  blanks
}

// Pairs each use of a blank or a variable with what's in its place, if all else is the same.
fn paired(query: Tree, tree: Tree) -> List<(Tree, Tree)>? {
  var pairs = List<(Tree, Tree)>()
  if query.is_blank() or (query.is_variable() and tree.is_variable()) {
    pairs.push((query, tree))
    return pairs
  }

  if query.head != tree.head or query.operands.size != tree.operands.size { return none }
  for at, operand in query.operands { pairs.append(try paired(operand, tree.operands[at])) }
  pairs
}

// Renames the variables in one of the 24 ways that keep them distinct.
pub fn Tree.renamed(self, way: u8) -> Tree {
  var unused: List<Text> = ["w", "x", "y", "z"], rest = Int(way), head = @head
  for name in ["w", "x", "y", "z"] {
    count = unused.size
    new_name = unused.remove(rest % count)
    rest /= count
    if @head == name { head = new_name }
  }

  Tree { head, operands: @operands.map(operand => operand.renamed(way)) }
}

// A journal in which one expression appears inside a formula, renamed, and as a formula by itself.
pub data Case { common: Sketch, others: List<Sketch>, edits: List<Edit>, way: u8 }

pub fn Case.formulas(self) -> List<Tree> {
  common = @common.tree()
  renamed = common.renamed(@way)
  pair = Tree { head: "+", operands: [renamed, common] }
  [pair] + @others.map(other => other.tree()) + [common, renamed]
}

pub fn Case.query(self) -> Tree { @common.tree().edited(@edits) }

// Lists every tree of `+` that's no deeper than `depth`.
pub fn sums_of(leaves: [Str], depth: Int) -> List<Tree> {
  var trees = leaves.map(leaf => Tree { head: leaf })
  if depth == 0 { return trees }
  operands = sums_of(leaves, depth - 1)
  for left in operands {
    for right in operands { trees.push(Tree { head: "+", operands: [left, right] }) }
  }

  trees
}

const greek_alphabet = "alpha beta gamma delta epsilon zeta eta theta iota kappa lambda mu "
  + "nu xi omicron pi rho sigma tau upsilon phi chi psi omega"

// The variables that are spelled out: each Greek name but pi, and each with "var" before it.
pub fn greek_variables() -> List<Text> {
  names = greek_alphabet.words().map(name => "{name}")
  names.filter(name => name != "pi") + names.map(name => "var{name}")
}

// One of those, with a capital for each bit that's set, and perhaps some digits.
pub data Spelling { choice: u8, capitals: u16, digits: u8? }

pub fn Spelling.text(self) -> Text {
  names = greek_variables()
  var letters = copy names[Int(@choice) % names.size].bytes
  for at, edit letter in letters {
    if (@capitals >> at) & 1 == 1 { letter = letter.upper_ascii() }
  }

  letters.utf8_lossy() + if @digits is some(number) { "{number}" } else { "" }
}

// The spec's search: the number of each formula that matches, and the part of it that does.
pub fn search(formulas: [Tree], query: Tree) -> List<(Int, Tree)> {
  var whole = List<(Int, Tree)>(), inside = List<(Int, Tree)>()
  for at, formula in formulas {
    for part in formula.parts() {
      if bindings(query, part) is none { continue }
      if part == formula { whole.push((at + 1, part)) } else { inside.push_unique((at + 1, part)) }
    }
  }

  whole + inside
}
