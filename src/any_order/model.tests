// README.md's rules for a search in any order, on plain trees. It tries every way that a query
// could fit, and calls the program's own code only to leave out needless brackets.
import sim
import ../model { Tree }
import ../parser
import ../plain/printer

fn tree(head: Str, operands: [Tree] = []) -> Tree { Tree { head, operands: copy operands } }

// Returns "+" for a sum and "*" for a product.
fn kind_of(whole: Tree) -> Text? {
  match whole.head {
    "+" | "-" => "+"
    "*" => "*"
    else => none
  }
}

// Returns the terms or the factors. Anything of another kind has just one.
fn items_of(whole: Tree, kind: Str) -> List<Tree> {
  if kind_of(whole) != kind { return [whole] }
  last = if whole.head == "-" { tree("negate", whole.operands[1..]) } else { whole.operands[1] }
  items_of(whole.operands[0], kind) + items_of(last, kind)
}

fn operands_of(whole: Tree) -> List<Tree> {
  if kind_of(whole) is some(kind) { items_of(whole, kind) } else { whole.operands }
}

fn gathered(items: [Tree], kind: Str) -> Tree {
  var whole = items[0]
  for item in items[1..] {
    whole = if kind == "+" and item.head == "negate" {
      tree("-", [whole, item.operands[0]])
    } else {
      tree(kind, [whole, item])
    }
  }

  whole
}

// Returns a relation written the other way round, if it can be.
fn turned(relation: Tree) -> Tree? {
  head = match relation.head {
    "=" => "="
    "!=" => "!="
    "<" => ">"
    ">" => "<"
    "<=" => ">="
    ">=" => "<="
    else => return none
  }

  tree(head, relation.operands.reversed())
}

// Two expressions count as the same just when these are equal.
pub fn canonical(whole: Tree) -> Text {
  operands = operands_of(whole).map(operand => canonical(operand))
  if kind_of(whole) is some(kind) { return "{kind}[{operands.sorted().join(" ")}]" }
  written = "{whole.head}[{operands.join(" ")}]"
  other = turned(whole) else return written
  min(written, "{other.head}[{operands.reversed().join(" ")}]")
}

// Lists the parts, outermost first and then from left to right.
pub fn parts_of(whole: Tree) -> List<Tree> {
  var parts: List<Tree> = [whole]
  for operand in operands_of(whole) { parts.append(parts_of(operand)) }
  parts
}

// Each use of a blank or a variable, in the query's order, and what lies under it.
data Way { pairs: List<(Tree, Tree)> = [], unused: List<Int> = [] }

fn is_blank(leaf: Tree) -> Bool { leaf.head.starts_with("?") }

fn Way.allows(self, name: Tree, value: Tree) -> Bool {
  @pairs.all(((other, other_value)) => {
    if name == other { return canonical(value) == canonical(other_value) }
    not (name.is_variable() and other.is_variable() and value == other_value)
  })
}

// Lists each way to go on from `so_far`.
fn ways(query: Tree, whole: Tree, so_far: Way) -> List<Way> {
  if is_blank(query) or (query.is_variable() and whole.is_variable()) {
    if not so_far.allows(query, whole) { return [] }
    return [Way { pairs: so_far.pairs + [(query, whole)] }]
  }

  if kind_of(query) is not none {
    return ways_among(query, whole, so_far).filter(way => way.unused.is_empty())
  }

  var found = List<Way>(), writings: List<Tree> = [whole]
  if turned(whole) is some(other) { writings.push(other) }
  for written in writings {
    if written.head != query.head or written.operands.size != query.operands.size { continue }
    var open: List<Way> = [so_far]
    for at, operand in query.operands {
      open = open.flat_map(way => ways(operand, written.operands[at], way))
    }

    found.append(open)
  }

  found
}

// The same for a sum or a product, of which some items may be left unused.
fn ways_among(query: Tree, whole: Tree, so_far: Way) -> List<Way> {
  kind = kind_of(query) else return []
  items = items_of(whole, kind)
  var open: List<Way> = [Way { ..so_far, unused: List.filled_by(items.size, at => at) }]
  for wanted in items_of(query, kind) {
    var next = List<Way>()
    for way in open {
      for chosen in subsets(way.unused, if is_blank(wanted) { items.size } else { 1 }) {
        unused = way.unused.filter(at => not chosen.has(at))
        value = gathered(chosen.map(at => items[at]), kind)
        for longer in ways(wanted, value, Way { pairs: way.pairs }) {
          next.push(Way { ..longer, unused })
        }
      }
    }

    open = next
  }

  open
}

// Those that aren't empty, and have at most `most` items.
fn subsets(all: [Int], most: Int) -> List<List<Int>> {
  var found = List<List<Int>>()
  for item in all {
    found.append(found.filter(subset => subset.size < most).map(subset => subset + [item]))
    found.push([item])
  }

  found
}

// What may be shown below a part.
pub data Shown { using: Tree?, blanks: List<(Text, Tree)> }

// Lists all that may be shown for a part, which is nothing if it doesn't match.
pub fn choices(query: Tree, part: Tree) -> List<Shown> {
  if model.bindings(query, part) is some(blanks) { return [Shown { using: none, blanks }] }
  using_all = ways(query, part, Way {})
  if not using_all.is_empty() { return using_all.map(way => way.shown(none)) }

  kind = kind_of(query) else return []
  items = items_of(part, kind)
  ways_among(query, part, Way {}).map(way => {
    used = List.filled_by(items.size, at => at).filter(at => not way.unused.has(at))
    way.shown(gathered(used.map(at => items[at]), kind))
  })
}

fn Way.shown(self, using: Tree?) -> Shown {
  var blanks = List<(Text, Tree)>()
  for (name, value) in @pairs {
    if is_blank(name) and not blanks.any(blank => blank.0 == name.head) {
      blanks.push((name.head, value))
    }
  }

  Shown { using, blanks }
}

pub data Match { formula: Int, part: Tree, is_whole: Bool, choices: List<Shown> }

// Formulas are numbered from 1.
pub fn search(formulas: [Tree], query: Tree) -> List<Match> {
  var found = List<Match>()
  for at, formula in formulas {
    var seen = Set<Text>()
    for part in parts_of(formula) {
      if not seen.add(canonical(part)) { continue }
      shown = choices(query, part)
      first = shown.first() else continue
      is_whole = part == formula and first.using is none
      found.push(Match { formula: at + 1, part, is_whole, choices: shown })
    }
  }

  found.filter(one => one.is_whole) + found.filter(one => not one.is_whole)
}

fn tidy(part: Tree) -> Text {
  written = part.text()
  var text = ""
  printer.write(edit text, parser.parse_formula(written))
  text
}

// Returns what a search of an article called Title may write. Where there's a choice, it's the one
// that `actual` has, if that's allowed.
pub fn nearest_output(formulas: [Tree], query: Tree, actual: Str) -> Text {
  var text = "", last: (Int, Bool)? = none
  for one in search(formulas, query) {
    if last != (one.formula, one.is_whole) {
      text.add("Title, formula {one.formula}: {tidy(formulas[one.formula - 1])}\n")
    }

    last = (one.formula, one.is_whole)
    text.add(if one.is_whole { "  whole formula\n" } else { "  part: {tidy(one.part)}\n" })
    allowed = one.choices.map(shown => shown.lines())
    text.add(allowed.first_where(lines => actual.starts_with(text + lines)) else allowed[0])
  }

  text
}

fn Shown.lines(self) -> Text {
  using = if @using is some(used) { "    using: {tidy(used)}\n" } else { "" }
  using + @blanks.map(((name, value)) => "    {name} := {tidy(value)}\n").join("")
}

// Draws another way to write the same expression.
pub fn shuffled(whole: Tree) -> Tree {
  var operands = operands_of(whole).map(operand => shuffled(operand))
  kind = kind_of(whole) else {
    written = tree(whole.head, operands)
    return if Sim.below(2) == 0 { turned(written) else written } else { written }
  }

  while operands.size > 1 {
    first = operands.remove(Sim.below(operands.size))
    pair = [first, operands.remove(Sim.below(operands.size))]
    operands.push(if Sim.below(3) == 0 { tree(kind, pair) } else { gathered(pair, kind) })
  }

  operands[0]
}

const heads: List<Text> = [
  "+", "+", "+", "+", "+", "+", "-", "-", "*", "*", "*", "*", "*", "negate", "call",
  "=", "!=", "<", ">", "<=", ">=", "/", "/", "^", "_", "->", "+/-", "!",
]

// Draws an expression with so many leaves, which is mostly sums and products.
pub fn any_tree(size: Int, leaves: [Text]) -> Tree {
  if size <= 1 { return tree(sim.one_of(leaves)) }
  head = sim.one_of(heads)
  if head is "negate" | "!" { return tree(head, [any_tree(size - 1, leaves)]) }
  left = 1 + Sim.below(size - 1)
  operands = [any_tree(left, leaves), any_tree(size - left, leaves)]
  if head != "call" { return tree(head, operands) }
  tree(head, [tree(sim.one_of(["x", "%sin"]))] + operands[..1 + Sim.below(2)])
}

pub const query_leaves: List<Text> = ["?a", "?a", "?a", "?b", "?b", "?c", "x", "y", "z", "2"]
pub const formula_leaves: List<Text> = ["x", "x", "y", "y", "z", "2", "%x"]

// Draws a formula that has the query's shape, or nearly does.
pub fn any_instance(query: Tree) -> Tree {
  values = List.filled_by(3, _ => any_tree(1 + Sim.below(2), formula_leaves))
  filled = filled_in(query, values).renamed(u8(Sim.below(24)))
  if Sim.below(2) == 0 { return shuffled(filled) }
  extra = any_tree(1 + Sim.below(2), formula_leaves)
  shuffled(tree(sim.one_of([kind_of(query) else "+", sim.one_of(["-", "*", ">"])]), [
    extra,
    filled,
  ]))
}

fn filled_in(query: Tree, values: [Tree]) -> Tree {
  if query.operands.is_empty() {
    if Sim.below(12) == 0 { return any_tree(1 + Sim.below(2), formula_leaves) }
    return if is_blank(query) { values[query.head[1] - 'a'] } else { query }
  }

  var operands = query.operands.map(operand => filled_in(operand, values))
  if query.head == "call" { operands[0] = query.operands[0] }
  tree(query.head, operands)
}

fn sum(leaves: [Str]) -> Tree { gathered(leaves.map(leaf => tree(leaf)), "+") }

test "a minus opens no bracket, and repeated terms all count" {
  difference = tree("-", [tree("x"), sum(["y", "z"])])
  expect parts_of(difference).map(part => part.text())
    == ["(x) - ((y) + (z))", "x", "-((y) + (z))", "(y) + (z)", "y", "z"]
  expect canonical(difference)
    == canonical(tree("+", [tree("negate", [sum(["z", "y"])]), tree("x")]))
  expect canonical(sum(["x", "x", "y"])) != canonical(sum(["x", "y"]))
}

test "a query uses all of a sum if it can, and a deeper one has to" {
  formula = sum(["x", "y", "y", "x"])
  expect choices(sum(["?a", "?a"]), formula).all(shown => shown.using is none)
  expect choices(sum(["z", "z"]), formula).map(shown => shown.using?.text() else "").sorted()
    == ["(x) + (x)", "(x) + (x)", "(y) + (y)", "(y) + (y)"]
  expect choices(tree("!", [sum(["z", "z"])]), tree("!", [formula])) == []
}

test "a shuffled expression counts as the same" (_seed: u64) {
  whole = any_tree(1 + Sim.below(10), formula_leaves)
  expect canonical(shuffled(whole)) == canonical(whole)
  expect search([shuffled(whole)], whole)[0].is_whole
}
