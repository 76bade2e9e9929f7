import sim
import ../model as trees { Tree }
import ../parser
import ../pattern
import ./fixtures { spelled_out }
import ./model

// Tries a query on each of a formula's parts in turn.
fn fits(query: Str, formula: Str) -> List<Fit?> {
  (asked, spelled) = (parser.parse_query(query), spelled_out([copy formula]))
  var within = Layout.new()
  within.load(spelled.formulas[0])

  compiled = pattern.compile(asked, spelled.names.constants + ["1", "2", "x", "sin"])
    else panic("those are all of the tests' constants")
  steps = Plan.new(compiled)
  var checker = Matcher.new(steps), found = List<Fit?>()
  checker.begin(edit within)
  for at, part in within.parts {
    if part.head == layout.comma { continue }
    fit = checker.try_part(within, u32(at))
    if fit is not none { checker.deal(within) }
    found.push(fit)
  }

  found
}

fn fit_of(query: Str, formula: Str) -> Fit? { fits(query, formula)[0] }

test fit_of {
  "a^2 + b^2 = c^2", "z^2 = x^2 + y^2"     => :all
  "pi r", "2 pi r"                         => :partial
  "a + b", "x + x"                         => none
  "a + a", "x + y + x"                     => :partial
  "?a + x", "y + y"                        => :all
  "?a + ?b + ?c", "x + y"                  => none
  "?a - ?b", "x - y - z"                   => :all
  "x - ?b", "x - y - z"                    => :partial
  "sqrt(a + b)", "sqrt(x + y + 1)"         => none
  "?a + ?a", "x + y + y + x"               => :all
  "?a + ?a", "x + y + y"                   => :partial
  "?a + ?a + ?b + ?b", "x + x + x"         => none
  "sin(?a) + ?a", "y + sin(x + y) + x"     => :all
  "?a*?b + ?a*?c", "x y*2 + y z x"         => :all
  "?a + 2*?a", "x + 2(y + x) + y"          => :all
  "?a + 2*?a", "x y + y*2x"                => :all
  "?a + 2*?a", "x y + 2(x + y)"            => none
  "(?a + 1)/(2*?a)", "(x + y + 1)/(2 x y)" => none
  "f(?a)", "g(x, y)"                       => none
  "f(?a, ?b)", "g(x, y, z)"                => none
}

fn expect_as_model(query: Tree, formula: Tree) {
  expected = model.parts_of(formula).map(part => {
    model.choices(query, part).first().map(shown => {
      if shown.using is none { Fit.all } else { Fit.partial }
    })
  })

  (asked, written) = (query.text(), formula.text())
  expect (asked, written, fits(asked, written)) == (asked, written, expected)
}

test "a part that lacks one of the query's paths is ruled out before any choice is made" {
  squares = List.filled_by(300, n => "x{n}^2").join(" + ")
  expect fit_of("a^2 + b^2 + c^2 + d^2 + e^1", squares) is none
  expect fit_of("(a^2 + b^2 + c^2 + d^2 + ?r)/(x + 1)", "({squares})/(x + 2)") is none
}

// Each of these would take years if every choice were tried.
test "terms that could change places aren't tried in every order" {
  term = each("x#", "x#^2", "k x# y#", "sin(x# + ?a)")
  [few, many] = [39, 40].map(
    count => List.filled_by(count, n => term.replace("#", "{n}")).join(" + ")
  ) else panic("there are two")
  formula = few.replace("?a", "1")
  expect fit_of(many, "{formula} + 1 + 2") is none
  expect fit_of("{many} + z", "{many.replace("?a", "1")} + x0") is none
  expect fit_of(few, "1 + {many.replace("?a", "1")}") == :partial
}

test "the terms that are likeliest to fail are tried first" {
  letters = List.filled_by(300, n => "x{n}").join(" + ")
  for query in ["a + b + c + d + e + e", "a + b + c + d + 2 + 2", "a + b + c + d + 2 + e^2 + f^2"] {
    expect fit_of(query, "{letters} + 2 + y^2") is none
  }
}

test "a letter's other uses are checked before the next letter is chosen" {
  letters = List.filled_by(40, n => "x{n}")
  (forward, backward) = (letters.join(" + "), letters.reversed().join(" + "))
  weighted = List.filled_by(40, n => "{1 + n / 20}^{"2^".repeat(n % 20)}x{n}").join(" + ")
  form = each("(W)/(S)", "(S)/(W)", "S = W", "(S) y - (W)")
  [query, formula] = [forward, backward].map(sum => form.replace("W", weighted).replace("S", sum))
    else panic("there are two")
  expect fit_of(query, formula) == :all
}

test "products that share a blank are checked against each other as they're placed" {
  chain = List.filled_by(30, n => "?x{n} ?x{n + 1}")
  links = List.filled_by(30, n => "x{7 * n % 30} x{7 * n % 30 + 1}")
  expect fit_of(chain.join(" + "), links.join(" + ")) == :all
  expect fit_of(chain.join(" + "), links[1..].join(" + ") + " + y z") is none
}

test "a product is finished before the next is begun" {
  terms = List.filled_by(25, n => "?a{n / 5} x{n % 5}")
  query = List.filled_by(25, n => terms[7 * n % 25]).join(" + ")
  formula = terms.join(" + ").replace("?", "")
  expect fit_of(query, formula) == :all
  expect fit_of(query, formula.replace("a4 x4", "a4 y")) is none
}

test "a query with more products than there are early ties still has them all checked" {
  query = List.filled_by(200, n => "?a sin({"-".repeat(n)}x)").join(" + ")
  formula = query.replace("?a", "y")
  expect fit_of(query, formula) == :all
  expect fit_of(query, "z{formula.trim_prefix("y")}") is none
}

test "a formula's repeated letters aren't counted as room for more variables" {
  letters = List.filled_by(40, n => "x{n}").join(" + ")
  expect fit_of("{letters} + y", "{letters} + {letters}") is none
}

test "twins may take items that are the same, if they have blanks" {
  expect fit_of("?p*x + ?q*y", "a b + a b") == :all
}

// Few leaves and flat sums give many twins, in the query and in the formula.
test "a sum of like terms fits just as it does in the model" (_seed: u64) {
  set_time_limit(120s)
  head = sim.one_of(["*", "^", "="])
  sums = [(3, model.query_leaves), (4, model.formula_leaves)].map(((most, leaves)) => {
    var sum = model.any_tree(1, leaves)
    for _ in 0..1 + Sim.below(most) {
      pair = Tree { head, operands: List.filled_by(2, _ => model.any_tree(1, leaves)) }
      sum = Tree {
        head: "+",
        operands: [sum, if Sim.below(2) == 0 { pair } else { pair.operands[0] }],
      }
    }

    sum
  })

  expect_as_model(sums[0], sums[1])
  expect_as_model(sums[0], model.any_instance(sums[0]))
}

test "each part fits just as it does in the model" (_seed: u64) {
  set_time_limit(120s)
  query = model.any_tree(1 + Sim.below(6), model.query_leaves)
  for _ in 0..4 { expect_as_model(query, model.any_instance(query)) }
}

// Returns a tree with its names moved round. `order` has the new place of each of the three.
fn permuted(whole: Tree, order: Str) -> Tree {
  for names in [["x", "y", "z"], ["?a", "?b", "?c"]] {
    if names.find(whole.head) is some(at) { return Tree { head: names[order[at] - '0'] } }
  }

  Tree { head: whole.head, operands: whole.operands.map(operand => permuted(operand, order)) }
}

// Draws a sum or a product that some renamings leave as it is.
fn any_symmetric(leaves: [Text]) -> Tree {
  (head, inner) = (sim.one_of(["+", "+", "*"]), sim.one_of(["*", "*", "+", "^"]))
  pair = Tree { head: inner, operands: List.filled_by(2, _ => model.any_tree(1, leaves)) }
  item = if inner == head or Sim.below(3) == 0 { pair.operands[0] } else { pair }
  orders: Text = sim.one_of(["102", "021", "120 201"])
  var whole = item
  for order in orders.words() {
    whole = Tree { head, operands: [whole, permuted(item, order)] }
  }

  whole
}

// The two halves may have different symmetries, so some operands only look like twins.
test "a query whose names can change places fits just as it does in the model" (_seed: u64) {
  set_time_limit(120s)
  names: Text = sim.one_of(["x y z", "?a ?b ?c", "x y ?a ?b"])
  leaves = names.words().map(name => copy name)
  head = sim.one_of(["/", "/", "=", "+"])
  query = Tree { head, operands: [any_symmetric(leaves), any_symmetric(leaves)] }
  for _ in 0..3 { expect_as_model(query, model.any_instance(query)) }
}
