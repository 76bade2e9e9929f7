// Lists a query's symbols in operator-first order, or says what's wrong with it.
fn parsed(text: Str) -> Text {
  symbols = parse_query(text) catch e { return "{e.column}: {e.message}" }
  symbols
    .map(symbol => match symbol {
      :operator(:negate) => "negate"
      :operator(operator) => "{operator.spelling}"
      :call(arguments) => "call{arguments}"
      :variable(name) => "{name}"
      :constant(name) => "%{name}"
      :blank(name) => "?{name}"
    })
    .join(" ")
}

test "operators bind as they do in mathematics" {
  expect parsed("a + 2*b^3 = c") == "= + a * %2 ^ b %3 c"
  expect parsed("a - b - c") == "- - a b c"
  expect parsed("a - (b - c)") == "- a - b c"
  expect parsed("a^b^c") == "^ a ^ b c"
  expect parsed("x_i^2") == "^ _ x i %2"
  expect parsed("2^n!") == "^ %2 ! n"
  expect parsed("a_n!") == "! _ a n"
  expect parsed("a < b <= c") == "<= < a b c"
  expect parsed("n!=a+/-b->c") == "-> != n +/- a b c"
}

test "a minus sign covers a product, within its own operand" {
  expect parsed("-x^2/2 + 1") == "+ negate / ^ x %2 %2 %1"
  expect parsed("e^-x*y") == "* ^ e negate x y"
  expect parsed("e^-x^2") == "^ e negate ^ x %2"
  expect parsed("a/-b/c") == "/ / a negate b c"
  expect parsed("a -b") == "- a b"
}

test "operands side by side are a product" {
  expect parsed("4a c") == "* * %4 a c"
  expect parsed("1/2a") == "* / %1 %2 a"
  expect parsed("1e5") == "* %1 e5"
  expect parsed("2(a)(b) ?c %e") == "* * * * %2 a b ?c %e"
  expect parsed("n (n + 1)") == "* n + n %1"
}

test "a bracket straight after a name starts a call" {
  expect parsed("sin(x)^2") == "^ call1 %sin x %2"
  expect parsed("f(x, g(y), 1)") == "call3 f x call1 g y %1"
  expect parsed("f'(x) J_0(x) a_(n+1)(x)") == "* * call1 ' f x call1 _ J %0 x call1 _ a + n %1 x"
  expect parsed("?f(x)(y)") == "* call1 ?f x y"
}

test "letters are variables, and other names are fixed" {
  expect parsed("x1 theta Omega λ") == "* * * x1 theta Omega λ"
  expect parsed("pi π %pi %e") == "* * * %pi %pi %pi %e"
  expect parsed("Π π1 Pi(x) pi1(x)") == "* * * Π π1 call1 %Pi x call1 %pi1 x"
  expect parsed("atan2(3.14)") == "call1 %atan2 %3.14"
}

test "other words that start with var are fixed" {
  word = each("var", "var2", "varx", "varφ", "varvarphi", "varphis", "variance", "phivar")
  expect parsed("{word}(X)") == "call1 %{word} X"
  expect parsed(word).starts_with("1: \"{word}\" isn't a variable")
}

test "a line end in a query is a space" {
  expect parsed("x +{each("\r", "\n", "\r\n")}1\ry\r") == "+ x * %1 y"
}

test "a mistake is reported with its column" {
  expect parsed("") == "1: expected an expression"
  expect parsed("α + ") == "5: expected an expression"
  expect parsed("f()") == "3: expected an expression"
  expect parsed("(a + b") == "7: expected \")\""
  expect parsed("a + b)") == "6: this \")\" has no \"(\""
  expect parsed("f((a, b))") == "5: a comma has to be in a call"
  expect parsed("1 000") == "3: expected an operator"
  expect parsed("a & b") == "3: expected an operator"
  expect parsed("1.") == "3: expected a digit"
  expect parsed("? + 1") == "2: expected the blank's name"
  expect parsed("%1") == "2: expected a name"
  expect parsed("E = mc^2").starts_with("5: \"mc\" isn't a variable")
  expect parse_formula("1 + ?a") fails scan.ParseError { column: 5, .. }
}

test "nesting has no limit" {
  expect parse_formula("-(".repeat(50_000) + "x" + ")".repeat(50_000)).size == 50_001
}

const pieces: List<Text> = ["x", "2", "?a", "sin", "(", ")", ",", " ", "-", "+", "^", "_", "!", "'"]

test "whatever is accepted is exactly one expression" (choices: List<u8>) {
  text = choices.map(choice => pieces[Int(choice) % pieces.size]).join("")
  symbols = parse_query(text) catch _ { return }
  var missing = 1
  for symbol in symbols {
    expect missing > 0
    missing += symbol.arity() - 1
  }

  expect missing == 0
}
