import sim
import ./fixtures { formula_tokens }
import ./flat
import ./model

fn laid_out(text: Str) -> Layout {
  var layout = Layout.new()
  layout.load(formula_tokens(text))
  layout.classify()
  layout
}

fn are_same(one: Str, other: Str) -> Bool {
  layout = laid_out("({one})/({other})")
  layout.classes[1] == layout.classes[layout.after(1)]
}

test are_same {
  "a + b + c", "c + (b + a)"   => true
  "a - b", "-b + a"            => true
  "a + (b - c)", "b - c + a"   => true
  "a b c", "c (a b)"           => true
  "a = b", "b = a"             => true
  "a != b", "b != a"           => true
  "a > b", "b < a"             => true
  "a >= b", "b <= a"           => true
  "a < b < c", "c > (b > a)"   => true
  "f(x, a + b)", "f(x, b + a)" => true
  "a < b < c", "c > b > a"     => false
  "a = b = c", "a = (b = c)"   => false
  "a < b", "b < a"             => false
  "a < b", "a <= b"            => false
  "a - (b + c)", "a - b - c"   => false
  "a - -b", "a + b"            => false
  "a + a + b", "a + b"         => false
  "a + b", "a*b"               => false
  "(-a)*b", "-(a*b)"           => false
  "a/b", "b/a"                 => false
  "a^b", "b^a"                 => false
  "a +/- b", "b +/- a"         => false
  "a -> b", "b -> a"           => false
  "a_b", "b_a"                 => false
  "f(a, b)", "f(b, a)"         => false
}

test "the parts and their classes are the model's" (_seed: u64) {
  half = model.any_tree(1 + Sim.below(8), model.formula_leaves)
  whole = model.any_instance(half)
  layout = laid_out(whole.text())
  var classes = List<u32>()
  for at, part in layout.parts {
    if part.head != comma { classes.push(layout.classes[at]) }
  }

  expected = model.parts_of(whole).map(part => model.canonical(part))
  expect classes.map(class => classes.find(class)) == expected.map(text => expected.find(text))
}

test "the heads in some tokens are those of their parts" (_seed: u64) {
  text = model.any_tree(1 + Sim.below(8), model.formula_leaves).text()
  var expected: u64 = 0
  for part in laid_out(text).parts { expected |= mark_of(part.head) }
  expect heads_in(formula_tokens(text)) == expected
}

test "each item is linked to the last one before it that's the same" {
  expect laid_out("x + y + x + z*x + x").repeats == [0, 0, 0, 1, 0, 0, 0, 3]
}

test "tokens that aren't one whole expression are damaged" {
  x = flat.of_variable(0)
  expression: List<u32> = each([], [0], [sum, x], [x, x], [negation, 0])
  var layout = Layout.new()
  expect layout.load(expression) fails Damaged {}
}
