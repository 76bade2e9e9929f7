// The symbols that formulas are made of.
//
// An expression is a list of symbols in operator-first order, so `a + 2*b` is `+ a * 2 b`. Every
// symbol has a fixed number of operands, so the list needs no brackets, and each subexpression is
// a run of it. Nothing recurses over an expression, so it may be nested to any depth.

pub type Symbol =
  | operator(Operator)
  | call(Size)  // with this many arguments. The function comes first, as one more operand
  | variable(Str)
  | constant(Str)  // a number, or a name that can't be renamed
  | blank(Str)     // only in a query

// How tightly an operator holds its operands, from the loosest to the tightest.
pub type Level = relation | sum | negation | product | power | postfix | subscript | atom

pub type Form = infix | prefix | postfix

// An index stores each operator as its position here, so changing the order changes the format.
pub table Operator | spelling: Str | form: Form | level: Level {
  plus_or_minus    | "+/-"         | :infix     | :sum
  tends_to         | "->"          | :infix     | :relation
  not_equal        | "!="          | :infix     | :relation
  at_most          | "<="          | :infix     | :relation
  at_least         | ">="          | :infix     | :relation
  equal            | "="           | :infix     | :relation
  less             | "<"           | :infix     | :relation
  greater          | ">"           | :infix     | :relation
  add              | "+"           | :infix     | :sum
  subtract         | "-"           | :infix     | :sum
  multiply         | "*"           | :infix     | :product
  divide           | "/"           | :infix     | :product
  power            | "^"           | :infix     | :power
  subscript        | "_"           | :infix     | :subscript
  negate           | "-"           | :prefix    | :negation
  factorial        | "!"           | :postfix   | :postfix
  prime            | "'"           | :postfix   | :postfix
}

pub fn Operator.arity(self) -> Size {
  if @form is :infix { 2 } else { 1 }
}

pub fn Symbol.arity(self) -> Int {
  match self {
    :operator(operator) => operator.arity()
    :call(arguments) => arguments + 1
    :variable(_) | :constant(_) | :blank(_) => 0
  }
}
