// Symbols as numbers. The low two bits of a code are its kind, and the rest is an operator's
// position, a call's count of arguments, or the position of a name in the index's list of names.
import ./notation { Operator, Symbol }
import ./packed { Damaged }

pub type Code = Size

pub type Kind = operator | call | variable | constant

fn code_of(kind: Kind, number: Size) -> Code { number * 4 + Int(kind) }

pub fn kind_of(code: Code) -> Kind { Kind.all[code % 4] }

pub fn of_operator(operator: Operator) -> Code { code_of(:operator, Int(operator)) }

pub fn of_call(arguments: Size) -> Code { code_of(:call, arguments) }

pub fn of_variable(number: Size) -> Code { code_of(:variable, number) }

pub fn of_constant(number: Size) -> Code { code_of(:constant, number) }

pub fn number_of(code: Code) -> Size { code / 4 }

pub fn is_variable(code: Code) -> Bool { kind_of(code) is :variable }

pub inline fn arity(code: Code) -> Size {
  match kind_of(code) {
    :operator => operator_of(code).arity()
    :call => code / 4 + 1
    :variable | :constant => 0
  }
}

// The same, for a code that didn't come from a file.
pub inline fn known_arity(code: Code) -> Size {
  arity(code) catch _ { panic("an encoder only makes valid codes") }
}

inline fn operator_of(code: Code) -> Operator { Operator.all.get(code / 4) else fail Damaged {} }

// Numbers the names of variables and constants in the order that it meets them.
pub type Encoder { numbers: Map<Text, Size> }

pub fn Encoder.new() -> Encoder { Encoder { numbers: Map() } }

pub fn Encoder.names(self) -> List<Text> { @numbers.keys() }

pub fn Encoder.encode(edit self, symbol: Symbol) -> Code {
  match symbol {
    :operator(operator) => of_operator(operator)
    :call(arguments) => of_call(arguments)
    :variable(name) => of_variable(@number(name))
    :constant(name) => of_constant(@number(name))
    :blank(_) => panic("the parser refuses a formula that has a blank")
  }
}

fn Encoder.number(edit self, name: Str) -> Size {
  next = @numbers.size
  @numbers.get_or_insert(name, next)
}

pub fn decode(code: Code, names: [Text]) -> Symbol {
  match kind_of(code) {
    :operator => :operator(operator_of(code))
    :call => :call(code / 4)
    :variable => :variable(names.get(code / 4) else fail Damaged {})
    :constant => :constant(names.get(code / 4) else fail Damaged {})
  }
}
