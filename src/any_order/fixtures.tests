// Turns text into flat tokens, for the tests in this folder.
import ../codes
import ../parser
import ../pattern
import ../printer { Names }
import ./flat

// Each formula's tokens, and the names that they number.
pub data Spelled { formulas: List<List<u32>>, names: Names }

pub fn spelled_out(texts: [Text]) -> Spelled {
  var encoder = codes.Encoder.new(), formulas = List.filled(texts.size, List<u32>())
  for at, text in texts {
    symbols = parser.parse_formula(text)
    flat.from_codes(edit formulas[at], symbols.map(symbol => encoder.encode(symbol)))
  }

  Spelled { formulas, names: Names { variables: encoder.names(), constants: encoder.names() } }
}

pub fn formula_tokens(text: Str) -> List<u32> { spelled_out([copy text]).formulas[0] }

// Its only constants may be 1 and 2.
pub fn query_tokens(text: Str) -> List<u32> {
  symbols = parser.parse_query(text)
  flat.of_query(pattern.compile(symbols, ["1", "2"]) else panic("it has another constant"))
}
