// What today's index format (index.stet) has in common with the first (plain/index.stet).
import ./packed { Damaged, Reader }

// The file doesn't begin with a magic that this version knows.
pub data NotAnIndex {}

pub data Totals { articles: Size, formulas: Size, terms: Size }

// The file is these pieces, one after another.
pub data Built { totals: Totals, pieces: List<List<u8>> }

pub fn Built.size(self) -> Size { @pieces.sum(piece => piece.size) }

const printable_ascii = ascii_set_where(byte => byte is ' '..='~')

// Names and titles end up on a terminal, so they may not have control characters.
pub fn is_printable(text: Str) -> Bool {
  if text.bytes.skip(0, printable_ascii) == text.size { return true }
  for character in text.chars {
    if character.is_unsafe_to_print() { return false }
  }

  true
}

// Reads some names or titles, which have a block each.
pub fn read_texts(section: [u8]) -> List<Text> {
  var texts = List<Text>(), reader = Reader { rest: section }
  while not reader.is_done() {
    text = reader.block().utf8() else fail Damaged {}
    if not is_printable(text) { fail Damaged {} }
    texts.push(text)
  }

  texts
}
