// The index file. It has 8 bytes of magic, five blocks (packed.stet), and a CRC-32C of all that:
//
//   names     a block for the name of each variable and constant (codes.stet)
//   titles    a block for each article's title
//   formulas  in the journal's order, three sizes for each: its article's position among the
//             titles, its number in that article, and its term
//   store     every distinct subexpression (terms.stet)
//   tree      the discrimination tree (tree.stet)
//
// The tree has an item for each term: the term's offset, and then a block of its uses. A use is two
// sizes: how far its formula's record is past that of the use before it, and its rank.
import crc
import ./codes
import ./notation { Symbol }
import ./packed { Damaged, Reader }
import ./terms { Serial, Term }
import ./tree

// The last byte is the format's version.
const magic = "SHAPES\n1"
const checksum_size = 4

pub data NotAnIndex {}

// A term's appearance in a formula, where `formula` is the offset of that formula's record. A
// formula's distinct parts are ranked by where they begin in operator-first order, so the whole
// formula has rank 0.
pub data Use { formula: Size, rank: Size, term: Term }

pub fn Use.is_whole(self) -> Bool { @rank == 0 }

pub data Formula { title: Str, number: Size, term: Term }

pub data Totals { articles: Size, formulas: Size, terms: Size }

pub type Builder {
  encoder: codes.Encoder,
  store: terms.Builder,
  tree: tree.Builder,
  log: UseLog,
  titles: List<u8> = [],
  formulas: List<u8> = [],
  article_count: Size = 0,
  formula_count: Size = 0,
  formulas_in_article: Size = 0,
}

pub fn Builder.new(key_length: Size = tree.usual_key_length) -> Builder {
  Builder {
    encoder: codes.Encoder.new(),
    store: terms.Builder.new(),
    tree: tree.Builder.new(key_length),
    log: UseLog {},
  }
}

pub fn Builder.totals(self) -> Totals {
  Totals { articles: @article_count, formulas: @formula_count, terms: @store.count() }
}

pub fn Builder.begin_article(edit self, title: Str) {
  packed.put_block(edit @titles, title)
  @article_count += 1
  @formulas_in_article = 0
}

// Adds a formula to the latest article.
pub fn Builder.add_formula(edit self, symbols: [Symbol]) {
  expression = symbols.map(symbol => @encoder.encode(symbol))
  serials = @store.add(expression)

  formula = @formulas.size
  @formula_count += 1
  @formulas_in_article += 1
  packed.put_size(edit @formulas, @article_count - 1)
  packed.put_size(edit @formulas, @formulas_in_article)
  packed.put_size(edit @formulas, @store.term(serials[0]))

  @log.latest.grow_to(@store.count(), 0)
  formula_start = @log.entries.size
  var rank = 0
  for at, serial in serials {
    latest = @log.latest[serial]
    if latest >= formula_start { continue }  // It appeared earlier in this formula.
    if latest == 0 { @tree.add(expression[at..], serial) }
    @log.add(serial, formula, rank)
    rank += 1
  }
}

// Returns the bytes of the index file.
pub fn Builder.finish(take self) -> List<u8> {
  Builder { encoder, store, tree: unpacked, log, titles, formulas, .. } = take self
  var uses = List<(Size, Size)>(), block = List<u8>()
  packed_tree = unpacked.pack((serial, edit out) => {
    log.list_newest_first(serial, edit uses)
    block.clear()
    var previous = 0
    for (formula, rank) in reverse uses {
      packed.put_size(edit block, formula - previous)
      packed.put_size(edit block, rank)
      previous = formula
    }

    packed.put_size(edit out, store.term(serial))
    packed.put_block(edit out, block)
  })

  var names = List<u8>()
  for name in encoder.names() { packed.put_block(edit names, name) }

  var file = copy magic.bytes
  for section in [names[..], titles[..], formulas[..], store.store[..], packed_tree[..]] {
    packed.put_block(edit file, section)
  }

  file.put_le32(crc.crc32c(0, file))
  file
}

// Every use so far, in a few bytes each. An entry is three sizes: how far back the same term's
// previous entry is, the formula, and the rank. Offset 0 stands for no entry.
type UseLog {
  entries: List<u8> = [0],
  latest: List<Size> = [],  // by serial number
}

fn UseLog.add(edit self, serial: Serial, formula: Size, rank: Size) {
  at = @entries.size
  for size in [at - @latest[serial], formula, rank] { packed.put_size(edit @entries, size) }
  @latest[serial] = at
}

fn UseLog.list_newest_first(self, serial: Serial, edit uses: List<(Size, Size)>) {
  uses.clear()
  var at = @latest[serial]
  {
    while at != 0 {
      var entry = packed.reader_at(@entries, at)
      at -= entry.size()
      uses.push((entry.size(), entry.size()))
    }
  } catch _ {
    panic("the log has only what `add` wrote")
  }
}

// An index that's read in place. Only its names and titles are unpacked.
pub type Index {
  pub readonly names: List<Text>,
  pub readonly store: [u8],
  pub readonly tree: [u8],
  titles: List<Text>,
  formulas: [u8],
}

pub fn open(file: [u8]) -> Index {
  if not file.starts_with(magic) { fail NotAnIndex {} }
  end = file.size - checksum_size
  if end < magic.size or file.le32(end) != crc.crc32c(0, file[..end]) { fail Damaged {} }

  var sections = Reader { rest: file[magic.size..end] }
  names = read_texts(sections.block())
  titles = read_texts(sections.block())
  index = Index {
    names,
    titles,
    formulas: sections.block(),
    store: sections.block(),
    tree: sections.block(),
  }

  if not sections.is_done() { fail Damaged {} }
  index
}

// Names and titles end up on a terminal, so they may not have control characters.
pub fn is_printable(text: Str) -> Bool {
  for character in text.chars {
    if character.is_unsafe_to_print() { return false }
  }

  true
}

fn read_texts(section: [u8]) -> List<Text> {
  var texts = List<Text>(), reader = Reader { rest: section }
  while not reader.is_done() {
    text = reader.block().utf8() else fail Damaged {}
    if not is_printable(text) { fail Damaged {} }
    texts.push(text)
  }

  texts
}

pub fn Index.formula(self, offset: Size) -> Formula {
  var record = packed.reader_at(@formulas, offset)
  title = @titles.get(record.size()) else fail Damaged {}
  Formula { title, number: record.size(), term: record.size() }
}

pub fn Index.symbols(self, term: Term) -> List<Symbol> {
  terms.expand(@store, term).map(code => codes.decode(code, @names))
}

// Appends the uses of those of a leaf's terms that are wanted.
pub fn read_uses(items: [u8], edit uses: List<Use>, is_wanted: fn(Term) -> Bool fails Damaged) {
  var reader = Reader { rest: items }
  while not reader.is_done() {
    term = reader.size()
    var block = Reader { rest: reader.block() }
    if not is_wanted(term) { continue }

    var formula: Size = 0
    while not block.is_done() {
      formula = Size.of(formula + block.size()) else fail Damaged {}
      uses.push(Use { formula, rank: block.size(), term })
    }
  }
}
