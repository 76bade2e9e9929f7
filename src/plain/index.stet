// The index file. It has 8 bytes of magic, five blocks (packed.stet), and a CRC-32C of all that:
//
//   names     a block for the name of each variable and constant (codes.stet)
//   titles    a block for each article's title
//   formulas  in the journal's order, three sizes for each: its article's position among the
//             titles, its number in that article, and its term
//   store     every distinct subexpression (terms.stet)
//   tree      the discrimination tree (tree.stet)
//
// The tree has an item for each term: the term's offset, and then a block of its uses (uses.stet).
import crc
import ../codes
import ../formats { NotAnIndex, Totals, read_texts }
import ../notation { Symbol }
import ../packed { Damaged, Reader }
import ./terms { Term }
import ./tree
import ./uses { Use }

// The last byte is the format's version.
pub const magic = "SHAPES\n1"
const checksum_size = 4

// `article` is a position among the journal's articles.
pub data Formula { article: Size, title: Str, number: Size, term: Term }

pub type Builder {
  encoder: codes.Encoder,
  store: terms.Builder,
  uses: uses.Builder,
  titles: List<u8> = [],
  formulas: List<u8> = [],
  article_count: Size = 0,
  formula_count: Size = 0,
  formulas_in_article: Size = 0,
}

pub fn Builder.new() -> Builder {
  Builder { encoder: codes.Encoder.new(), store: terms.Builder.new(), uses: uses.Builder.new() }
}

pub fn Builder.totals(self) -> Totals {
  Totals { articles: @article_count, formulas: @formula_count, terms: @store.count() }
}

pub fn Builder.begin_article(edit self, title: Str) {
  packed.put_block(edit @titles, title)
  @article_count += 1
  @formulas_in_article = 0
}

// Adds a formula to the latest article.
pub fn Builder.add_formula(edit self, symbols: [Symbol]) {
  expression = symbols.map(symbol => @encoder.encode(symbol))
  serials = @store.add(expression)

  @uses.add(@formulas.size, serials)
  @formula_count += 1
  @formulas_in_article += 1
  packed.put_size(edit @formulas, @article_count - 1)
  packed.put_size(edit @formulas, @formulas_in_article)
  packed.put_size(edit @formulas, @store.term(serials[0]))
}

// Returns the bytes of the index file.
pub fn Builder.finish(take self, key_length: Size = tree.usual_key_length) -> List<u8> {
  Builder { encoder, store, uses: all_uses, titles, formulas, .. } = take self
  var unpacked = tree.Builder.new(key_length), item = List<u8>()
  all_uses.pack((serial, block) => {
    item.clear()
    packed.put_size(edit item, store.term(serial))
    packed.put_block(edit item, block)
    unpacked.add(store.store, store.term(serial), item)
  })

  packed_tree = unpacked.pack()
  var names = List<u8>()
  for name in encoder.names() { packed.put_block(edit names, name) }

  var file = copy magic.bytes
  for section in [names[..], titles[..], formulas[..], store.store[..], packed_tree[..]] {
    packed.put_block(edit file, section)
  }

  file.put_le32(crc.crc32c(0, file))
  file
}

// An index that's read in place. Only its names and titles are unpacked.
pub type Index {
  pub readonly names: List<Text>,
  pub readonly store: [u8],
  pub readonly tree: [u8],
  titles: List<Text>,
  formulas: [u8],
}

pub fn open(file: [u8]) -> Index {
  claim never panics
  claim terminates

  if not file.starts_with(magic) { fail NotAnIndex {} }
  end = file.size - checksum_size
  if end < magic.size or file.le32(end) != crc.crc32c(0, file[..end]) { fail Damaged {} }

  var sections = Reader { rest: file[magic.size..end] }
  names = read_texts(sections.block())
  titles = read_texts(sections.block())
  index = Index {
    names,
    titles,
    formulas: sections.block(),
    store: sections.block(),
    tree: sections.block(),
  }

  if not sections.is_done() { fail Damaged {} }
  index
}

pub fn Index.formula(self, offset: Size) -> Formula {
  claim never panics
  claim terminates

  var record = packed.reader_at(@formulas, offset)
  article = record.size()
  title = @titles.get(article) else fail Damaged {}
  Formula { article, title, number: record.size(), term: record.size() }
}

// Lists every formula, in the journal's order.
pub fn Index.formula_offsets(self) -> List<Size> {
  claim never panics
  claim terminates

  var offsets = List<Size>(), records = Reader { rest: @formulas }
  while not records.is_done() {
    offsets.push(@formulas.size - records.rest.size)
    _ = (records.size(), records.size(), records.size())
  }

  offsets
}

pub fn Index.symbols(self, term: Term) -> List<Symbol> {
  claim never panics

  terms.expand(@store, term).map(code => codes.decode(code, @names))
}

// Appends the uses of those of a leaf's terms that are wanted.
pub fn read_uses(items: [u8], edit found: List<Use>, is_wanted: fn(Term) -> Bool fails Damaged) {
  var reader = Reader { rest: items }
  while not reader.is_done() {
    term = reader.size()
    block = reader.block()
    if is_wanted(term) { uses.unpack(block, term, edit found) }
  }
}
