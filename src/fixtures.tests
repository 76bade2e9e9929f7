// Builds the parts of an index, for the tests of the steps that come after them.
import ./chunk { Chunk }
import ./dictionary { Builder, Dictionary }
import ./formats { Built }
import ./index
import ./printer { Names }
import ./sharing
import ./store { Terms }

// Makes a chunk of each text.
pub fn built(
  texts: [Text],
  bucket_size: Size = sharing.usual_bucket_size,
) -> (Dictionary, List<Chunk>) {
  var builder = Builder.new()
  for text in texts {
    var reader = chunk.Parser.new()
    reader.add("{text}\n", starts_file: false)
    builder.add(reader.finish())
  }

  builder.finish(bucket_size)
}

// One formula, in the pages that an index would have.
pub data Stored { dictionary: Dictionary, pages: List<List<u8>>, bytes: List<u8> }

pub fn stored(formula: Str) -> Stored {
  (terms, chunks) = built([copy formula])
  article = store.Article { formula: 0, number: 1, title: "Title" }
  page = store.formula_pages(chunks[0].tokens, [article]).remove(0)
  var formulas = store.Formulas.new(page.bytes)
  Stored { pages: store.term_pages(terms.nodes), dictionary: terms, bytes: copy formulas.bytes(0) }
}

pub fn Stored.terms(self) -> Terms {
  Terms { pages: @pages, bits: store.bits_for(@dictionary.nodes) }
}

pub fn Stored.names(self) -> Names {
  Names { variables: @dictionary.variables, constants: @dictionary.constants }
}

// Builds an index of a journal file, with a chunk for each few lines.
pub fn indexed(
  journal: Str,
  chunk_lines: Size = 1000,
  sizes: index.Sizes = index.Sizes {},
) -> Built {
  var builder = Builder.new()
  for at, lines in journal.lines().chunks(chunk_lines).list() {
    var reader = chunk.Parser.new()
    reader.add("{lines.join("\n")}\n", starts_file: at == 0)
    builder.add(reader.finish())
  }

  index.build(builder, sizes)
}

pub fn contents_of(file: [u8]) -> index.Contents {
  size = index.list_size(file, file.size)
  index.contents(file, file[index.prefix_size..][..size], file.size)
}
