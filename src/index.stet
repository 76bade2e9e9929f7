// The index file. It has 8 bytes of magic, the size and the CRC-32C of its contents list in four
// bytes each, that list, and then the pages. The list is made of sizes and blocks (packed.stet):
//
//   bits       how many an operand takes in a page of terms
//   small      where the dictionary's small terms end
//   variables  a block that has a block for each one's name
//   constants  likewise
//   pages      three blocks, for the pages of the tree (tree.stet), of terms and of formulas
//              (store.stet). Each page has three sizes: its length, its CRC-32C, and how many
//              formulas it has
//
// Each page has its own checksum, so that a search can check them on all cores and keep very few.
import crc
import parallel
import ./chunk { Chunk, Refused }
import ./dictionary { Dictionary }
import ./filing { Run }
import ./formats { Built, Totals, read_texts }
import ./node { Term, first_term }
import ./packed { Damaged, Reader }
import ./postings { FormulaCount }
import ./printer { Names }
import ./sharing
import ./store { Article, FormulaPage }
import ./tree

// The last byte is the format's version.
pub const magic = "SHAPES\n2"
pub const prefix_size = 16

// A journal has no more distinct terms than bytes, give or take the alphabet, so up to this size
// they all fit in a node. A larger one gets a plain index.
pub const most_journal_bytes = 500_000_000

// How the work is cut up, which changes no answer. Tests make these small.
pub data Sizes {
  bucket: Size = sharing.usual_bucket_size,
  common_terms: Size = filing.most_common_terms,
  page_postings: Size = tree.usual_page_postings,
  page_formulas: Size = store.usual_page_formulas,
}

// A chunk, and what's made from it.
type ChunkJob {
  tokens: List<u32>,
  first_formula: Size,
  articles: List<Article>,
  subexpressions: Size = 0,
  pages: List<FormulaPage> = [],
  runs: List<Run> = [],
}

// Fails if a formula isn't in any article.
pub fn build(take gathered: dictionary.Builder, sizes: Sizes = Sizes {}) -> Built {
  var (terms, chunks) = gathered.finish(sizes.bucket)
  var token_lists = List.filled_by(chunks.size, at => chunks[at].tokens.take())
  var jobs = List<ChunkJob>(), formula_count = 0
  for at, articles in articles_of(chunks) {
    jobs.push(ChunkJob { tokens: token_lists[at].take(), first_formula: formula_count, articles })
    formula_count += chunks[at].formula_count
  }

  start = filing.Start.new(terms, sizes.common_terms)
  jobs.parallel_each((_, edit job) => {
    tokens = job.tokens.take()
    job.subexpressions = tokens.count(token => (token != chunk.boundary) & (token < node.comma))
    job.pages = store.formula_pages(tokens, job.articles, sizes.page_formulas)
    job.runs = filing.file(start, tokens, job.first_formula)
  })

  var runs = List<Run>(), formula_pages = List<FormulaPage>()
  for edit job in jobs {
    runs.append(job.runs.take())
    formula_pages.append(job.pages.take())
  }

  totals = Totals {
    articles: chunks.sum(parsed => parsed.headings.count(heading => heading.title is not none)),
    formulas: formula_count,
    terms: jobs.sum(job => job.subexpressions)
      + terms.nodes[first_term..].count(stored => node.unpack(stored).head != node.comma),
  }

  tree_pages = tree.pack(runs, formula_count, sizes.page_postings)
  Built { totals, pieces: assemble(terms, tree_pages, formula_pages) }
}

// Returns each chunk's articles, starting with any that runs on from the chunk before.
fn articles_of(chunks: [Chunk]) -> List<List<Article>> {
  var lists = List<List<Article>>(), title: Str? = none, number = 1
  for parsed in chunks {
    var articles = List<Article>(), formula = 0
    for at in 0..=parsed.headings.size {
      end = parsed.headings.get(at)?.formula else parsed.formula_count
      if end > formula {
        articles.push(Article { formula, number, title: title else fail Refused {} })
      }

      number += end - formula
      formula = end
      if parsed.headings.get(at) is some(heading) { (title, number) = (heading.title, 1) }
    }

    lists.push(articles)
  }

  lists
}

fn assemble(
  terms: Dictionary,
  take tree_pages: List<List<u8>>,
  take formula_pages: List<FormulaPage>,
) -> List<List<u8>> {
  term_pages = store.term_pages(terms.nodes)
  section_sizes = [tree_pages.size, term_pages.size, formula_pages.size]
  var pages = tree_pages
  pages.append(term_pages)
  var counts = List.filled(pages.size, 0)
  for page in take formula_pages {
    counts.push(page.count)
    pages.push(take page.bytes)
  }

  var list = List<u8>()
  packed.put_size(edit list, store.bits_for(terms.nodes))
  packed.put_size(edit list, terms.small_end)
  put_texts(edit list, terms.variables)
  put_texts(edit list, terms.constants)

  checksums = parallel.map(pages, page => crc.crc32c(0, page))
  var first = 0
  for size in section_sizes {
    section = packed.begin_block(edit list)
    for at in first..first + size {
      for number in [pages[at].size, Int(checksums[at]), counts[at]] {
        packed.put_size(edit list, number)
      }
    }

    packed.end_block(edit list, section)
    first += size
  }

  var front = copy magic.bytes
  front.put_le32(u32(list.size))
  front.put_le32(crc.crc32c(0, list))
  front.extend(list)
  pages.insert(0, front)
  pages
}

fn put_texts(edit out: List<u8>, texts: [Text]) {
  start = packed.begin_block(edit out)
  for text in texts { packed.put_block(edit out, text) }
  packed.end_block(edit out, start)
}

// Where a page is in the file, and which of the journal's formulas it has.
pub data Page { at: Size, size: Size, checksum: u32, first_formula: Size, end_formula: Size }

pub data Contents {
  formula_count: FormulaCount,
  bits: store.Bits,
  small_end: Term,
  names: Names,
  tree: List<Page>,
  terms: List<Page>,
  formulas: List<Page>,
}

// Returns how long the contents list is, given the first bytes of a file that has the magic.
pub fn list_size(prefix: [u8], file_size: Size) -> Size {
  claim never panics
  claim terminates

  size = prefix.le32(magic.size) else fail Damaged {}
  if size > file_size - prefix_size { fail Damaged {} }
  size
}

// The pages that it lists cover the rest of the file exactly.
pub fn contents(prefix: [u8], list: [u8], file_size: Size) -> Contents {
  claim never panics
  claim terminates

  if prefix.le32(magic.size + 4) != crc.crc32c(0, list) { fail Damaged {} }
  var reader = Reader { rest: list }
  bits = store.Bits.of(reader.size()) else fail Damaged {}
  small_end = read_u32(edit reader)
  names = Names { variables: read_texts(reader.block()), constants: read_texts(reader.block()) }

  at = Size.of(prefix_size + list.size) else fail Damaged {}
  var last = Page { at, size: 0, checksum: 0, first_formula: 0, end_formula: 0 }
  tree_pages = read_pages(reader.block(), edit last)
  terms = read_pages(reader.block(), edit last)
  formulas = read_pages(reader.block(), edit last)
  if not reader.is_done() or last.at + last.size != file_size { fail Damaged {} }

  // Every formula takes some bytes, so a short file can't ask for much memory.
  if last.end_formula > file_size { fail Damaged {} }
  formula_count = FormulaCount.of(last.end_formula) else fail Damaged {}
  Contents { formula_count, bits, small_end, names, tree: tree_pages, terms, formulas }
}

fn read_pages(section: [u8], edit last: Page) -> List<Page> {
  var reader = Reader { rest: section }, pages = List<Page>()
  while not reader.is_done() {
    last = Page {
      at: Size.of(last.at + last.size) else fail Damaged {},
      size: reader.size(),
      checksum: read_u32(edit reader),
      first_formula: last.end_formula,
      end_formula: Size.of(last.end_formula + reader.size()) else fail Damaged {},
    }

    pages.push(last)
  }

  pages
}

inline fn read_u32(edit reader: Reader) -> u32 { u32.of(reader.size()) else fail Damaged {} }

pub fn Page.check(self, bytes: [u8]) {
  if crc.crc32c(0, bytes) != @checksum { fail Damaged {} }
}
