// The pages of an index that hold its expressions.
//
// A page of terms has 2^14 of the dictionary's nodes, or the last few. Each is packed into as few
// whole bytes as will hold two of the dictionary's terms.
//
// A page of formulas has three blocks (packed.stet):
//
//   articles  for each that has a formula here: that formula's position in the page, its number in
//             the article, and a block with the title
//   groups    where every sixteenth formula starts, in four bytes each
//   formulas  a margin, and then a block for each (tokens.stet)
import parallel
import ./chunk { boundary }
import ./formats { is_printable }
import ./node { Node, Term, head_bits, term_bits }
import ./packed { Damaged, Reader }
import ./tokens

const term_page_bits = 14
const group_size = 16

// A node is read as eight bytes, so there are some to spare after the last.
const padding = 8

// How many bits an operand takes.
pub type Bits = Int where 0 <= it <= term_bits

pub fn bits_for(nodes: [u64]) -> Bits { u64(max(nodes.size - 1, 0)).bit_width() }

inline fn node_size(bits: Bits) -> Int { (head_bits + 2 * bits + 7) / 8 }

pub fn term_pages(nodes: [u64]) -> List<List<u8>> {
  bits = bits_for(nodes)
  parallel.map(nodes.chunks(1 << term_page_bits).list(), some_nodes => {
    var page = List.filled(some_nodes.size * node_size(bits) + padding, u8(0))
    for at, stored in some_nodes {
      page.store_le64(at * node_size(bits), node.unpack(stored).packed(bits))
    }

    page
  })
}

// Reads the dictionary.
pub data Terms { pages: [List<u8>], bits: Bits }

inline fn Terms.offset(self, term: Term) -> Int {
  Int(term % (1 << term_page_bits)) * node_size(@bits)
}

pub inline fn Terms.prefetch(self, term: Term) {
  if @pages.get(term >> term_page_bits) is some(page) { page.prefetch(@offset(term)) }
}

// A term's operands are always lower than it is, so it has at most this many symbols, and any walk
// down from one ends.
pub spec fn most_symbols(term: Int) -> Int {
  claim result > 0

  if term <= 0 { 1 } else { 2 * most_symbols(term - 1) + 1 }
}

proof fn lower_terms_are_smaller(lower: Int, term: Int) {
  require 0 <= lower < term
  claim 2 * most_symbols(lower) < most_symbols(term)
}

pub inline fn Terms.node(self, term: Term) -> Node {
  claim never panics
  claim terminates
  claim if succeeds {
    most_symbols(result.without_name().left) + most_symbols(result.right) < most_symbols(term)
  }

  if term >= 1 << term_bits { fail Damaged {} }
  page = @pages.get(term >> term_page_bits) else fail Damaged {}
  stored = node.unpack(page.le64(@offset(term)) else fail Damaged {}, @bits)
  if stored.head == node.nothing or max(stored.without_name().left, stored.right) >= term {
    fail Damaged {}
  }

  // Each operand has under half as many symbols.
  proof lower_terms_are_smaller(stored.without_name().left, term)
  proof lower_terms_are_smaller(stored.right, term)
  stored
}

// An article, from one of its formulas on. `formula` is that one's position in its chunk or page.
pub data Article { formula: Size, number: Size, title: Str }

pub data FormulaPage { bytes: List<u8>, count: Size }

pub const usual_page_formulas = 4096

// Returns the pages for a chunk's tokens. `articles` has one that starts at its first formula.
pub fn formula_pages(
  parsed: [u32],
  articles: [Article],
  page_formulas: Size = usual_page_formulas,
) -> List<FormulaPage> {
  var pages = List<FormulaPage>(), formulas = List<u8>(), first = 0
  for page_ends in ends_of(parsed).chunks(page_formulas) {
    // Each formula has a boundary on both sides, and these include the outermost.
    start = parsed[..page_ends[0]].find_last(boundary) else panic("a chunk starts with one")
    ordered = tokens.operators_first(parsed[start..=page_ends[page_ends.size - 1]])
    count = page_ends.size
    var groups = List<u8>(), at = 1
    formulas.clear()
    formulas.grow_by(tokens.margin, 0)
    for position, end in page_ends {
      if position % group_size == 0 { groups.put_le32(u32(formulas.size)) }
      tokens.put(edit formulas, ordered[at..end - start])
      at = end - start + 1
    }

    var bytes = List<u8>()
    packed.put_block(edit bytes, packed_articles(articles, first, count))
    packed.put_block(edit bytes, groups)
    bytes.reserve_exact(packed.length_of(formulas.size) + formulas.size)
    packed.put_block(edit bytes, formulas)
    pages.push(FormulaPage { bytes, count })
    first += count
  }

  pages
}

// Returns the position of the boundary after each formula.
fn ends_of(parsed: [u32]) -> List<Int> {
  var ends = List<Int>(), at = 1
  while parsed[at..].find(boundary) is some(size) {
    ends.push(at + size)
    at += size + 1
  }

  ends
}

fn packed_articles(articles: [Article], first: Size, count: Size) -> List<u8> {
  var out = List<u8>()
  for article in articles[articles.partition_point(one => one.formula <= first) - 1..] {
    if article.formula >= first + count { break }
    start = max(article.formula, first)
    packed.put_size(edit out, start - first)
    packed.put_size(edit out, article.number + start - article.formula)
    packed.put_block(edit out, article.title)
  }

  out
}

// Where a formula is in its page.
pub type PagePosition = Int where 0 <= it < 1 << 30

// An article as a page lists it. Its title hasn't been checked.
data Listing { formula: Size, number: Size, title: [u8] }

// Reads some of a page's formulas. Any order will do, but a rising one is the quickest.
pub type Formulas {
  groups: [u8],
  formulas: [u8],
  unread: Reader,
  next: Size = 0,  // the position of the first that's unread
  later_articles: Reader,
  passed: List<Reader> = [],  // where each of the articles before those is listed
  listing: Listing? = none,   // the last of them
  article: Article? = none,   // the last whose title was checked
}

pub fn Formulas.new(page: [u8]) -> Formulas {
  claim never panics
  claim terminates

  var reader = Reader { rest: page }
  later_articles = Reader { rest: reader.block() }
  groups = reader.block()
  formulas = reader.block()
  Formulas { groups, formulas, unread: packed.reader_at(formulas, tokens.margin), later_articles }
}

// Returns a formula's bytes, after a margin of those that come before it.
pub inline fn Formulas.bytes(edit self, position: PagePosition) -> [u8] {
  claim never panics
  claim terminates

  group = position / group_size
  if not group * group_size <= @next <= position {
    @unread = packed.reader_at(@formulas, @groups.le32(4 * group) else fail Damaged {})
    @next = group * group_size
  }

  for _ in @next..position { _ = @unread.block() }
  @next = position + 1
  size = @unread.block().size
  end = @formulas.size - @unread.rest.size
  @formulas.slice(end - size - tokens.margin, end) else fail Damaged {}
}

inline fn Formulas.listing_of(edit self, position: Size) -> Listing {
  if @listing is some(last) and last.formula > position {
    @listing = none
    while @passed.pop() is some(earlier) {
      @later_articles = earlier
      var reader = copy earlier
      if reader.size() <= position { break }
    }
  }

  while not @later_articles.is_done() {
    var reader = @later_articles
    formula = reader.size()
    if formula > position { break }
    @listing = Listing { formula, number: reader.size(), title: reader.block() }
    @passed.push(replace(edit @later_articles, reader))
  }

  @listing else fail Damaged {}
}

// Returns the position of the first formula in a formula's article, which is negative if that's in
// an earlier page.
pub fn Formulas.article_start(edit self, position: Size) -> Int {
  claim never panics
  claim terminates

  listing = @listing_of(position)
  listing.formula - (listing.number - 1)
}

// Returns a formula's article, from that formula on.
pub fn Formulas.article(edit self, position: Size) -> Article {
  claim never panics
  claim terminates

  listing = @listing_of(position)
  if @article?.formula != listing.formula {
    title = listing.title.utf8() else fail Damaged {}
    if not is_printable(title) { fail Damaged {} }
    @article = Article { formula: listing.formula, number: listing.number, title }
  }

  article = @article else fail Damaged {}
  number = Size.of(article.number + position - article.formula) else fail Damaged {}
  Article { formula: position, number, title: article.title }
}
