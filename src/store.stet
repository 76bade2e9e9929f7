// The pages of an index that hold its expressions.
//
// A page of terms has 2^14 of the dictionary's nodes, or the last few. Its first byte says how many
// bits each operand takes, and then each packed node takes as few whole bytes as that allows.
//
// A page of formulas has three blocks (packed.stet):
//
//   articles  for each that has a formula here: that formula's position in the page, its number in
//             the article, and a block with the title
//   groups    where every sixteenth formula starts, in four bytes each
//   formulas  a block for each, which has its tokens as sizes
import parallel
import ./chunk { boundary }
import ./node { Node, Term, first_term, head_bits, term_bits }
import ./packed { Damaged, Reader }
import ./plain/index { is_printable }

const term_page_bits = 14
const group_size = 16

// A node is read as eight bytes, so there are some to spare after the last.
const padding = 8

inline fn node_size(bits: Int) -> Int { (head_bits + 2 * bits + 7) / 8 }

pub fn term_pages(nodes: [u64]) -> List<List<u8>> {
  parallel.map(nodes.chunks(1 << term_page_bits).list(), some_nodes => {
    var operands: u32 = 0
    for stored in some_nodes {
      operands |= node.unpack(stored).left | node.unpack(stored).right
    }

    bits = operands.bit_width()
    var page = List.filled(1 + some_nodes.size * node_size(bits) + padding, u8(0))
    page[0] = u8(bits)
    for at, stored in some_nodes {
      page.store_le64(1 + at * node_size(bits), node.unpack(stored).packed(bits))
    }

    page
  })
}

// Reads the dictionary's terms, and those of one formula at a time, which are numbered after them.
pub type Terms {
  pages: [List<u8>],
  count: Term,
  own: List<Node> = [],
  operands: List<Term> = [],  // working memory for `load`
}

pub fn Terms.new(pages: [List<u8>], count: Term) -> Terms { Terms { pages, count } }

// A term's operands are always lower than it is, so any walk down from one ends.
pub inline fn Terms.node(self, term: Term) -> Node {
  if term >= @count { return @own.get(term - @count) else fail Damaged {} }
  page = @pages.get(term >> term_page_bits) else fail Damaged {}
  bits = Int(page.first() else fail Damaged {})
  if bits > term_bits { fail Damaged {} }
  at = 1 + Int(term % (1 << term_page_bits)) * node_size(bits)
  stored = node.unpack(page.le64(at) else fail Damaged {}, bits)
  if max(stored.without_name().left, stored.right) >= term { fail Damaged {} }
  stored
}

// Reads a formula's tokens, in place of the last one's. Returns the term for all of it.
pub fn Terms.load(edit self, tokens: [u8]) -> Term {
  @own.clear()
  @operands.clear()
  var reader = Reader { rest: tokens }
  while not reader.is_done() {
    token = reader.size()
    if token >= @count { fail Damaged {} }
    if token >= first_term {
      @operands.push(u32(token))
      continue
    }

    right = if node.is_unary(token) { 0 } else { @operands.pop() else fail Damaged {} }
    left = @operands.pop() else fail Damaged {}
    @operands.push(u32.of(@count + @own.size) else fail Damaged {})
    @own.push(Node { head: token, left, right })
  }

  [whole] = @operands else fail Damaged {}
  whole
}

// An article, from one of its formulas on. `formula` is that one's position in its chunk or page.
pub data Article { formula: Size, number: Size, title: Str }

pub data FormulaPage { bytes: List<u8>, count: Size }

pub const usual_page_formulas = 4096

// Returns the pages for a chunk's tokens. `articles` has one that starts at its first formula.
pub fn formula_pages(
  tokens: [u32],
  articles: [Article],
  page_formulas: Size = usual_page_formulas,
) -> List<FormulaPage> {
  var pages = List<FormulaPage>(), formulas = List<u8>(), at = 1, first = 0
  while at < tokens.size {
    var groups = List<u8>(), count = 0
    formulas.clear()
    while at < tokens.size and count < page_formulas {
      if count % group_size == 0 { groups.put_le32(u32(formulas.size)) }
      at = put_formula(edit formulas, tokens, at)
      count += 1
    }

    var bytes = List<u8>()
    packed.put_block(edit bytes, packed_articles(articles, first, count))
    packed.put_block(edit bytes, groups)
    bytes.reserve_exact(packed.length_of(formulas.size) + formulas.size)
    packed.put_block(edit bytes, formulas)
    pages.push(FormulaPage { bytes, count })
    first += count
  }

  pages
}

// Returns where the next formula's tokens start.
inline fn put_formula(edit out: List<u8>, tokens: [u32], from: Int) -> Int {
  start = packed.begin_block(edit out)
  var at = from
  while tokens[at] != boundary {
    packed.put_size(edit out, tokens[at])
    at += 1
  }

  packed.end_block(edit out, start)
  at + 1
}

fn packed_articles(articles: [Article], first: Size, count: Size) -> List<u8> {
  var out = List<u8>()
  for article in articles[articles.partition_point(one => one.formula <= first) - 1..] {
    if article.formula >= first + count { break }
    start = max(article.formula, first)
    packed.put_size(edit out, start - first)
    packed.put_size(edit out, article.number + start - article.formula)
    packed.put_block(edit out, article.title)
  }

  out
}

// Reads some of a page's formulas, in rising order.
pub type Formulas {
  groups: [u8],
  formulas: [u8],
  unread: Reader,
  next: Size = 0,  // the position of the first that's unread
  later_articles: Reader,
  article: Article? = none,
}

pub fn Formulas.new(page: [u8]) -> Formulas {
  var reader = Reader { rest: page }
  later_articles = Reader { rest: reader.block() }
  groups = reader.block()
  formulas = reader.block()
  Formulas { groups, formulas, unread: Reader { rest: formulas }, later_articles }
}

pub inline fn Formulas.tokens(edit self, position: Size) -> [u8] {
  group = position / group_size
  if @next < group * group_size {
    @unread = packed.reader_at(@formulas, @groups.le32(4 * group) else fail Damaged {})
    @next = group * group_size
  }

  for _ in @next..position { _ = @unread.block() }
  @next = position + 1
  @unread.block()
}

// Returns a formula's article, from that formula on.
pub fn Formulas.article(edit self, position: Size) -> Article {
  var passed: (Size, Size, [u8])? = none
  while not @later_articles.is_done() {
    var reader = @later_articles
    formula = reader.size()
    if formula > position { break }
    passed = (formula, reader.size(), reader.block())
    @later_articles = reader
  }

  if passed is some((formula, number, bytes)) {
    title = bytes.utf8() else fail Damaged {}
    if not is_printable(title) { fail Damaged {} }
    @article = Article { formula, number, title }
  }

  article = @article else fail Damaged {}
  number = Size.of(article.number + position - article.formula) else fail Damaged {}
  Article { formula: position, number, title: article.title }
}
