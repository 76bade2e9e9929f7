import ./fixtures

test "nodes read back, from several pages" {
  set_time_limit(120s)
  nodes = List.filled_by((1 << term_page_bits) + 50, term => {
    if term < 30 {
      Node { head: 63, left: u32(term) }
    } else {
      Node { head: 9, left: u32(term - 1), right: 25 }
    }
  })

  pages = term_pages(nodes.map(one => one.packed()))
  expect pages.size == 2
  terms = Terms { pages, bits: 15 }
  for term in 1..nodes.size { expect terms.node(u32(term)) == nodes[term] }
}

test "a term that contains itself, or isn't there, is damaged" {
  pages = term_pages(List.filled(22, Node { head: 9, left: 20, right: 20 }.packed()))
  terms = Terms { pages, bits: 5 }
  expect terms.node(21).left == 20
  expect terms.node(each(20, 22)) fails Damaged {}
}

test "any of a page's formulas can be read, with its article" {
  (_, chunks) = fixtures.built([List.filled_by(90, n => "{n}").join("\n")])
  articles = [
    Article { formula: 0, number: 7, title: "First" },
    Article { formula: 35, number: 1, title: "Second" },
  ]

  page_formulas = each(1, 35, 40, usual_page_formulas)
  stride = each(1, 5, 17)
  for number, page in formula_pages(chunks[0].tokens, articles, page_formulas) {
    var formulas = Formulas.new(page.bytes)
    for position in 0..page.count by stride {
      n = number * page_formulas + position
      expect formulas.bytes(position)[tokens.margin..] == [u8(Int(node.first_term) + n)]
      article = formulas.article(position)
      expect (article.title, article.number)
        == if n < 35 { ("First", n + 7) } else { ("Second", n - 34) }
      expect number * page_formulas + formulas.article_start(position)
        == if n < 35 { -6 } else { 35 }
    }
  }
}

// The articles have 1, 3, 5 and more formulas.
test "a page's formulas can be read in any order, and more than once" (choices: List<u8>) {
  (_, chunks) = fixtures.built([List.filled_by(49, n => "{n}").join("\n")])
  titles = List.filled_by(7, at => "Title {at}")
  articles = List.filled_by(7, at => Article { formula: at * at, number: 1, title: titles[at] })
  page = formula_pages(chunks[0].tokens, articles).remove(0)
  var formulas = Formulas.new(page.bytes)
  for choice in choices {
    position = Int(choice) % page.count
    at = position.isqrt()
    expect formulas.bytes(position)[tokens.margin..] == [u8(Int(node.first_term) + position)]
    expect formulas.article(position)
      == Article { formula: position, number: position - at * at + 1, title: titles[at] }
  }
}
