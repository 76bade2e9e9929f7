// Puts the newest articles first. Here an article is known by any number that rises through the
// journal.

pub type Direction = oldest_first | newest_first

// Reverses the order of the articles, and keeps the order within each. The items follow the
// journal, and `articles` has each one's article.
pub fn put_newest_first<T: Plain>(edit items: [T], articles: [Int]) {
  require items.size == articles.size

  // Each article is reversed twice.
  var start = 0
  for end in 1..=items.size {
    if end == items.size or articles[end] != articles[start] {
      items[start..end].reverse()
      start = end
    }
  }

  items.reverse()
}

// Some of a page's formulas that are shown together, by their places in the list of those to go
// through. A lower rank is shown sooner, and equal ranks are shown in the order of their pages.
pub data Stretch { start: Size, end: Size, rank: Int }

// Cuts up a page's list once it has the newest first, given its articles as they were before that.
// The first and last articles may run over into other pages, so each has a stretch to itself.
pub fn stretches(articles: [Int]) -> List<Stretch> {
  count = articles.size
  (some(oldest), some(newest)) = (articles.first(), articles.last()) else return []
  of_oldest = articles.count(article => article == oldest)
  of_newest = articles[of_oldest..].count(article => article == newest)
  var cut = List<Stretch>()
  for (start, end) in [(0, of_newest), (of_newest, count - of_oldest), (count - of_oldest, count)] {
    if start < end {
      cut.push(Stretch { start, end, rank: -articles[count - end] })
    }
  }

  cut
}

test "it's a stable sort from the newest article to the oldest" (choices: List<u8>) {
  articles = choices.map(choice => Int(choice) % 8).sorted()
  var items = List.filled_by(articles.size, at => at)
  expected = items.sorted_by(at => -articles[at])
  put_newest_first(edit items, articles)
  expect items == expected
}

test "pages' stretches, by rank, are the whole journal's order" (choices: List<u8>) {
  articles = choices.map(choice => Int(choice) % 8).sorted()
  all = List.filled_by(articles.size, at => at)
  var ranked = List<(Int, List<Int>)>()
  for page in all.chunks(each(1, 3, 7)) {
    var items = copy page
    in_page = page.map(at => articles[at])
    put_newest_first(edit items, in_page)
    for one in stretches(in_page) { ranked.push((one.rank, copy items[one.start..one.end])) }
  }

  ranked.sort_by(pair => pair.0)
  expect ranked.flat_map(pair => copy pair.1) == all.sorted_by(at => -articles[at])
}
