// Puts the newest articles first. Here an article is known by any number that rises through the
// journal.

pub type Direction = oldest_first | newest_first

// Reverses the order of the articles, and keeps the order within each. The items follow the
// journal, and `articles` has each one's article.
pub fn put_newest_first<T: Plain>(edit items: [T], articles: [Int]) {
  require items.size == articles.size

  // Each article is reversed twice.
  var start = 0
  for end in 1..=items.size {
    if end == items.size or articles[end] != articles[start] {
      items[start..end].reverse()
      start = end
    }
  }

  items.reverse()
}

test "it's a stable sort from the newest article to the oldest" (choices: List<u8>) {
  articles = choices.map(choice => Int(choice) % 8).sorted()
  var items = List.filled_by(articles.size, at => at)
  expected = items.sorted_by(at => -articles[at])
  put_newest_first(edit items, articles)
  expect items == expected
}
