// Puts the newest articles first. Here an article is known by any number that rises through the
// journal.

pub type Direction = oldest_first | newest_first

// Reverses the order of the articles, and keeps the order within each. The items follow the
// journal, and `articles` has each one's article.
pub fn put_newest_first<T: Plain>(edit items: [T], articles: [Int]) {
  require items.size == articles.size

  // No item is lost, added or repeated.
  claim is_permutation(items, old items)

  // An article moves in one piece, to end as far from the back as it began from the front.
  claim every start in 0..items.size {
    every end in start + 1..=items.size {
      if is_article(articles, start, end) {
        every at in start..end {
          identical(items[items.size - end + at - start], (old items)[at])
        }
      }
    }
  }

  // Each article is reversed twice.
  var done = 0
  while done < items.size {
    invariant is_permutation(items, old items)
    invariant every at in done..items.size { identical(items[at], (old items)[at]) }
    invariant every start in 0..done {
      every end in start + 1..=items.size {
        if is_article(articles, start, end) {
          end <= done
            and every at in start..end { identical(items[start + end - 1 - at], (old items)[at]) }
        }
      }
    }

    var next = done + 1
    while next < items.size and articles[next] == articles[done] { next += 1 }

    items[done..next].reverse()
    done = next
  }

  items.reverse()
}

spec fn is_boundary(articles: [Int], at: Int) -> Bool {
  not 0 < at < articles.size or articles[at - 1] != articles[at]
}

spec fn is_article(articles: [Int], start: Int, end: Int) -> Bool {
  is_boundary(articles, start)
    and is_boundary(articles, end)
    and every at in start + 1..end { not is_boundary(articles, at) }
}

// Some of a page's formulas that are shown together, by their places in the list of those to go
// through. A lower rank is shown sooner, and equal ranks are shown in the order of their pages.
pub data Stretch { start: Size, end: Size, rank: Int }

// Cuts up a page's list once it has the newest first, given its articles as they were before that.
// The first and last articles may run over into other pages, so each has a stretch to itself.
pub fn stretches(articles: [Int]) -> List<Stretch> {
  // None is empty, and each formula is in just one.
  claim every one in result { one.start < one.end <= articles.size }
  claim every at in 0..articles.size { result.count(one => one.start <= at < one.end) == 1 }

  count = articles.size
  (some(oldest), some(newest)) = (articles.first(), articles.last()) else return []
  of_oldest = articles.count(article => article == oldest)
  of_newest = articles[of_oldest..].count(article => article == newest)
  var cut = List<Stretch>()
  for (start, end) in [(0, of_newest), (of_newest, count - of_oldest), (count - of_oldest, count)] {
    if start < end {
      cut.push(Stretch { start, end, rank: -articles[count - end] })
    }
  }

  cut
}

test "it's a stable sort from the newest article to the oldest" (choices: List<u8>) {
  articles = choices.map(choice => Int(choice) % 8).sorted()
  var items = List.filled_by(articles.size, at => at)
  expected = items.sorted_by(at => -articles[at])
  put_newest_first(edit items, articles)
  expect items == expected
}

test "pages' stretches, by rank, are the whole journal's order" (choices: List<u8>) {
  articles = choices.map(choice => Int(choice) % 8).sorted()
  all = List.filled_by(articles.size, at => at)
  var ranked = List<(Int, List<Int>)>()
  for page in all.chunks(each(1, 3, 7)) {
    var items = copy page
    in_page = page.map(at => articles[at])
    put_newest_first(edit items, in_page)
    for one in stretches(in_page) { ranked.push((one.rank, copy items[one.start..one.end])) }
  }

  ranked.sort_by(pair => pair.0)
  expect ranked.flat_map(pair => copy pair.1) == all.sorted_by(at => -articles[at])
}
