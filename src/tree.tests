import ./filing { Entry }

const anything: Filter = [u64.max_value(); key.length]

fn key_of(symbols: [u8]) -> Key {
  var joined: Key = 0
  for symbol in symbols { joined = joined * 64 + u64(symbol) }
  joined
}

// Makes a run for each formula, which has one part for each time that a key is listed.
fn runs_of(formulas: [List<Key>]) -> List<Run> {
  List.filled_by(formulas.size, formula => {
    keys = formulas[formula].sorted()
    groups = keys.chunks_by(one => one)
    entries = List.filled_by(groups.size, at => {
      Entry { key: groups[at][0], end: u32(at + 1), parts: u32(groups[at].size) }
    })

    Run { first_formula: formula, entries, formulas: List.filled(entries.size, u16(0)) }
  })
}

// Returns each leaf's count of parts, and its formulas.
fn found(pages: [List<u8>], filter: Filter, total: FormulaCount) -> List<(Int, List<Int>)> {
  var leaves = List<(Int, List<Int>)>()
  for page in pages {
    var walk = Walk.new(page, filter)
    while walk.next() is some(leaf) {
      var reader = postings.Reader.new(leaf.formulas, leaf.count, total), formulas = List<Int>()
      while reader.next() is some(formula) { formulas.push(formula) }
      leaves.push((leaf.parts, formulas))
    }
  }

  leaves
}

test "the format, worked by hand" {
  one = key_of([9, 20, 0, 0, 20, 0, 0, 0, 0])
  other = key_of([9, 20, 0, 0, 20, 0, 0, 0, 1])

  // One node has the symbols that they share. Its leaves have formulas 0 and 1, and formula 1.
  expect pack(runs_of([[one, one], [one, other]]), 2)
    == [[17, 9, 20, 0, 0, 20, 0, 0, 0x80, 4, 0x80, 5, 1, 0b11, 3, 0x81, 2, 0b11]]
}

test "a search never looks inside a subtree that doesn't fit" {
  // The first node is for "+", and has nonsense where its children should be.
  page: List<u8> = [3, 0x89, 0xff, 0xff, 11, 20, 0, 0, 0, 0, 0, 0, 0, 0x80, 2, 1]
  var variables = anything
  variables[key.top] = 1 << 20
  expect found([page], variables, 1) == [(1, [0])]
  expect found([page], anything, 1) fails Damaged {}
}

// Each bit chooses one symbol, so that keys often share their starts.
fn spread(bits: u8) -> Key {
  key_of(List.filled_by(key.length, place => if (Int(bits) >> (8 - place)) % 2 == 1 {
    u8(63)
  } else {
    0
  }))
}

test "a search finds just the keys that get through its filter, however the pages are cut" (
  formulas: List<List<u8>>,
  mask: u8,
  wanted: u8,
) {
  keys = formulas.first_items(12).map(parts => parts.first_items(12).map(spread))
  var filter = anything
  for place in 0..key.length {
    if key.symbol(spread(mask), place) != 0 {
      filter[place] = u64(1) << Int(key.symbol(spread(wanted), place))
    }
  }

  var passing = keys.flatten().filter(one => (one ^ spread(wanted)) & spread(mask) == 0).sorted()
  passing.dedup()
  expected = passing.map(one => {
    (
      keys.flatten().count(other => other == one),
      List.filled_by(keys.size, at => at).filter(at => keys[at].has(one)),
    )
  })

  pages = pack(runs_of(keys), keys.size, each(1, 5, usual_page_postings))
  expect found(pages, filter, keys.size) == expected
}
