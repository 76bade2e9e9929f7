// Answers a query from an index. The tree proposes terms, and the matcher has the last word on
// each.
import ./index { Index }
import ../packed { Damaged }
import ./matcher { Matcher }
import ../pattern { Pattern }
import ../recency { Direction }
import ./tree
import ./uses { Use }

// Returns each distinct matching part of each formula, in the order that they're shown.
pub fn find(source: Index, query: Pattern, direction: Direction = :oldest_first) -> List<Use>
    fails Damaged {
  // No match inside a larger formula comes before a whole-formula match.
  claim if succeeds {
    every i in 0..result.size {
      every j in i..result.size {
        if result[j].rank == 0 { result[i].rank == 0 }
      }
    }
  }

  var found = List<Use>(), checker = Matcher.new()
  tree.search(source.tree, query.steps, items => {
    index.read_uses(items, edit found, term => checker.matches(query, source.store, term))
  })

  found = in_order(found)
  if direction is :newest_first {
    wholes = found.partition_point(use => use.is_whole())
    put_newest_first(edit found[..wholes], source)
    put_newest_first(edit found[wholes..], source)
  }

  found
}

fn put_newest_first(edit found: [Use], source: Index) {
  claim is_permutation(found, old found)

  articles = found.map(use => Int(source.formula(use.formula).article))
  recency.put_newest_first(edit found, articles)
}

// Puts whole formulas first, and otherwise follows the journal. The order mustn't depend on terms'
// offsets, since renaming a variable can change those.
fn in_order(take found: List<Use>) -> List<Use> {
  claim is_permutation(result, old found)

  found.sort_by(use => (not use.is_whole(), use.formula, use.rank))
  found
}
