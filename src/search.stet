// Answers a query from an index. The tree proposes terms, and the matcher has the last word on
// each.
import ./index { Index, Use }
import ./packed { Damaged }
import ./pattern { Matcher, Pattern }
import ./tree

// Returns each distinct matching part of each formula, in the order that they're shown.
pub fn find(source: Index, query: Pattern) -> List<Use> fails Damaged {
  var uses = List<Use>(), matcher = Matcher.new()
  tree.search(source.tree, query.steps, items => {
    index.read_uses(items, edit uses, term => matcher.matches(query, source.store, term))
  })

  in_order(uses)
}

// Puts whole formulas first, and otherwise follows the journal. The order mustn't depend on terms'
// offsets, since renaming a variable can change those.
fn in_order(take uses: List<Use>) -> List<Use> {
  uses.sort_by(use => (not use.is_whole(), use.formula, use.rank))
  uses
}
