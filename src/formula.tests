fn loaded(stored: [u8]) -> Node {
  var current = Formula.new(Terms { pages: [], bits: 0 })
  current.load(List.filled(tokens.margin, u8(0)) + stored, Guide { marks: [0] }, _ => {})
  current.node(current.term_at(0))
}

test "an operator's second operand comes after all of its first" {
  expect loaded([9, 11, 20, 15, 20, 21]) == Node { head: 9, left: first_own + 1, right: 21 }
}

test "tokens that aren't a whole expression are damaged" {
  stored: List<u8> = each([], [0], [9, 20], [15], [0x80])
  expect loaded(stored) fails Damaged {}
}

test "a load that fails leaves nothing of the formula before it" {
  var current = Formula.new(Terms { pages: [], bits: 0 })
  guide = Guide { marks: [is_rare] }
  current.load([0, 0, 0, 0, 15, 20], guide, _ => {})
  expect current.load([0, 0, 0, 0, 21, 255, 255, 255, 255, 255], guide, _ => {}) fails Damaged {}
  expect current.token_list().is_empty() and current.lead_list().is_empty()
}

test "a token is a lead if it may have a match, or may start one that the next may follow" {
  for marks in u8(0)..64 {
    for next in u8(0)..64 {
      has_match = [matches, left_matches, right_matches, is_rare].any(bit => marks & bit != 0)
      starts_match = marks & may_start != 0 and next & may_follow != 0
      expect is_lead(marks, next) == (has_match or starts_match)
    }
  }
}
