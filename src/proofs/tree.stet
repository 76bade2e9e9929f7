// Lemmas for the tree's walk.
part of tree

// This is why a walk may step over a subtree.
proof fn nothing_below_passes(filter: Filter, row: [u8], above: [u8]) {
  require not passes(filter, above)
  decreases row.size
  claim passing_in(filter, row, above) == []

  if packed.split_block(row) is some((block, rest)) {
    nothing_below_passes(filter, rest, above)
    prove not passes(filter, above + block)
    if label_size_of(block, above.size) is some(size) {
      nothing_below_passes(filter, block[size..], above + block[..size])
    }
  }
}

proof fn by_first_node(filter: Filter, row: [u8], above: [u8]) {
  require not row.is_empty(), passes(filter, above)
  claim passing_in(filter, row, above)
    == if packed.split_block(row) is some((block, rest)) {
      passing_in_node(filter, block, above) + passing_in(filter, rest, above)
    } else {
      [Filed { symbols: above, bytes: none }]
    }

  if packed.split_block(row) is some((block, _))
      and label_size_of(block, above.size) is some(size) {
    symbols = above + block[..size]
    if not passes(filter, symbols) { nothing_below_passes(filter, block[size..], symbols) }
  }
}

spec fn passing_in_node(filter: Filter, block: [u8], above: [u8]) -> [Filed] {
  symbols = above + block[..label_size_of(block, above.size) else block.size]
  if not passes(filter, symbols) { return [] }
  size = label_size_of(block, above.size) else return [Filed { symbols, bytes: none }]
  if symbols.size == key.length { return [Filed { symbols, bytes: block[size..] }] }
  passing_in(filter, block[size..], symbols)
}
