import ./fixtures { built }
import ./model { Sketch, Tree }

// Spells out each node of the dictionary, and then each that's left in a formula. Also returns the
// formulas.
fn spelled(dictionary: Dictionary, chunks: [Chunk]) -> (List<Text>, List<Text>) {
  var texts = List<Text>.filled(first_term, ""), stack = List<Text>()
  for packed in dictionary.nodes[first_term..] {
    Node { head, left, right } = node.unpack(packed)
    texts.push(
      if head == node.variable {
        copy dictionary.variables[left]
      } else if node.is_name(head) {
        "%{dictionary.constants[left]}"
      } else {
        "({texts[left]} {head} {texts[right]})"
      }
    )
  }

  for token in chunks.flat_map(parsed => copy parsed.tokens) {
    if token >= first_term {
      stack.push(texts[token])
    } else if token != chunk.boundary {
      right = if node.is_unary(token) { Text() } else { stack.remove(stack.size - 1) }
      texts.push("({stack.remove(stack.size - 1)} {token} {right})")
      stack.push(texts[texts.size - 1])
    }
  }

  (copy texts[first_term..], stack)
}

test "only small or recurring subexpressions are in the dictionary, with the commonest first" {
  (dictionary, chunks) = built(["(x + 1)*x - y", "-((x + 1)*x)"], 1)
  (texts, _) = spelled(dictionary, chunks)
  expect texts[..dictionary.nodes.size - first_term]
    == ["x", "%1", "(x 9 %1)", "y", "((x 9 %1) 11 x)"]
  expect chunks.map(parsed => copy parsed.tokens) == [[0, 24, 23, 10, 0], [0, 24, 15, 0]]
  expect dictionary.small_end == 24
}

test "each distinct subexpression is stored once, and no formula changes" (sketches: List<Sketch>) {
  trees = sketches.first_items(6).map(sketch => sketch.tree())

  // The parts are formulas too, so that much recurs, both in one chunk and between them.
  texts = trees.map(tree => tree.parts().first_items(3).map(part => part.text()).join("\n"))
    + trees.first_items(2).map(tree => "({tree.text()})/({tree.text()})")
  (dictionary, chunks) = built(texts, each(2, sharing.usual_bucket_size))
  (nodes, formulas) = spelled(dictionary, chunks)
  expect Set.of(nodes).size == nodes.size
  for at, line in texts.join("\n").lines() {
    (alone, its_chunks) = built([copy line], 1000)
    expect spelled(alone, its_chunks).1 == [formulas[at]]
  }
}

// Lists the expressions of so many symbols, as they're written and as `spelled` should give them.
fn expressions_of(size: Int) -> List<(Text, Text)> {
  if size == 1 { return [("x", "x"), ("y", "y")] }
  var all =
    expressions_of(size - 1).map(((written, spelling)) => ("-({written})", "({spelling} 15 )"))
  for left_size in 1..size - 1 {
    for left in expressions_of(left_size) {
      for right in expressions_of(size - 1 - left_size) {
        all.push(("({left.0}) + ({right.0})", "({left.1} 9 {right.1})"))
      }
    }
  }

  all
}

test "every two small expressions share just what they have in common, wherever they are" {
  set_time_limit(120s)
  small = [1, 2, 3, 4, 5].flat_map(expressions_of)
  for (one, first) in small {
    for (other, second) in small {
      (dictionary, chunks) = built(["({one})*({other})", "f({other}, {one}, {other})"], 2)
      (nodes, formulas) = spelled(dictionary, chunks)
      expect Set.of(nodes).size == nodes.size
      expect formulas == ["({first} 11 {second})", "(f 18 (({second} 19 {first}) 19 {second}))"]

      (apart, its_chunks) = built([one, other], 2)
      (parts, wholes) = spelled(apart, its_chunks)
      expect Set.of(parts).size == parts.size and wholes == [first, second]
    }
  }
}
