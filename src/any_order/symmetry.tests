import ./fixtures { query_tokens }

// Lists which later terms of the query's first sum are twins of its first, counting from 1. The sum
// has been placed, and so has all that comes before it.
fn twins_of_first(query: Str) -> Text {
  surveyed = Survey.new(query_tokens(query))
  var symmetry = Symmetry.new(surveyed), terms = List<u32>(), twins = List<Text>()
  sum = symmetry.shape.parts.find_where(part => part.head == layout.sum) else panic("it has one")
  is_placed = List.filled_by(symmetry.shape.parts.size, at => at <= sum)
  symmetry.shape.each_operand(u32(sum), term => terms.push(term))
  for at in 1..terms.size {
    if symmetry.are_twins(terms[0], terms[at], is_placed) { twins.push("{at + 1}") }
  }

  twins.join(" ")
}

test twins_of_first {
  "(a + b + c)/(a b c)"                         => "2 3"
  "(a + b + c)/(a c)"                           => "3"
  "(a + b)/(a^b)"                               => ""
  "a/(a + b)/b"                                 => ""
  "?a ?b + ?a ?c + ?b ?c"                       => "2 3"
  "a b + b c + c d"                             => "3"
  "(a^2 + b^2 + c^2)/(a x + y b + c z)/(x y z)" => "2 3"
  "(a^2 + b^2 + c^2)/(a x + y b + c z)/(x y)/z" => "2"
  "a + a + x + y"                               => "2"
  "a + a + ?b + ?b"                             => "2"
  "(1 + 2)/(1*2)"                               => ""
}

test "an edge of a triangle is no twin of an edge of a hexagon, though they look alike" {
  triangles = "a b + b c + c a + d e + e f + f d"
  hexagon = "p q + q r + r s + s t + t u + u p"
  expect twins_of_first("{triangles} + {hexagon}").words().all(term => (term.to_int() else 7) <= 6)
}
