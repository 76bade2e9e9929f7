import ../model { Sketch }

fn reprinted(text: Str) -> Text {
  var out = ""
  write(edit out, parser.parse_query(text))
  out
}

test "text that's already tidy is printed as it was" {
  text = each(
    "x = (-b +/- sqrt(b^2 - 4*a*c))/(2*a)",
    "%e^(%i*pi) + 1 = 0",
    "a - (b - c) - (-d)",
    "(a^b)^c^d",
    "-a*b + (-a)*b",
    "(n + 1)!/n!",
    "f'(x) -> J_0(x, ?y)_n",
    "a_(i_j)_k",
    "%log_2(%sin) != %zeta(0.5)",
  )

  expect reprinted(text) == text
}

test "spare brackets and spaces go, and products are spelled out" {
  expect reprinted("((a))+(2b  c)") == "a + 2*b*c"
  expect reprinted("%sin(π)") == "sin(pi)"
}

test "what's printed parses back to the same symbols" (sketch: Sketch) {
  text = sketch.tree().text()
  printed = reprinted(text)
  expect parser.parse_query(printed) == parser.parse_query(text)
}

test "nesting has no limit" {
  text = "f(".repeat(50_000) + "x" + ")".repeat(50_000)
  expect reprinted(text) == text
}
