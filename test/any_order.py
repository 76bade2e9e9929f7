#!/usr/bin/env python3
"""Runs the built program, $PROGRAM, with --any-order on long sums, deep formulas and many pages."""
import random

import tool
from tool import index

rng = random.Random(1)


def search(query, *flags, **options):
    return tool.search(query, "--any-order", *flags, codes=(0, 1), **options)


def expect_lines(formula, query, *lines):
    index([formula])
    found = [line.strip() for line in search(query).stdout.splitlines()[1:]]
    assert found == list(lines), (formula[:60], query[:60], [line[:60] for line in found])


def expect_counts(query, wholes, inside):
    summary = search(query, "--limit", "1").stderr
    assert f": {wholes:,} whole, {inside:,} inside" in summary, (query[:60], summary)


def added(terms):
    return " + ".join(terms)


def mixed(items):
    return rng.sample(items, len(items))


for count in [1000, 100_000]:
    letters = [f"x{n}" for n in range(count)]
    plain, other = added(letters), added(mixed(letters))
    squares = added(f"{letter}^2" for letter in letters)

    expect_lines(squares, "a^2 + b^2", f"part: {squares}", "using: x0^2 + x1^2")
    expect_lines(added(["x^2"] * count), "a^2 + b^2")
    expect_lines(f"y^2 + {plain}", "a^2 + b^2")
    expect_lines(f"{plain} - y", "?a + ?b + ?c", "whole formula", "?a := x0", "?b := x1",
                 f"?c := {added(letters[2:])} - y")
    expect_lines(plain, "?a + ?a")
    expect_lines(f"{plain} + {other}", "?a + ?a", "whole formula", f"?a := {plain}")
    expect_lines(f"{plain} + y + {other}", "?a + ?a", f"part: {plain} + y + {other}",
                 f"using: {plain} + {other}", f"?a := {plain}")
    expect_lines(f"(1 + {other})/({plain} - 1)", "(?a + 1)/(?a - 1)", "whole formula",
                 f"?a := {other}")
    expect_lines(f"(1 + y + {other})/({plain} - 1 + z)", "(?a + 1)/(?a - 1)")
    expect_lines(f"{plain} + y = {other} + z", "?a + ?b = ?b + ?a")

# Nothing recurses over a formula or a query.
index(["f(" * 200_000 + "x + 1" + ")" * 200_000, "(1 + " * 100_000 + "x" + ")/2" * 100_000])
expect_counts("g(g(?a))", 1, 199_998)
expect_counts("(?a + 1)/2", 1, 99_999)
index(["-" * 100_000 + "(x + 1)"])
expect_counts(" " + "-" * 100_000 + "(1 + y)", 1, 0)


def any_expression(size):
    """Returns a name, or a tuple of an operator and its operands."""
    if size <= 1:
        return rng.choice("xxyyz12")
    head = rng.choice("+++***/^<=-")
    if head == "-":
        return (head, any_expression(size - 1))
    count = rng.randint(2, min(size, 4)) if head in "+*" else 2
    return (head, *(any_expression(rng.randint(1, size - count + 1)) for _ in range(count)))


def text(tree, is_mixed):
    if isinstance(tree, str):
        return tree
    head, *operands = tree
    if is_mixed and head == "+":
        first, *rest = mixed(operands)
        signed = [term if term[0] == "-" else ("+", term) for term in rest]
        later = [f" {sign} ({text(term, True)})" for sign, term in signed]
        return f"({text(first, True)})" + "".join(later)
    operands = [f"({text(operand, is_mixed)})" for operand in operands]
    if head == "-":
        return f"-{operands[0]}"
    if is_mixed and head == "<":
        return " > ".join(reversed(operands))
    return f" {head} ".join(mixed(operands) if is_mixed and head in "*=" else operands)


def outline(done):
    """Returns the formula of each match, and whether it's whole."""
    matches = []
    for line in done.stdout.splitlines():
        if not line.startswith(" "):
            formula = line.split(":")[0]
        elif not line.startswith("    "):
            matches.append((formula, line == "  whole formula"))
    return matches


# The two rules that must hold, on a journal of several pages with more matches than fit in a batch.
trees = [any_expression(rng.randint(2, 10)) for _ in range(30_000)]
queries = [
    ("+", "?a", "?a"),
    ("+", "a", ("-", "b")),
    ("*", "?a", ("^", "x", "2")),
    ("+", ("*", "?a", "?b"), ("*", "?a", "?c")),
    ("+", ("*", "2", "?a"), "?a"),
    ("<", "1", ("+", "?a", "x")),
    ("=", ("+", "?a", "?b"), ("+", "?a", "?c")),
]
index(text(tree, False) for tree in trees)
expected = {}
for query in queries:
    done = search(text(query, False))
    assert done.stdout == search(text(query, False), cores=1).stdout, query
    expected[query] = outline(done)
    as_written = outline(tool.search(text(query, False), codes=(0, 1)))
    wholes = [match for match in expected[query] if match[1]]
    assert {match[0] for match in as_written} < {match[0] for match in expected[query]}, query
    assert {match for match in as_written if match[1]} <= set(wholes), query
    assert wholes and expected[query][:len(wholes)] == wholes, query
    expect_counts(text(query, False), len(wholes), len(expected[query]) - len(wholes))

index(text(tree, True) for tree in trees)
for query in queries:
    assert outline(search(text(query, True))) == expected[query], query
