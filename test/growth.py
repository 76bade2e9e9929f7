#!/usr/bin/env python3
"""Checks that the built program, $PROGRAM, takes about as long however its input is arranged.

Each check compares the processor time of two runs, so it doesn't depend on the machine's speed.
"""
import os

import tool


def seconds(command, *arguments):
    before = os.times()
    command(*arguments, cores=1)
    return os.times().children_user - before.children_user


def index(lines):
    return seconds(tool.index, lines)


def expect_alike(what, usual, odd):
    assert odd < 4 * usual + 1, f"{what} took {odd:.1f} s, against {usual:.1f} s"


# A long formula that recurs costs no more in a large journal than beside it.
comments = ["#" * 1000] * 100_000
alone = index(comments)
for before, after in [("", "+x"), ("x^", ""), ("", "!"), ("f(", ")")]:
    long = before * 1_000_000 + "x" + after * 1_000_000
    apart, together = alone + index([long, long]), index([long, *comments, long])
    expect_alike(f"nested {before}x{after}", apart, together)


def search_sum(term, journal_size, query_size):
    index(["+".join(term.format(n).lstrip("?") for n in range(journal_size))])
    query = "+".join(["?rest", *(term.format(n) for n in range(query_size))])
    return seconds(tool.search, query, "--limit", "0")


# Both searches line up 4 million terms, so the longer query should cost no more.
for term in ["x", "?a", "2", "?a{}", "x{}", "x{0}^y{0}"]:
    expect_alike(f"a sum of {term}", search_sum(term, 200_000, 20), search_sum(term, 4000, 2000))
