#!/usr/bin/env python3
"""Compares the built program, $PROGRAM, with the spec's rules on a large journal.

The tests in src/ cut small journals into tiny pieces. This one outgrows the real sizes: it has
several chunks, buckets and pages, and more small terms than are worked out ahead.

An expression is a name, or a tuple of an operator and its operands.
"""
import functools
import random

import tool

rng = random.Random(1)
LEVELS = {"+": 1, "*": 2, "!": 3, "call": 3}
FORMULAS, PER_ARTICLE = 150_000, 150


def any_name():
    kind = rng.random()
    if kind < 0.35:
        return rng.choice("xyz")
    return f"t{rng.randrange(400)}" if kind < 0.8 else str(int(rng.random() ** 4 * 300))


def any_expression(size, earlier):
    kind = rng.random()
    if size <= 1:
        return any_name()
    if kind < 0.1 and earlier:  # It recurs, close by or far off.
        return rng.choice(earlier[-3:] if kind < 0.05 else earlier)
    if kind < 0.17:
        made = ("!", any_expression(size - 1, earlier))
    elif kind < 0.3:
        count = rng.randint(1, 3)
        arguments = [any_expression((size - 1) // count, earlier) for _ in range(count)]
        made = ("call", rng.choice("fg"), *arguments)
    else:
        left = rng.randrange(1, size)
        made = (rng.choice("+*"), *(any_expression(n, earlier) for n in (left, size - left)))
    if size <= 6:
        earlier.append(made)
    return made


@functools.cache
def text(tree, loosest=0):
    if isinstance(tree, str):
        return tree
    head, first, *rest = tree
    level = LEVELS[head]
    if head == "call":
        written = f"{first}({', '.join(text(one) for one in rest)})"
    elif head == "!":
        written = text(first, level) + "!"
    else:
        written = text(first, level) + (" + " if head == "+" else "*") + text(rest[0], level + 1)
    return f"({written})" if level < loosest else written


def parts(tree):
    return [tree] if isinstance(tree, str) else [tree] + [p for one in tree[1:] for p in parts(one)]


def is_variable(tree):
    return isinstance(tree, str) and tree[0].isalpha()


def fits(query, tree, names):
    """Notes in `names` what each of the query's blanks and variables stands for."""
    if isinstance(query, tuple):
        return (isinstance(tree, tuple) and tree[0] == query[0] and len(tree) == len(query)
                and all(fits(one, other, names) for one, other in zip(query[1:], tree[1:])))
    if query[0].isdigit():
        return tree == query
    if is_variable(query) and query not in names:
        taken = [value for name, value in names.items() if is_variable(name)]
        if not is_variable(tree) or tree in taken:
            return False
    return names.setdefault(query, tree) == tree


def search(journal, query):
    """Returns the text of each whole-formula match, and of each other one."""
    wholes, inside = [], []
    for place, distinct in journal:
        heading = f"{place}: {text(distinct[0])}\n"
        first = len(inside)
        for part in distinct:
            names = {}
            if not fits(query, part, names):
                continue
            blanks = "".join(f"    {name} := {text(names[name])}\n" for name in names if "?" in name)
            if part is distinct[0]:
                wholes.append(f"{heading}  whole formula\n{blanks}")
            else:
                inside.append(f"{heading * (len(inside) == first)}  part: {text(part)}\n{blanks}")
    return wholes, inside


earlier = []
formulas = [any_expression(rng.randint(1, 10), earlier) for _ in range(FORMULAS)]
journal = []
for n, formula in enumerate(formulas):
    article, number = divmod(n, PER_ARTICLE)
    distinct = list(dict.fromkeys(parts(formula)))
    journal.append((f"Article {article}, formula {number + 1}", distinct))

starts = range(0, FORMULAS, PER_ARTICLE)
totals = tool.index_articles(
    (f"Article {article}", map(text, formulas[start:start + PER_ARTICLE]))
    for article, start in enumerate(starts)
).stdout

# The program counts what it stored, so this would be higher if anything were stored twice.
everything = {part for _, distinct in journal for part in distinct}
assert f" {len(everything):,} distinct subexpressions" in totals, (len(everything), totals)
assert sum(all(isinstance(one, str) for one in part) for part in everything) > 70_000

# Each article's formulas keep their order.
articles = [journal[start:start + PER_ARTICLE] for start in starts]
newest_first = [formula for article in reversed(articles) for formula in article]

for query in [
    # The tree alone counts these.
    "u",
    ("+", "u", "v"),
    ("*", "?a", "?a"),
    ("+", ("*", "u", "?a"), ("*", "v", "?a")),
    ("call", "?f", "?a", "1"),
    ("call", "h", "?a"),
    # These have a rare constant, or are deeper than a key.
    ("*", "?a", "250"),
    ("call", "h", "?a", "u", "?a"),
    ("+", "?a", ("*", "u", ("+", "v", "0"))),
]:
    wholes, inside = search(journal, query)
    assert wholes and inside, f"the journal should have both kinds of match for {text(query)}"
    counts = f": {len(wholes):,} whole, {len(inside):,} inside"
    for options, matches in [
        ([], wholes + inside),
        (["--newest-first"], sum(search(newest_first, query), [])),
    ]:
        for limit in [None, 3, len(wholes) + len(inside) // 2]:
            arguments = [text(query), *options, *(["--limit", str(limit)] if limit else [])]
            found = tool.search(*arguments)
            assert counts in found.stderr, (arguments, counts, found.stderr)
            assert found.stdout == "".join(matches[:limit]), arguments
