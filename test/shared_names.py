#!/usr/bin/env python3
"""Times the built program, $PROGRAM, with --any-order on formulas whose terms share their names.

Each is a textbook formula or a near miss, with its terms in various orders. The queries have up to
30 letters or 20 blanks.
"""
import itertools
import random
import resource

import tool

rng = random.Random(1)
WHOLE, INSIDE, NOTHING = "1 whole, 0 inside", "0 whole, 1 inside", "no matches"


def one_second():
    resource.setrlimit(resource.RLIMIT_CPU, (1, 1))


def expect(summary, query, formula):
    tool.index([formula])
    done = tool.attempt("search", "saved", query, "--any-order", capture_output=True, text=True,
                        preexec_fn=one_second)
    assert done.returncode >= 0, f"over a second for {query} in {formula}"
    assert summary in done.stderr, (query, formula, done.stderr)


def arranged(items):
    items = list(items)
    return rng.choice([items, items[::-1], rng.sample(items, len(items))])


def added(terms):
    return " + ".join(arranged(terms))


def times(factors):
    return "*".join(arranged(factors))


def equal(left, right):
    return " = ".join(arranged([left, right]))


def weighted(names):
    return added(times([str(n + 1), name]) for n, name in enumerate(names))


def pairs(names):
    return zip(names[::2], names[1::2])


def dot(names):
    return added(times(pair) for pair in pairs(names))


def squares(names):
    return added(f"{name}^2" for name in names)


# Each uses its letters in two places, and is given them once for each.
FORMULAS = [
    lambda x, y: f"({weighted(x)})/({added(y)})",
    lambda x, y: f"({added(x)})/({weighted(y)})",
    lambda x, y: equal(f"({added(x)})^(1 + 1/2 + 1/3)", weighted(y)),
    lambda x, y: added([f"m ({added(x)})", f"(-({weighted(y)}))"]),
    lambda x, y: f"({added(x)})/{len(x)} >= ({times(y)})^(1/{len(x)})",
    lambda x, y: equal(f"log({times(x)})", added(f"log({name})" for name in y)),
    lambda x, y: f"({added(x)})^2 <= {len(x)} ({squares(y)})",
    lambda x, y: f"({dot(x)})/({added(y[::2])}) < ({added(y[1::2])})",
    lambda x, y: f"({dot(x)})^2 <= ({squares(y[::2])}) ({squares(y[1::2])})",
    lambda x, y: equal(times(f"({a} + {b})" for a, b in pairs(x)), dot(y)),
]

for formula, count, _ in itertools.product(FORMULAS, [12, 20], range(4)):
    letters = list("abcdefghijklnopqrstu"[:count])
    renamed = rng.sample(letters, count)
    missed = list(renamed)
    missed[rng.randrange(count)] = "z"
    for names in [letters, [f"?{letter}" for letter in letters]]:
        expect(WHOLE, formula(names, names), formula(renamed, renamed))
        expect(NOTHING, formula(names, names), formula(renamed, missed))
        expect(NOTHING, formula(names, names), formula(missed, renamed))
    expect(NOTHING, formula(renamed, missed), formula(letters, letters))

# A sum that has room for more terms offers its letters more choices than a product that hasn't.
for form in ["({0})/({1})", "({1})/({0})"]:
    letters = [f"x{n}" for n in range(30)]
    extra = [f"y{n}" for n in range(10)]
    query = form.format(added(letters + ["?r"]), times(letters))
    expect(WHOLE, query, form.format(added(letters + extra), times(letters)))
    expect(NOTHING, query, form.format(added(letters + extra), times(letters[1:] + ["z"])))


def products(names, sizes):
    return [times(some) or "1" for size in sizes for some in itertools.combinations(names, size)]


def squared(names):
    return [f"({name})^2" for name in names] + [f"2*{pair}" for pair in products(names, [2])]


# Each gives the terms of a sum, and is tried with up to so many blanks.
EXPANSIONS = [
    (lambda names: products(names, [2]), 7),
    (lambda names: products(names, [3]), 7),
    (lambda names: products(names, [1, 2]), 7),
    (lambda names: products(names, range(len(names) + 1)), 5),
    (squared, 7),
]

VALUES = [list("xyzwuvt"), ["2*x", "k*y", "z", "w", "3*u*v", "t", "p*q"]]
UNRELATED = [f"a{n}*b{n}" for n in range(24)]

for (terms_of, most), values, _ in itertools.product(EXPANSIONS, VALUES, range(3)):
    for count in range(4, most + 1):
        query = added(terms_of([f"?{letter}" for letter in "abcdefg"[:count]]))
        terms = terms_of(rng.sample(values[:count], count))
        missed = list(terms)
        missed[rng.randrange(len(terms))] = "r*s"
        expect(WHOLE, query, added(terms))
        expect(INSIDE, query, added(terms + UNRELATED))
        expect(NOTHING, query, added(missed))
        expect(NOTHING, query, added(missed + UNRELATED))
        expect(NOTHING, query, added(UNRELATED))
        expect(WHOLE, equal("y0", query), equal("y0", added(terms)))
        expect(NOTHING, equal("y0", query), equal("y0", added(missed)))
