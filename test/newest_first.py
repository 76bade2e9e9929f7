#!/usr/bin/env python3
"""Runs the built program, $PROGRAM, with --newest-first on articles of very different lengths.

All have the same title. Some are empty, thousands have one formula, and some fill several pages.
"""
import itertools
import random
import re

import tool

rng = random.Random(1)
SHAPES = ["x + {}", "{} + y", "(x + {})/(y + 1)", "z^{}", "-(x + {}) + y"]

# The files' names don't follow the journal, and each formula has its article's place in it.
volumes = {
    "c": [3, 0, 20_000, 1, 9000],
    "a": [1] * 10_000 + [4096, 4096],
    "b": [rng.choice([0, 1, 2, 40, 300, 5000]) for _ in range(60)],
}
places = itertools.count(1001)
for name, sizes in volumes.items():
    tool.write_journal(name, [("Same", [rng.choice(SHAPES).format(place) for _ in range(size)])
                              for size, place in zip(sizes, places)])
tool.run("index", *volumes, "-o", "saved")


def rank(entry):
    """Whole formulas come first, and then the newest article."""
    return "whole formula" not in entry, -int(re.search(r": .*?(\d{4,})", entry)[1])


for query in ["?a", "?a + ?b", "t^?n", "-(t + ?a) + u"]:
    for options in [[], ["--any-order"]]:
        search = [query, *options]
        usual = tool.search(*search)
        entries = sorted(re.findall(r"Same.*\n(?: .*\n)+", usual.stdout), key=rank)
        expected = "".join(entries)
        assert len(expected) == len(usual.stdout) and expected != usual.stdout, search

        for cores in [1, 4]:
            found = tool.search(*search, "--newest-first", cores=cores)
            assert (found.stdout, found.stderr) == (expected, usual.stderr), search

        ends = [one.end() for one in re.finditer(r"(?m)^  \S.*\n(?:    .*\n)*", expected)]
        for limit in [1, 20, rng.randrange(1, len(ends)), len(ends) - 1]:
            found = tool.search(*search, "--newest-first", "--limit", str(limit))
            assert found.stdout == expected[:ends[limit - 1]], (search, limit)
            assert found.stderr == f"{usual.stderr.rstrip()} ({limit:,} shown)\n", (search, limit)
