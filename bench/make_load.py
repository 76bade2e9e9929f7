"""Writes a journal and some queries to time: python3 bench/make_load.py FOLDER [ARTICLES]

FOLDER/journal has 25,000 articles unless ARTICLES is given, each with 40 formulas. FOLDER/queries
has 300 lines, each with a kind, a query and perhaps a limit, with tabs between them. A tenth are
common shapes, a tenth are broad ones with a limit of 20, and the rest are selective. Both files are
the same every time.
"""
import random
import sys

LETTERS = list("abcdefghijklmnpqrstuvwxyzABCDFGHKLMNPRSTVW")
LETTERS += "alpha beta gamma theta lambda mu sigma omega λ φ x1 x2".split()
FUNCTIONS = "sin cos sqrt log exp sqrt sin cos tan abs det ln".split()
WORDS = """on a the of note bounds sums primes graphs operators groups random spectral theorem
inequalities series elliptic curves convex sets approximation remarks new proof""".split()
SUM, PRODUCT, POWER, ATOM = range(4)
LEVELS = {" + ": SUM, " - ": SUM, "*": PRODUCT, " ": PRODUCT, "/": PRODUCT, "^": POWER}
OPERATORS = [" + "] * 6 + [" - "] * 4 + ["*"] * 3 + [" "] * 2 + ["/"] * 3 + ["^"]

COMMON = ["a^2 + b^2", "x^2", "n + 1", "a_k", "?a^2 + ?b^2", "sqrt(?a)", "f(x)", "1/?a"]
BROAD = ["?a/?b", "?a + ?b", "?a = ?b", "?a*?b", "?a^?b", "?f(?x)", "?a", "?a*?b + ?c", "x"]
SELECTIVE = [
    "(?a + 1)/(?a - 1)", "sin(?x)^2 + cos(?x)^2", "?a*?b + ?a*?c", "(?a + ?b)*(?a - ?b)", "?a/?a",
    "sqrt(?a^2 + ?b^2)", "sum(k, 1, n, ?a/k)", "a_(n + 1) = ?x + a_n", "?a^2 + 2*?a*?b + ?b^2",
    "log(?a*?b) = log(?a) + log(?b)", "?f(x) + ?f(y)", "x^2 + y^2 = z^2", "?a = ?b*(?c + 1)^2",
]

rng = random.Random(1)


def number():
    kind = rng.random()
    if kind < 0.85:
        return rng.choice("1112222334560")
    if kind < 0.93:
        return rng.choice(["pi", "%e", "%i", "0.5"])
    return str(int(rng.random() ** 3 * 1000))


def within(level, part):
    return part[0] if part[1] >= level else f"({part[0]})"


def expression(size, letter):
    """Returns the text of about `size` symbols, and how tightly it holds together."""
    kind = rng.random()
    if size <= 2:
        return (letter() if kind < 0.72 else number()), ATOM
    if size <= 4 and kind < 0.7:
        return rng.choice([
            (f"{letter()}^2", POWER), (f"{letter()}^2", POWER), (f"{letter()} + 1", SUM),
            (f"{letter()}_{rng.choice('kkinj')}", ATOM), (f"{letter()} - 1", SUM),
            (f"2*{letter()}", PRODUCT), (f"{rng.choice('ffg')}({letter()})", ATOM),
        ])
    if 6 <= size <= 8 and kind < 0.08:
        return f"{letter()}^2 + {letter()}^2", SUM
    if kind > 0.88:
        return f"{rng.choice(FUNCTIONS)}({expression(size - 2, letter)[0]})", ATOM
    if kind > 0.86 and size > 7:
        return f"sum({rng.choice('kij')}, 1, n, {expression(size - 5, letter)[0]})", ATOM
    if kind > 0.84:
        return "-" + within(PRODUCT, expression(size - 1, letter)), SUM
    if kind > 0.81:
        return within(ATOM, expression(size - 2, letter)) + "^2", POWER

    operator = rng.choice(OPERATORS)
    level, left_size = LEVELS[operator], rng.randint(1, size - 2)
    left = within(ATOM if level == POWER else level, expression(left_size, letter))
    right = within(level + 1, expression(size - 1 - left_size, letter))
    return left + ("*" if operator == " " and right[0].isdigit() else operator) + right, level


def formula(letter):
    size = rng.randint(200, 400) if rng.random() < 0.002 else int(rng.triangular(5, 51, 33))
    if rng.random() < 0.1:
        return expression(size, letter)[0]
    left = rng.randint(1, max(1, size // 2))
    relation = rng.choice(["="] * 12 + ["<", "<=", ">=", "->"])
    return f"{expression(left, letter)[0]} {relation} {expression(size - 1 - left, letter)[0]}"


def write_journal(out, articles):
    for article in range(articles):
        favorites = rng.sample(LETTERS, 4) + rng.sample("xynkt", 1)
        letter = lambda: rng.choice(favorites if rng.random() < 0.9 else LETTERS)
        print(f"[{' '.join(rng.sample(WORDS, 4)).capitalize()}, {article + 1}]", file=out)
        for _ in range(40):
            print(formula(letter), file=out)


def write_queries(out):
    for n in range(300):
        if n % 10 == 0:
            print("common", COMMON[n // 10 % len(COMMON)], sep="\t", file=out)
        elif n % 10 == 1:
            print("broad", BROAD[n // 10 % len(BROAD)], 20, sep="\t", file=out)
        elif n % 10 < 5:
            print("selective", SELECTIVE[n % len(SELECTIVE)], sep="\t", file=out)
        else:
            name = lambda: rng.choice(["?a", "?a", "?b", "x", "y"])
            print("selective", expression(rng.randint(9, 20), name)[0], sep="\t", file=out)


with open(f"{sys.argv[1]}/journal", "w", encoding="utf-8") as journal:
    write_journal(journal, int(sys.argv[2]) if len(sys.argv) > 2 else 25_000)
with open(f"{sys.argv[1]}/queries", "w", encoding="utf-8") as queries:
    write_queries(queries)
