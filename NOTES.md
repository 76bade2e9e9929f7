# Notes

## Open questions
- Should `-o /dev/stdout >> good.idx 2>&1` print its error? Errors go to standard error, but there
  the message would be added to good.idx and spoil it. For now rule 7 wins, so it exits with 2 and
  prints nothing. A file that isn't an index does get the message, and so does one that `-o` names
  directly, as in `-o good.idx 2>> good.idx`.

## Rules that always hold
1. A search finds every part of every formula that has the query's shape, and nothing else.
2. A blank that I use twice stands for the same expression both times, letter for letter. With
   `--any-order`, the two may be in different orders.
3. Renaming variables consistently, in my query or in a formula, never changes what's found or the
   order that it comes in. That goes for names such as `theta` and `varphi` too.
4. Two different variables never stand in for one, in either direction.
5. Whole-formula matches come before matches inside larger formulas, even with `--newest-first`.
6. Each distinct subexpression is stored once, however often the journal uses it.
7. A damaged index is refused, and a run that fails never spoils the index that I had.
8. Indexing never destroys the contents of a file that isn't an index.
9. Which line ends a journal uses never changes its formulas, its matches or the places of its
   mistakes.
10. With `--any-order`, reordering or regrouping the terms of a sum or the factors of a product, or
    turning a relation round, in my query or in a formula, never changes which formulas are found,
    how many matches each has, or which are whole. A chain of relations still groups to the left,
    so `0 < x < 1` doesn't find `1 > x > 0`.
11. With `--any-order`, every formula that's found without it is still found, and a whole match
    stays whole.
12. Quick or slow, a search finds every match. Its answer is never cut short.
13. Without `--limit`, `--newest-first` changes only the order. No match is lost, added or repeated.
14. With `--limit N`, I get exactly the first N of what I'd get without the limit.
15. When indexing succeeds, what it saved is an index that a search accepts.

## Other rules
- Two different blanks may stand for the same expression, and a blank may stand for an expression
  that has the query's own variables in it. `x + ?a` finds `y + y`.
- Numbers are compared as they're written, so `2`, `2.0` and `02` all differ.
- `alpha` and `α` are two variables, but `pi`, `π` and `%pi` are one constant.
- `e`, `i` and the `f` of `f(x)` are variables like any other letter.
- `x_1` is `x` with a subscript, so `x_?n` finds it, but `x1` is one variable.
- Bound variables aren't special. The `k` of `sum(k, 1, n, k^2)` is the same variable as any other
  `k` in that formula.
- Without `--any-order`, `a + b + c` is `(a + b) + c`, so `b + c` isn't one of its parts.
- Terms that are gathered for `using:` or a blank lose their grouping, and a negative one after the
  first is shown as subtracted. So those of `x + (y + (-z))` are shown as `x + y - z`.
- In `?a - ?b`, the second term is `-?b`, so with `--any-order` it takes just one negative term.
- A chain of relations groups to the left, so `a < b < c` is `(a < b) < c`.
- Each heading starts a new article, even if an earlier one had the same title.
- After the index's name, `-h` or `-n` is the query if no other word is.
- `/dev/stdout` and its like count as links, so `-o /dev/stdout >> log` is refused if log has
  something in it that isn't an index.
- `-o /dev/stdout 1<> good.idx` is refused like `>>`, since the old index's end would be left.
- With `-o /dev/stderr`, the totals go to standard output, unless that's the same file or pipe.
- If a stream's file ends up with more than the index, as when another program writes to it too,
  `index` exits with 2.
- If `-o` names a file that mustn't be replaced, that's said in place of any mistakes in the journal.
- If `index` can't write its totals, it exits with 2, but the new index has been saved.
- An index that an earlier version saved still opens, at that version's speed. Build it again to
  make searches fast.
- An index that was saved before the `var` names were variables keeps them fixed, and shows them as
  in `%varphi(p)`, until it's built again.
- An index that was saved when a name could have a superscript or subscript letter keeps it, so it
  shows `2ⁿ` as `2*ⁿ`, until its journal is mended and it's built again.
- `ª` and `º` count as superscripts, since Unicode marks them so.
