# Notes

## Rules that always hold
1. A search finds every part of every formula that has the query's shape, and nothing else. However
   slow it is, its answer is never cut short.
2. A blank that I use twice stands for the same expression both times, letter for letter. With
   `--any-order`, the two may be in different orders.
3. Renaming variables consistently, in my query or in a formula, never changes what's found or the
   order that it comes in, even for names such as `theta` and `varphi`. But two different variables
   never stand in for one, in either direction.
4. Whole-formula matches come before matches inside larger formulas, whatever the options.
5. `--newest-first` changes only the order, so no match is lost, added or repeated. With
   `--limit N`, I get exactly the first N of what I'd get without the limit.
6. With `--any-order`, every formula that's found without it is still found, and a whole match stays
   whole. Reordering or regrouping the terms of a sum or the factors of a product, or turning a
   relation round, in my query or in a formula, never changes which formulas are found, how many
   matches each has, or which are whole. A chain of relations groups to the left, so `1 > x > 0`
   isn't `0 < x < 1` turned round.
7. Each distinct subexpression is stored once, however often the journal uses it.
8. Which line ends a journal uses never changes its formulas, its matches or the places of its
   mistakes.
9. When indexing succeeds, a search accepts the index that it saved. A damaged index is refused.
10. Indexing never destroys the contents of a file that isn't an index, and a run that fails never
    spoils the index that I had. So `-o /dev/stdout >> good.idx 2>&1` fails with no message. But if
    I name an index directly and send errors to it, as in `-o good.idx 2>> good.idx`, it gets them.

## Other rules
### Matching
- Two different blanks may stand for the same expression, and a blank may stand for an expression
  that has the query's own variables in it. `x + ?a` finds `y + y`.
- Numbers are compared as they're written, so `2`, `2.0` and `02` all differ.
- `alpha` and `α` are two variables, but `pi`, `π` and `%pi` are one constant.
- `x_1` is `x` with a subscript, so `x_?n` finds it, but `x1` is one variable.
- The `k` of `sum(k, 1, n, k^2)` is the same variable as any other `k` in that formula.
- Terms that are gathered for `using:` or a blank lose their grouping, and a negative one after the
  first is shown as subtracted. So those of `x + (y + (-z))` are shown as `x + y - z`.
- In `?a - ?b`, the second term is `-?b`, so with `--any-order` it takes just one negative term.
- After the index's name, `-h` or `-n` is the query if no other word is.
- If `--limit` is given twice, the later one counts.

### Journals
- Each heading starts a new article, even if an earlier one had the same title.
- `ª` and `º` count as superscripts, since Unicode marks them so.
- An older index may have names that a journal can't give today, until it's built again. A `varphi`
  that was saved as a fixed name is shown as in `%varphi(p)`, and `2ⁿ` is shown as `2*ⁿ`.

### Saving
- `/dev/stdout` and its like count as links, so `-o /dev/stdout >> log` is refused if log has
  something in it that isn't an index.
- `-o /dev/stdout 1<> good.idx` is refused like `>>`, since the old index's end would be left.
- With `-o /dev/stderr`, the totals go to standard output, unless that's the same file or pipe.
- If a stream's file ends up with more than the index, as when another program writes to it too,
  `index` exits with 2.
- If `-o` names a file that mustn't be replaced, that's said in place of the journal's mistakes.
- If `index` can't write its totals, it exits with 2, but the new index has been saved.
