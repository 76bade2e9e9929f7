# Reviews

## 2027-01-08, at ad4b4d6
No wrong match, wrong count or panic was found. One search takes minutes on a single short formula.

### Bug: `--any-order` takes five minutes to find a weighted mean of twelve values
The journal is:

    [A]
    (1a + 2b + 3c + 4d + 5e + 6f + 7g + 8h + 9i + 10j + 11k + 12l)/(l + k + j + i + h + g + f + e + d + c + b + a)

Search its index with `--any-order` for:

    (1a + 2b + 3c + 4d + 5e + 6f + 7g + 8h + 9i + 10j + 11k + 12l)/(a + b + c + d + e + f + g + h + i + j + k + l)

- **Right:** one whole match, at once. The two differ only in the order of one sum, which is what
  the option is for, and either of them finds itself in about 10 ms or less.
- **Seen:** that match, after 289 s with no output. It took 24 s with 11 letters, and 2.3 s with 10.
- A near miss is slow too. `(a+b+c+d+e+f+g+h+i+j)/10 >= (a b c d e f g h i j)^(1/10)` took 4.7 s to
  rule out the same formula with `z` for its second `j`. With 12 letters I stopped it after 30 s.

README.md warns of slow queries that have "dozens of like terms" or fit "much of a long sum". A
reader wouldn't take twelve terms for either, so I count this as a bug.

### For the owner to decide
Each of these was seen. Most are gaps that README.md or NOTES.md already names.
1. **A formula that starts with `[` and ends with `]` silently becomes a title.** The lines
   `[Lie algebras]`, `[x,y] = -[y,x]` and `x + 1` index as 2 articles and 1 formula, with exit 0,
   and `x + 1` is then credited to the article `x,y] = -[y,x`. Square brackets aren't in the
   notation, but anywhere else in a formula they're reported.
2. **`-o /dev/stdout` can leave a damaged index and exit with 0.**
   `index j -o /dev/stdout >> good.idx` spoils a good index, and
   `index j -o /dev/stdout > new.idx 2>&1` puts the totals into the new one. The next search refuses
   either file.
3. **A file that's created at `-o` while the index is being written is lost,** with exit 0.
4. **Some usual notation is read another way, with no warning,** so searches miss it. `1e-5` is
   `1*e - 5`, `f^-1(x)` is `f^(-1)*x`, and `2pi(r + h)` has a call of `pi`, so `2 pi ?a` doesn't
   find it in any order.
5. **`0 < x < 1` doesn't find `1 > x > 0` with `--any-order`,** since chains group to the left. Rule
   10 in NOTES.md could be read as promising that it does.
6. **`--newest-first --limit 1` can show the oldest article.** `x^2` shows an old `x^2` and not a
   new `y^2 + 1`. This is the open question in NOTES.md.
7. **The slow searches in any order that README.md warns of are real.** `(?a + x)/(?a + y)` took
   76 s on two sums of 1,000 variables. `a^2+b^2+c^2+d^2+e^2+f^2+g^2+h^2 + ?p*?p` was stopped after
   30 s on one sum of 60 squares and `y z`. A query with no repeated name can be slow as well: six
   products of two letters each took 10 s on a sum of 100 products, each of which had one of five
   letters.

### Tried, and right
- About 40,000 random queries on 1,600 small journals, against a new model that shares no code with
  the program or its tests. They covered both formats, both options, limits, counts and blanks'
  values. The first-format indexes came from a copy of the program with its size limit set to 0.
- 1.6 million random lines. Both parsers read the 120,000 good formulas alike, and each of 32,000
  bad ones was refused by itself with one message.
- `--newest-first` against the usual answer reordered, on 300,000 formulas in 74 files with mixed
  line ends, empty articles and articles that span pages. On a million formulas it met the ticket's
  time.
- Journals of 500,000,000 bytes and of one more, 300 large files, 2 million constants, a call with
  300,000 arguments, and an empty journal.
- An index that was cut short, replaced or overwritten during a search, and a journal that was
  rewritten during indexing. Links, pipes, a full disk, and `index` piped into `search`.
- Queries that look like options, odd letters and spaces, byte order marks and UTF-16.

## 2027-01-08, second review, at ccad736
No wrong match, wrong count, lost file or panic was found. There's one more kind of slow search. The
code hasn't changed since the review above, so its bug and its list are still open.

### Bug: `--any-order` takes minutes on a textbook expansion that has four to six blanks
Each journal below is `[A]` and one formula, and each search has `--any-order`. Unlike the bug
above, these are slow only with blanks.

1. The sum of the products of six values in pairs, with its 15 terms in another order.

       formula: a b + a c + b c + a d + b d + c d + a e + b e + c e + d e + a f + b f + c f + d f + e f
       query:   ?a ?b + ?a ?c + ?a ?d + ?a ?e + ?a ?f + ?b ?c + ?b ?d + ?b ?e + ?b ?f + ?c ?d + ?c ?e + ?c ?f + ?d ?e + ?d ?f + ?e ?f

   - **Right:** one whole match, within seconds. The same query with no `?` finds it in 5 ms.
   - **Seen:** no output in 9 minutes, when I stopped it.

2. `(1 + ?a)(1 + ?b)(1 + ?c)(1 + ?d)` multiplied out, in the very order that the author used.

       formula: 1 + 2x + k y + z + w + 2x k y + 2x z + 2x w + k y z + k y w + z w + 2x k y z + 2x k y w + 2x z w + k y z w + 2x k y z w
       query:   1 + ?a + ?b + ?c + ?d + ?a ?b + ?a ?c + ?a ?d + ?b ?c + ?b ?d + ?c ?d + ?a ?b ?c + ?a ?b ?d + ?a ?c ?d + ?b ?c ?d + ?a ?b ?c ?d

   - **Right:** one whole match, within seconds, in which the blanks are `2*x`, `k*y`, `z` and `w`.
   - **Seen:** one whole match, after 444 s, even with `--limit 0`. With `y` for each `k y` it took
     25 s, though a search without the option finds that formula in 2 ms.

3. A short query, and a formula that has nothing to do with it.

       formula: a1 b1 + a2 b2 + ... + a24 b24   (written out in full)
       query:   ?a ?b + ?a ?c + ?a ?d + ?b ?c + ?b ?d + ?c ?d

   - **Right:** no matches, within seconds. The same query with no `?` says so in 2 ms.
   - **Seen:** no matches, after 67 s.

README.md warns of "many blanks that are each repeated", "dozens of like terms" and "a long sum", and
the third case comes close to the last. But the ticket for the option allowed only contrived queries
to be slow. The first two aren't contrived, and a reader wouldn't call four blanks many, so I count
this as a bug.

### For the owner to decide
Each of these was seen, and the first three exit with 0 and give no warning.
1. **A formula that starts with `#` is dropped as a comment,** such as `#S = 2^n` for the size of a
   set. The article's later formulas are then numbered one too low.
2. **More pasted notation is read another way, so searches miss it.** `E = m c^2 (1)` is multiplied
   by its equation number, so `E = m c^2` doesn't find it. `(x+1)ⁿ` is a product with a variable
   `ⁿ`. The italic `𝜋` (U+1D70B) is a variable, so `pi r^2` misses `𝜋 r^2`. `2πr(r+h)` and `xsin(x)`
   call the functions `πr` and `xsin`. `a +- b` is `a + (-b)`, and `sqrt(1,000)` has two arguments.
3. **Joining volumes with `cat` can lose a title.** If one ends in a comment with no line end, the
   next one's first heading joins that comment, and its formulas go to the article before. Giving
   `index` the files separately is safe.
4. **`-o` refuses a named pipe, and `>(gzip > j.idx.gz)`,** with a clear error. The first version
   did too. README.md doesn't say so, and `-o /dev/stdout` into a pipe works.

### Tried, and right
- Five earlier versions, built from the history. The four that have today's format save the same
  bytes as today's does, on two journals. On 1,336 queries made from those journals' formulas, today's
  program gave the first version's output, from its own index and from the first version's. With
  `--any-order`, `--newest-first` or both, the two formats agreed. One journal had 500,000 very short
  formulas and 70 constants.
- Every Unicode character, in twelve places in names, formulas, titles and comments. All that wasn't
  reported as a mistake was indexed, and the index could be searched.
- Three runs of `index` at once to one `-o`, with searches going on, and 160 runs that were sent one
  of four signals. Each search saw a whole index, and no stray file was left.
- Odd paths for `-o`: `..` after a link, dangling and looping links, folders, names that aren't
  UTF-8 or have 255 bytes. A replaced index keeps its mode and owner.
- Closed, full and non-blocking streams, limits on a file's size and on open files, and about 30 odd
  command lines.
- The benchmark's queries with `--any-order --limit 20` on a million formulas, of which the slowest
  took 1.5 s. Determinants up to 5 by 5 in letters, Euler's four-square identity and the quartic's
  discriminant are found at once.
