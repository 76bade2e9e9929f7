# Reviews

## 2027-01-08, at ad4b4d6
No wrong match, wrong count or panic was found. One search takes minutes on a single short formula.

### Bug: `--any-order` takes five minutes to find a weighted mean of twelve values
The journal is:

    [A]
    (1a + 2b + 3c + 4d + 5e + 6f + 7g + 8h + 9i + 10j + 11k + 12l)/(l + k + j + i + h + g + f + e + d + c + b + a)

Search its index with `--any-order` for:

    (1a + 2b + 3c + 4d + 5e + 6f + 7g + 8h + 9i + 10j + 11k + 12l)/(a + b + c + d + e + f + g + h + i + j + k + l)

- **Right:** one whole match, at once. The two differ only in the order of one sum, which is what
  the option is for, and either of them finds itself in about 10 ms or less.
- **Seen:** that match, after 289 s with no output. It took 24 s with 11 letters, and 2.3 s with 10.
- A near miss is slow too. `(a+b+c+d+e+f+g+h+i+j)/10 >= (a b c d e f g h i j)^(1/10)` took 4.7 s to
  rule out the same formula with `z` for its second `j`. With 12 letters I stopped it after 30 s.

README.md warns of slow queries that have "dozens of like terms" or fit "much of a long sum". A
reader wouldn't take twelve terms for either, so I count this as a bug.

### For the owner to decide
Each of these was seen. Most are gaps that README.md or NOTES.md already names.
1. **A formula that starts with `[` and ends with `]` silently becomes a title.** The lines
   `[Lie algebras]`, `[x,y] = -[y,x]` and `x + 1` index as 2 articles and 1 formula, with exit 0,
   and `x + 1` is then credited to the article `x,y] = -[y,x`. Square brackets aren't in the
   notation, but anywhere else in a formula they're reported.
2. **`-o /dev/stdout` can leave a damaged index and exit with 0.**
   `index j -o /dev/stdout >> good.idx` spoils a good index, and
   `index j -o /dev/stdout > new.idx 2>&1` puts the totals into the new one. The next search refuses
   either file.
3. **A file that's created at `-o` while the index is being written is lost,** with exit 0.
4. **Some usual notation is read another way, with no warning,** so searches miss it. `1e-5` is
   `1*e - 5`, `f^-1(x)` is `f^(-1)*x`, and `2pi(r + h)` has a call of `pi`, so `2 pi ?a` doesn't
   find it in any order.
5. **`0 < x < 1` doesn't find `1 > x > 0` with `--any-order`,** since chains group to the left. Rule
   10 in NOTES.md could be read as promising that it does.
6. **`--newest-first --limit 1` can show the oldest article.** `x^2` shows an old `x^2` and not a
   new `y^2 + 1`. This is the open question in NOTES.md.
7. **The slow searches in any order that README.md warns of are real.** `(?a + x)/(?a + y)` took
   76 s on two sums of 1,000 variables. `a^2+b^2+c^2+d^2+e^2+f^2+g^2+h^2 + ?p*?p` was stopped after
   30 s on one sum of 60 squares and `y z`. A query with no repeated name can be slow as well: six
   products of two letters each took 10 s on a sum of 100 products, each of which had one of five
   letters.

### Tried, and right
- About 40,000 random queries on 1,600 small journals, against a new model that shares no code with
  the program or its tests. They covered both formats, both options, limits, counts and blanks'
  values. The first-format indexes came from a copy of the program with its size limit set to 0.
- 1.6 million random lines. Both parsers read the 120,000 good formulas alike, and each of 32,000
  bad ones was refused by itself with one message.
- `--newest-first` against the usual answer reordered, on 300,000 formulas in 74 files with mixed
  line ends, empty articles and articles that span pages. On a million formulas it met the ticket's
  time.
- Journals of 500,000,000 bytes and of one more, 300 large files, 2 million constants, a call with
  300,000 arguments, and an empty journal.
- An index that was cut short, replaced or overwritten during a search, and a journal that was
  rewritten during indexing. Links, pipes, a full disk, and `index` piped into `search`.
- Queries that look like options, odd letters and spaces, byte order marks and UTF-16.
