// Decides whether a stored term has a query's shape.
import ../codes
import ../pattern { Pattern, keeps_names }
import ./terms { Term }

pub data Binding { blank: Str, term: Term }

// Holds the working memory for matching, so that trying a term doesn't allocate.
pub type Matcher {
  found: List<Term> = [],  // the subexpression that lies under each of the query's symbols
  stack: List<Term> = [],
}

pub fn Matcher.new() -> Matcher { Matcher {} }

pub fn Matcher.matches(edit self, query: Pattern, store: [u8], term: Term) -> Bool {
  claim if succeeds and result {
    @found.size == query.query.size and keeps_names(query.query, @found)
  }

  @line_up(query, store, term) and query.is_consistent(@found)
}

// Returns what each blank stands for, in order of first use, or none if the term doesn't match.
pub fn Matcher.bindings(edit self, query: Pattern, store: [u8], term: Term) -> List<Binding>? {
  if not @matches(query, store, term) { return none }
  var bindings = List<Binding>()
  for at, symbol in query.query {
    if symbol is :blank(blank) and query.steps[at] == :blank(at) {
      bindings.push(Binding { blank, term: @found[at] })
    }
  }

  bindings
}

// Fills in `found`. Returns false unless the term has the query's operators and constants, and a
// variable wherever the query has one.
fn Matcher.line_up(edit self, query: Pattern, store: [u8], term: Term) -> Bool {
  @found.clear()
  @stack.clear()
  @stack.push(term)
  for step in query.steps {
    next = @stack.pop() else panic("a query is one whole expression")
    @found.push(next)
    fits = match step {
      :fixed(code) => terms.open(store, next, edit @stack) == code
      :variable(_) => codes.is_variable(terms.open(store, next, edit @stack))
      :blank(_) => true
    }

    if not fits { return false }
  }

  true
}
