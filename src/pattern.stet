// What a query asks for, and the rules for its blanks and variables. A term is given as a number,
// which is the same for two expressions just when they're the same, letter for letter.
import ./codes { Code }
import ./notation { Symbol }

// What one of a query's symbols asks for. A variable or a blank has the position of its first use.
pub type Step = fixed(Code) | variable(first: Size) | blank(first: Size)

pub type Pattern { pub readonly query: [Symbol], pub readonly steps: List<Step> }
  claim @steps.size == @query.size
  claim every at in 0..@steps.size { is_step_for(@query, at, @steps[at]) }

spec fn is_step_for(query: [Symbol], at: Int, step: Step) -> Bool {
  match step {
    :fixed(_) => not is_named(query[at])
    :variable(first) => query[at] is :variable(_) and is_first_use(query, first, at)
    :blank(first) => query[at] is :blank(_) and is_first_use(query, first, at)
  }
}

spec fn is_named(symbol: Symbol) -> Bool { symbol is :variable(_) | :blank(_) }

spec fn is_first_use(query: [Symbol], first: Int, at: Int) -> Bool {
  0 <= first <= at and query[first] == query[at] and every i in 0..first { query[i] != query[at] }
}

// The spec's rules for names, where `found` has the term that lies under each symbol of the query.
pub spec fn keeps_names(query: [Symbol], found: [Size]) -> Bool {
  every i in 0..query.size {
    every j in 0..query.size {
      // A blank or a variable that's used twice stands for the same thing both times.
      (if query[i] == query[j] and is_named(query[i]) { found[i] == found[j] })
        // Two different variables never stand in for one.
        and (if query[i] is :variable(_) and query[j] is :variable(_) and query[i] != query[j] {
          found[i] != found[j]
        })
    }
  }
}

spec fn is_numbered(symbol: Symbol, step: Step, names: [Text]) -> Bool {
  if symbol is :constant(name) {
    step is :fixed(code) and names.get(codes.number_of(code)) == name
  }
}

// Returns none if the query has a constant that's not among the names, and so can't match anything.
pub fn compile(query: [Symbol], names: [Text]) -> Pattern? {
  claim (result is none)
    == any symbol in query { symbol is :constant(name) and not names.has(name) }
  claim if result is some(compiled) {
    compiled.query == query
      and every at, symbol in query { is_numbered(symbol, compiled.steps[at], names) }
  }

  var steps = List<Step>()
  for at, symbol in query {
    steps.push(match symbol {
      :operator(operator) => :fixed(codes.of_operator(operator))
      :call(arguments) => :fixed(codes.of_call(arguments))
      :constant(name) => :fixed(codes.of_constant(try names.find_where(known => known == name)))
      :variable(_) => :variable(query[..at].find(symbol) else at)
      :blank(_) => :blank(query[..at].find(symbol) else at)
    })
  }

  Pattern { query, steps }
}

// Returns whether two of the query's symbols need the same term or different ones, or none if
// either will do.
pub fn Pattern.must_be_same(self, one: Size, other: Size) -> Bool? {
  require one < @steps.size and other < @steps.size

  match (@steps[one], @steps[other]) {
    (:variable(first), :variable(second)) => first == second
    (:blank(first), :blank(second)) if first == second => true
    else => none
  }
}

// Those pairs are all that the rules for names ask for.
pub proof fn names_go_by_pairs(pattern: Pattern, found: [Size]) {
  require found.size == pattern.steps.size
  claim keeps_names(pattern.query, found) == every one in 0..found.size {
    every other in 0..found.size {
      if pattern.must_be_same(one, other) is some(is_same) {
        is_same == (found[one] == found[other])
      }
    }
  }
}

// It's quickest to scan this many steps for a variable's term. Any later variables' go in a set.
const scanned_steps = 32

// Whether each name stands for one term throughout, and no two variables for the same one.
pub fn Pattern.is_consistent(self, found: [Size]) -> Bool {
  require found.size == @steps.size
  claim result == keeps_names(@query, found)

  var taken = Set<Size>()
  for at, step in @steps {
    invariant keeps_names(@query[..at], found[..at])
    invariant every term: Size {
      taken.has(term)
        == any i in scanned_steps..at { @steps[i] == :variable(i) and found[i] == term }
    }

    match step {
      :fixed(_) => {}
      :blank(first) => if found[at] != found[first] { return false }
      :variable(first) => {
        if found[at] != found[first] { return false }
        if first < at { continue }
        if @is_taken(found[..min(at, scanned_steps)], found[at]) { return false }
        if at >= scanned_steps and not taken.add(found[at]) { return false }
      }
    }
  }

  true
}

// Whether one of the query's variables lies over `term`, among the first few steps.
fn Pattern.is_taken(self, found: [Size], term: Size) -> Bool {
  require found.size <= @steps.size

  for at, other in found {
    if other == term and @steps[at] is :variable(_) { return true }
  }

  false
}
