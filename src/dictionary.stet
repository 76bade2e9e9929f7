// The subexpressions that formulas refer to by number: the small ones, and all that recur. Any
// other is stored in the one formula that has it, so each distinct subexpression is stored once.
import ./chunk { Chunk }
import ./node { Node, Term, first_term }
import ./numbering { Numbering }
import ./sharing

pub data Dictionary {
  nodes: List<u64>,  // packed, by term. Operands come before the terms that use them
  variables: List<Text>,
  constants: List<Text>,
  small_end: Term,  // the small terms come first, with the commonest of them first
}

// Collects chunks in the journal's order, and merges their small terms.
pub type Builder {
  chunks: List<Chunk> = [],
  merged_terms: List<List<Term>> = [],  // for each chunk, what each of its tokens has become
  small_terms: Numbering = Numbering.new(),
  names: Map<Text, u32> = Map(),
  counts: List<Int> = List.filled(first_term, 0),  // how often each term is a token
}

pub fn Builder.new() -> Builder { Builder {} }

pub fn Builder.add(edit self, take parsed: Chunk) {
  var name_numbers = List<u32>(), merged = unchanged_operators()
  for name, _ in parsed.names {
    next = u32(@names.size)
    name_numbers.push(@names.get_or_insert(name, next))
  }

  for packed in parsed.small_terms.keys {
    small = node.unpack(packed)
    renumbered = if node.is_name(small.head) {
      Node { ..small, left: name_numbers[small.left] }
    } else {
      with_operands_from(merged, small)
    }

    term = first_term + @small_terms.number(renumbered.packed())
    if term == @counts.size { @counts.push(0) }
    @counts[term] += parsed.counts[merged.size]
    merged.push(term)
  }

  @merged_terms.push(merged)
  @chunks.push(Chunk {
    tokens: take parsed.tokens,
    formula_count: parsed.formula_count,
    headings: take parsed.headings,
  })
}

// The start of a table that renumbers tokens.
fn unchanged_operators() -> List<Term> { List.filled_by(first_term, token => u32(token)) }

inline fn with_operands_from(numbers: [Term], parent: Node) -> Node {
  Node { head: parent.head, left: numbers[parent.left], right: numbers[parent.right] }
}

// Returns the dictionary, and the chunks with tokens that refer to it.
pub fn Builder.finish(
  take self,
  bucket_size: Size = sharing.usual_bucket_size,
) -> (Dictionary, List<Chunk>) {
  var dictionary = Dictionary {
    nodes: List.filled(first_term, u64(0)),
    variables: [],
    constants: [],
    small_end: u32(@counts.size),
  }

  var numbers = unchanged_operators()
  numbers.grow_to(@counts.size, 0)
  names = @names.keys()
  for term in @by_popularity() {
    small = node.unpack(@small_terms.keys[term - first_term])
    stored = if node.is_name(small.head) {
      dictionary.add_name(names[small.left], is_variable: small.head == node.variable)
    } else {
      with_operands_from(numbers, small)
    }

    numbers[term] = u32(dictionary.nodes.size)
    dictionary.nodes.push(stored.packed())
  }

  var chunks = take @chunks
  merged_terms = take @merged_terms
  var token_lists = List.filled_by(chunks.size, at => chunks[at].tokens.take())
  token_lists.parallel_each((at, edit tokens) => {
    final = merged_terms[at].map(term => numbers[term])
    for edit token in tokens { token = final[token] }
  })

  sharing.share(edit dictionary.nodes, edit token_lists, bucket_size)
  for at, edit parsed in chunks { parsed.tokens = token_lists[at].take() }
  (dictionary, chunks)
}

// The commonest terms get the shortest numbers. A name is at least as common as any term that has
// it, and was met sooner, so it stays before that term.
fn Builder.by_popularity(self) -> List<Term> {
  var counts = copy @counts
  for at, packed in @small_terms.keys {
    small = node.unpack(packed)
    if node.is_name(small.head) { continue }
    counts[small.left] += @counts[first_term + at]
    counts[small.right] += @counts[first_term + at]
  }

  var terms = List.filled_by(@small_terms.keys.size, at => first_term + u32(at))
  terms.sort_by_int(term => -counts[term])
  terms
}

fn Dictionary.add_name(edit self, name: Str, is_variable: Bool) -> Node {
  edit names = if is_variable { @variables } else { @constants }
  number = names.size
  names.push(name)
  head = if is_variable { node.variable } else { node.head_of_constant(number) }
  Node { head, left: u32(number) }
}
