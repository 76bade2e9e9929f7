// Checks, for twins.stet, whether two operands of a query could change places if its names did too,
// as the first two of `(a + b + c)/(a b c)` could.
//
// Hashes propose a renaming, and an exact check decides. Missing one only makes a search slower.
import ../node { first_term }
import ../numbering { hash }
import ./flat
import ./layout { Layout, is_unordered }
import ./survey { Survey }

// After going over so many parts it stops looking, so that a huge query isn't slow to plan.
const most_effort = 1 << 21

pub type Symmetry {
  tokens: [u32],          // the query's, with all the names that it uses once made the same
  shape: read Layout,     // of those
  leaves: Map<u32, u32>,  // each name's or constant's class
  effort: Int = 0,
}

pub fn Symmetry.new(query: read Survey) -> Symmetry {
  var leaves = Map<u32, u32>()
  for at, part in query.blurred.parts {
    if part.head >= first_term { leaves[part.head] = query.blurred.classes[at] }
  }

  Symmetry { tokens: query.blurred_tokens, shape: query.blurred, leaves }
}

// It's true only if some renaming turns one operand into the other, and leaves every part that has
// been placed the same as it was. Those include the whole query.
pub fn Symmetry.are_twins(edit self, one: u32, other: u32, is_placed: [Bool]) -> Bool {
  require is_placed[0]

  if @shape.classes[one] == @shape.classes[other] { return true }
  renaming = @propose(one, other, is_placed) else return false
  if renaming.any((name, image) => @kind_of(name) != @kind_of(image)) { return false }

  count = @shape.parts.size
  @effort += 4 * count
  renamed = @tokens.map(token => renaming.get(token) else token)
  both = survey.classified([layout.comma] + @tokens + renamed)
  (before, after) = (both.classes[1..=count], both.classes[1 + count..])
  for at in 0..count {
    if is_placed[at] and before[at] != after[at] { return false }
  }

  after[one] == before[other]
}

// Repeated variables are one kind, and repeated blanks another. Nothing else can be renamed.
fn Symmetry.kind_of(self, token: u32) -> u64 {
  general = survey.unnamed(@tokens, token)
  2 * u64(general) + u64(Int(token == general))
}

// Colors the names by their surroundings, once with each operand marked. Then each name whose two
// colors differ is paired with one that has the right color, and that's taken into account in turn.
fn Symmetry.propose(edit self, one: u32, other: u32, is_placed: [Bool]) -> Map<u32, u32>? {
  if @effort > most_effort { return none }
  var from = List.filled(@shape.class_count, u64(0)), renaming = Map<u32, u32>()
  for token, class in @leaves { from[class] = @kind_of(token) }
  var to = copy from
  while @effort <= most_effort {
    @effort += 2 * @shape.parts.size
    @recolor(edit from, one, is_placed)
    @recolor(edit to, other, is_placed)

    moved = @leaves.entry_list().filter(leaf => from[leaf.value] != to[leaf.value])
    name = moved.first_where(leaf => not renaming.has(leaf.key)) else return renaming
    image = try moved.first_where(leaf => to[leaf.value] == from[name.value])
    renaming[name.key] = image.key
    from[name.value] = hash(u64(name.key))
    to[image.value] = from[name.value]
  }

  none
}

// Mixes into each name's color what's around each of its uses.
fn Symmetry.recolor(self, edit colors: [u64], marked: u32, is_placed: [Bool]) {
  parts = @shape.parts
  var hashes = List.filled(parts.size, u64(0))
  for at, part in reverse parts {
    head = if part.head >= first_term { colors[@shape.classes[at]] } else { u64(part.head) }
    tag = if is_placed[at] { 2 + at } else { Int(at == marked) }
    side = Int(part.is_second and not is_unordered(parts[part.parent].head))
    hashes[at] = hash(hash(hashes[at] +% hash(head)) +% u64(2 * tag + side))
    if at > 0 { hashes[part.parent] +%= hashes[at] }
  }

  for at, part in parts {
    if at > 0 { hashes[at] = hash(hash(hashes[part.parent]) +% hashes[at]) }
    if part.head >= first_term { colors[@shape.classes[at]] +%= hashes[at] }
  }
}
