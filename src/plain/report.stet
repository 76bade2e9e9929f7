// Writes a search's results for a person to read.
import ../batches { Counts }
import ./index { Index }
import ../notation { Symbol }
import ../packed { Damaged }
import ./matcher { Matcher }
import ../options { Options }
import ../pattern { Pattern }
import ./printer
import ./search
import ./uses { Use }

// Searches as written, whatever the options' order. Passes `add` the text of the matches within the
// limit, and returns how many there are in all.
pub fn run<E>(
  source: Index,
  query: Pattern,
  options: Options,
  add: fn([u8]) fails E | Damaged,
) -> Counts {
  found = search.find(source, query, options.direction)
  write(source, query, found.first_items(options.limit), add)
  wholes = found.count(use => use.is_whole())
  Counts { wholes, parts: found.size - wholes }
}

// Passes `add` the text for each use in turn. The parts of one formula share a heading.
fn write<E>(source: Index, query: Pattern, found: [Use], add: fn([u8]) fails E | Damaged) {
  var text = "", checker = Matcher.new()
  for at, use in found {
    text.clear()
    if at == 0 or not shares_heading(found[at - 1], use) {
      formula = source.formula(use.formula)
      text.add("{formula.title}, formula {formula.number}: ")
      add_expression(edit text, source.symbols(formula.term))
    }

    if use.is_whole() {
      text.add("  whole formula\n")
    } else {
      text.add("  part: ")
      add_expression(edit text, source.symbols(use.term))
    }

    bindings = checker.bindings(query, source.store, use.term) else panic("it matched before")
    for binding in bindings {
      text.add("    ?{binding.blank} := ")
      add_expression(edit text, source.symbols(binding.term))
    }

    add(text)
  }
}

fn shares_heading(previous: Use, use: Use) -> Bool {
  previous.formula == use.formula and not previous.is_whole()
}

fn add_expression(edit text: Text, symbols: [Symbol]) {
  printer.write(edit text, symbols)
  text.push('\n')
}
