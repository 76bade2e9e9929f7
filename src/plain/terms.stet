// The store of subexpressions, in which each distinct one appears once.
//
// A term is a record of sizes: its first symbol's code, and then the offset of each operand's
// record, from the last operand to the first. Operands are stored before the terms that use them.
// Two terms are the same expression, letter for letter, exactly when their offsets are equal.
import xxh
import ../codes { Code }
import ../packed { Damaged }

// The offset of a term's record.
pub type Term = Size

// Returns a term's first symbol, and pushes its operands so that the first ends up on top.
pub inline fn open(store: [u8], term: Term, edit stack: List<Term>) -> Code {
  var record = packed.reader_at(store, term)
  code = record.size()
  for _ in 0..codes.arity(code) {
    operand = record.size()
    if operand >= term { fail Damaged {} }  // This rules out a term that contains itself.
    stack.push(operand)
  }

  code
}

pub fn first_code(store: [u8], term: Term) -> Code {
  var record = packed.reader_at(store, term)
  record.size()
}

// Returns all of a term's symbols, in operator-first order.
pub fn expand(store: [u8], term: Term) -> List<Code> {
  var expression = List<Code>(), stack: List<Term> = [term]
  while stack.pop() is some(next) { expression.push(open(store, next, edit stack)) }
  expression
}

// A term's serial number counts the terms that were stored before it.
pub type Serial = Size

// A slot of the hash table is 0 if it's free. Otherwise its low bits are a serial number plus one,
// and its high bits are those of the record's hash, which saves looking at most other records.
const serial_mask: u64 = (1 << 40) - 1

pub type Builder {
  pub readonly store: List<u8>,
  starts: List<Term>,  // by serial number, with the store's size at the end
  slots: List<u64>,
}

pub fn Builder.new() -> Builder {
  Builder { store: [], starts: [0], slots: List.filled(16, u64(0)) }
}

pub fn Builder.count(self) -> Size { @starts.size - 1 }

pub fn Builder.term(self, serial: Serial) -> Term { @starts[serial] }

// Stores each of an expression's subexpressions that's new. Returns, for each of its symbols, the
// serial number of the subexpression that begins there.
pub fn Builder.add(edit self, expression: [Code]) -> List<Serial> {
  var serials = List<Serial>.filled(expression.size, 0), stack = List<Term>()
  for at, code in reverse expression {
    base = stack.size - codes.known_arity(code)
    serials[at] = @intern(code, stack[base..])
    stack.truncate(base)
    stack.push(@starts[serials[at]])
  }

  serials
}

// Writes the record at the end of the store, and takes it back if it was there already.
fn Builder.intern(edit self, code: Code, operands: [Term]) -> Serial {
  start = @store.size
  packed.put_size(edit @store, code)
  for operand in operands { packed.put_size(edit @store, operand) }

  hash = xxh.xxh64(@store[start..])
  var at = @first_slot(hash)
  while @slots[at] != 0 {
    if (@slots[at] ^ hash) & ~serial_mask == 0 {
      serial = Int(@slots[at] & serial_mask) - 1
      if @record(serial) == @store[start..] {
        @store.truncate(start)
        return serial
      }
    }

    at = @next_slot(at)
  }

  serial = @count()
  @slots[at] = slot_for(serial, hash)
  @starts.push(@store.size)
  if 2 * @count() > @slots.size { @grow() }
  serial
}

fn Builder.grow(edit self) {
  @slots = List.filled(2 * @slots.size, u64(0))
  for serial in 0..@count() {
    hash = xxh.xxh64(@record(serial))
    var at = @first_slot(hash)
    while @slots[at] != 0 { at = @next_slot(at) }
    @slots[at] = slot_for(serial, hash)
  }
}

fn Builder.record(self, serial: Serial) -> [u8] { @store[@starts[serial]..@starts[serial + 1]] }

// The table's size is always a power of two.
fn Builder.first_slot(self, hash: u64) -> Size { Int(hash & u64(@slots.size - 1)) }

fn Builder.next_slot(self, at: Size) -> Size { (at + 1) & (@slots.size - 1) }

fn slot_for(serial: Serial, hash: u64) -> u64 {
  require serial < Int(serial_mask)

  (hash & ~serial_mask) | u64(serial + 1)
}
