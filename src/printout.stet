// Writes a search's batches, as far as its limit.
import ./batches { Batch, Counts }
import ./candidates { Scope }

// Short texts are gathered, to save calls of the system.
const smallest_write = 1 << 15

pub type Printout {
  pub readonly room: Size,  // for how many more matches
  pub readonly counts: Counts = Counts {},
  waiting: List<u8> = [],
  pub readonly scope: ProofOnly<Scope> = proof_only(:wholes),  // that of the last batch
  written: ProofOnly<List<u8>> = proof_only([]),
}

pub fn Printout.new(limit: Size) -> Printout { Printout { room: limit } }

// All that has been written, or will be by the next flush.
spec fn Printout.text(self) -> [u8] { @written + @waiting }

pub fn Printout.add<E>(edit self, batch: Batch, write: fn([u8]) fails E) {
  // No whole formula comes after a match inside a larger one.
  proved require @scope is :wholes or batch.scope is :parts
  claim @scope == batch.scope

  // The batch's text goes after all that came before it, and is cut only at the limit.
  spec count = min(batch.starts.size, old @room)
  claim @room == old @room - count
  claim if succeeds { @text() == (old self).text() + batch.text_of_first(count) }

  // Its matches are counted in its own scope, even past the limit.
  claim every scope in [Scope.wholes, :parts] {
    @counts.of(scope)
      == (old @counts).of(scope) + if scope == batch.scope { batch.count } else { 0 }
  }

  @scope = proof_only(batch.scope)
  @counts.add(batch.scope, batch.count)
  shown = min(batch.starts.size, @room)
  @room -= shown
  text = batch.text_of_first(shown)
  if @waiting.size + text.size >= smallest_write { @flush(write) }
  if text.size >= smallest_write { send(text, edit @written, write) } else { @waiting.extend(text) }
}

pub fn Printout.flush<E>(edit self, write: fn([u8]) fails E) {
  claim if succeeds { @waiting.is_empty() and @written == (old self).text() }

  if not @waiting.is_empty() { send(@waiting, edit @written, write) }
  @waiting.clear()
}

// Only this may call `write`, or the claims above wouldn't be about all that's written.
inline fn send<E>(text: [u8], edit written: ProofOnly<List<u8>>, write: fn([u8]) fails E) {
  write(text)
  written = proof_only(written + text)
}
