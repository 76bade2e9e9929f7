// Matches are found and put into text a batch at a time, so that several cores can share the work,
// and no answer has to fit in memory.
import ./candidates { Scope }
import ./packed { Damaged }
import ./printer { Output }

// A formula's place among those to go through, and how many of its matches have been dealt with.
pub data Cursor { formula: Size, matches: Size = 0 }

// Some matches that follow each other. Those past the limit are only counted.
pub type Batch {
  pub readonly scope: Scope,
  pub readonly count: Size = 0,
  pub text: Output = Output.new(),
  pub readonly starts: List<Size> = [],  // where each match's text starts
  pub readonly rest: Cursor? = none,     // where to go on from, if the text was long enough to stop
}

pub fn Batch.new(scope: Scope) -> Batch { Batch { scope } }

// An empty batch that leaves all of its formulas for the next.
pub fn Batch.unstarted(scope: Scope) -> Batch { Batch { scope, rest: Cursor { formula: 0 } } }

pub fn Batch.text_of_first(self, matches: Size) -> [u8] {
  @text.bytes[..@starts.get(matches) else @text.size]
}

// What becomes of a match that's offered to a batch.
pub type Fate =
  | shown    // it's counted, and the caller has to add its lines to the text
  | counted  // it's past the limit, so it's counted along with the formula's later ones
  | put_off  // the text is over `most_bytes`, so the next batch starts with it

// Takes the match at `cursor`, and how many its formula has in all.
pub inline fn Batch.offer(
  edit self,
  cursor: Cursor,
  total: Size,
  limit: Size,
  most_bytes: Size,
) -> Fate {
  // No match is dropped: it's counted, and shown if it's within the limit, or else it's put off.
  claim if succeeds {
    match result {
      :shown => old @starts.size < limit
        and @starts.size == old @starts.size + 1
        and @count == old @count + 1
      :counted => old @starts.size >= limit
        and @starts == old @starts
        and @count == old @count + total - cursor.matches
      :put_off => @rest == cursor and @starts == old @starts and @count == old @count
    }
  }

  if @starts.size >= limit {
    @count = Size.of(@count + total - cursor.matches) else fail Damaged {}
    return :counted
  }

  if @text.size > most_bytes {
    @rest = cursor
    return :put_off
  }

  @count = Size.of(@count + 1) else fail Damaged {}
  @starts.push(@text.size)
  :shown
}

pub data Counts { wholes: Size = 0, parts: Size = 0 }

pub fn Counts.of(self, scope: Scope) -> Size {
  match scope {
    :wholes => @wholes
    :parts => @parts
  }
}

pub fn Counts.add(edit self, scope: Scope, count: Size) {
  match scope {
    :wholes => @wholes += count
    :parts => @parts += count
  }
}
