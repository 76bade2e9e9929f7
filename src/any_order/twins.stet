// Finds the operands of a query that could change places, for the plan (plan.stet). Any match then
// gives another, so the matcher only lays twins over the formula from left to right.
//
// Copies (survey.stet) are always twins. Whether others are, such as the terms of
// `(a + b)/(a b)`, depends on what has been placed. So an operand's are found when its turn comes.
import ./agenda { Agenda }
import ./survey { Survey }
import ./symmetry { Symmetry }

pub data Twins {
  previous: u32? = none,      // one that's placed before it
  later: Size = 0,            // how many are placed after it
  must_differ: Bool = false,  // no two can lie over operands that are the same
}

pub type TwinFinder {
  query: read Survey,
  symmetry: Symmetry,
  leaders: List<u32?>,  // by part, the last operand that was found to be symmetric with it
}

pub fn TwinFinder.new(query: read Survey) -> TwinFinder {
  leaders = List<u32?>.filled(query.shape.parts.size, none)
  TwinFinder { query, symmetry: Symmetry.new(query), leaders }
}

// Takes the operand that the agenda has just given, before it's placed.
pub fn TwinFinder.twins_of(edit self, at: u32, agenda: Agenda) -> Twins {
  (copies, names) = (@query.copies[at], @query.names[at])
  Twins {
    previous: @leaders[at] else copies.previous,

    // With no name left to swap, only its copies can be twins, and that's much quicker to tell.
    later: if agenda.has_open_name(at) { @lead_symmetric(at, agenda) } else { copies.later },
    must_differ: names.has_own_variable and not names.has_blank,
  }
}

// Makes an operand the leader of the waiting ones that are symmetric with it, and counts them.
fn TwinFinder.lead_symmetric(edit self, at: u32, agenda: Agenda) -> Size {
  var count = 0
  agenda.each_look_alike(at, other => if @symmetry.are_twins(at, other, agenda.is_placed) {
    @leaders[other] = at
    count += 1
  })

  count
}
