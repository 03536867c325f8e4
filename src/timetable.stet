// When each gadget fires. A gadget pulls its strings whether or not it works, so this depends only
// on the machine, and can be shown before the morning begins.
part proofs/timetable

import ./cards { Card }
import ./machine { Machine, Shelf, Trigger, room_of, shelf_count }
import ./world { Place }

// A gadget's turn to fire, so many minutes after the clock.
pub data Cue { minute: Int, shelf: Shelf, card: Card }

pub fn Cue.room(self) -> Place { room_of(@shelf) }

pub fn Cue.is_before(self, other: Cue) -> Bool {
  @minute < other.minute or (@minute == other.minute and @shelf < other.shelf)
}

// Lists the gadgets that the clock sets off, directly or through others, in the order they fire.
pub fn cues_of(built: Machine) -> List<Cue> {
  claim is_in_order(result)
  claim has_no_repeats(result)

  // Each cue comes its card's delay after the pull on its string, and no pull goes unanswered.
  claim is_timetable_of(built, result)

  // However the strings are tied, the timetable comes to an end.
  claim terminates
  claim never panics

  var cues = List<Cue>()
  while next_cue(built, cues) is some(next) {
    decreases shelf_count - cues.size
    invariant cues.size <= shelf_count
    invariant every cue in cues { 0 <= cue.minute <= 5 * cues.size }
    invariant is_in_order(cues) and has_no_repeats(cues)
    invariant every cue in cues { is_due(built, cues, cue) }
    invariant every shelf in 0..shelf_count {
      if pending_cue(built, cues, shelf) is some(pending) {
        every cue in cues { cue.is_before(pending) }
      }
    }

    cues.push(next)
    proof pigeonhole_in_range(cues, cue => cue.shelf, 0, shelf_count)
  }

  cues
}

// The first of the gadgets whose strings have been pulled, and that haven't fired yet.
fn next_cue(built: Machine, fired: [Cue]) -> Cue? {
  var first: Cue? = none
  for shelf in 0..shelf_count {
    pending = pending_cue(built, fired, shelf) else continue
    if first is some(earlier) and earlier.is_before(pending) { continue }
    first = pending
  }

  first
}

fn pending_cue(built: Machine, fired: [Cue], shelf: Shelf) -> Cue? {
  gadget = try built.shelves[shelf]
  if fired.any(cue => cue.card == gadget.card) { return none }
  pulled = try pull_minute(fired, try gadget.trigger)
  Cue { minute: pulled + gadget.card.delay(), shelf, card: gadget.card }
}

fn pull_minute(fired: [Cue], trigger: Trigger) -> Int? {
  match trigger {
    :clock => 0
    :gadget(card) => fired.first_where(cue => cue.card == card)?.minute
  }
}

pub spec fn has_cue(cues: [Cue], card: Card) -> Bool {
  any cue in cues { cue.card == card }
}

pub spec fn is_timetable_of(built: Machine, cues: [Cue]) -> Bool {
  (every cue in cues { is_due(built, cues, cue) }) and answers_every_pull(built, cues)
}

spec fn answers_every_pull(built: Machine, cues: [Cue]) -> Bool {
  every shelf in 0..shelf_count {
    if built.shelves[shelf] is some(gadget) and is_pulled(cues, gadget.trigger) {
      has_cue(cues, gadget.card)
    }
  }
}

pub spec fn is_in_order(cues: [Cue]) -> Bool {
  every later in 0..cues.size {
    every earlier in 0..later {
      (cues[earlier].minute, cues[earlier].shelf) < (cues[later].minute, cues[later].shelf)
    }
  }
}

pub spec fn has_no_repeats(cues: [Cue]) -> Bool {
  every later in 0..cues.size {
    every earlier in 0..later { cues[earlier].card != cues[later].card }
  }
}

// The cue's card is on its shelf, and was set off just its delay before.
spec fn is_due(built: Machine, cues: [Cue], cue: Cue) -> Bool {
  gadget = built.shelves[cue.shelf] else return false
  gadget.card == cue.card and match gadget.trigger {
    none => false
    some(:clock) => cue.minute == cue.card.delay()
    some(:gadget(puller)) => any pull in cues {
      pull.card == puller and cue.minute == pull.minute + cue.card.delay()
    }
  }
}

spec fn is_pulled(cues: [Cue], trigger: Trigger?) -> Bool {
  match trigger {
    none => false
    some(:clock) => true
    some(:gadget(puller)) => has_cue(cues, puller)
  }
}
