// Shows that a player can build any machine, and so the dealer's, with the workshop's own moves.
// The game never runs this. It's here for its claims.
import ./cards { Card }
import ./machine { Gadget, Machine, Shelf, room_of, shelf_count, shelves_per_room }

// Starts from an empty house, and only lays, shifts and ties the cards that `target` has.
pub fn rebuild(target: Machine) -> Machine {
  claim succeeds and result == target
  claim never panics

  var built = lay_out(target)
  for shelf in 0..shelf_count {
    invariant every other in 0..shelf_count {
      built.shelves[other]
        == if other < shelf { target.shelves[other] } else { untied(target, other) }
    }

    if target.shelves[shelf] is some(Gadget { card, trigger: some(trigger) }) {
      built.tie(card, trigger)
    }
  }

  built
}

// Fills each room from the bottom up, so that every card has a clear way down to its shelf.
fn lay_out(target: Machine) -> Machine {
  claim succeeds
    and every shelf in 0..shelf_count { result.shelves[shelf] == untied(target, shelf) }

  var built = Machine.new()
  for shelf in reverse 0..shelf_count {
    invariant every other in 0..shelf_count {
      built.shelves[other] == if other < shelf { none } else { untied(target, other) }
    }

    if target.shelves[shelf] is some(gadget) { lay_on(edit built, gadget.card, shelf) }
  }

  built
}

fn lay_on(edit built: Machine, card: Card, shelf: Shelf) {
  proved require card.fits(room_of(shelf))
  proved require every other in 0..shelf_count { built.shelves[other]?.card != card }
  proved require every other in 0..=shelf { built.shelves[other] is none }
  claim succeeds and has_gained(old built, built, card, shelf)

  spec before = built
  built.lay(card, room_of(shelf))
  top = shelf - shelf % shelves_per_room
  for at in top..shelf {
    invariant has_gained(before, built, card, at)

    built.shift(card, :down)
  }
}

spec fn has_gained(before: Machine, after: Machine, card: Card, shelf: Int) -> Bool {
  every other in 0..shelf_count {
    after.shelves[other] == if other == shelf { Gadget { card } } else { before.shelves[other] }
  }
}

spec fn untied(built: Machine, shelf: Shelf) -> Gadget? {
  Gadget { card: try built.shelves[shelf]?.card }
}
