import ./machines { Edit, apply, chain }

fn times(built: Machine) -> List<(Int, Card)> { cues_of(built).map(cue => (cue.minute, cue.card)) }

test "delays add up along a chain" {
  built = chain([(:tipping_bed, :bedroom), (:copper_kettle, :hall), (:boot_jack, :kitchen)])
  expect times(built) == [(2, :tipping_bed), (6, :copper_kettle), (7, :boot_jack)]
}

test "gadgets that fire in one minute go by room, and then from the top shelf down" {
  var built = Machine.new()
  for (card, room) in [
    (Card.boot_jack, Place.hall),
    (:hat_dropper, :bathroom),
    (:sock_roller, :bathroom),
  ] {
    built.lay(card, room)
    built.tie(card, :clock)
  }

  expect times(built) == [(1, :hat_dropper), (1, :sock_roller), (1, :boot_jack)]
  built.shift(:sock_roller, :up)
  expect times(built) == [(1, :sock_roller), (1, :hat_dropper), (1, :boot_jack)]
}

test "nothing sets off an empty machine, a loose gadget or a loop" {
  expect cues_of(Machine.new()).is_empty()
  var built = chain([(:tipping_bed, :bedroom), (:roller_rug, :bedroom), (:boot_jack, :bedroom)])
  built.lay(:copper_kettle, :bedroom)
  built.tie(:tipping_bed, :gadget(:roller_rug))
  expect cues_of(built).is_empty()
}

// A model that watches the clock: each minute, every shelf in turn looks at its own countdown.
fn times_by_countdown(built: Machine) -> List<(Int, Card)> {
  var fired = List<(Int, Card)>()
  var due = built.shelves.map(slot => if slot is some(gadget) and gadget.trigger == :clock {
    Int(gadget.card.delay())
  } else {
    -1
  })

  for minute in 0..100 {
    for shelf, slot in built.shelves {
      firing = slot else continue
      if due[shelf] != minute { continue }
      fired.push((minute, firing.card))
      for other, follower in built.shelves {
        if follower is some(gadget) and gadget.trigger == :gadget(firing.card) {
          due[other] = minute + gadget.card.delay()
        }
      }
    }
  }

  fired
}

test "the timetable agrees with a model that counts down" (edits: List<Edit>) {
  var built = chain([
    (:tipping_bed, :bedroom),
    (:roller_rug, :bedroom),
    (:copper_kettle, :bathroom),
    (:trouser_hoist, :bathroom),
    (:toaster, :kitchen),
    (:boot_jack, :hall),
  ])
  for step in edits {
    apply(edit built, step) catch _ { continue }
    expect times(built) == times_by_countdown(built)
  }
}
