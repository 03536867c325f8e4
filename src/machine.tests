import ./machines { Edit, apply, chain }

test "a room has four shelves, which fill from the top" {
  var built = chain([(:tipping_bed, :bedroom), (:roller_rug, :bedroom), (:boot_jack, :bedroom)])
  built.lay(:copper_kettle, :bedroom)
  expect built.shelf_of(:tipping_bed) == 0 and built.shelf_of(:copper_kettle) == 3
  expect built.lay(:hat_dropper, :bedroom) fails :room_is_full
  built.lay(:roller_rug, :bedroom)
  expect built.shelf_of(:roller_rug) == 1
}

test "a card goes only in the rooms that it names" {
  var built = Machine.new()
  expect built.lay(:tipping_bed, :kitchen) fails :wrong_room
  expect built.lay(:copper_kettle, :street) fails :wrong_room
}

test "a string needs two laid ends within reach" {
  var built = chain([(:tipping_bed, :bedroom)])
  built.lay(:toaster, :kitchen)
  expect built.tie(:toaster, :clock) fails :out_of_reach
  expect built.tie(:toaster, :gadget(:tipping_bed)) fails :out_of_reach
  expect built.tie(:toaster, :gadget(:toaster)) fails :own_trigger
  expect built.tie(:toaster, :gadget(:geyser)) fails :not_laid(:geyser)
  expect built.tie(:geyser, :clock) fails :not_laid(:geyser)
}

test "a card that's moved keeps the strings that still reach" {
  var built = chain([(:boot_jack, :bedroom), (:hat_dropper, :bedroom)])
  built.lay(:boot_jack, :hall)
  expect built.trigger_of(:boot_jack) == :clock
  expect built.trigger_of(:hat_dropper) == :gadget(:boot_jack)
  built.lay(:boot_jack, :kitchen)
  expect built.trigger_of(:boot_jack) is none and built.trigger_of(:hat_dropper) is none
}

test "taking a card back cuts its strings" {
  var built = chain([(:boot_jack, :bedroom), (:hat_dropper, :bedroom)])
  built.take_back(:boot_jack)
  expect built.shelf_of(:boot_jack) is none and built.trigger_of(:hat_dropper) is none
}

test "a card shifts between the shelves of its own room" {
  var built = chain([(:boot_jack, :bathroom), (:hat_dropper, :bathroom)])
  built.shift(:hat_dropper, :up)
  built.shift(:hat_dropper, :up)
  expect built.shelf_of(:hat_dropper) == 4 and built.shelf_of(:boot_jack) == 5
  for _ in 0..4 { built.shift(:boot_jack, :down) }
  expect built.shelf_of(:boot_jack) == 7 and built.trigger_of(:boot_jack) == :clock
}

test "a loose end or a loop is found even if it takes all sixteen shelves" {
  anywhere = Card.all.filter(card => card.face().rooms.size == 4)
  var built = chain(List.filled_by(shelf_count, shelf => (anywhere[shelf], room_of(shelf))))
  (first, last) = (anywhere[0], anywhere[shelf_count - 1])
  expect built.loose_end(last) is none
  built.tie(first, :gadget(last))
  expect built.loose_end(last) is none
  built.place(0, Gadget { card: first })
  expect built.loose_end(last) == first
}

test "no edit leaves a card in a wrong room or a string out of reach" (edits: List<Edit>) {
  var built = chain([(:tipping_bed, :bedroom), (:boot_jack, :bathroom), (:roller_rug, :kitchen)])
  for step in edits {
    before = built
    apply(edit built, step) catch _ { expect built == before }
    for shelf, slot in built.shelves {
      gadget = slot else continue
      expect gadget.card.fits(room_of(shelf))
      if gadget.trigger is some(trigger) {
        expect built.room_with(trigger) is some(room) and room.reaches(room_of(shelf))
      }
    }
  }
}
