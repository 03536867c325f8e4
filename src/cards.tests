import ./world { dawn }

fn world_with(place: Place, facts: [Fact]) -> World {
  var result = World { place }
  for fact in facts { result.bring_about(:yes(fact)) }
  result
}

test "the bed tips him up, and the rug rolls him next door" {
  tipped = Card.tipping_bed.fire(:bedroom, dawn)
  expect tipped == world_with(:bedroom, [:up])
  expect Card.roller_rug.fire(:bedroom, tipped) == world_with(:bathroom, [:up])
  expect Card.roller_rug.fire(:bedroom, dawn) == dawn
}

test "the arm feeds him if there's toast, and butters him if there isn't" {
  expect Card.buttering_arm.fire(:hall, world_with(:hall, [:toast])) == world_with(:hall, [:fed])
  expect Card.buttering_arm.fire(:hall, world_with(:hall, [])) == world_with(:hall, [:buttered])
}

test "a gadget can't touch him from another room" {
  card = each(Card.all.filter(card => card.face().role is not :works_alone))
  elsewhere = world_with(:kitchen, each([Fact.up], [Fact.up, :toast, :hot_water, :earmuffs]))
  expect card.fire(:bathroom, elsewhere) == elsewhere
}

test "a kettle boils wherever he is" {
  expect Card.copper_kettle.fire(:kitchen, dawn) == world_with(:bedroom, [:hot_water])
}

test "trousers don't go on over boots" {
  booted = world_with(:hall, [:up, :boots])
  expect Card.trouser_hoist.fire(:hall, booted) == booted
}

test "a gadget that works changes only what its card says" (card: Card, extra: List<Fact>) {
  room = card.face().rooms[0]
  var before = world_with(room, extra)
  for need in card.needs(room) { before.bring_about(need) }
  after = card.fire(room, before)
  changes = card.changes(room)
  for fact in Fact.all {
    expect after.has(fact)
      == (changes.has(:yes(fact)) or (before.has(fact) and not changes.has(:no(fact))))
  }
}
