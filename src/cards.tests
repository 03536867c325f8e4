import ./world { dawn }

fn world_with(place: Place, facts: [Fact]) -> World {
  var result = World { place }
  for fact in facts { result.bring_about(:yes(fact)) }
  result
}

test "the bed tips him up, and the rug rolls him next door" {
  tipped = Card.tipping_bed.fire(:bedroom, dawn)
  expect tipped == world_with(:bedroom, [:up])
  expect Card.roller_rug.fire(:bedroom, tipped) == world_with(:bathroom, [:up])
  expect Card.roller_rug.fire(:bedroom, dawn) == dawn
}

test "the arm feeds him if there's toast, and butters him if there isn't" {
  expect Card.buttering_arm.fire(:hall, world_with(:hall, [:toast])) == world_with(:hall, [:fed])
  expect Card.buttering_arm.fire(:hall, world_with(:hall, [])) == world_with(:hall, [:buttered])
}

test "a gadget can't touch him from another room" {
  card = each(Card.all.filter(card => card.face().role is not :works_alone))
  elsewhere = world_with(:kitchen, each([Fact.up], [Fact.up, :toast, :hot_water, :earmuffs]))
  expect card.fire(:bathroom, elsewhere) == elsewhere
}

test "a kettle boils wherever he is" {
  expect Card.copper_kettle.fire(:kitchen, dawn) == world_with(:bedroom, [:hot_water])
}

test "trousers don't go on over boots" {
  booted = world_with(:hall, [:up, :boots])
  expect Card.trouser_hoist.fire(:hall, booted) == booted
}

test "any one garment stops a wash, even a second one, and earmuffs don't" {
  (card, supply) = each((Card.sponge_wheel, Fact.hot_water), (Card.hungry_cat, Fact.buttered))
  ready = [supply] + each(List<Fact>(), [Fact.earmuffs], [Fact.washed])
  after = card.fire(:bathroom, world_with(:bathroom, ready))
  expect after.has(:washed) and not after.has(supply)

  clothed = ready + [each(Fact.socks, :trousers, :shirt, :boots, :coat, :hat)]
  misfired = if card is :sponge_wheel { clothed + [Fact.wet] } else { copy clothed }
  expect card.fire(:bathroom, world_with(:bathroom, clothed)) == world_with(:bathroom, misfired)
}

test "a gadget that works changes only what its card says" (start: Place, extra: List<Fact>) {
  for card in Card.all {
    face = card.face()
    for room in face.rooms {
      var before = world_with(start, extra)
      for need in card.needs(room) { before.bring_about(need) }
      after = card.fire(room, before)
      expect after.place
        == if face.role is :moves_him { Place.all[Int(room) + 1] } else { before.place }
      for fact in Fact.all {
        expect after.has(fact)
          == (face.changes.has(:yes(fact))
            or (before.has(fact) and not face.changes.has(:no(fact))))
      }
    }
  }
}

// The player knows the rules only by these words, so they have to leave nothing out.
test "a card's words are just what it needs and changes, in each of its rooms" {
  card = each(Card.all)
  for room in card.face().rooms {
    needs = card.needs(room).map(need => if need == :at(room) { "him here" } else { need.label() })
    expect card.needs_text() == if needs.is_empty() { "nothing" } else { needs.join(", ") }

    changes = card.changes(room).map(change => match change {
      :at(:street) => "to the street"
      :at(_) => "to the next room"
      else => change.label()
    })

    expect card.changes_text() == changes.join(", ")
  }
}

test "no two cards have one title, and no two conditions have one label" {
  expect Set.of(Card.all.map(card => card.title())).size == Card.all.size
  conditions = Fact.all.flat_map(fact => [Condition.yes(fact), :no(fact)])
    + Place.all.map(place => Condition.at(place))
  expect Set.of(conditions.map(condition => condition.label())).size == conditions.size
}
