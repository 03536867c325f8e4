import codec
import sha256
import ./machine { Gadget, room_of }
import ./machines { chain, good_layout }

test "a hand of any week wins, and has no card twice" (date: Date) {
  set_time_limit(120s)
  deal = Deal.new(date)
  morning = Morning.new(deal.solution, deal.usual_job)
  expect morning.ending(deal.usual_job) == :success and deal.usual_job.wants == date.day.wants
  expect morning.cues.all(cue => deal.hand.has(cue.card) and cue.card.fits(cue.room()))
  expect Set.of(deal.hand).size == deal.hand.size
  for step in 0..morning.fired_count() { expect morning.worked(step) }
}

test "the dealer's check rejects a card from outside the hand, and a machine that's too slow" {
  built = chain(good_layout)
  hand = good_layout.map(((card, _)) => card)
  job = Job { wants: [:trousers, :boots, :fed], last_minute: 20 }
  expect can_win(hand, built, job)
  expect not can_win(hand[1..], built, job)
  expect not can_win(hand, built, Job { ..job, last_minute: 19 })
}

test "a player can build the dealer's machine by laying and tying" (date: Date) {
  set_time_limit(120s)
  solution = Deal.new(date).solution
  var built = Machine.new()
  for shelf, slot in solution.shelves {
    if slot is some(gadget) { built.lay(gadget.card, room_of(shelf)) }
  }

  for slot in solution.shelves {
    if slot is some(Gadget { card, trigger: some(trigger) }) { built.tie(card, trigger) }
  }

  expect built == solution
}

test "the dealer's machine washes him before any garment goes on" (week: Week) {
  set_time_limit(120s)
  deal = Deal.new(Date(week, each(Day.tuesday, Day.friday)))
  worlds = Morning.new(deal.solution, deal.usual_job).worlds
  washed = worlds.find_where(now => now.has(:washed)) else panic("he's never washed")
  for garment in [Fact.socks, :trousers, :shirt, :boots, :coat, :hat] {
    expect not worlds[..washed + 1].any(now => now.has(garment))
  }
}

test "on Monday there's time for a single chain, and no card is spare" (week: Week) {
  deal = Deal.new(Date(week, :monday))
  expect deal.hand.sum(card => card.delay()) <= deal.usual_job.last_minute
  expect deal.hand.all(card => deal.solution.shelf_of(card) is not none)
}

test "every card in the deck gets used" {
  var used = Set<Card>()
  for week in 0..25 {
    for day in Day.all {
      for slot in Deal.new(Date(u32(week), day)).solution.shelves {
        if slot is some(gadget) { used.add(gadget.card) }
      }
    }
  }

  expect Card.all.filter(card => not used.has(card)) == []
}

test "a week always brings the same hand, and another week a different one" {
  expect Deal.new(Date(1, :friday)) == Deal.new(Date(1, :friday))
  expect Deal.new(Date(1, :friday)).hand != Deal.new(Date(2, :friday)).hand
}

// A diary names a hand by its week and day, so a change to the dealer would cost players their
// bests.
test "the first thirty weeks keep their hands, time limits and pars" {
  set_time_limit(120s)
  var dealt = ""
  for week in 0..30 {
    for day in Day.all {
      deal = Deal.new(Date(u32(week), day))
      dealt.add("{day.name} {week} {deal.par()} {deal.usual_job.last_minute} {deal.hand}\n")
    }
  }

  expect codec.hex(sha256.sha256(dealt))
    == "35abeaddebc48c36b146c469a3f1d4b26a702c2c2d54ecd8ec78de3b545e227a"
}
