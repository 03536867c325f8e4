import ./machines { good_layout }
import ./morning { Job, Morning }

const job = Job { wants: [:trousers, :boots, :fed], last_minute: 20 }

test "what it finds wins at the minute that it says, and beats a single chain" (seed: u32) {
  var rng = random.new(seed)
  found = solve(good_layout.map(((card, _)) => card), job.goals(), edit rng) else panic("unsolved")
  expect found.minutes < 20

  on_time = Job { ..job, last_minute: found.minutes }
  hurried = Job { ..job, last_minute: found.minutes - 1 }
  expect Morning.new(found.built, on_time).ending(on_time) == :success
  expect Morning.new(found.built, hurried).ending(hurried) == :overslept
}

test "it finds nothing if a card that's needed is missing" {
  var rng = random.new(1)
  cards = good_layout.map(((card, _)) => card)
  left_out = each(cards)
  expect solve(cards.filter(card => card != left_out), job.goals(), edit rng) is none
}
