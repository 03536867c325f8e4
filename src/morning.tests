import ./machines { chain, good_layout }
import ./cards { Card }
import ./dealer { Date }
import ./games { games }
import ./model { Model, route }
import ./world { Place }

const job = Job { wants: [:trousers, :boots, :fed], last_minute: 20 }

test "a good machine sends him out tipped, trousered and fed" {
  morning = Morning.new(chain(good_layout), job)
  expect morning.ending(job) == :success and morning.fired_count() == 9
  for step in 0..9 { expect morning.worked(step) }
}

test "he wakes if the last gadget is a minute late" {
  hurried = Job { ..job, last_minute: 19 }
  morning = Morning.new(chain(good_layout), hurried)
  expect morning.ending(hurried) == :overslept and morning.unmet_goals(hurried) == [:at(:street)]
}

test "an empty machine leaves him in bed" {
  morning = Morning.new(Machine.new(), job)
  expect morning.ending(job) == :overslept and morning.worlds == [dawn]
}

test "a misfire still pulls its strings, and he goes out buttered" {
  morning = Morning.new(chain(good_layout.filter(((card, _)) => card != :toaster)), job)
  expect morning.missing_at(5) == [:yes(:toast)] and morning.worked(6)
  expect morning.ending(job) == :not_presentable
  expect morning.unmet_goals(job) == [:yes(:fed), :no(:buttered)]
}

test "the morning stops as soon as he wakes" {
  built = chain([(:tipping_bed, :bedroom), (:swinging_boot, :bedroom), (:boot_jack, :bedroom)])
  morning = Morning.new(built, job)
  expect morning.ending(job) == :woken and morning.fired_count() == 2
}

test "the morning stops as soon as he's out" {
  morning = Morning.new(chain(good_layout + [(Card.hat_dropper, Place.hall)]), Job {
    ..job,
    last_minute: 30,
  })

  expect morning.cues.size == 10 and morning.fired_count() == 9
}

test "in one minute, a gadget sees what the one above it did" {
  var built = chain([(:tipping_bed, :bedroom)])
  built.lay(:trouser_hoist, :bedroom)
  built.tie(:trouser_hoist, :clock)
  expect Morning.new(built, job).last_world().has(:trousers)
  built.shift(:trouser_hoist, :up)
  expect Morning.new(built, job).missing_at(0) == [:yes(:up)]
}

test "any morning goes as a plain model says" (date: Date) {
  set_time_limit(120s)
  for game in games(date, 30) {
    asked = game.deal.usual_job
    (morning, model) = (Morning.new(game.built, asked), Model.new(game.built, asked))
    expect morning.cues.map(cue => (cue.minute, cue.room(), cue.card))
      == model.turns.map(turn => (turn.minute, route[turn.room], turn.card))
    expect List.filled_by(morning.fired_count(), step => morning.missing_at(step))
      == model.firings.map(firing => firing.missing)
    expect morning.worlds.map(now => (now.place, Set.of(Fact.all.filter(fact => now.has(fact)))))
      == model.states.map(now => (route[now.room], now.facts))
    expect (morning.ending(asked) is :success) == model.unmet_goals.is_empty()
    expect morning.end_minute(asked) == model.end_minute
  }
}
