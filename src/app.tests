import ./games { expected_job, games }
import ./model { Model }
import ./morning { Job }
import ./player { smile }

fn wins(state: App) -> Bool {
  Morning.new(state.built, state.deal.usual_job).ending(state.deal.usual_job) is :success
}

fn check_hint(game: App) {
  var hinted = copy game
  hinted.take_hint()
  if Model.new(game.built, expected_job(game)).unmet_goals.is_empty() {
    expect hinted == App { ..game, notice: smile }
  } else {
    expect hinted.notice.starts_with("He mumbles") and hinted.built != game.built
    hinted.undo()
    expect hinted.built == game.built
  }
}

test "hints turn any machine into one that wins" (day: Day, moves: List<(u8, Place, u8)>) {
  var state = App.new(Date(3, day))
  hand = state.deal.hand
  for (position, room, puller) in moves {
    state.select(position % hand.size)
    state.lay(room)
    state.tie(:gadget(hand[puller % hand.size]))
  }

  for _ in hand { state.take_hint() }
  expect wins(state)
  state.take_hint()
  expect state.notice == smile
}

test "a hint changes a machine just when it wouldn't win" (date: Date) {
  set_time_limit(120s)
  for game in games(date, 30, is_lie_in: each(false, true)) { check_hint(game) }
}

test "a spare card that's idle or misfires doesn't draw a hint" {
  var state = App.new(Date(1, :tuesday))
  for _ in 0..state.deal.hand.size { state.take_hint() }
  state.select(state.deal.hand.find(:spoon_windmill) else panic("it's this hand's spare"))
  state.lay(:hall)
  if each(true, false) {
    state.tie(:clock)
    expect Model.new(state.built, state.deal.usual_job).firings
      .any(fired => not fired.missing.is_empty())
  }

  expect wins(state) and state.built != state.deal.solution
  check_hint(state)
}

test "a machine that's only a minute late still draws a hint" {
  var state = App.new(Date(24, :thursday))
  for _ in 0..state.deal.hand.size { state.take_hint() }
  state.select(state.deal.hand.find(:door_winch) else panic("it's in this hand"))
  state.tie(:gadget(:earmuff_crane))

  lenient = Job { ..state.deal.usual_job, last_minute: state.deal.usual_job.last_minute + 1 }
  expect not wins(state) and Model.new(state.built, lenient).unmet_goals.is_empty()
  check_hint(state)
}

test "undo takes back each change, and skips keys that changed nothing" {
  var state = App.new(Date(1, :monday))
  state.lay(:bedroom)
  laid = state.built
  state.tie(:clock)
  state.shift(:up)
  state.lay(:hall)
  state.undo()
  expect state.built == laid
  state.undo()
  expect state.built == Machine.new()
  state.undo()
  expect state.notice == "There's nothing to undo."
}

test "undo brings back a machine after a new deal" {
  var state = App.new(Date(1, :friday))
  for _ in 0..5 { state.take_hint() }
  before = state
  if each(true, false) { state.redeal() } else { state.next_day() }
  expect state.deal.date.week == 2 and state.built == Machine.new()
  state.undo()
  expect (state.deal, state.built, state.selected) == (before.deal, before.built, before.selected)
}

test "the diary follows an undo" {
  var state = App.new(Date(1, :monday))
  state.lay(:bedroom)
  laid = state.diary
  state.tie(:clock)
  state.next_day()
  expect state.diary.last_played?.day == Day.tuesday
  state.undo()
  state.undo()
  expect state.diary == laid
}

test "the days go round, even in the last week" {
  var state = App.new(Date(u32.max_value(), :thursday))
  state.next_day()
  expect state.deal.date == Date(u32.max_value(), :friday)
  state.next_day()
  expect state.deal.date == Date(0, :monday)
}

test "coming to a hand in any way brings back its machine" {
  var first = App.new(Date(2, :tuesday))
  for _ in 0..3 { first.take_hint() }

  var state = App.new(Date(2, :tuesday), first.diary)
  expect state.built == first.built
  state.undo()
  expect state.notice == "There's nothing to undo."

  state = App.new(Date(1, :tuesday), first.diary)
  expect state.built == Machine.new()
  state.redeal()
  expect state.built == first.built

  state = App.new(Date(2, :monday), first.diary)
  state.next_day()
  expect state.built == first.built
}

test "a change to the machine ends the morning that was being watched" {
  var state = App.new(Date(1, :monday))
  state.start_morning()
  state.take_hint()
  expect state.mode is :building
}
