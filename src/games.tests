// Games for tests to look at. Few machines that are built at random get him out of bed, so these
// stay near the dealer's, where a morning goes a long way before it goes wrong.
import random { Rng }
import ./app { App }
import ./dealer { Date }
import ./machine { Trigger }
import ./morning { Job }

// Builds the dealer's machine, and returns the game as it stands then and after each of some moves.
pub fn games(date: Date, move_count: Size, is_lie_in: Bool = false) -> List<App> {
  var state = App.new(date, is_lie_in: is_lie_in), rng = random.new(date.week)
  for _ in 0..state.deal.hand.size { state.take_hint() }

  var seen: List<App> = [state]
  for _ in 0..move_count {
    tinker(edit state, edit rng)
    state.back_to_building()
    state.clear_notice()
    seen.push(state)
  }

  seen
}

// The job for the model to run, worked out apart from App.job.
pub fn expected_job(game: App) -> Job {
  usual = game.deal.usual_job
  Job { ..usual, last_minute: usual.last_minute + if game.is_lie_in { 10 } else { 0 } }
}

fn tinker(edit state: App, edit rng: Rng) {
  state.select(rng.below(state.deal.hand.size))
  match rng.below(10) {
    0 => state.take_back()
    1 => state.shift(if rng.chance(0.5) { :up } else { :down })
    2 | 3 => {
      state.lay(rng.choice(state.card().face().rooms) else panic("every card goes in some room"))
      retie(edit state, edit rng)
    }
    4 | 5 | 6 => retie(edit state, edit rng)
    else => for _ in 0..3 { state.take_hint() }
  }
}

fn retie(edit state: App, edit rng: Rng) {
  triggers = [Trigger.clock] + state.deal.hand.map(card => Trigger.gadget(card))
  in_reach = triggers.filter(trigger => state.built.tie_refusal(state.card(), trigger) is none)
  if rng.choice(in_reach) is some(trigger) { state.tie(trigger) }
}
