// A plain version of the morning, for tests to compare the game with. It watches the clock minute
// by minute, and takes nothing from the game but the cards' faces and what's on each shelf.
import ./cards { Card, Mishap }
import ./machine { Machine, Trigger }
import ./morning { Job }
import ./world { Condition, Fact, Place }

pub const route: [Place] = [:bedroom, :bathroom, :kitchen, :hall, :street]

// `room` is a position in the route.
pub data State { room: Size = 0, facts: Set<Fact> = Set() }

pub fn State.holds(self, condition: Condition) -> Bool {
  match condition {
    :yes(fact) => @facts.has(fact)
    :no(fact) => not @facts.has(fact)
    :at(place) => route[@room] == place
  }
}

pub data Turn { card: Card, room: Size, minute: Int }

pub fn Turn.time(self) -> Text { clock(@minute) }

pub fn clock(minute: Int) -> Text {
  if minute < 60 { "7:{minute.zero_pad(2)}" } else { "8:{(minute - 60).zero_pad(2)}" }
}

pub data Firing { missing: List<Condition>, mishap: Mishap? }

// `states[n]` is how things stood before the nth turn. Only the first turns may have fired.
pub data Model {
  turns: List<Turn>,
  firings: List<Firing> = [],
  states: List<State> = [State {}],
  unmet_goals: List<Condition> = [],
  end_minute: Int,
}

pub fn Model.last(self) -> State { @states[@firings.size] }

pub fn Model.turn_of(self, card: Card) -> Size? { @turns.find_where(turn => turn.card == card) }

pub fn Model.new(built: Machine, job: Job) -> Model {
  var model = Model { turns: turns_of(built), end_minute: job.last_minute + 1 }
  var now = State {}
  for turn in copy model.turns {
    if turn.minute > job.last_minute { break }
    model.firings.push(fire(turn, edit now))
    model.states.push(now)
    if now.facts.has(:awake) or route[now.room] == :street {
      model.end_minute = turn.minute
      break
    }
  }

  var goals: List<Condition> = [:at(:street), :no(:awake)]
  for want in job.wants { goals.push(:yes(want)) }
  goals.extend([:no(:wet), :no(:buttered)])
  model.unmet_goals = goals.filter(goal => not now.holds(goal))
  model
}

fn turns_of(built: Machine) -> List<Turn> {
  var turns = List<Turn>(), pulled = Map<Trigger, Int>()
  pulled[:clock] = 0
  for minute in 0..100 {
    for shelf, slot in built.shelves {
      gadget = slot else continue
      pull = pulled.get(gadget.trigger else continue) else continue
      if pull + gadget.card.face().delay != minute { continue }
      turns.push(Turn { card: gadget.card, room: shelf / 4, minute })
      pulled[:gadget(gadget.card)] = minute
    }
  }

  turns
}

fn fire(turn: Turn, edit now: State) -> Firing {
  face = turn.card.face()
  is_here = now.room == turn.room
  var missing = face.needs.filter(need => not now.holds(need))
  if face.role is not :works_alone and not is_here { missing.insert(0, :at(route[turn.room])) }
  if not missing.is_empty() {
    mishap = if is_here { face.mishap } else { none }
    if mishap is some(harm) { now.facts.add(harm.fact) }
    return Firing { missing, mishap }
  }

  if face.role is :moves_him { now.room += 1 }
  for change in face.changes {
    match change {
      :yes(fact) => now.facts.add(fact)
      :no(fact) => now.facts.retain(held => held != fact)
      :at(_) => panic("only a card's role moves him")
    }
  }

  Firing { missing, mishap: none }
}
