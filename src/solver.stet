// Looks for a quick machine that does a job with given cards, by trying them in random orders. It
// only proposes: the dealer runs what it finds before trusting it.
import random { Rng }
import ./cards { Card }
import ./machine { Machine, Trigger, shelves_per_room }
import ./timetable { Cue }
import ./world { Condition, Place, World, dawn }

const attempts = 300

// Moving him too soon spoils most attempts, so the other gadgets are tried more readily.
const mover_weight = 0.2

// A machine, and the minute at which it gets him out.
pub data Solution { built: Machine, minutes: Int }

data Move { card: Card, room: Place }

// Returns the quickest machine found, or none if no attempt met the goals.
pub fn solve(cards: [Card], goals: [Condition], edit rng: Rng) -> Solution? {
  var best: Solution? = none
  for _ in 0..attempts {
    moves = rehearse(cards, goals, edit rng) else continue
    found = string_together(moves) else continue
    if best is some(quickest) and quickest.minutes <= found.minutes { continue }
    best = found
  }

  best
}

// Fires gadgets that can work until he's out, and returns them if that met the goals.
fn rehearse(cards: [Card], goals: [Condition], edit rng: Rng) -> List<Move>? {
  var moves = List<Move>(), now = dawn
  while now.place != :street {
    options = cards.filter_map(card => possible_move(card, moves, now, edit rng))
    weights = options.map(move => if is_mover(move.card) { mover_weight } else { 1.0 })
    chosen = options[try rng.weighted(weights)]
    now = chosen.card.fire(chosen.room, now)
    moves.push(chosen)
  }

  if goals.all(goal => now.meets(goal)) { moves } else { none }
}

// Picks a room in which the card could fire next, and would work.
fn possible_move(card: Card, moves: [Move], now: World, edit rng: Rng) -> Move? {
  if moves.any(move => move.card == card) { return none }
  face = card.face()
  room = if face.role is :works_alone { try rng.choice(face.rooms) } else { now.place }
  if not card.fits(room) or not card.can_work(room, now) { return none }

  // One shelf in each room is kept for the gadget that takes him out of it.
  taken = moves.count(move => move.room == room and not is_mover(move.card))
  if is_mover(card) or taken < shelves_per_room - 1 { Move { card, room } } else { none }
}

fn is_mover(card: Card) -> Bool { card.face().role is :moves_him }

// Ties each card so that it fires as early as it can after the one before it. Returns none if no
// string would do.
fn string_together(moves: [Move]) -> Solution? {
  var built = Machine.new(), previous: Cue? = none
  var pulls: List<(Trigger, Int)> = [(:clock, 0)]
  for move in moves {
    card = move.card
    built.lay(card, move.room) catch _ { panic("a rehearsal leaves a shelf for each card") }
    shelf = built.shelf_of(card) else panic("the card was just laid")

    // The pulls are in order of time, so the first that will do is the earliest.
    (trigger, pulled) = try pulls.first_where(((source, minute)) => {
      cue = Cue { minute: minute + card.delay(), shelf, card }
      built.tie_refusal(card, source) is none
        and (previous.map(last => last.is_before(cue)) else true)
    })

    built.tie(card, trigger) catch _ { panic("the string reaches") }
    previous = Cue { minute: pulled + card.delay(), shelf, card }
    pulls.push((:gadget(card), pulled + card.delay()))
  }

  Solution { built, minutes: try previous?.minute }
}
