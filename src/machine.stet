// The player's contraption: which card is on which shelf, and the strings between them.
part proofs/machine

import bytes { Bytes }
import ./cards { Card }
import ./world { Place }

pub const shelves_per_room = 4
pub const shelf_count = 16

// Shelves are numbered room by room along his way out, and from the top down in each room.
pub type Shelf = Int where 0 <= it < shelf_count

pub table room_of(shelf: Shelf) -> Place {
  0..=3  => :bedroom
  4..=7  => :bathroom
  8..=11 => :kitchen
  else   => :hall
}

// So to go by shelf is to go by room number, and then from the top down.
claim every shelf: Shelf { Int(room_of(shelf)) == shelf / shelves_per_room }

// What pulls a gadget's string. The clock stands in the bedroom, and pulls at minute 0.
pub type Trigger = clock | gadget(Card)

pub data Gadget { card: Card, trigger: Trigger? = none }

pub type Refusal = wrong_room | room_is_full | not_laid(Card) | own_trigger | out_of_reach

pub type Shelves = [Gadget?; shelf_count]

pub type Machine { pub readonly shelves: Shelves = [none; shelf_count] }
  // Each card is in a room that it names.
  claim every shelf in 0..shelf_count {
    if @shelves[shelf] is some(gadget) { gadget.card.fits(room_of(shelf)) }
  }

  // No card is on two shelves.
  claim has_no_card_twice(@shelves)

  // Each string comes from the clock or from another gadget that's laid, and is within reach.
  claim every shelf in 0..shelf_count { is_well_tied(@shelves, shelf) }

pub Machine is Bytes

spec fn has_no_card_twice(shelves: Shelves) -> Bool {
  every one in 0..shelf_count {
    every other in 0..shelf_count {
      if shelves[one] is some(first) and shelves[other] is some(second) and one != other {
        first.card != second.card
      }
    }
  }
}

spec fn is_well_tied(shelves: Shelves, shelf: Shelf) -> Bool {
  match shelves[shelf]?.trigger {
    none => true
    some(:clock) => Place.bedroom.reaches(room_of(shelf))
    some(:gadget(puller)) => any source in 0..shelf_count {
      source != shelf
        and shelves[source]?.card == puller
        and room_of(source).reaches(room_of(shelf))
    }
  }
}

pub spec fn Machine.is_made_from(self, hand: [Card]) -> Bool {
  every shelf in 0..shelf_count {
    if @shelves[shelf] is some(gadget) { hand.has(gadget.card) }
  }
}

pub fn Machine.has_only(self, hand: [Card]) -> Bool {
  @shelves.all(slot => slot.map(gadget => hand.has(gadget.card)) else true)
}

pub fn Machine.new() -> Machine { Machine {} }

pub fn Machine.shelf_of(self, card: Card) -> Shelf? { shelf_in(@shelves, card) }

pub fn Machine.trigger_of(self, card: Card) -> Trigger? { @shelves[try @shelf_of(card)]?.trigger }

// Follows the strings back from a card to one that has no trigger. Returns none if they lead to the
// clock, or round in a loop.
pub fn Machine.loose_end(self, card: Card) -> Card? {
  proved require @shelf_of(card) is not none
  claim if result is some(end) {
    @waits_on(card, end) and @shelf_of(end) is not none and @trigger_of(end) is none
  }

  claim if result is none { @waits_on_clock(card) or @waits_on_loop(card) }

  var current = card
  for strings in 0..shelf_count {
    invariant @upstream(card, strings) == current and @shelf_of(current) is not none

    match @trigger_of(current) {
      none => return current
      some(:clock) => return none
      some(:gadget(puller)) => current = puller
    }
  }

  proof long_chain_is_a_loop(self, card)
  none
}

// The gadget that's reached by following so many strings back from a card, if they go that far.
pub spec fn Machine.upstream(self, card: Card, strings: Int) -> Card? {
  if strings <= 0 { return card }
  if @trigger_of(try @upstream(card, strings - 1)) is some(:gadget(puller)) { puller } else { none }
}

// A card counts as waiting on itself.
pub spec fn Machine.waits_on(self, card: Card, other: Card) -> Bool {
  any strings in 0..shelf_count { @upstream(card, strings) == other }
}

pub spec fn Machine.waits_on_clock(self, card: Card) -> Bool {
  any strings in 0..shelf_count {
    @upstream(card, strings) is some(first) and @trigger_of(first) == :clock
  }
}

// Following the strings back from the card comes to one gadget twice.
pub spec fn Machine.waits_on_loop(self, card: Card) -> Bool {
  any again in 0..=shelf_count {
    @upstream(card, again) is not none
      and any first in 0..again { @upstream(card, first) == @upstream(card, again) }
  }
}

// The room in which a trigger stands, or none for a card that isn't laid.
pub fn Machine.room_with(self, trigger: Trigger) -> Place? { room_in(@shelves, trigger) }

// Puts the card on the room's first free shelf. If it was elsewhere, it keeps the strings that
// still reach.
pub fn Machine.lay(edit self, card: Card, room: Place) {
  if not card.fits(room) { fail Refusal.wrong_room }
  if @room_with(:gadget(card)) == room { return }

  shelf = @free_shelf(room) else fail Refusal.room_is_full
  @place(shelf, Gadget { card, trigger: @trigger_of(card) })
}

// Puts a gadget on just that shelf. Whatever was there goes back to the hand.
pub fn Machine.place(edit self, shelf: Shelf, gadget: Gadget) {
  proved require gadget.card.fits(room_of(shelf))

  if @shelf_of(gadget.card) is some(former) { @shelves[former] = none }
  @shelves[shelf] = gadget
  cut_loose_strings(edit @shelves)
}

// Returns the card to the hand, and cuts the strings to and from it.
pub fn Machine.take_back(edit self, card: Card) {
  shelf = @shelf_of(card) else fail Refusal.not_laid(card)
  @shelves[shelf] = none
  cut_loose_strings(edit @shelves)
}

// Why `trigger` can't set off `card`, or none if it can.
pub fn Machine.tie_refusal(self, card: Card, trigger: Trigger) -> Refusal? {
  tie_refusal_in(@shelves, card, trigger)
}

// Makes `trigger` the one thing that sets off `card`.
pub fn Machine.tie(edit self, card: Card, trigger: Trigger) {
  if @tie_refusal(card, trigger) is some(refusal) { fail refusal }
  shelf = @shelf_of(card) else panic("a card that can be tied is laid")
  @shelves[shelf] = Gadget { card, trigger }
}

pub type Direction = up | down

// Swaps the card with whatever is on the next shelf of its room, if the room has one that way.
pub fn Machine.shift(edit self, card: Card, direction: Direction) {
  shelf = @shelf_of(card) else fail Refusal.not_laid(card)
  next = Shelf.of(if direction is :up { shelf - 1 } else { shelf + 1 }) else return
  if room_of(next) == room_of(shelf) { @shelves.swap(shelf, next) }
}

fn Machine.free_shelf(self, room: Place) -> Shelf? {
  for shelf in 0..shelf_count {
    if room_of(shelf) == room and @shelves[shelf] is none { return shelf }
  }

  none
}

// The rest take just the shelves, since they also run partway through a move, while a string may
// still be out of reach.

fn shelf_in(shelves: Shelves, card: Card) -> Shelf? {
  claim if result is some(shelf) { shelves[shelf]?.card == card }
  claim if result is none {
    every shelf in 0..shelf_count { shelves[shelf]?.card != card }
  }

  for shelf in 0..shelf_count {
    if shelves[shelf]?.card == card { return shelf }
  }

  none
}

fn room_in(shelves: Shelves, trigger: Trigger) -> Place? {
  match trigger {
    :clock => :bedroom
    :gadget(card) => room_of(try shelf_in(shelves, card))
  }
}

fn tie_refusal_in(shelves: Shelves, card: Card, trigger: Trigger) -> Refusal? {
  room = room_in(shelves, :gadget(card)) else return :not_laid(card)
  if trigger is :gadget(puller) {
    if puller == card { return :own_trigger }
    if shelf_in(shelves, puller) is none { return :not_laid(puller) }
  }

  if room_in(shelves, trigger) is some(source) and source.reaches(room) {
    none
  } else {
    :out_of_reach
  }
}

fn cut_loose_strings(edit shelves: Shelves) {
  proved require has_no_card_twice(shelves)
  claim every shelf in 0..shelf_count {
    shelves[shelf]?.card == (old shelves)[shelf]?.card
      and shelves[shelf]?.trigger
        == if is_well_tied(old shelves, shelf) { (old shelves)[shelf]?.trigger } else { none }
  }

  before = shelves
  for shelf in 0..shelf_count {
    Gadget { card, trigger: some(trigger) } = before[shelf] else continue
    if tie_refusal_in(before, card, trigger) is not none { shelves[shelf] = Gadget { card } }
  }
}
