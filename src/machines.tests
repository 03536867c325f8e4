// Ways for tests to build a machine.
import ./cards { Card }
import ./machine { Direction, Machine, Trigger }
import ./world { Place }

// Lays the cards in turn. The clock sets off the first, and each card sets off the next.
pub fn chain(layout: [(Card, Place)]) -> Machine {
  var built = Machine.new(), trigger = Trigger.clock
  for (card, room) in layout {
    built.lay(card, room)
    built.tie(card, trigger)
    trigger = :gadget(card)
  }

  built
}

// There are few enough cards here that generated edits often name the same one.
pub const few_cards: [Card] = [
  :tipping_bed,
  :roller_rug,
  :swinging_boot,
  :copper_kettle,
  :sponge_wheel,
  :trouser_hoist,
  :boot_jack,
  :toaster,
  :buttering_arm,
  :tilting_teapot,
]

pub type Pick = Int where 0 <= it < few_cards.size

pub type Edit = lay(Pick, Place) | tie(Pick, Pick?) | take_back(Pick) | shift(Pick, Direction)

pub fn apply(edit built: Machine, step: Edit) {
  match step {
    :lay(pick, room) => built.lay(few_cards[pick], room)
    :tie(pick, some(puller)) => built.tie(few_cards[pick], :gadget(few_cards[puller]))
    :tie(pick, none) => built.tie(few_cards[pick], :clock)
    :take_back(pick) => built.take_back(few_cards[pick])
    :shift(pick, direction) => built.shift(few_cards[pick], direction)
  }
}

// Takes him out in trousers and boots, fed, at minute 20.
pub const good_layout: [(Card, Place)] = [
  (:tipping_bed, :bedroom),
  (:trouser_hoist, :bedroom),
  (:boot_jack, :bedroom),
  (:swinging_boot, :bedroom),
  (:roller_rug, :bathroom),
  (:toaster, :kitchen),
  (:buttering_arm, :kitchen),
  (:toy_railway, :kitchen),
  (:revolving_door, :hall),
]
