// The deck: what each gadget needs, what it changes, and how long it takes.
import ./world { Condition, Fact, Place, World, house_rooms }

pub type Card =
  | tipping_bed
  | spring_mattress
  | earmuff_crane
  | roller_rug
  | tea_trolley
  | toy_railway
  | swinging_boot
  | soap_slide
  | steam_piston
  | clothesline
  | great_bellows
  | revolving_door
  | mat_catapult
  | door_winch
  | copper_kettle
  | siren_kettle
  | geyser
  | sponge_wheel
  | towel_mangle
  | butter_flinger
  | hungry_cat
  | trouser_hoist
  | trouser_cannon
  | sock_roller
  | boot_jack
  | boot_mallet
  | shirt_chute
  | steam_press
  | coat_carousel
  | hat_dropper
  | toaster
  | buttering_arm
  | egg_boiler
  | spoon_windmill
  | tilting_teapot

// The minutes from a pull on a gadget's string until it fires.
pub type Delay = Int where 1 <= it <= 5

// A gadget that handles or moves the sleeper needs him in its room.
pub type Role = works_alone | handles_him | moves_him

// What befalls the sleeper if a gadget misfires while he's in its room.
pub table Mishap | fact: Fact | story: Str {
  wakes          | :awake     | "wakes him"
  soaks          | :wet       | "soaks him"
  butters        | :buttered  | "butters him by mistake"
}

// What's printed on a card. `deed` tells what the gadget does when it works.
pub data Face {
  title: Str,
  deed: Str,
  delay: Delay,
  role: Role,
  rooms: [Place] = any_room,
  needs: [Condition] = [],
  changes: [Condition] = [],
  mishap: Mishap? = none,
}

pub const any_room = house_rooms
const before_the_hall: [Place] = [:bedroom, :bathroom, :kitchen]
const by_a_tap: [Place] = [:bathroom, :kitchen]

pub table Card.face(self) -> Face {
  :tipping_bed     => Face {
    title: "Tipping Bed",
    deed: "tips him gently onto his feet",
    delay: 2,
    role: :handles_him,
    rooms: [:bedroom],
    needs: [:no(:up)],
    changes: [:yes(:up)],
  }
  :spring_mattress => Face {
    title: "Spring Mattress",
    deed: "twangs him upright",
    delay: 1,
    role: :handles_him,
    rooms: [:bedroom],
    needs: [:no(:up), :yes(:earmuffs)],
    changes: [:yes(:up)],
    mishap: :wakes,
  }
  :earmuff_crane   => Face {
    title: "Earmuff Crane",
    deed: "lowers earmuffs over his ears",
    delay: 1,
    role: :handles_him,
    needs: [:no(:hat)],
    changes: [:yes(:earmuffs)],
  }
  :roller_rug      => Face {
    title: "Roller Rug",
    deed: "rolls him along, snoring",
    delay: 2,
    role: :moves_him,
    rooms: before_the_hall,
    needs: [:yes(:up)],
  }
  :tea_trolley     => Face {
    title: "Tea Trolley",
    deed: "trundles off with him aboard",
    delay: 3,
    role: :moves_him,
    rooms: before_the_hall,
    needs: [:yes(:up)],
  }
  :toy_railway     => Face {
    title: "Toy Railway",
    deed: "chuffs away with him in the tender",
    delay: 4,
    role: :moves_him,
    rooms: before_the_hall,
    needs: [:yes(:up)],
  }
  :swinging_boot   => Face {
    title: "Swinging Boot",
    deed: "meets the seat of his trousers",
    delay: 1,
    role: :moves_him,
    rooms: before_the_hall,
    needs: [:yes(:up), :yes(:trousers)],
    mishap: :wakes,
  }
  :soap_slide      => Face {
    title: "Soap Slide",
    deed: "sends him skating on wet heels",
    delay: 1,
    role: :moves_him,
    rooms: before_the_hall,
    needs: [:yes(:up), :yes(:wet), :no(:boots)],
  }
  :steam_piston    => Face {
    title: "Steam Piston",
    deed: "shunts him on with a soft hiss",
    delay: 1,
    role: :moves_him,
    rooms: before_the_hall,
    needs: [:yes(:up), :yes(:hot_water)],
    changes: [:no(:hot_water)],
    mishap: :soaks,
  }
  :clothesline     => Face {
    title: "Clothesline",
    deed: "reels him off by the collar",
    delay: 1,
    role: :moves_him,
    rooms: before_the_hall,
    needs: [:yes(:up), :yes(:shirt)],
  }
  :great_bellows   => Face {
    title: "Great Bellows",
    deed: "blows him on like a leaf",
    delay: 3,
    role: :moves_him,
    rooms: before_the_hall,
    needs: [:yes(:up)],
    changes: [:no(:wet), :no(:hat)],
  }
  :revolving_door  => Face {
    title: "Revolving Door",
    deed: "twirls him out onto the pavement",
    delay: 2,
    role: :moves_him,
    rooms: [:hall],
    needs: [:yes(:boots)],
  }
  :mat_catapult    => Face {
    title: "Mat Catapult",
    deed: "lobs him over the front step",
    delay: 1,
    role: :moves_him,
    rooms: [:hall],
    needs: [:yes(:door_open)],
    mishap: :wakes,
  }
  :door_winch      => Face {
    title: "Door Winch",
    deed: "lets in next door's hungry dog",
    delay: 3,
    role: :works_alone,
    rooms: [:hall],
    changes: [:yes(:door_open), :no(:toast), :no(:egg)],
  }
  :copper_kettle   => Face {
    title: "Copper Kettle",
    deed: "comes quietly to the boil",
    delay: 4,
    role: :works_alone,
    changes: [:yes(:hot_water)],
  }
  :siren_kettle    => Face {
    title: "Siren Kettle",
    deed: "boils with a fearful shriek",
    delay: 2,
    role: :works_alone,
    needs: [:yes(:earmuffs)],
    changes: [:yes(:hot_water)],
    mishap: :wakes,
  }
  :geyser          => Face {
    title: "Geyser",
    deed: "gulps, knocks and runs hot",
    delay: 5,
    role: :works_alone,
    rooms: by_a_tap,
    changes: [:yes(:hot_water)],
  }
  :sponge_wheel    => Face {
    title: "Sponge Wheel",
    deed: "sponges him from ears to toes",
    delay: 2,
    role: :handles_him,
    rooms: by_a_tap,
    needs: [
      :yes(:hot_water),
      :no(:socks),
      :no(:trousers),
      :no(:shirt),
      :no(:boots),
      :no(:coat),
      :no(:hat),
    ],
    changes: [:yes(:washed), :yes(:wet), :no(:buttered), :no(:hot_water)],
    mishap: :soaks,
  }
  :towel_mangle    => Face {
    title: "Towel Mangle",
    deed: "feeds him between warm towels",
    delay: 2,
    role: :handles_him,
    needs: [:yes(:wet)],
    changes: [:no(:wet)],
  }
  :butter_flinger  => Face {
    title: "Butter Flinger",
    deed: "lands half a pound on his brow",
    delay: 1,
    role: :handles_him,
    changes: [:yes(:buttered)],
  }
  :hungry_cat      => Face {
    title: "Hungry Cat",
    deed: "licks him spotless",
    delay: 3,
    role: :handles_him,
    needs: [
      :yes(:buttered),
      :no(:socks),
      :no(:trousers),
      :no(:shirt),
      :no(:boots),
      :no(:coat),
      :no(:hat),
    ],
    changes: [:yes(:washed), :no(:buttered)],
  }
  :trouser_hoist   => Face {
    title: "Trouser Hoist",
    deed: "hauls his trousers up",
    delay: 2,
    role: :handles_him,
    needs: [:yes(:up), :no(:wet), :no(:boots)],
    changes: [:yes(:trousers)],
  }
  :trouser_cannon  => Face {
    title: "Trouser Cannon",
    deed: "trousers him with a bang",
    delay: 1,
    role: :handles_him,
    needs: [:yes(:up), :yes(:earmuffs), :no(:boots)],
    changes: [:yes(:trousers)],
    mishap: :wakes,
  }
  :sock_roller     => Face {
    title: "Sock Roller",
    deed: "rolls on two socks that match",
    delay: 1,
    role: :handles_him,
    needs: [:no(:wet), :no(:boots)],
    changes: [:yes(:socks)],
  }
  :boot_jack       => Face {
    title: "Boot Jack",
    deed: "jacks him up and drops him into his boots",
    delay: 1,
    role: :handles_him,
    needs: [:yes(:up)],
    changes: [:yes(:boots)],
  }
  :boot_mallet     => Face {
    title: "Boot Mallet",
    deed: "taps his boots home",
    delay: 2,
    role: :handles_him,
    needs: [:yes(:socks)],
    changes: [:yes(:boots)],
    mishap: :wakes,
  }
  :shirt_chute     => Face {
    title: "Shirt Chute",
    deed: "floats a shirt down over his head",
    delay: 3,
    role: :handles_him,
    needs: [:yes(:up), :no(:wet), :no(:coat), :no(:hat)],
    changes: [:yes(:shirt)],
  }
  :steam_press     => Face {
    title: "Steam Press",
    deed: "irons a shirt with him inside it",
    delay: 1,
    role: :handles_him,
    needs: [:yes(:up), :yes(:hot_water), :no(:coat), :no(:hat)],
    changes: [:yes(:shirt), :no(:hot_water)],
    mishap: :soaks,
  }
  :coat_carousel   => Face {
    title: "Coat Carousel",
    deed: "whirls him into his overcoat",
    delay: 2,
    role: :handles_him,
    needs: [:yes(:up), :no(:wet)],
    changes: [:yes(:coat)],
  }
  :hat_dropper     => Face {
    title: "Hat Dropper",
    deed: "crowns him with a top hat",
    delay: 1,
    role: :handles_him,
    needs: [:yes(:up)],
    changes: [:yes(:hat), :no(:earmuffs)],
  }
  :toaster         => Face {
    title: "Toaster",
    deed: "pops up a golden slice",
    delay: 4,
    role: :works_alone,
    rooms: [:kitchen],
    changes: [:yes(:toast)],
  }
  :buttering_arm   => Face {
    title: "Buttering Arm",
    deed: "butters the toast and posts it into him",
    delay: 2,
    role: :handles_him,
    needs: [:yes(:toast)],
    changes: [:yes(:fed), :no(:toast)],
    mishap: :butters,
  }
  :egg_boiler      => Face {
    title: "Egg Boiler",
    deed: "boils a three-minute egg",
    delay: 3,
    role: :works_alone,
    needs: [:yes(:hot_water)],
    changes: [:yes(:egg), :no(:hot_water)],
  }
  :spoon_windmill  => Face {
    title: "Spoon Windmill",
    deed: "spoons in the egg between snores",
    delay: 1,
    role: :handles_him,
    needs: [:yes(:egg), :no(:hat)],
    changes: [:yes(:fed), :no(:egg)],
    mishap: :wakes,
  }
  :tilting_teapot  => Face {
    title: "Tilting Teapot",
    deed: "pours a cup of tea into him",
    delay: 2,
    role: :handles_him,
    needs: [:yes(:up), :yes(:hot_water)],
    changes: [:yes(:tea), :no(:hot_water)],
    mishap: :soaks,
  }
}

pub fn Card.title(self) -> Text { @face().title }

pub fn Card.delay(self) -> Delay { @face().delay }

pub fn Card.fits(self, room: Place) -> Bool { @face().rooms.has(room) }

// Such as "Bedroom, Bathroom or Kitchen".
pub fn Card.rooms_text(self) -> Text {
  var titles = @face().rooms.map(room => room.title)
  last = titles.pop() else panic("every card goes in some room")
  if titles.is_empty() { last } else { "{titles.join(", ")} or {last}" }
}

pub fn Card.needs_text(self) -> Text {
  var labels = @face().needs.map(need => need.label())
  if @face().role is not :works_alone { labels.insert(0, "him here") }
  if labels.is_empty() { "nothing" } else { labels.join(", ") }
}

pub fn Card.changes_text(self) -> Text {
  var labels = @face().changes.map(change => change.label())
  if @face().role is :moves_him {
    labels.insert(0, if @fits(:hall) { "to the street" } else { "to the next room" })
  }

  labels.join(", ")
}

// All that the gadget needs when it's laid in `room`.
pub fn Card.needs(self, room: Place) -> List<Condition> {
  claim every need: Condition {
    result.has(need)
      == (@face().needs.has(need) or (@face().role is not :works_alone and need == :at(room)))
  }

  face = @face()
  if face.role is :works_alone { copy face.needs } else { [Condition.at(room)] + face.needs }
}

// All that the gadget brings about when it works in `room`.
pub fn Card.changes(self, room: Place) -> List<Condition> {
  claim every change: Condition {
    result.has(change)
      == (@face().changes.has(change)
        or (@face().role is :moves_him and change == :at(room.onward())))
  }

  face = @face()
  if face.role is :moves_him {
    [Condition.at(room.onward())] + face.changes
  } else {
    copy face.changes
  }
}

pub fn Card.can_work(self, room: Place, world: World) -> Bool {
  @needs(room).all(need => world.meets(need))
}

// What the gadget would do to him if it misfired in `room`.
pub fn Card.mishap(self, room: Place, world: World) -> Mishap? {
  if world.place == room { @face().mishap } else { none }
}

// How things stand after the gadget fires in `room`.
pub fn Card.fire(self, room: Place, before: World) -> World {
  // With its needs met, it makes all of its changes.
  claim if every need in @needs(room) { before.meets(need) } {
    every change in @changes(room) { result.meets(change) }
  }

  // It makes no others: only a mover moves him, and each fact that its card leaves out is kept.
  claim if every need in @needs(room) { before.meets(need) } {
    result.place == (if @face().role is :moves_him { room.onward() } else { before.place })
      and every fact: Fact {
        result.has(fact) == before.has(fact)
          or @face().changes.has(if result.has(fact) { :yes(fact) } else { :no(fact) })
      }
  }

  // With a need unmet, he stays where he is, and only the card's mishap can happen.
  claim if any need in @needs(room) { not before.meets(need) } {
    result.place == before.place and every fact: Fact {
      result.has(fact)
        == (before.has(fact) or (before.place == room and @face().mishap?.fact == fact))
    }
  }

  claim is_sensible(before, result)

  // Whatever a card says, he never skips a room or goes back, and a mishap can't reach him from
  // afar.
  claim result.place == before.place or Int(result.place) == Int(before.place) + 1
  claim if before.place != room {
    every harm: Mishap { result.has(harm.fact) == before.has(harm.fact) }
  }

  var after = before
  if @can_work(room, before) {
    for change in @changes(room) { after.bring_about(change) }
  } else if @mishap(room, before) is some(mishap) {
    after.bring_about(:yes(mishap.fact))
  }

  after
}

// So a gadget is never told that it comes too late for itself.
pub proof fn no_card_supplies_its_own_need(card: Card, room: Place) {
  require card.fits(room)
  claim every need in card.needs(room) { not card.changes(room).has(need) }
}

// `is_sensible` sees only his first wash. This covers a second one too.
pub proof fn no_card_washes_him_in_clothes(card: Card, room: Place, world: World) {
  require card.changes(room).has(:yes(:washed)) and card.can_work(room, world)
  claim every garment in garments { not world.has(garment) }
}

// Nothing goes on over what belongs outside it, and he isn't washed in any garment.
pub spec fn is_sensible(before: World, after: World) -> Bool {
  comes_first(:trousers, :boots, before, after)
    and comes_first(:socks, :boots, before, after)
    and comes_first(:shirt, :coat, before, after)
    and comes_first(:shirt, :hat, before, after)
    and every garment in garments { comes_first(:washed, garment, before, after) }
}

// Earmuffs aren't clothes.
const garments: [Fact] = [:socks, :trousers, :shirt, :boots, :coat, :hat]

spec fn comes_first(inner: Fact, outer: Fact, before: World, after: World) -> Bool {
  if after.has(inner) and not before.has(inner) { not before.has(outer) }
}
