// The house, and how things stand in it at one moment of the morning.

// The places on the sleeper's way out, in order. The house is two rooms wide and two floors high.
pub table Place | title: Str | floor: Int | side: Int {
  bedroom       | "Bedroom"  | 1          | 0
  bathroom      | "Bathroom" | 1          | 1
  kitchen       | "Kitchen"  | 0          | 1
  hall          | "Hall"     | 0          | 0
  street        | "street"   | 0          | -1
}

// The places that are in the house, in the order of their numbers.
pub const house_rooms: [Place] = [:bedroom, :bathroom, :kitchen, :hall]

pub table Place.onward(self) -> Place {
  :bedroom         => :bathroom
  :bathroom        => :kitchen
  :kitchen         => :hall
  :hall or :street => :street
}

// A string can go through one wall or one floor.
pub fn Place.reaches(self, other: Place) -> Bool {
  // In the house, only the room that's diagonally opposite is too far.
  claim if self != :street and other != :street { result == ((Int(self) - Int(other)).abs() != 2) }

  (@floor - other.floor).abs() + (@side - other.side).abs() <= 1
}

// Something that's true or false of the sleeper or the house. Each is false at dawn.
pub table Fact | if_true: Str  | if_false: Str {
  awake        | "awake"       | "asleep"
  up           | "up"          | "in bed"
  earmuffs     | "earmuffs on" | "earmuffs off"
  washed       | "washed"      | "unwashed"
  wet          | "wet"         | "dry"
  buttered     | "buttered"    | "unbuttered"
  socks        | "socks on"    | "socks off"
  trousers     | "trousers on" | "trousers off"
  shirt        | "shirt on"    | "shirt off"
  boots        | "boots on"    | "boots off"
  coat         | "coat on"     | "coat off"
  hat          | "hat on"      | "hat off"
  fed          | "fed"         | "unfed"
  tea          | "had tea"     | "no tea"
  hot_water    | "hot water"   | "no hot water"
  toast        | "toast"       | "no toast"
  egg          | "egg"         | "no egg"
  door_open    | "door open"   | "door shut"
}

const fact_count = Fact.all.size

// What a gadget can need, and what it can bring about. `at` says where the sleeper is.
pub type Condition = yes(Fact) | no(Fact) | at(Place)

pub fn Condition.label(self) -> Text {
  match self {
    :yes(fact) => fact.if_true
    :no(fact) => fact.if_false
    :at(place) => "him in the {place.title}"
  }
}

pub data World { place: Place = :bedroom, facts: [Bool; fact_count] = [false; fact_count] }

pub const dawn = World {}

pub fn World.has(self, fact: Fact) -> Bool { @facts[Int(fact)] }

pub fn World.meets(self, condition: Condition) -> Bool {
  match condition {
    :yes(fact) => @has(fact)
    :no(fact) => not @has(fact)
    :at(place) => @place == place
  }
}

pub fn World.bring_about(edit self, condition: Condition) {
  claim @meets(condition)
  claim condition is :at(_) or @place == old @place
  claim every fact: Fact {
    condition == :yes(fact) or condition == :no(fact) or @has(fact) == (old self).has(fact)
  }

  match condition {
    :yes(fact) => @facts[Int(fact)] = true
    :no(fact) => @facts[Int(fact)] = false
    :at(place) => @place = place
  }
}

test "at dawn he's asleep in bed" {
  expect dawn.meets(:at(:bedroom)) and dawn.meets(:no(:up)) and dawn.meets(:no(:awake))
}

test "a change leaves the other facts alone" {
  var world = dawn
  changed = each(Fact.all)
  world.bring_about(:yes(changed))
  expect Fact.all.filter(fact => world.has(fact)) == [changed]
  world.bring_about(:no(changed))
  expect world == dawn
}

test "a string goes through a wall or a floor, but not across the house" {
  expect Place.bedroom.reaches(:bedroom) and Place.bedroom.reaches(:bathroom)
  expect Place.bedroom.reaches(:hall) and Place.kitchen.reaches(:bathroom)
  expect not Place.bedroom.reaches(:kitchen) and not Place.hall.reaches(:bathroom)
}
