// Deals a hand that can do the day's job.
import random { Rng }
import ./cards { Card }
import ./machine { Machine, shelf_count }
import ./morning { Job, Morning }
import ./solver
import ./world { Fact }

// `slack` is the minutes allowed beyond the dealer's own machine. `spares` is how many cards are
// added that it doesn't use.
pub table Day | title: Str  | slack: Int | spares: Size | wants: [Fact] {
  monday      | "Monday"    | 18         | 0            | [:trousers, :boots, :fed]
  tuesday     | "Tuesday"   | 10         | 1            | [:washed, :trousers, :boots]
  wednesday   | "Wednesday" | 7          | 1            | [:trousers, :shirt, :boots, :hat, :tea]
  thursday    | "Thursday"  | 4          | 2            | [:trousers, :shirt, :boots, :coat, :fed]
  friday      | "Friday"    | 2          | 2            | [:washed, :trousers, :shirt, :boots, :fed]
}

// The same week and day always bring the same hand.
pub type Week = u32

// Names a hand.
pub data Date { week: Week, day: Day }

pub fn Date.new(week: Week, day: Day) -> Date { Date { week, day } }

// The weeks go round, so week 0 comes after the last.
pub fn Date.week_later(self) -> Date { Date(@week +% 1, @day) }

pub fn Date.week_earlier(self) -> Date { Date(@week -% 1, @day) }

// After Friday comes the next week's Monday.
pub fn Date.day_later(self) -> Date {
  if Day.all.get(Int(@day) + 1) is some(day) { Date(@week, day) } else { Date(@week +% 1, :monday) }
}

// Each card in a hand is known by a letter, from a to p.
pub const max_hand_size = shelf_count

pub type Deal {
  pub readonly date: Date,
  // With the time limit of a game that has no lie-in, which stars and bests always go by.
  pub readonly usual_job: Job,
  pub readonly hand: List<Card>,
  pub readonly solution: Machine,
}
  claim 1 <= @hand.size <= max_hand_size
  claim @usual_job.wants == @date.day.wants

  // A player can build any machine whose cards are in the hand. See rebuild.stet.
  claim @solution.is_made_from(@hand)
  claim Morning.new(@solution, @usual_job).ending(@usual_job) is :success

// The minute at which a machine gets him out, or none if it doesn't win this hand.
pub fn Deal.winning_minute(self, built: Machine) -> Int? {
  if can_win(@hand, built, @usual_job) {
    Morning.new(built, @usual_job).end_minute(@usual_job)
  } else {
    none
  }
}

pub fn Deal.par(self) -> Int {
  @winning_minute(@solution) else panic("the dealer's machine wins")
}

// Whether the machine is built from the hand, and does the job.
fn can_win(hand: [Card], built: Machine, job: Job) -> Bool {
  built.has_only(hand) and Morning.new(built, job).ending(job) is :success
}

pub fn Deal.new(date: Date) -> Deal {
  claim result.date == date

  var rng = random.stream(date.week, Int(date.day))
  loop {
    if try_to_deal(date, edit rng) is some(deal) { return deal }
  }
}

fn try_to_deal(date: Date, edit rng: Rng) -> Deal? {
  day = date.day
  var job = Job { wants: day.wants, last_minute: 0 }
  found = try solver.solve(draw_cards(day, edit rng), job.goals(), edit rng)
  job.last_minute = found.minutes + day.slack

  used = Card.all.filter(card => found.built.shelf_of(card) is not none)
  unused = Card.all.filter(card => not used.has(card))
  spares = rng.sample(unused, min(day.spares, max_hand_size - used.size))

  // The hand is in the deck's order, so that it gives nothing away.
  hand = (used + spares).sorted_by(card => Int(card))
  if hand.is_empty() or hand.size > max_hand_size or not can_win(hand, found.built, job) {
    panic("the solver's machine doesn't do the job")
  }

  Deal { date, usual_job: job, hand, solution: found.built }
}

// Draws a way to do each part of the job. They may not work together, which the solver finds out.
fn draw_cards(day: Day, edit rng: Rng) -> List<Card> {
  // Monday is for learning, so it always has the plainest gadgets.
  is_plain = day is :monday
  var cards = rng.sample(if is_plain { plain_movers } else { movers }, 3)
  for kits in [ways_up, ways_out] + day.wants.map(want => ways_to_get(want)) {
    kit = kits[if is_plain { 0 } else { rng.below(kits.size) }]
    for card in kit { cards.push_unique(card) }
  }

  // Each gadget that uses up hot water needs a kettle of its own.
  thirsty = cards.count(card => card.face().needs.has(:yes(:hot_water)))
  cards.extend(rng.sample(kettles, min(thirsty, kettles.size)))
  if cards.any(card => card.face().needs.has(:yes(:earmuffs))) { cards.push(:earmuff_crane) }
  cards
}

// Cards that do one part of a job between them.
type Kit = [Card]

const plain_movers: [Card] = [:roller_rug, :tea_trolley, :toy_railway, :swinging_boot]

const movers: [Card] = [
  :roller_rug,
  :tea_trolley,
  :toy_railway,
  :swinging_boot,
  :soap_slide,
  :steam_piston,
  :clothesline,
  :great_bellows,
]

const kettles: [Card] = [:copper_kettle, :siren_kettle, :geyser]
const ways_up: [Kit] = [[:tipping_bed], [:spring_mattress]]
const ways_out: [Kit] = [[:revolving_door], [:door_winch, :mat_catapult]]

fn ways_to_get(want: Fact) -> [Kit] {
  match want {
    :washed => [[:sponge_wheel, :towel_mangle], [:butter_flinger, :hungry_cat]]
    :trousers => [[:trouser_hoist], [:trouser_cannon]]
    :shirt => [[:shirt_chute], [:steam_press]]
    :boots => [[:boot_jack], [:sock_roller, :boot_mallet]]
    :coat => [[:coat_carousel]]
    :hat => [[:hat_dropper]]
    :fed => [[:toaster, :buttering_arm], [:egg_boiler, :spoon_windmill]]
    :tea => [[:tilting_teapot]]
    else => panic("no day asks for that")
  }
}
