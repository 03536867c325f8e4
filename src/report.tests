import ./app { App }
import ./dealer { Date, Day, Deal }
import ./games { games }
import ./machines { chain, few_cards, good_layout }
import ./model { Model, clock, route }
import ./world { Place }

const job = Job { wants: [:trousers], last_minute: 20 }

fn lines(report: Report) -> List<Text> {
  [report.headline] + report.causes.map(((depth, text)) => "  ".repeat(depth) + text)
}

fn step_lines(built: Machine, step: Size) -> List<Text> {
  lines(of_step(Morning.new(built, job), built, few_cards, step))
}

fn ending_lines(built: Machine) -> List<Text> {
  lines(of_ending(Morning.new(built, job), built, few_cards, job))
}

test "a good morning has no causes to give" {
  expect step_lines(chain(good_layout), 0)
    == ["7:02 The Tipping Bed tips him gently onto his feet."]
  expect ending_lines(chain(good_layout))
    == ["7:20 He strolls off to work, dressed and fast asleep. It works!"]
}

test "a misfire names each missing condition and the gadget that removed it" {
  built = chain([
    (:tipping_bed, :bedroom),
    (:boot_jack, :bedroom),
    (:roller_rug, :bedroom),
    (:trouser_hoist, :bedroom),
  ])
  expect step_lines(built, 3) == [
    "7:07 The Trouser Hoist misfires.",
    "Missing: him in the Bedroom. The Roller Rug took him away at 7:05.",
    "Missing: boots off. The Boot Jack removed that at 7:03.",
  ]
}

test "being buttered by mistake is traced to a toaster that's late" {
  built = chain([(:buttering_arm, :bedroom), (:door_winch, :hall), (:toaster, :kitchen)])
  expect step_lines(built, 0) == [
    "7:02 The Buttering Arm misfires, and butters him by mistake!",
    "Missing: toast. The Toaster comes too late, at 7:09.",
  ]
  expect ending_lines(built) == [
    "7:21 Time is up. He wakes by himself, in the Bedroom.",
    "Missing: him in the street. No gadget in the Hall moves him on.",
    "Missing: trousers on. The Trouser Hoist is still in your hand.",
    "Missing: unbuttered. The Buttering Arm removed that by misfiring at 7:02. The Sponge Wheel is still in your hand.",
    "  The Buttering Arm was missing: toast. The Toaster comes too late, at 7:09.",
  ]
}

test "a rude awakening is traced through two misfires" {
  built = chain([(:trouser_hoist, :bedroom), (:tipping_bed, :bedroom), (:swinging_boot, :bedroom)])
  expect ending_lines(built) == [
    "7:05 He's wide awake in the Bedroom, and the morning is ruined.",
    "Missing: asleep. The Swinging Boot removed that by misfiring at 7:05.",
    "  The Swinging Boot was missing: trousers on. The Trouser Hoist misfired at 7:02.",
    "    The Trouser Hoist was missing: up. The Tipping Bed comes too late, at 7:04.",
  ]
}

test "a gadget that never fires is traced along its strings" {
  var built = chain([(:trouser_hoist, :bedroom), (:boot_jack, :hall), (:tipping_bed, :bedroom)])
  built.tie(:boot_jack, :gadget(:tipping_bed))
  expect step_lines(built, 0)[1]
    == "Missing: up. The Tipping Bed waits on strings that go round in a loop."
  built.take_back(:boot_jack)
  expect step_lines(built, 0)[1] == "Missing: up. Nothing sets off the Tipping Bed."
  built.lay(:boot_jack, :hall)
  built.tie(:tipping_bed, :gadget(:boot_jack))
  expect step_lines(built, 0)[1]
    == "Missing: up. The Tipping Bed waits on the Boot Jack, which nothing sets off."
  built.tie(:tipping_bed, :clock)
  expect step_lines(built, 0)[1] == "Missing: up. The Tipping Bed comes later in the same minute."
}

test "a condition that only a misfire could supply isn't called out of reach" {
  deal = Deal.new(Date(4, :thursday))
  built = chain([(:tipping_bed, :bedroom), (:soap_slide, :bedroom), (:steam_piston, :bedroom)])
  morning = Morning.new(built, deal.usual_job)
  expect of_step(morning, built, deal.hand, 2).headline
    == "7:04 The Steam Piston misfires, and soaks him!"
  expect lines(of_step(morning, built, deal.hand, 1)) == [
    "7:03 The Soap Slide misfires.",
    "Missing: wet. Only a misfire could supply that, such as the Steam Piston's.",
  ]
}

test "every report says only what's true, and leaves nothing out" (date: Date) {
  set_time_limit(120s)
  for game in games(date, 30) { _ = check_reports(game) }
}

// If the drawn games grew tame, the test above would pass without having read much.
test "the drawn games bring out each thing that a report can say" {
  set_time_limit(120s)
  var said = ""
  for week in 0..4 {
    for day in Day.all {
      for game in games(Date(u32(week), day), 60) { said.add(check_reports(game)) }
    }
  }

  phrases = [
    "It works!",
    "not as he should be",
    "wide awake",
    "Time is up",
    "misfires.",
    "misfires, and",
    "was missing",
    "took him away",
    "removed that at",
    "by misfiring",
    "misfired at",
    "comes too late",
    "same minute",
    "Nothing sets off",
    "which nothing sets off",
    "in a loop",
    "still in your hand",
    "moves him on",
    "Only a misfire",
    "No card in this hand",
  ]
  expect phrases.filter(phrase => not said.contains(phrase)) == []
}

// Holds each report of a game's morning against the model, and returns all that they said.
fn check_reports(game: App) -> Text {
  (built, hand, asked) = (game.built, game.deal.hand, game.deal.usual_job)
  (morning, model) = (Morning.new(built, asked), Model.new(built, asked))
  var said = List<Text>()
  for step, firing in model.firings {
    told = of_step(morning, built, hand, step)
    expect told.headline == model.headline_at(step) and told.is_good == firing.missing.is_empty()
    check_causes(told, game, model, step, firing.missing)
    said.extend(lines(told))
  }

  told = of_ending(morning, built, hand, asked)
  expect told.headline == model.last_headline() and told.is_good == model.unmet_goals.is_empty()
  missed: List<Condition> = if model.last().holds(:yes(:awake)) {
    [:no(:awake)]
  } else {
    model.unmet_goals
  }

  check_causes(told, game, model, model.firings.size, missed)
  (said + lines(told)).join("\n")
}

fn Model.headline_at(self, step: Size) -> Text {
  (turn, firing) = (@turns[step], @firings[step])
  subject = "{turn.time()} The {turn.card.face().title}"
  if firing.missing.is_empty() { return "{subject} {turn.card.face().deed}." }
  if firing.mishap is some(harm) {
    "{subject} misfires, and {harm.story}!"
  } else {
    "{subject} misfires."
  }
}

fn Model.last_headline(self) -> Text {
  (time, place) = (clock(@end_minute), route[@last().room])
  if @unmet_goals.is_empty() {
    "{time} He strolls off to work, dressed and fast asleep. It works!"
  } else if @last().holds(:yes(:awake)) {
    "{time} He's wide awake in the {place.title}, and the morning is ruined."
  } else if place == :street {
    "{time} He's out of the door, but not as he should be."
  } else {
    "{time} Time is up. He wakes by himself, in the {place.title}."
  }
}

// The report has a paragraph for each of `missing`, and for each unmet need of each misfire that it
// names. It has no others.
fn check_causes(told: Report, game: App, model: Model, step: Size, missing: [Condition]) {
  var unread = told.causes
  var pending: List<(Size, List<Condition>)> = [(step, copy missing)], named = Set.of([step])
  while pending.pop() is some((at, needs)) {
    subject = if at == step { "Missing" } else { "The {model.turns[at].card.title()} was missing" }
    for need in needs {
      opening = "{subject}: {need.label()}."
      found = unread.find_where(((_, text)) => text.starts_with(opening))
      (depth, text) = unread.remove(found else panic("no paragraph begins: {opening}"))
      expect (depth == 0) == (at == step)
      expect true_endings(game, model, at, need).map(rest => opening + rest).has(text)

      for earlier, firing in model.firings {
        if names_misfire(text, model.turns[earlier].card) and not named.has(earlier) {
          named.add(earlier)
          pending.push((earlier, firing.missing))
        }
      }
    }
  }

  expect unread == []

  // Each indented paragraph stands below one that names its gadget.
  for position, (depth, text) in told.causes {
    if depth == 0 { continue }
    above = told.causes[..position].last_where(((other, _)) => other < depth) else panic("orphan")
    expect above.0 == depth - 1
    expect game.deal.hand.any(card => {
      text.starts_with("The {card.title()} was missing") and names_misfire(above.1, card)
    })
  }
}

fn names_misfire(text: Str, card: Card) -> Bool {
  text.contains("The {card.title()} misfired")
    or text.contains("The {card.title()} removed that by")
}

// What may follow the name of a condition that was missing at `step`. Where several gadgets could
// have supplied it, a report may tell of any one.
fn true_endings(game: App, model: Model, step: Size, need: Condition) -> List<Text> {
  var removal = "", since = 0
  for at in 0..step {
    if not model.states[at].holds(need) { continue }
    deed = if need is :at(_) {
      "took him away"
    } else if model.firings[at].missing.is_empty() {
      "removed that"
    } else {
      "removed that by misfiring"
    }

    (removal, since) =
      (" The {model.turns[at].card.title()} {deed} at {model.turns[at].time()}.", at + 1)
  }

  // He never goes back to a room.
  if need is :at(_) and since > 0 { return [removal] }

  leads = game.deal.hand.filter_map(card => true_lead(game.built, model, card, need, since, step))
  if not leads.is_empty() { return leads.map(lead => "{removal} {lead}") }
  if need is :at(place) {
    return [" No gadget in the {Place.all[Int(place) - 1].title} moves him on."]
  }

  if since > 0 { return [removal] }

  by_mishap =
    game.deal.hand.filter(card => { card.face().mishap is some(harm) and need == :yes(harm.fact) })

  if by_mishap.is_empty() { return [" No card in this hand supplies that."] }
  by_mishap.map(card => " Only a misfire could supply that, such as the {card.title()}'s.")
}

// Why a card didn't supply the need between the turns `since` and `step`, if it might have.
fn true_lead(
  built: Machine,
  model: Model,
  card: Card,
  need: Condition,
  since: Size,
  step: Size,
) -> Text? {
  (face, title) = (card.face(), card.title())
  shelf = built.shelves.find_where(slot => slot?.card == card) else {
    return if face.changes.has(need) { "The {title} is still in your hand." } else { none }
  }

  brings_him = face.role is :moves_him and need == :at(route[shelf / 4 + 1])
  if not brings_him and not face.changes.has(need) { return none }
  at = model.turn_of(card) else return why_idle(built, card)
  turn = model.turns[at]
  if at < since { return none }
  if at < step { return "The {title} misfired at {turn.time()}." }
  if step < model.firings.size and model.turns[step].minute == turn.minute {
    return "The {title} comes later in the same minute."
  }

  "The {title} comes too late, at {turn.time()}."
}

fn why_idle(built: Machine, card: Card) -> Text {
  var passed: List<Card> = [], current = card
  while built.trigger_of(current) is some(:gadget(puller)) {
    if passed.has(current) {
      return "The {card.title()} waits on strings that go round in a loop."
    }

    passed.push(current)
    current = puller
  }

  if current == card { return "Nothing sets off the {card.title()}." }
  "The {card.title()} waits on the {current.title()}, which nothing sets off."
}
