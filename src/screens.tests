// Reads the screens of drawn games as a player would, and holds them against the plain model.
import extra/tui { Key }
import ./app { App }
import ./cards { Card }
import ./dealer { Day, Week }
import ./games { expected_job, games }
import ./keys { down }
import ./machine { Gadget }
import ./model { Model, State, clock }
import ./morning { Morning }
import ./player { Player, Screen, squeezed }
import ./report { Report }
import ./world { Fact }

const goal_row = 12
const order_row = 13
const report_rows = 8
const key_row = 23

// The column and row of the top shelf in each room.
const top_shelves = [(11, 2), (46, 2), (46, 7), (11, 7)]

fn Screen.at(self, column: Int, row: Int, width: Int) -> Text {
  var text = ""
  for position, char in @rows[row].char_list() {
    if column <= position < column + width { text.push_char(char) }
  }

  text.trim()
}

// The words in the panel below the heading, however they were wrapped.
fn Screen.words(self, column: Int, width: Int) -> Text {
  squeezed(
    List.filled_by(report_rows, row => @at(column, key_row - report_rows + row, width)).join(" ")
  )
}

fn letter(game: App, card: Card) -> Text {
  at = game.deal.hand.find(card) else panic("it wasn't dealt")
  "abcdefghijklmnop"[at..at + 1]
}

fn order_line(game: App, model: Model) -> Text {
  if model.turns.is_empty() { return "nothing is tied to the clock yet" }
  minutes = model.turns.chunks_by(turn => turn.minute)
  minutes.map(turns => turns.map(turn => letter(game, turn.card)).join(",")).join(" › ")
}

fn shelf_label(game: App, model: Model, gadget: Gadget, fired: Size) -> Text {
  trigger = match gadget.trigger {
    some(:clock) => "0"
    some(:gadget(puller)) => letter(game, puller)
    none => "?"
  }

  start = "{letter(game, gadget.card)} {gadget.card.title()} ←{trigger}"
  step = model.turn_of(gadget.card) else return "{start} idle"
  mark = if step >= fired { "" } else if model.firings[step].missing.is_empty() { "✓" } else { "✗" }
  "{start} {model.turns[step].time()}{mark}"
}

// Checks the house and the two lines below it, once `fired` gadgets have fired.
fn check_stage(screen: Screen, game: App, model: Model, fired: Size, minute: Int) {
  job = expected_job(game)
  wants = game.deal.day.wants.map(want => want.if_true).join(", ")
  expect screen.at(0, goal_row, 80) == "Out by {clock(job.last_minute)}  {wants}, dry, unbuttered"
  expect squeezed(screen.rows[order_row]) == "Order {order_line(game, model)}"
  expect screen.rows[1].contains("Clock {clock(minute)} ")

  for shelf, slot in game.built.shelves {
    (column, top) = top_shelves[shelf / 4]
    label = if slot is some(gadget) { shelf_label(game, model, gadget, fired) } else { "·" }
    expect squeezed(screen.at(column, top + shelf % 4, 26)) == label
  }
}

// Scrolls down the report that's on the screen, and returns all of its words.
fn Player.read_report(edit self, width: Int) -> Text {
  var screen = @screen()
  var words = screen.words(0, width)
  loop {
    scrolled = @press(down)
    if scrolled == screen { return words }
    words.add(" {scrolled.at(0, key_row - 1, width)}")
    screen = scrolled
  }
}

fn words_of(told: Report) -> Text {
  causes = told.causes.map(((depth, text)) => "{if depth == 0 { "•" } else { "└" }} {text}")
  ([told.headline] + causes).join(" ")
}

fn facts_text(now: State) -> Text {
  var labels = Fact.all.filter(fact => now.facts.has(fact)).map(fact => fact.if_true)
  if not now.facts.has(:up) { labels.insert(0, "in bed") }
  labels.join(", ")
}

// What a win adds to the last page. These games began with hints, and have never been run.
fn verdict_words(game: App, model: Model) -> Text {
  if not model.unmet_goals.is_empty() { return "" }
  usual_limit = game.deal.job.last_minute
  if model.end_minute > usual_limit {
    return " No stars, since he needed the lie-in. For stars, get him out by {clock(usual_limit)}."
  }

  pace = match model.end_minute - Model.new(game.deal.solution, game.deal.job).end_minute {
    0 => "at par"
    1 => "1 minute over par"
    -1 => "1 minute under par"
    over if over > 0 => "{over} minutes over par"
    over => "{-over} minutes under par"
  }

  " ★☆☆ 1 star, {pace}. A new best!"
}

fn check_screens(game: App) {
  (built, hand, job) = (game.built, game.deal.hand, expected_job(game))
  (morning, model) = (Morning.new(built, job), Model.new(built, job))
  var player = Player(game)
  check_stage(player.screen(), game, model, 0, 0)
  check_stage(player.press(" "), game, model, 0, 0)

  for step in 0..model.firings.size {
    screen = player.press(" ")
    check_stage(screen, game, model, step + 1, model.turns[step].minute)
    expect player.read_report(53) == words_of(report.of_step(morning, built, hand, step))
    expect screen.words(54, 26) == facts_text(model.states[step + 1])
  }

  ending = player.press(" ")
  check_stage(ending, game, model, model.firings.size, model.end_minute)
  expect player.read_report(79)
    == words_of(report.of_ending(morning, built, hand, job)) + verdict_words(game, model)

  // Only a win leads on to the next day.
  has_won = model.unmet_goals.is_empty()
  expect ending.rows[key_row].contains("next day") == has_won
  _ = player.press("\r")
  expect (player.game.deal.day != game.deal.day) == has_won
}

test "each page shows the true order, times, ticks and report" (week: Week, day: Day) {
  set_time_limit(120s)
  for game in games(week, day, 8) { check_screens(game) }
}

test "so does each page of a lie-in" (week: Week, day: Day) {
  set_time_limit(120s)
  for game in games(week, day, 8, is_lie_in: true) { check_screens(game) }
}

test "in a lie-in, the usual last minute earns stars, and the next doesn't" {
  set_time_limit(120s)
  minutes_late = each(0, 1)
  for week in 0..100 {
    for game in games(u32(week), :friday, 30, is_lie_in: true) {
      model = Model.new(game.built, expected_job(game))
      if model.unmet_goals.is_empty()
          and model.end_minute == game.deal.job.last_minute + minutes_late {
        return check_screens(game)
      }
    }
  }

  panic("no game was won in that minute")
}

// The screens put an ellipsis where text has no room.
test "whatever key is pressed, nothing is cut off" (
  week: Week,
  day: Day,
  pick: u8,
  is_lie_in: Bool,
) {
  set_time_limit(120s)
  game = games(week, day, 6, is_lie_in)[6]
  card = letter(game, game.deal.hand[pick % game.deal.hand.size])
  for opening in [card, "{card}t"] {
    for key in "01234abcdefghijklmnoptuvwxy?\t ".chars {
      var player = Player(game)
      screen = player.press("{opening}{key}")
      expect screen.rows.filter(row => row.contains("…")) == []
    }
  }
}

// The keys that a word on the screen stands for. A range such as "1-4" is tried at its ends.
fn keys_named(word: Str) -> List<Key> {
  match word {
    "Enter" => [:enter]
    "Esc" => [:escape]
    "Tab" => [:tab]
    "Space" => [:char(' ')]
    "←" => [:left]
    "←→" => [:left, :right]
    "↑↓" => [:up, :down]
    else => match word.char_list() {
      [only] => [:char(only)]
      [first, '-', last] => [:char(first), :char(last)]
      else => []
    }
  }
}

// Those on the bottom line, and the first of any that it says to try.
fn Screen.offered_keys(self) -> List<Key> {
  advice = @rows.filter_map(row => row.cut_text(" try ").1.map(keys => copy keys.cut(',').0))
  (@rows[key_row].words().map(word => copy word) + advice).flat_map(word => keys_named(word))
}

test "each screen takes the keys that it offers" (week: Week, day: Day) {
  set_time_limit(120s)
  for game in games(week, day, 3) {
    for opening in ["", "a1t", "?", "y", "\t", " ", " \r"] {
      var player = Player(game)
      _ = player.press(opening)
      player.game.clear_notice()
      offered = player.screen().offered_keys()
      taken = player.session.active_events()
      expect not offered.is_empty()
      expect offered.filter(key => not taken.has(:key(key, :plain))) == []
    }
  }
}

test "a card that washes him shows all that it needs, in the workshop and among all the cards" {
  (week, day, card, supply, rest) = each(
    (
      13,
      Day.wednesday,
      "h",
      "hot water",
      "washed, wet, unbuttered, no hot water Misfire soaks him",
    ),
    (6, Day.thursday, "i", "buttered", "washed, unbuttered"),
  )
  needs = "him here, {supply}, socks off, trousers off, shirt off, boots off, coat off, hat off"
  var player = Player(App.new(u32(week), day))
  expect player.press(card).words(40, 40).ends_with("Needs {needs} Changes {rest}")

  spread = player.press("\t")
  needs_column = List.filled_by(key_row, row => spread.at(28, row, 25))
  expect needs_column.join(" ").contains(needs)
}

// Types the keys, and steps on through the morning until that gadget fires at that time. Returns
// the report, and the Now panel beside it.
fn page_at(edit player: Player, keys: Str, time: Str, title: Str) -> (Text, Text) {
  var screen = player.press("{keys} ")
  while not screen.words(0, 53).starts_with("{time} The {title}") {
    expect not screen.rows[order_row + 1].contains("The end")
    screen = player.press(" ")
  }

  (player.read_report(53), screen.words(54, 26))
}

fn last_report(edit player: Player) -> Text {
  _ = player.press("\r")
  player.read_report(79)
}

test "in his socks, the Sponge Wheel only soaks him" {
  var player = Player(App.new(13, :wednesday))
  (told, now) = page_at(edit player, "a10j1ab1jf10h2b", "7:08", "Sponge Wheel")
  expect told
    == "7:08 The Sponge Wheel misfires, and soaks him!"
      + " • Missing: socks off. The Sock Roller removed that at 7:03."
  expect now == "up, wet, socks on, hot water"
  expect last_report(edit player)
    .contains("Missing: dry. The Sponge Wheel removed that by misfiring")
}

test "a wash that misfires names each garment, with the gadget that put it on and the minute" {
  var wednesday = Player(App.new(13, :wednesday))
  expect page_at(edit wednesday, "a10j1ak1jb1km2bf20h2m", "7:11", "Sponge Wheel").0
    == "7:11 The Sponge Wheel misfires, and soaks him!"
      + " • Missing: socks off. The Sock Roller removed that at 7:03."
      + " • Missing: boots off. The Boot Mallet removed that at 7:05."
      + " • Missing: hat off. The Hat Dropper removed that at 7:09."

  var thursday = Player(App.new(96, :thursday))
  expect page_at(edit thursday, "a10l1ab1lg20h2b", "7:09", "Sponge Wheel").0
    == "7:09 The Sponge Wheel misfires, and soaks him!"
      + " • Missing: coat off. The Coat Carousel removed that at 7:04."
}

test "in his socks, the Hungry Cat leaves him buttered" {
  var player = Player(App.new(6, :thursday))
  expect page_at(edit player, "k10p1ki1p", "7:03", "Buttering Arm").0.contains("butters him")
  (told, now) = page_at(edit player, "", "7:06", "Hungry Cat")
  expect told
    == "7:06 The Hungry Cat misfires. • Missing: socks off. The Sock Roller removed that at 7:01."
  expect now == "in bed, buttered, socks on"
}

test "he can be washed in his earmuffs" {
  var player = Player(App.new(14, :wednesday))
  (told, now) = page_at(edit player, "b10a1bc1ag20j2c", "7:06", "Sponge Wheel")
  expect told == "7:06 The Sponge Wheel sponges him from ears to toes."
  expect now == "up, earmuffs on, washed, wet"
}

test "the hints for Tuesday of week 4 wash him before any garment goes on, and win" {
  var player = Player(App.new(4, :tuesday))
  for _ in 0..player.game.deal.hand.size { _ = player.press("w") }
  expect player.press("w").rows[key_row].contains("He smiles")

  var now = player.press(" ").words(54, 26)
  for _ in 0..player.game.deal.hand.size {
    if now.contains("washed") { break }
    now = player.press(" ").words(54, 26)
    expect not ["socks", "trousers", "shirt", "boots", "coat", "hat"].any(
      worn => now.contains(worn)
    )
  }

  expect now.contains("washed") and last_report(edit player).contains("It works!")
}
