// Reads the screens of drawn games as a player would, and holds them against the plain model.
import extra/tui { Key }
import ./app { App }
import ./cards { Card }
import ./dealer { Date }
import ./games { expected_job, games }
import ./machine { Gadget }
import ./model { Model, State, clock }
import ./morning { Morning }
import ./player { Player, Screen, goal_row, key_row, order_row, squeezed }
import ./report { Report }
import ./world { Fact }

// The column and row of the top shelf in each room.
const top_shelves = [(11, 2), (46, 2), (46, 7), (11, 7)]

fn letter(game: App, card: Card) -> Text {
  at = game.deal.hand.find(card) else panic("it wasn't dealt")
  "abcdefghijklmnop"[at..at + 1]
}

fn order_line(game: App, model: Model) -> Text {
  if model.turns.is_empty() { return "nothing is tied to the clock yet" }
  minutes = model.turns.chunks_by(turn => turn.minute)
  minutes.map(turns => turns.map(turn => letter(game, turn.card)).join(",")).join(" › ")
}

fn shelf_label(game: App, model: Model, gadget: Gadget, fired: Size) -> Text {
  trigger = match gadget.trigger {
    some(:clock) => "0"
    some(:gadget(puller)) => letter(game, puller)
    none => "?"
  }

  start = "{letter(game, gadget.card)} {gadget.card.title()} ←{trigger}"
  step = model.turn_of(gadget.card) else return "{start} idle"
  mark = if step >= fired { "" } else if model.firings[step].missing.is_empty() { "✓" } else { "✗" }
  "{start} {model.turns[step].time()}{mark}"
}

// Checks the house and the two lines below it, once `fired` gadgets have fired.
fn check_stage(screen: Screen, game: App, model: Model, fired: Size, minute: Int) {
  job = expected_job(game)
  wants = game.deal.date.day.wants.map(want => want.if_true).join(", ")
  expect screen.at(0, goal_row, 80) == "Out by {clock(job.last_minute)}  {wants}, dry, unbuttered"
  expect squeezed(screen.rows[order_row]) == "Order {order_line(game, model)}"
  expect screen.rows[1].contains("Clock {clock(minute)} ")

  for shelf, slot in game.built.shelves {
    (column, top) = top_shelves[shelf / 4]
    label = if slot is some(gadget) { shelf_label(game, model, gadget, fired) } else { "·" }
    expect squeezed(screen.at(column, top + shelf % 4, 26)) == label
  }
}

fn words_of(told: Report) -> Text {
  causes = told.causes.map(((depth, text)) => "{if depth == 0 { "•" } else { "└" }} {text}")
  ([told.headline] + causes).join(" ")
}

fn facts_text(now: State) -> Text {
  var labels = Fact.all.filter(fact => now.facts.has(fact)).map(fact => fact.if_true)
  if not now.facts.has(:up) { labels.insert(0, "in bed") }
  labels.join(", ")
}

// What a win adds to the last page. These games began with hints, and have never been run.
fn verdict_words(game: App, model: Model) -> Text {
  if not model.unmet_goals.is_empty() { return "" }
  usual_limit = game.deal.usual_job.last_minute
  if model.end_minute > usual_limit {
    return " No stars, since he needed the lie-in. For stars, get him out by {clock(usual_limit)}."
  }

  pace = match model.end_minute - Model.new(game.deal.solution, game.deal.usual_job).end_minute {
    0 => "at par"
    1 => "1 minute over par"
    -1 => "1 minute under par"
    over if over > 0 => "{over} minutes over par"
    over => "{-over} minutes under par"
  }

  " ★☆☆ 1 star, {pace}. A new best!"
}

fn check_screens(game: App) {
  (built, hand, job) = (game.built, game.deal.hand, expected_job(game))
  (morning, model) = (Morning.new(built, job), Model.new(built, job))
  var player = Player(game)
  check_stage(player.screen(), game, model, 0, 0)
  check_stage(player.press(" "), game, model, 0, 0)

  for step in 0..model.firings.size {
    screen = player.press(" ")
    check_stage(screen, game, model, step + 1, model.turns[step].minute)
    expect player.read_report(53) == words_of(report.of_step(morning, built, hand, step))
    expect screen.words(54, 26) == facts_text(model.states[step + 1])
  }

  ending = player.press(" ")
  check_stage(ending, game, model, model.firings.size, model.end_minute)
  expect player.read_report(79)
    == words_of(report.of_ending(morning, built, hand, job)) + verdict_words(game, model)

  // Only a win leads on to the next day.
  has_won = model.unmet_goals.is_empty()
  expect ending.rows[key_row].contains("next day") == has_won
  _ = player.press("\r")
  expect (player.game.deal.date.day != game.deal.date.day) == has_won
}

// The keys that a word on the screen stands for. A range such as "1-4" is tried at its ends.
fn keys_named(word: Str) -> List<Key> {
  match word {
    "Enter" => [:enter]
    "Esc" => [:escape]
    "Tab" => [:tab]
    "Space" => [:char(' ')]
    "←" => [:left]
    "←→" => [:left, :right]
    "↑↓" => [:up, :down]
    else => match word.char_list() {
      [only] => [:char(only)]
      [first, '-', last] => [:char(first), :char(last)]
      else => []
    }
  }
}

// Those on the bottom line, and the first of any that it says to try.
fn Screen.offered_keys(self) -> List<Key> {
  advice = @rows.filter_map(row => row.cut_text(" try ").1.map(keys => copy keys.cut(',').0))
  (@rows[key_row].words().map(word => copy word) + advice).flat_map(word => keys_named(word))
}

test "each page shows the true order, times, ticks and report" (date: Date) {
  set_time_limit(120s)
  for game in games(date, 8) { check_screens(game) }
}

test "each page of a lie-in shows the true order, times, ticks and report" (date: Date) {
  set_time_limit(120s)
  for game in games(date, 8, is_lie_in: true) { check_screens(game) }
}

test "in a lie-in, the usual last minute earns stars, and the next doesn't" {
  set_time_limit(120s)
  minutes_late = each(0, 1)
  for week in 0..100 {
    for game in games(Date(u32(week), :friday), 30, is_lie_in: true) {
      model = Model.new(game.built, expected_job(game))
      if model.unmet_goals.is_empty()
          and model.end_minute == game.deal.usual_job.last_minute + minutes_late {
        return check_screens(game)
      }
    }
  }

  panic("no game was won in that minute")
}

// The screens put an ellipsis where text has no room.
test "whatever key is pressed, nothing is cut off" (date: Date, pick: u8, is_lie_in: Bool) {
  set_time_limit(120s)
  game = games(date, 6, is_lie_in)[6]
  card = letter(game, game.deal.hand[pick % game.deal.hand.size])
  for opening in [card, "{card}t"] {
    for key in "01234abcdefghijklmnoptuvwxy?\t ".chars {
      var player = Player(game)
      screen = player.press("{opening}{key}")
      expect screen.rows.filter(row => row.contains("…")) == []
    }
  }
}

test "each screen takes the keys that it offers" (date: Date) {
  set_time_limit(120s)
  for game in games(date, 3) {
    for opening in ["", "a1t", "?", "y", "\t", " ", " \r"] {
      var player = Player(game)
      _ = player.press(opening)
      player.game.clear_notice()
      offered = player.screen().offered_keys()
      taken = player.session.active_events()
      expect not offered.is_empty()
      expect offered.filter(key => not taken.has(:key(key, :plain))) == []
    }
  }
}
