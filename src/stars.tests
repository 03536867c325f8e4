// Stars and bests, as a player earns them and brings them back.
import ./app { App }
import ./dealer { Date, Deal }
import ./diary { Entry, Win }
import ./keys { clear, down, escape, first_monday, left, level, quick, right, slow, up }
import ./machine { Machine }
import ./model { Model }
import ./player { Player, screen_after, smile }

table Act    | keys: Str {
  lay_slow   | slow
  lay_level  | level
  lay_quick  | quick
  empty      | clear
  shift_door | "e+"
  hint       | "w"
  undo       | "u"
  recall     | "v"
  run        | " \r"
  peek       | "   "
  monday     | "y{up}\r"
  tuesday    | "y{up}{down}\r"
  restart    | ""
  sleep_late | ""  // a restart with --lie-in
}

// A plain diary's page, which keeps every win.
data History { built: Machine = Machine.new(), hints: Size = 0, wins: List<Win> = [] }

type Acts = List<Act> where it.size <= 40

test "a win earns stars by par, and the workshop shows the best" {
  var player = Player.on(first_monday)
  expect player.screen().contains("Par 7:08, no best yet")
  expect player.verdict_after(slow) == "★★☆ 2 stars, 12 minutes over par. A new best!"
  expect player.press("w").contains(smile)
  expect player.verdict_after(clear + level) == "★★★ 3 stars, at par. A new best!"
  expect player.verdict_after(clear + quick) == "★★★ 3 stars, 2 minutes under par. A new best!"
  expect player.verdict_after(clear + slow)
    == "★★☆ 2 stars, 12 minutes over par. Your best still stands."
  expect player.screen().contains("Par 7:08, best ★★★ at 7:06")
}

test "a win is recorded on the last page, once for each run" {
  var player = Player.on(first_monday)
  expect player.press(slow + " ".repeat(10)).contains("Step 9 of 9")
  expect player.game.entry().best is none
  expect player.press(" ").contains("A new best!")
  expect not player.press(left).contains("★")
  expect player.press(right).contains("A new best!")
  expect player.verdict_after(escape).ends_with("Your best still stands.")
}

test "on a tie the older best stays" {
  var player = Player.on(first_monday)
  _ = player.verdict_after(slow)
  expect player.verdict_after("e+") == "★★☆ 2 stars, 12 minutes over par. Your best still stands."
  expect player.game.built.shelf_of(:revolving_door) == 13
  _ = player.press("v")
  expect player.game.built.shelf_of(:revolving_door) == 12
}

test "undo takes back neither a hint nor a win" {
  var player = Player.on(first_monday)
  expect player.verdict_after("wu{quick}") == "★☆☆ 1 star, 2 minutes under par. A new best!"
  expect player.press("u".repeat(30)).contains("best ★☆☆ at 7:06")
  expect player.game.built == Machine.new() and player.game.entry().hints == 1
}

test "a quicker win by hints doesn't beat a slow one of my own" {
  var player = Player.on(first_monday)
  _ = player.verdict_after(slow)
  expect player.press("u" + "w".repeat(9)).contains(smile)
  expect player.verdict_after("") == "★☆☆ 1 star, at par. Your best still stands."
  expect player.screen().contains("best ★★☆ at 7:20") and player.game.entry().hints == 8
}

test "v brings back the best machine, as one step of undo" {
  var player = Player.on(first_monday)
  _ = player.verdict_after(quick)
  best = player.game.built
  before = player.press(clear + slow)
  expect player.press("v").contains("Your best machine is back.") and player.game.built == best
  expect player.press("v").contains("already in the house")
  expect player.press("u") == before
}

test "v only says so if there's no best" {
  var player = Player.on(first_monday)
  expect player.press("{slow}   {escape}v").contains("There's no best")
  expect player.press("u") == screen_after("{slow}u")
}

test "the diary agrees with a plain history of two hands" (acts: Acts) {
  set_time_limit(120s)
  deals = [Deal.new(first_monday), Deal.new(Date(1, :tuesday))]
  var player = Player.on(first_monday), histories = [History {}, History {}]
  for act in [Act.lay_slow] + acts {
    if act is :restart | :sleep_late {
      player =
        Player(App.new(player.game.deal.date, player.game.diary, is_lie_in: act is :sleep_late))
    }

    _ = player.press(act.keys + escape)

    deal = player.game.deal
    edit history = histories[Int(deal.date.day)]
    if act is :monday | :tuesday | :restart | :sleep_late {
      expect player.game.built == history.built
    }

    if act is :hint and player.game.built != history.built { history.hints += 1 }
    history.built = player.game.built

    morning = Model.new(player.game.built, deal.usual_job)
    if act is :run and morning.unmet_goals.is_empty() {
      var stars = 2
      if morning.end_minute <= Model.new(deal.solution, deal.usual_job).end_minute { stars = 3 }
      if history.hints > 0 { stars = 1 }
      history.wins.push(Win { built: player.game.built, stars, minute: morning.end_minute })
    }

    for day, expected in histories {
      best = expected.wins.sorted_by(win => (-win.stars, win.minute)).first()
      expect player.game.diary.entry(deals[day])
        == Entry { built: expected.built, hints: expected.hints, best }
    }
  }
}
