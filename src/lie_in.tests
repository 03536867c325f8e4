// A game with --lie-in. rules_page.tests has its rules page, and main.tests has how the option is
// read.
import server/scenarios
import ./app { App }
import ./commands { at_home, bed, monday_advice, parting_lines, play, press, quit, screen }
import ./dealer { Date }
import ./keys { first_friday, first_monday, just_after_lie_in, just_in_lie_in, left, up }
import ./player { Player, smile }

test "a lie-in gives each day ten more minutes, with its usual cards and par" {
  var player = Player.on(first_monday, is_lie_in: true), usual = App.new(first_monday)
  for (limit, par) in [
    ("7:36", "7:08"),
    ("7:29", "7:09"),
    ("7:30", "7:13"),
    ("7:24", "7:10"),
    ("7:25", "7:13"),
  ] {
    shown = player.screen()
    expect shown.contains("(lie-in)") and shown.contains("Out by {limit}")
    expect shown.contains("Par {par}") and player.game.deal == usual.deal
    expect player.press("\t").contains("Out by {limit}")
    _ = player.press("\ts")
    usual.next_day()
  }
}

test "the longest title and goals fit in a lie-in" {
  var player = Player.on(Date(u32.max_value(), :wednesday), is_lie_in: true)
  shown = player.screen()
  expect shown.contains("█ The Getting Up Machine - Wednesday, week 4294967295 (lie-in) █")
  expect shown.contains("trousers on, shirt on, boots on, hat on, had tea, dry, unbuttered")
}

test "a lie-in outlasts a redeal, an undo and the diary's page" {
  var player = Player.on(first_friday, is_lie_in: true)
  expect player.press("r").contains("Out by 7:23")
  expect player.press("u").contains("Out by 7:25")
  thursday = player.press("y{up}\r")
  expect thursday.contains("Thursday, week 1 (lie-in)") and thursday.contains("Out by 7:24")
}

test "a lie-in uses the usual diary, and lasts for one game" with scenarios {
  at_home(() => {
    quit(play("--week 1", "a10"))
    game = play("--lie-in")
    for text in ["Monday, week 1 (lie-in)", bed, "Out by 7:36"] {
      expect screen(game).contains(text)
    }

    ending = press(game, "b10g2bc20f20h3fd3gi4de4d \r")
    expect ending.contains("7:06 He strolls off") and ending.contains("★★★ 3 stars")
    expect parting_lines(game) == [monday_advice]

    usual = screen(play(""))
    for text in ["Out by 7:26", bed, "e Revolving Door  ←d 7:06", "best ★★★ at 7:06"] {
      expect usual.contains(text)
    }

    expect not usual.contains("lie-in")
  })
}

test "a machine that gets him out in a lie-in's last minute draws a smile, and works" {
  var player = Player.on(first_friday, is_lie_in: true)
  _ = player.press(just_in_lie_in)
  before = player.game
  expect player.press("w").contains(smile)
  expect player.game.built == before.built and player.game.diary == before.diary
  expect player.press(" \r")
    .contains("7:25 He strolls off to work, dressed and fast asleep. It works!")
  next = player.press("\r")
  expect next.contains("Monday, week 2") and next.contains("Out by 7:36")
}

test "he wakes by himself in the minute after a lie-in" {
  var player = Player.on(first_friday, is_lie_in: true)
  ending = player.press("{just_after_lie_in} \r")
  expect ending.contains("7:26 Time is up. He wakes by himself, in the Hall.")
  expect ending.contains("Missing: him in the street. The Revolving Door comes too late, at 7:26.")
  expect ending.count("Missing") == 1
}

test "a win that needs the lie-in says why it has no stars, and leaves the diary alone" {
  var player = Player.on(first_friday, is_lie_in: true)
  if each(true, false) {
    expect player.verdict_after("w".repeat(16)).ends_with("A new best!")
    _ = player.press("u".repeat(16))
  }

  _ = player.press(just_in_lie_in)
  before = player.game.diary
  expect player.verdict_after("")
    == "No stars, since he needed the lie-in. For stars, get him out by 7:15."
  expect player.game.diary == before
  expect not player.press(" \r{left}").contains("stars")

  var usual = Player(App.new(first_friday, player.game.diary))
  expect usual.game.entry() == player.game.entry()
  expect usual.press(" \r").contains("7:16 Time is up.")
}

test "without a lie-in, nothing speaks of one, and he wakes at the usual time" {
  var player = Player.on(first_friday)
  for keys in ["?", "\r", just_in_lie_in, " ", "\r"] {
    expect not player.press(keys).prose().lower_ascii().contains("lie-in")
  }

  expect player.screen().contains("7:16 Time is up. He wakes by himself, in the Kitchen.")
}

test "--help tells of --lie-in" with scenarios {
  at_home(() => {
    help = scenarios.run_command("--help")
    expect help.exit_code == 0
    expect help.stdout.contains("--lie-in      let him sleep ten minutes longer")
  })
}
