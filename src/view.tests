import ./dealer { Day, Deal }
import ./diary { Entry, Win }
import ./keys {
  clear, down, escape, first_friday, first_monday, just_after_lie_in, just_in_lie_in, keys_to_build,
  left, level, quick, right, slow, up,
}
import ./machine { Machine }
import ./model { Model }
import ./player { Player, Screen, screen_after, squeezed }
import ./styles

test "the workshop shows the goal, the hand and the selected card" {
  shown = screen_after("i")
  expect shown.contains("Out by 7:26  trousers on, boots on, fed, dry, unbuttered")
  expect shown.contains("h Toaster") and shown.contains("Needs   him here, toast")
  expect shown.contains("Changes fed, no toast")
    and shown.contains("Misfire butters him by mistake")
}

test "the arrows move through the hand, and stop at its ends" {
  expect screen_after(up + left).contains("─ Tipping Bed ─")
  expect screen_after(down + down + up).contains("─ Roller Rug ─")
  expect screen_after(down + right + down).contains("─ Buttering Arm ─")
}

test "laying a card asks for its trigger, among those in reach" {
  expect screen_after("a10b2").contains("What sets it off?  0 a  Esc later")
  expect screen_after("a10h3").contains("Nothing is in reach")
  expect screen_after("a10b2a").contains("b Roller Rug      ←a 7:04")
  expect screen_after("a1{escape}").contains("a Tipping Bed     ←? idle")
  expect screen_after("a10b2at0").contains("b Roller Rug      ←0 7:02")
}

test "a refused move says why, until the next key" {
  expect screen_after("a2").contains("The Tipping Bed goes only in the Bedroom.")
  expect not screen_after("a2b").contains("goes only")
  expect screen_after("b4").contains("goes only in the Bedroom, Bathroom or Kitchen.")
  expect screen_after("h30").contains("That's too far.")
  expect screen_after("a1b").contains("Lay the Roller Rug in a room first.")
  expect screen_after("a10b10c10d10f1").contains("That room's shelves are full.")
}

test "a string that won't reach leaves the way out in sight" {
  bottom_line = screen_after("h30").rows[23]
  expect bottom_line.contains("too far") and bottom_line.ends_with("or Esc.")
}

test "the order of gadgets in one minute is shown, and can be changed" {
  expect screen_after("a10f10b1a").contains("Order        a,f › b")
  expect screen_after("a10f10-b1a").contains("Order        f,a › b")
  expect screen_after("a10f10-+b1a").contains("Order        a,f › b")
}

test "x takes a card back" {
  expect screen_after("a10b1aax").contains("b Roller Rug      ←? idle")
}

test "a screen of any size can be drawn" (columns: u8, rows: u8) {
  var player = Player(App.new(1, :monday), (Int(columns), Int(rows)))
  expect player.screen().contains("Bedroom") == (columns >= 80 and rows >= 24)
}

test "Space steps through the morning, and the left arrow steps back" {
  expect screen_after("{slow} ").contains("The inventor snores.")
  second = screen_after("{slow}   ")
  expect second.contains("7:04 The Trouser Hoist hauls his trousers up.")
  expect second.contains("up, trousers on") and second.contains("←a 7:04✓")
  expect second.contains("Clock 7:04") and not second.contains("7:05✓")
  expect screen_after("{slow}    {left}") == second
  expect screen_after("{slow} {left}") == screen_after("{slow} ")
}

test "Enter skips to the end, and stepping stops there" {
  ending = screen_after("{slow} \r")
  expect ending.contains("7:20 He strolls off to work")
  expect screen_after(slow + " ".repeat(20)) == ending
}

const smile = "He smiles in his sleep. Press Space to run it."

test "a hint leaves a winning machine alone, and adds nothing to undo" {
  reassured = screen_after("{slow}w")
  expect reassured.rows[..23] == screen_after(slow).rows[..23]
  expect reassured.contains(smile) and reassured.contains("─ Revolving Door ─")
  expect screen_after("{slow}wu").contains("e Revolving Door  ←? idle")
  expect screen_after("{slow}wuw").contains("He mumbles, \"Roller Rug... Bedroom...\"")
}

test "a mishap is shown with its cause, and the machine can then be mended" {
  buttered = screen_after("i10  ")
  expect buttered.contains("The Buttering Arm misfires, and butters him")
  expect buttered.contains("Missing: toast. The Toaster is still in your")
  expect screen_after("i10  {escape}") == screen_after("i10")
  expect screen_after("i10 \r\r") == screen_after("i10")
}

test "a long report can be scrolled" {
  tangle = "i10b2ic3be4cf10 \r"
  expect not screen_after(tangle).contains("Missing: unbuttered")
  expect screen_after(tangle + down.repeat(20)).contains("Missing: unbuttered")
}

test "a win leads to the next day, through the whole week" {
  var player = Player.on(first_monday)
  for day in [
    "Tuesday, week 1", "Wednesday, week 1", "Thursday, week 1", "Friday, week 1", "Monday, week 2",
  ] {
    expect player.press("w".repeat(16) + " \r").contains("It works!")
    expect player.press("\r").contains(day)
  }
}

test "any day can be won at the keyboard, without a hint" (week: u32, day: Day) {
  set_time_limit(120s)
  var player = Player(App.new(week, day))
  keys = keys_to_build(player.game.deal.solution, player.game.deal.hand)
  expect player.press("{keys} \r").contains("It works!")
}

test "r deals again, s skips a day, and u undoes either" {
  expect screen_after("r").contains("Monday, week 2")
    and screen_after("s").contains("Tuesday, week 1")
  expect screen_after("a10rsuu") == screen_after("a10")
}

test "the rules fit on the screen, and Enter closes them" {
  expect screen_after("?").contains("A gadget fires once")
    and screen_after("?").contains("To begin, try")
  expect screen_after("a10?\r") == screen_after("a10")
}

test "the keys that the rules suggest do what they say, from that page" {
  rules = screen_after("?").prose()
  advice = rules.cut_text("To begin, try ").1 else panic("there's no advice")
  keys = advice.cut('.').0.replace(", ", "").replace("Enter", "\r")
  expect screen_after("?{keys}").contains("a Tipping Bed     ←0 7:02")
}

test "Tab spreads the cards out, and puts them away" {
  expect screen_after("\t").contains("h Toaster          4 3     nothing                   toast")
  expect screen_after("\t\t") == screen_after("")
}

test "all of every card's face fits in the workshop" (week: u8, day: Day) {
  var player = Player(App.new(week, day))
  for position, card in copy player.game.deal.hand {
    shown = player.press("{styles.letter_at(position)}")
    expect not shown.contains("…")
    if card.face().mishap is some(mishap) { expect shown.contains(mishap.story) }
  }
}

// Letters and rooms are what take a machine somewhere, so there are more of those.
const all_keys = "abcdefghijklmnop1234123412340000ttxyuvwwww-+rs?\t   \r\x1b"

test "no keys crash the game, or lay a card from outside the hand" (day: Day, choices: List<u8>) {
  set_time_limit(480s)
  var player = Player(App.new(2, day))
  for choice in choices {
    _ = player.press("{Char(all_keys[choice % all_keys.size])}")
    for slot in player.game.built.shelves {
      if slot is some(gadget) { expect player.game.deal.hand.has(gadget.card) }
    }
  }

  // Whatever was built, its morning can be told to the end.
  expect player.press(escape + " ".repeat(20)).contains("The end")
}

// Types the keys, runs the morning and returns to the workshop. Returns the line below the
// headline.
fn verdict_after(edit player: Player, keys: Str) -> Text {
  ending = player.press("{keys} \r")
  _ = player.press(escape)
  ending.rows[16].trim()
}

test "a win earns stars by par, and the workshop shows the best" {
  var player = Player.on(first_monday)
  expect player.screen().contains("Par 7:08, no best yet")
  expect verdict_after(edit player, slow) == "★★☆ 2 stars, 12 minutes over par. A new best!"
  expect player.press("w").contains(smile)
  expect verdict_after(edit player, clear + level) == "★★★ 3 stars, at par. A new best!"
  expect verdict_after(edit player, clear + quick)
    == "★★★ 3 stars, 2 minutes under par. A new best!"
  expect verdict_after(edit player, clear + slow)
    == "★★☆ 2 stars, 12 minutes over par. Your best still stands."
  expect player.screen().contains("Par 7:08, best ★★★ at 7:06")
}

test "undo takes back neither a hint nor a win" {
  var player = Player.on(first_monday)
  expect verdict_after(edit player, "wu{quick}") == "★☆☆ 1 star, 2 minutes under par. A new best!"
  expect player.press("u".repeat(30)).contains("best ★☆☆ at 7:06")
  expect player.game.built == Machine.new() and player.game.entry().hints == 1
}

test "a quicker win by hints doesn't beat a slow one of my own" {
  var player = Player.on(first_monday)
  _ = verdict_after(edit player, slow)
  expect player.press("u" + "w".repeat(9)).contains(smile)
  expect verdict_after(edit player, "") == "★☆☆ 1 star, at par. Your best still stands."
  expect player.screen().contains("best ★★☆ at 7:20") and player.game.entry().hints == 8
}

test "a win is recorded on the last page, once for each run" {
  var player = Player.on(first_monday)
  expect player.press(slow + " ".repeat(10)).contains("Step 9 of 9")
  expect player.game.entry().best is none
  expect player.press(" ").contains("A new best!")
  expect not player.press(left).contains("★")
  expect player.press(right).contains("A new best!")
  expect verdict_after(edit player, escape).ends_with("Your best still stands.")
}

test "v brings back the best machine, as one step of undo" {
  var player = Player.on(first_monday)
  _ = verdict_after(edit player, quick)
  best = player.game.built
  before = player.press(clear + slow)
  expect player.press("v").contains("Your best machine is back.") and player.game.built == best
  expect player.press("v").contains("already in the house")
  expect player.press("u") == before
}

test "v only says so if there's no best" {
  var player = Player.on(first_monday)
  expect player.press("{slow}   {escape}v").contains("There's no best")
  expect player.press("u") == screen_after("{slow}u")
}

test "on a tie the older best stays" {
  var player = Player.on(first_monday)
  _ = verdict_after(edit player, slow)
  expect verdict_after(edit player, "e+")
    == "★★☆ 2 stars, 12 minutes over par. Your best still stands."
  expect player.game.built.shelf_of(:revolving_door) == 13
  _ = player.press("v")
  expect player.game.built.shelf_of(:revolving_door) == 12
}

// The five days and the total on the diary's page, with single spaces between the words.
fn diary_rows(shown: Screen) -> List<Text> {
  shown.rows[3..23].filter(row => not row.is_blank()).map(row => squeezed(row))
}

test "the diary shows a week, and Enter plays the picked day" {
  var player = Player.on(first_monday)
  tuesday = player.press("a10sa10")
  expect diary_rows(player.press("y")) == [
    "Monday 7:08 0 hints begun",
    "› Tuesday 7:09 0 hints begun",
    "Wednesday 7:13 0 hints not begun",
    "Thursday 7:10 0 hints not begun",
    "Friday 7:13 0 hints not begun",
    "0 of 15 stars",
  ]
  next = player.press(right)
  expect next.contains("week 2")
    and diary_rows(next) == [
      "Monday 7:08 0 hints not begun",
      "› Tuesday 7:04 0 hints not begun",
      "Wednesday 7:04 0 hints not begun",
      "Thursday 7:06 0 hints not begun",
      "Friday 7:11 0 hints not begun",
      "0 of 15 stars",
    ]
  expect player.press("{left}{up}\r") == screen_after("a10")
  expect player.press("u") == tuesday
}

test "the diary shows each day's hints and best, and totals the stars" {
  var player = Player.on(first_monday)
  _ = verdict_after(edit player, quick)
  _ = verdict_after(edit player, "s" + "w".repeat(16))
  hints = player.game.deal.hand.size - 1
  expect diary_rows(player.press("swuy")) == [
    "Monday 7:08 0 hints ★★★ at 7:06",
    "Tuesday 7:09 {hints} hints ★☆☆ at 7:09",
    "› Wednesday 7:13 1 hint not begun",
    "Thursday 7:10 0 hints not begun",
    "Friday 7:13 0 hints not begun",
    "4 of 15 stars",
  ]
}

test "the diary's weeks go round, and its days stop at the ends" {
  expect screen_after("y{left}{left}").contains("week 4294967295 ")
  expect screen_after("y{left}{left}{right}").contains("week 0 ")
  expect screen_after("y{up}").contains("› Monday")
  expect screen_after("y{down.repeat(5)}{right}\r").contains("Friday, week 2")
}

test "looking at the diary changes nothing" {
  var player = Player.on(first_monday)
  _ = player.press("a10c")
  before = player.game
  _ = player.press("y{right}{down}" + each(escape, "y", "{left}{up}\r"))
  expect player.game == before
}

test "the rules tell of the diary, the stars and what a hint costs" {
  shown = screen_after("?").prose()
  expect shown.contains("v bring back your best y open the diary")
  expect shown.contains("three stars at par") and shown.contains("earn one star ever after.")
}

table Act    | keys: Str {
  lay_slow   | slow
  lay_level  | level
  lay_quick  | quick
  empty      | clear
  shift_door | "e+"
  hint       | "w"
  undo       | "u"
  recall     | "v"
  run        | " \r"
  peek       | "   "
  monday     | "y{up}\r"
  tuesday    | "y{up}{down}\r"
  restart    | ""
  sleep_late | ""  // a restart with --lie-in
}

// A plain diary's page, which keeps every win.
data History { built: Machine = Machine.new(), hints: Size = 0, wins: List<Win> = [] }

type Acts = List<Act> where it.size <= 40

test "the diary agrees with a plain history of two hands" (acts: Acts) {
  set_time_limit(120s)
  deals = [Deal.new(1, :monday), Deal.new(1, :tuesday)]
  var player = Player.on(first_monday), histories = [History {}, History {}]
  for act in [Act.lay_slow] + acts {
    if act is :restart | :sleep_late {
      player =
        Player(App.new(1, player.game.deal.day, player.game.diary, is_lie_in: act is :sleep_late))
    }

    _ = player.press(act.keys + escape)

    deal = player.game.deal
    edit history = histories[Int(deal.day)]
    if act is :monday | :tuesday | :restart | :sleep_late {
      expect player.game.built == history.built
    }

    if act is :hint and player.game.built != history.built { history.hints += 1 }
    history.built = player.game.built

    morning = Model.new(player.game.built, deal.job)
    if act is :run and morning.unmet_goals.is_empty() {
      var stars = 2
      if morning.end_minute <= Model.new(deal.solution, deal.job).end_minute { stars = 3 }
      if history.hints > 0 { stars = 1 }
      history.wins.push(Win { built: player.game.built, stars, minute: morning.end_minute })
    }

    for day, expected in histories {
      best = expected.wins.sorted_by(win => (-win.stars, win.minute)).first()
      expect player.game.diary.entry(deals[day])
        == Entry { built: expected.built, hints: expected.hints, best }
    }
  }
}

test "a lie-in gives each day ten more minutes, with its usual cards and par" {
  var player = Player.on(first_monday, is_lie_in: true), usual = App.new(1, :monday)
  for (limit, par) in [
    ("7:36", "7:08"),
    ("7:29", "7:09"),
    ("7:30", "7:13"),
    ("7:24", "7:10"),
    ("7:25", "7:13"),
  ] {
    shown = player.screen()
    expect shown.contains("(lie-in)") and shown.contains("Out by {limit}")
    expect shown.contains("Par {par}") and player.game.deal == usual.deal
    expect player.press("\t").contains("Out by {limit}")
    _ = player.press("\ts")
    usual.next_day()
  }
}

test "in a lie-in, the rules say that a win that needs it earns no stars" {
  var player = Player.on(first_monday, is_lie_in: true)
  shown = player.press("?").prose()
  expect shown.contains("a win that needs the lie-in earns no stars")
  expect shown.contains("three stars at par") and shown.contains("earn one star ever after.")
}

test "the rules tell of each number of stars that a win can earn, and lose no key to do it" {
  is_lie_in = each(false, true)
  var player = Player.on(first_friday, is_lie_in: is_lie_in)
  page = player.press("?")
  promises = page.prose()
  unaided = keys_to_build(player.game.deal.solution, player.game.deal.hand)
  for (day, keys) in [
    (Day.friday, unaided),
    (Day.monday, slow),
    (Day.friday, "w".repeat(16)),
    (Day.friday, just_in_lie_in),
  ] {
    var winner = Player(App.new(1, day, is_lie_in: is_lie_in))
    if not winner.press("{keys} \r").contains("It works!") { continue }
    stars = winner.game.entry().best?.stars else 0
    expect promises.contains(["no stars", "one star", "two", "three stars"][stars])
  }

  usual = screen_after("?").rows
  for line in usual[..12] + usual[15..] { expect page.rows.has(line) }
  expect not page.contains("…")
}

test "a lie-in outlasts a redeal, an undo and the diary's page" {
  var player = Player.on(first_friday, is_lie_in: true)
  expect player.press("r").contains("Out by 7:23")
  expect player.press("u").contains("Out by 7:25")
  thursday = player.press("y{up}\r")
  expect thursday.contains("Thursday, week 1 (lie-in)") and thursday.contains("Out by 7:24")
}

test "a machine that gets him out in a lie-in's last minute draws a smile, and works" {
  var player = Player.on(first_friday, is_lie_in: true)
  _ = player.press(just_in_lie_in)
  before = player.game
  expect player.press("w").contains(smile)
  expect player.game.built == before.built and player.game.diary == before.diary
  expect player.press(" \r")
    .contains("7:25 He strolls off to work, dressed and fast asleep. It works!")
  next = player.press("\r")
  expect next.contains("Monday, week 2") and next.contains("Out by 7:36")
}

test "even a win with no stars warns that the diary isn't being saved" {
  var player = Player.on(first_friday, is_lie_in: true)
  player.game.set_why_unsaved("the disk is full")
  ending = player.press("{just_in_lie_in} \r")
  expect ending.contains("No stars") and ending.contains("isn't being saved: the disk is full.")
}

test "he wakes by himself in the minute after a lie-in" {
  var player = Player.on(first_friday, is_lie_in: true)
  ending = player.press("{just_after_lie_in} \r")
  expect ending.contains("7:26 Time is up. He wakes by himself, in the Hall.")
  expect ending.contains("Missing: him in the street. The Revolving Door comes too late, at 7:26.")
  expect ending.count("Missing") == 1
}

test "without a lie-in, nothing speaks of one, and he wakes at the usual time" {
  var player = Player.on(first_friday)
  for keys in ["?", "\r", just_in_lie_in, " ", "\r"] {
    expect not player.press(keys).prose().lower_ascii().contains("lie-in")
  }

  expect player.screen().contains("7:16 Time is up. He wakes by himself, in the Kitchen.")
}

test "the longest title and goals fit in a lie-in" {
  var player = Player(App.new(u32.max_value(), :wednesday, is_lie_in: true))
  shown = player.screen()
  expect shown.contains("█ The Getting Up Machine - Wednesday, week 4294967295 (lie-in) █")
  expect shown.contains("trousers on, shirt on, boots on, hat on, had tea, dry, unbuttered")
}

test "a win that needs the lie-in says why it has no stars, and leaves the diary alone" {
  var player = Player.on(first_friday, is_lie_in: true)
  if each(true, false) {
    expect verdict_after(edit player, "w".repeat(16)).ends_with("A new best!")
    _ = player.press("u".repeat(16))
  }

  _ = player.press(just_in_lie_in)
  before = player.game.diary
  expect verdict_after(edit player, "")
    == "No stars, since he needed the lie-in. For stars, get him out by 7:15."
  expect player.game.diary == before
  expect not player.press(" \r{left}").contains("stars")

  var usual = Player(App.new(1, :friday, player.game.diary))
  expect usual.game.entry() == player.game.entry()
  expect usual.press(" \r").contains("7:16 Time is up.")
}
