// A Session runs the view with no terminal. Monday of week 1 has these cards:
//
//     a Tipping Bed   b Roller Rug   c Toy Railway   d Swinging Boot   e Revolving Door
//     f Trouser Hoist   g Boot Jack   h Toaster   i Buttering Arm

import ./cards { Card }
import ./dealer { Day, Deal }
import ./diary { Entry, Win }
import ./machine { Gadget, Machine, room_of }
import ./model { Model }
import ./styles

const escape = "\x1b"
const up = "\x1b[A"
const down = "\x1b[B"
const right = "\x1b[C"
const left = "\x1b[D"

fn render(edit session: ui.Session, edit state: App) -> Text {
  session.render((edit provider) => with ui.View = edit provider { show(edit state) }).text()
}

// Returns the text on the screen after these keys are typed.
fn type_into(edit state: App, keys: Str) -> Text {
  var session = ui.Session.new((80, 24))
  _ = render(edit session, edit state)
  session.send_keys(keys, uses_alt: false)
  render(edit session, edit state)
}

fn screen_after(keys: Str) -> Text {
  var state = App.new(1, :monday)
  type_into(edit state, keys)
}

test "the workshop shows the goal, the hand and the selected card" {
  shown = screen_after("i")
  expect shown.contains("Out by 7:26  trousers on, boots on, fed, dry, unbuttered")
  expect shown.contains("h Toaster") and shown.contains("Needs   him here, toast")
  expect shown.contains("Changes fed, no toast")
    and shown.contains("Misfire butters him by mistake")
}

test "the arrows move through the hand, and stop at its ends" {
  expect screen_after(up + left).contains("─ Tipping Bed ─")
  expect screen_after(down + down + up).contains("─ Roller Rug ─")
  expect screen_after(down + right + down).contains("─ Buttering Arm ─")
}

test "laying a card asks for its trigger, among those in reach" {
  expect screen_after("a10b2").contains("What sets it off?  0 a  Esc later")
  expect screen_after("a10h3").contains("Nothing is in reach")
  expect screen_after("a10b2a").contains("b Roller Rug      ←a 7:04")
  expect screen_after("a1{escape}").contains("a Tipping Bed     ←? idle")
  expect screen_after("a10b2at0").contains("b Roller Rug      ←0 7:02")
}

test "a refused move says why, until the next key" {
  expect screen_after("a2").contains("The Tipping Bed goes only in the Bedroom.")
  expect not screen_after("a2b").contains("goes only")
  expect screen_after("b4").contains("goes only in the Bedroom, Bathroom or Kitchen.")
  expect screen_after("h30").contains("That's too far.")
  expect screen_after("a1b").contains("Lay the Roller Rug in a room first.")
  expect screen_after("a10b10c10d10f1").contains("That room's shelves are full.")
}

test "a string that won't reach leaves the way out in sight" {
  bottom_line = screen_after("h30").lines()[23]
  expect bottom_line.contains("too far") and bottom_line.ends_with("or Esc.")
}

test "the order of gadgets in one minute is shown, and can be changed" {
  expect screen_after("a10f10b1a").contains("Order        a,f › b")
  expect screen_after("a10f10-b1a").contains("Order        f,a › b")
  expect screen_after("a10f10-+b1a").contains("Order        a,f › b")
}

test "x takes a card back" {
  expect screen_after("a10b1aax").contains("b Roller Rug      ←? idle")
}

test "a screen of any size can be drawn" (columns: u8, rows: u8) {
  var state = App.new(1, :monday), session = ui.Session.new((Int(columns), Int(rows)))
  shown = render(edit session, edit state)
  expect shown.contains("Bedroom") == (columns >= 80 and rows >= 24)
}

// Builds a single chain that wins this Monday.
const winning_keys = "a10f1ag1fd1gb2dh3bi3hc3ie4c"

test "Space steps through the morning, and the left arrow steps back" {
  expect screen_after("{winning_keys} ").contains("The inventor snores.")
  second = screen_after("{winning_keys}   ")
  expect second.contains("7:04 The Trouser Hoist hauls his trousers up.")
  expect second.contains("up, trousers on") and second.contains("←a 7:04✓")
  expect second.contains("Clock 7:04") and not second.contains("7:05✓")
  expect screen_after("{winning_keys}    {left}") == second
  expect screen_after("{winning_keys} {left}") == screen_after("{winning_keys} ")
}

test "Enter skips to the end, and stepping stops there" {
  ending = screen_after("{winning_keys} \r")
  expect ending.contains("7:20 He strolls off to work")
  expect screen_after(winning_keys + " ".repeat(20)) == ending
}

const smile = "He smiles in his sleep. Press Space to run it."

test "a hint leaves a winning machine alone, and adds nothing to undo" {
  reassured = screen_after("{winning_keys}w")
  expect reassured.lines()[..23] == screen_after(winning_keys).lines()[..23]
  expect reassured.contains(smile) and reassured.contains("─ Revolving Door ─")
  expect screen_after("{winning_keys}wu").contains("e Revolving Door  ←? idle")
  expect screen_after("{winning_keys}wuw").contains("He mumbles, \"Roller Rug... Bedroom...\"")
}

test "a mishap is shown with its cause, and the machine can then be mended" {
  buttered = screen_after("i10  ")
  expect buttered.contains("The Buttering Arm misfires, and butters him")
  expect buttered.contains("Missing: toast. The Toaster is still in your")
  expect screen_after("i10  {escape}") == screen_after("i10")
  expect screen_after("i10 \r\r") == screen_after("i10")
}

test "a long report can be scrolled" {
  tangle = "i10b2ic3be4cf10 \r"
  expect not screen_after(tangle).contains("Missing: unbuttered")
  expect screen_after(tangle + down.repeat(20)).contains("Missing: unbuttered")
}

test "a win leads to the next day, through the whole week" {
  var state = App.new(1, :monday)
  for day in [
    "Tuesday, week 1", "Wednesday, week 1", "Thursday, week 1", "Friday, week 1", "Monday, week 2",
  ] {
    expect type_into(edit state, "w".repeat(16) + " \r").contains("It works!")
    expect type_into(edit state, "\r").contains(day)
  }
}

// The keys that lay each card of a machine whose shelves have no gaps, and then tie them all.
fn keys_to_build(target: Machine, hand: [Card]) -> Text {
  var laying = "", tying = ""
  for shelf, slot in target.shelves {
    Gadget { card, trigger: some(trigger) } = slot else continue
    letter = styles.letter_of(hand, card)
    laying.add("{letter}{Int(room_of(shelf)) + 1}\r")
    tying.add(match trigger {
      :clock => "{letter}t0"
      :gadget(puller) => "{letter}t{styles.letter_of(hand, puller)}"
    })
  }

  laying + tying
}

test "any day can be won at the keyboard, without a hint" (week: u32, day: Day) {
  set_time_limit(120s)
  var state = App.new(week, day)
  keys = keys_to_build(state.deal.solution, state.deal.hand)
  expect type_into(edit state, "{keys} \r").contains("It works!")
}

test "r deals again, s skips a day, and u undoes either" {
  expect screen_after("r").contains("Monday, week 2")
    and screen_after("s").contains("Tuesday, week 1")
  expect screen_after("a10rsuu") == screen_after("a10")
}

test "the rules fit on the screen, and Enter closes them" {
  expect screen_after("?").contains("A gadget fires once")
    and screen_after("?").contains("To begin, try")
  expect screen_after("a10?\r") == screen_after("a10")
}

test "the keys that the rules suggest do what they say, from that page" {
  advice = screen_after("?").cut_text("To begin, try ").1 else panic("there's no advice")
  keys = advice.cut('.').0.replace(", ", "").replace("Enter", "\r")
  expect screen_after("?{keys}").contains("a Tipping Bed     ←0 7:02")
}

test "Tab spreads the cards out, and puts them away" {
  expect screen_after("\t").contains("h Toaster          4 3     nothing                   toast")
  expect screen_after("\t\t") == screen_after("")
}

test "all of every card's face fits in the workshop" (week: u8, day: Day) {
  var state = App.new(week, day)
  for position, card in copy state.deal.hand {
    shown = type_into(edit state, "{styles.letter_at(position)}")
    expect not shown.contains("…")
    if card.face().mishap is some(mishap) { expect shown.contains(mishap.story) }
  }
}

// Letters and rooms are what take a machine somewhere, so there are more of those.
const all_keys = "abcdefghijklmnop1234123412340000ttxyuvwwww-+rs?\t   \r\x1b"

test "no keys crash the game, or lay a card from outside the hand" (day: Day, choices: List<u8>) {
  set_time_limit(480s)
  var state = App.new(2, day)
  for choice in choices {
    _ = type_into(edit state, "{Char(all_keys[choice % all_keys.size])}")
    for slot in state.built.shelves {
      if slot is some(gadget) { expect state.deal.hand.has(gadget.card) }
    }
  }

  // Whatever was built, its morning can be told to the end.
  expect type_into(edit state, escape + " ".repeat(20)).contains("The end")
}

// These win at 7:20, 7:08 and 7:06.
const slow = winning_keys
const level = "a10b10f20g2ac20h3fd3hi4he4h"
const quick = "a10b10g2bc20f20h3fd3gi4de4d"
const clear = "axbxcxdxexfxgxhxix"

// Types the keys, runs the morning and returns to the workshop. Returns the line below the
// headline.
fn verdict_after(edit state: App, keys: Str) -> Text {
  ending = type_into(edit state, "{keys} \r")
  _ = type_into(edit state, escape)
  ending.lines()[16].trim()
}

test "a win earns stars by par, and the workshop shows the best" {
  var state = App.new(1, :monday)
  expect type_into(edit state, "").contains("Par 7:08, no best yet")
  expect verdict_after(edit state, slow) == "★★☆ 2 stars, 12 minutes over par. A new best!"
  expect type_into(edit state, "w").contains(smile)
  expect verdict_after(edit state, clear + level) == "★★★ 3 stars, at par. A new best!"
  expect verdict_after(edit state, clear + quick) == "★★★ 3 stars, 2 minutes under par. A new best!"
  expect verdict_after(edit state, clear + slow)
    == "★★☆ 2 stars, 12 minutes over par. Your best still stands."
  expect type_into(edit state, "").contains("Par 7:08, best ★★★ at 7:06")
}

test "undo takes back neither a hint nor a win" {
  var state = App.new(1, :monday)
  expect verdict_after(edit state, "wu{quick}") == "★☆☆ 1 star, 2 minutes under par. A new best!"
  expect type_into(edit state, "u".repeat(30)).contains("best ★☆☆ at 7:06")
  expect state.built == Machine.new() and state.entry().hints == 1
}

test "a quicker win by hints doesn't beat a slow one of my own" {
  var state = App.new(1, :monday)
  _ = verdict_after(edit state, slow)
  expect type_into(edit state, "u" + "w".repeat(9)).contains(smile)
  expect verdict_after(edit state, "") == "★☆☆ 1 star, at par. Your best still stands."
  expect type_into(edit state, "").contains("best ★★☆ at 7:20") and state.entry().hints == 8
}

test "a win is recorded on the last page, once for each run" {
  var state = App.new(1, :monday)
  expect type_into(edit state, slow + " ".repeat(10)).contains("Step 9 of 9")
  expect state.entry().best is none
  expect type_into(edit state, " ").contains("A new best!")
  expect not type_into(edit state, left).contains("★")
  expect type_into(edit state, right).contains("A new best!")
  expect verdict_after(edit state, escape).ends_with("Your best still stands.")
}

test "v brings back the best machine, as one step of undo" {
  var state = App.new(1, :monday)
  _ = verdict_after(edit state, quick)
  best = state.built
  before = type_into(edit state, clear + slow)
  expect type_into(edit state, "v").contains("Your best machine is back.") and state.built == best
  expect type_into(edit state, "v").contains("already in the house")
  expect type_into(edit state, "u") == before
}

test "v only says so if there's no best" {
  var state = App.new(1, :monday)
  expect type_into(edit state, "{slow}   {escape}v").contains("There's no best")
  expect type_into(edit state, "u") == screen_after("{slow}u")
}

test "on a tie the older best stays" {
  var state = App.new(1, :monday)
  _ = verdict_after(edit state, slow)
  expect verdict_after(edit state, "e+")
    == "★★☆ 2 stars, 12 minutes over par. Your best still stands."
  expect state.built.shelf_of(:revolving_door) == 13
  _ = type_into(edit state, "v")
  expect state.built.shelf_of(:revolving_door) == 12
}

// The five days and the total on the diary's page, with single spaces between the words.
fn diary_rows(shown: Str) -> List<Text> {
  shown.lines()[3..23].filter(row => not row.is_blank()).map(row => row.words().list().join(" "))
}

test "the diary shows a week, and Enter plays the picked day" {
  var state = App.new(1, :monday)
  tuesday = type_into(edit state, "a10sa10")
  expect diary_rows(type_into(edit state, "y")) == [
    "Monday 7:08 0 hints begun",
    "› Tuesday 7:09 0 hints begun",
    "Wednesday 7:13 0 hints not begun",
    "Thursday 7:10 0 hints not begun",
    "Friday 7:13 0 hints not begun",
    "0 of 15 stars",
  ]
  next = type_into(edit state, right)
  expect next.contains("week 2")
    and diary_rows(next) == [
      "Monday 7:08 0 hints not begun",
      "› Tuesday 7:04 0 hints not begun",
      "Wednesday 7:04 0 hints not begun",
      "Thursday 7:06 0 hints not begun",
      "Friday 7:11 0 hints not begun",
      "0 of 15 stars",
    ]
  expect type_into(edit state, "{left}{up}\r") == screen_after("a10")
  expect type_into(edit state, "u") == tuesday
}

test "the diary shows each day's hints and best, and totals the stars" {
  var state = App.new(1, :monday)
  _ = verdict_after(edit state, quick)
  _ = verdict_after(edit state, "s" + "w".repeat(16))
  hints = state.deal.hand.size - 1
  expect diary_rows(type_into(edit state, "swuy")) == [
    "Monday 7:08 0 hints ★★★ at 7:06",
    "Tuesday 7:09 {hints} hints ★☆☆ at 7:09",
    "› Wednesday 7:13 1 hint not begun",
    "Thursday 7:10 0 hints not begun",
    "Friday 7:13 0 hints not begun",
    "4 of 15 stars",
  ]
}

test "the diary's weeks go round, and its days stop at the ends" {
  expect screen_after("y{left}{left}").contains("week 4294967295 ")
  expect screen_after("y{left}{left}{right}").contains("week 0 ")
  expect screen_after("y{up}").contains("› Monday")
  expect screen_after("y{down.repeat(5)}{right}\r").contains("Friday, week 2")
}

test "looking at the diary changes nothing" {
  var state = App.new(1, :monday)
  _ = type_into(edit state, "a10c")
  before = state
  _ = type_into(edit state, "y{right}{down}" + each(escape, "y", "{left}{up}\r"))
  expect state == before
}

test "the rules tell of the diary, the stars and what a hint costs" {
  shown = screen_after("?").words().list().join(" ")
  expect shown.contains("v bring back your best y open the diary")
  expect shown.contains("three stars at par") and shown.contains("earn one star ever after.")
}

table Act    | keys: Str {
  lay_slow   | slow
  lay_level  | level
  lay_quick  | quick
  empty      | clear
  shift_door | "e+"
  hint       | "w"
  undo       | "u"
  recall     | "v"
  run        | " \r"
  peek       | "   "
  monday     | "y\x1b[A\r"
  tuesday    | "y\x1b[A\x1b[B\r"
  restart    | ""
  sleep_late | ""  // a restart with --lie-in
}

// A plain diary's page, which keeps every win.
data History { built: Machine = Machine.new(), hints: Size = 0, wins: List<Win> = [] }

type Acts = List<Act> where it.size <= 40

test "the diary agrees with a plain history of two hands" (acts: Acts) {
  set_time_limit(120s)
  deals = [Deal.new(1, :monday), Deal.new(1, :tuesday)]
  var state = App.new(1, :monday), histories = [History {}, History {}]
  for act in [Act.lay_slow] + acts {
    if act is :restart | :sleep_late {
      state = App.new(1, state.deal.day, state.diary, is_lie_in: act is :sleep_late)
    }

    _ = type_into(edit state, act.keys + escape)

    deal = state.deal
    edit history = histories[Int(deal.day)]
    if act is :monday | :tuesday | :restart | :sleep_late { expect state.built == history.built }
    if act is :hint and state.built != history.built { history.hints += 1 }
    history.built = state.built

    morning = Model.new(state.built, deal.job)
    if act is :run and morning.unmet_goals.is_empty() {
      var stars = 2
      if morning.end_minute <= Model.new(deal.solution, deal.job).end_minute { stars = 3 }
      if history.hints > 0 { stars = 1 }
      history.wins.push(Win { built: state.built, stars, minute: morning.end_minute })
    }

    for day, expected in histories {
      best = expected.wins.sorted_by(win => (-win.stars, win.minute)).first()
      expect state.diary.entry(deals[day])
        == Entry { built: expected.built, hints: expected.hints, best }
    }
  }
}

fn lie_in(week: u32, day: Day) -> App { App.new(week, day, is_lie_in: true) }

// On Friday of week 1, these have the Revolving Door due at 7:25 and 7:26.
const just = "b10i10a1ih2io2hf1oj2oc2fk3cl3ke3ld3em4dn4dp4ng4p"
const over = "i10b1ih2ba1hf1ao2fj2oc2jl3ck3cd3lm4ln4lp4mg4p"

test "a lie-in gives each day ten more minutes, with its usual cards and par" {
  var state = lie_in(1, :monday), usual = App.new(1, :monday)
  for (limit, par) in [
    ("7:36", "7:08"),
    ("7:29", "7:09"),
    ("7:30", "7:13"),
    ("7:24", "7:10"),
    ("7:25", "7:13"),
  ] {
    shown = type_into(edit state, "")
    expect shown.contains("(lie-in)") and shown.contains("Out by {limit}")
    expect shown.contains("Par {par}") and state.deal == usual.deal
    expect type_into(edit state, "\t").contains("Out by {limit}")
    _ = type_into(edit state, "\ts")
    usual.next_day()
  }
}

test "in a lie-in, the rules say that a win that needs it earns no stars" {
  var state = lie_in(1, :monday)
  shown = type_into(edit state, "?").words().list().join(" ")
  expect shown.contains("a win that needs the lie-in earns no stars")
  expect shown.contains("three stars at par") and shown.contains("earn one star ever after.")
}

test "the rules tell of each number of stars that a win can earn, and lose no key to do it" {
  is_lie_in = each(false, true)
  var state = App.new(1, :friday, is_lie_in: is_lie_in)
  page = type_into(edit state, "?")
  promises = page.words().list().join(" ")
  unaided = keys_to_build(state.deal.solution, state.deal.hand)
  for (day, keys) in [
    (Day.friday, unaided),
    (Day.monday, slow),
    (Day.friday, "w".repeat(16)),
    (Day.friday, just),
  ] {
    var game = App.new(1, day, is_lie_in: is_lie_in)
    if not type_into(edit game, "{keys} \r").contains("It works!") { continue }
    stars = game.entry().best?.stars else 0
    expect promises.contains(["no stars", "one star", "two", "three stars"][stars])
  }

  usual = screen_after("?").lines().map(line => copy line)
  for line in usual[..12] + usual[15..] { expect page.lines().has(line) }
  expect not page.contains("…")
}

test "a lie-in outlasts a redeal, an undo and the diary's page" {
  var state = lie_in(1, :friday)
  expect type_into(edit state, "r").contains("Out by 7:23")
  expect type_into(edit state, "u").contains("Out by 7:25")
  thursday = type_into(edit state, "y{up}\r")
  expect thursday.contains("Thursday, week 1 (lie-in)") and thursday.contains("Out by 7:24")
}

test "a machine that gets him out in a lie-in's last minute draws a smile, and works" {
  var state = lie_in(1, :friday)
  _ = type_into(edit state, just)
  before = state
  expect type_into(edit state, "w").contains(smile)
  expect state.built == before.built and state.diary == before.diary
  expect type_into(edit state, " \r")
    .contains("7:25 He strolls off to work, dressed and fast asleep. It works!")
  next = type_into(edit state, "\r")
  expect next.contains("Monday, week 2") and next.contains("Out by 7:36")
}

test "even a win with no stars warns that the diary isn't being saved" {
  var state = lie_in(1, :friday)
  state.set_why_unsaved("the disk is full")
  ending = type_into(edit state, "{just} \r")
  expect ending.contains("No stars") and ending.contains("isn't being saved: the disk is full.")
}

test "he wakes by himself in the minute after a lie-in" {
  var state = lie_in(1, :friday)
  ending = type_into(edit state, "{over} \r")
  expect ending.contains("7:26 Time is up. He wakes by himself, in the Hall.")
  expect ending.contains("Missing: him in the street. The Revolving Door comes too late, at 7:26.")
  expect ending.count("Missing") == 1
}

test "without a lie-in, nothing speaks of one, and he wakes at the usual time" {
  var state = App.new(1, :friday)
  for keys in ["?", "\r", just, " ", "\r"] {
    expect not type_into(edit state, keys).lower_ascii().contains("lie-in")
  }

  expect type_into(edit state, "").contains("7:16 Time is up. He wakes by himself, in the Kitchen.")
}

test "the longest title and goals fit in a lie-in" {
  var state = lie_in(u32.max_value(), :wednesday)
  shown = type_into(edit state, "")
  expect shown.contains("█ The Getting Up Machine - Wednesday, week 4294967295 (lie-in) █")
  expect shown.contains("trousers on, shirt on, boots on, hat on, had tea, dry, unbuttered")
}

test "a win that needs the lie-in says why it has no stars, and leaves the diary alone" {
  var state = lie_in(1, :friday)
  if each(true, false) {
    expect verdict_after(edit state, "w".repeat(16)).ends_with("A new best!")
    _ = type_into(edit state, "u".repeat(16))
  }

  _ = type_into(edit state, just)
  before = state.diary
  expect verdict_after(edit state, "")
    == "No stars, since he needed the lie-in. For stars, get him out by 7:15."
  expect state.diary == before
  expect not type_into(edit state, " \r{left}").contains("stars")

  var usual = App.new(1, :friday, state.diary)
  expect usual.entry() == state.entry()
  expect type_into(edit usual, " \r").contains("7:16 Time is up.")
}
