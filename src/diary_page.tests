// The diary's page, which y opens.
import ./keys { down, escape, first_monday, left, quick, right, up }
import ./player { Player, Screen, screen_after, squeezed }

// The five days and the total on the diary's page, with single spaces between the words.
fn diary_rows(shown: Screen) -> List<Text> {
  shown.rows[3..23].filter(row => not row.is_blank()).map(row => squeezed(row))
}

test "the diary shows a week, and Enter plays the picked day" {
  var player = Player.on(first_monday)
  tuesday = player.press("a10sa10")
  expect diary_rows(player.press("y")) == [
    "Monday 7:08 0 hints begun",
    "› Tuesday 7:09 0 hints begun",
    "Wednesday 7:13 0 hints not begun",
    "Thursday 7:10 0 hints not begun",
    "Friday 7:13 0 hints not begun",
    "0 of 15 stars",
  ]
  next = player.press(right)
  expect next.contains("week 2")
    and diary_rows(next) == [
      "Monday 7:08 0 hints not begun",
      "› Tuesday 7:04 0 hints not begun",
      "Wednesday 7:04 0 hints not begun",
      "Thursday 7:06 0 hints not begun",
      "Friday 7:11 0 hints not begun",
      "0 of 15 stars",
    ]
  expect player.press("{left}{up}\r") == screen_after("a10")
  expect player.press("u") == tuesday
}

test "the diary shows each day's hints and best, and totals the stars" {
  var player = Player.on(first_monday)
  _ = player.verdict_after(quick)
  _ = player.verdict_after("s" + "w".repeat(16))
  hints = player.game.deal.hand.size - 1
  expect diary_rows(player.press("swuy")) == [
    "Monday 7:08 0 hints ★★★ at 7:06",
    "Tuesday 7:09 {hints} hints ★☆☆ at 7:09",
    "› Wednesday 7:13 1 hint not begun",
    "Thursday 7:10 0 hints not begun",
    "Friday 7:13 0 hints not begun",
    "4 of 15 stars",
  ]
}

test "the diary's weeks go round, and its days stop at the ends" {
  expect screen_after("y{left}{left}").contains("week 4294967295 ")
  expect screen_after("y{left}{left}{right}").contains("week 0 ")
  expect screen_after("y{up}").contains("› Monday")
  expect screen_after("y{down.repeat(5)}{right}\r").contains("Friday, week 2")
}

test "looking at the diary changes nothing" {
  var player = Player.on(first_monday)
  _ = player.press("a10c")
  before = player.game
  _ = player.press("y{right}{down}" + each(escape, "y", "{left}{up}\r"))
  expect player.game == before
}
