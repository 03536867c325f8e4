// The workshop's panels and keys. stars.tests has v, and app.tests has more on hints and undo.
import ./dealer { Date, Day }
import ./keys { down, escape, first_monday, keys_to_build, left, right, slow, up }
import ./player { Player, key_row, order_row, screen_after, smile, squeezed }

test "the workshop shows the goal, the hand and the selected card" {
  shown = screen_after("i")
  expect shown.contains("Out by 7:26  trousers on, boots on, fed, dry, unbuttered")
  expect shown.contains("h Toaster") and shown.contains("Needs   him here, toast")
  expect shown.contains("Changes fed, no toast")
    and shown.contains("Misfire butters him by mistake")
}

test "all of every card's face fits in the workshop" (week: u8, day: Day) {
  var player = Player.on(Date(week, day))
  for position, card in copy player.game.deal.hand {
    shown = player.press("{styles.letter_at(position)}")
    expect not shown.contains("…")
    if card.face().mishap is some(mishap) { expect shown.contains(mishap.story) }
  }
}

test "Tab spreads the cards out, and Tab, Space, Esc or Enter puts them away" {
  expect screen_after("\t").contains("h Toaster          4 3     nothing                   toast")
  expect screen_after("\t" + each("\t", " ", escape, "\r")) == screen_after("")
}

test "the arrows move through the hand, and stop at its ends" {
  expect screen_after(up + left).contains("─ Tipping Bed ─")
  expect screen_after(down + down + up).contains("─ Roller Rug ─")
  expect screen_after(down + right + down).contains("─ Buttering Arm ─")
}

test "laying a card asks for its trigger, among those in reach" {
  expect screen_after("a10b2").contains("What sets it off?  0 a  Esc later")
  expect screen_after("a10h3").contains("Nothing is in reach")
  expect screen_after("a10b2a").contains("b Roller Rug      ←a 7:04")
  expect screen_after("a1{escape}").contains("a Tipping Bed     ←? idle")
  expect screen_after("a10b2at0").contains("b Roller Rug      ←0 7:02")
}

test "w, v, y and u do nothing while a trigger is being chosen, and Enter leaves it for later" {
  var player = Player.on(first_monday)
  asking = player.press("a1")
  expect asking.rows[key_row].trim() == "What sets it off?  0  Esc later"
  for key in "wvyu".chars { expect player.press("{key}") == asking }
  expect player.press("\r").contains("a Tipping Bed     ←? idle")
  expect player.press("y").prose().contains("Monday 7:08 0 hints begun")
}

test "a refused move says why, until the next key" {
  expect screen_after("a2").contains("The Tipping Bed goes only in the Bedroom.")
  expect not screen_after("a2b").contains("goes only")
  expect screen_after("b4").contains("goes only in the Bedroom, Bathroom or Kitchen.")
  expect screen_after("h30").contains("That's too far.")
  expect screen_after("a1b").contains("Lay the Roller Rug in a room first.")
  expect screen_after("a10b10c10d10f1").contains("That room's shelves are full.")
}

test "a string that won't reach leaves the way out in sight" {
  bottom_line = screen_after("h30").rows[23]
  expect bottom_line.contains("too far") and bottom_line.ends_with("or Esc.")
}

test "the order of gadgets in one minute is shown, and can be changed" {
  expect screen_after("a10f10b1a").contains("Order        a,f › b")
  expect screen_after("a10f10-b1a").contains("Order        f,a › b")
  expect screen_after("a10f10-+b1a").contains("Order        a,f › b")
}

test "= moves a card down a shelf, as + does" {
  var player = Player.on(first_monday)
  for (typed, order) in [("a10f10", "a,f"), ("-", "f,a"), ("=", "a,f")] {
    expect squeezed(player.press(typed).rows[order_row]) == "Order {order}"
  }
}

test "x takes a card back" {
  expect screen_after("a10b1aax").contains("b Roller Rug      ←? idle")
}

test "r deals again, s skips a day, and u undoes either" {
  expect screen_after("r").contains("Monday, week 2")
    and screen_after("s").contains("Tuesday, week 1")
  expect screen_after("a10rsuu") == screen_after("a10")
}

test "a hint leaves a winning machine alone, and adds nothing to undo" {
  reassured = screen_after("{slow}w")
  expect reassured.rows[..23] == screen_after(slow).rows[..23]
  expect reassured.contains(smile) and reassured.contains("─ Revolving Door ─")
  expect screen_after("{slow}wu").contains("e Revolving Door  ←? idle")
  expect screen_after("{slow}wuw").contains("He mumbles, \"Roller Rug... Bedroom...\"")
}

test "any day can be won at the keyboard, without a hint" (date: Date) {
  set_time_limit(120s)
  var player = Player.on(date)
  keys = keys_to_build(player.game.deal.solution, player.game.deal.hand)
  expect player.press("{keys} \r").contains("It works!")
}
