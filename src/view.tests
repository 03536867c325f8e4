// What holds on every screen, whatever its size and whatever is typed.
import server/scenarios
import ./commands { at_home, monday_advice, parting_lines, play, press }
import ./dealer { Date, Day }
import ./keys { escape, first_monday }
import ./player { Player, screen_after }

// Letters and rooms are what take a machine somewhere, so there are more of those.
const all_keys = "abcdefghijklmnop1234123412340000ttxyuvwwww-+rs?\t   \r\x1b"

test "a screen of any size can be drawn" (columns: u8, rows: u8) {
  var player = Player(App.new(first_monday), (Int(columns), Int(rows)))
  expect player.screen().contains("Bedroom") == (columns >= 80 and rows >= 24)
}

test "a narrow terminal shows only the size that's needed, and q still quits" with scenarios {
  at_home(() => {
    game = play("--no-diary --week 1")
    game.resize(79, 24)
    expect press(game, "").prose()
      == "The house needs a terminal of 80 by 24. Enlarge it, or press q to quit."
    expect parting_lines(game) == [monday_advice]
  })
}

test "on a wide terminal, the workshop is in the middle" {
  var player = Player(App.new(first_monday), (100, 24))
  expect player.screen().rows == screen_after("").rows.map(row => " ".repeat(10) + row)
}

test "no keys crash the game, or lay a card from outside the hand" (day: Day, choices: List<u8>) {
  set_time_limit(480s)
  var player = Player.on(Date(2, day))
  for choice in choices {
    _ = player.press("{Char(all_keys[choice % all_keys.size])}")
    for slot in player.game.built.shelves {
      if slot is some(gadget) { expect player.game.deal.hand.has(gadget.card) }
    }
  }

  // Whatever was built, its morning can be told to the end.
  expect player.press(escape + " ".repeat(20)).contains("The end")
}
