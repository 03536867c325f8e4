// The page of rules that a game opens on, and that ? brings back.
import ./dealer { Date, Day }
import ./keys { escape, first_friday, first_monday, just_in_lie_in, keys_to_build, slow }
import ./player { Player, screen_after }

test "the rules fit on the screen, and Enter, Space, Esc or ? closes them" {
  expect screen_after("?").contains("A gadget fires once")
    and screen_after("?").contains("To begin, try")
  expect screen_after("a10?" + each("\r", " ", escape, "?")) == screen_after("a10")
}

test "the keys that the rules suggest do what they say, from that page" {
  rules = screen_after("?").prose()
  advice = rules.cut_text("To begin, try ").1 else panic("there's no advice")
  keys = advice.cut('.').0.replace(", ", "").replace("Enter", "\r")
  expect screen_after("?{keys}").contains("a Tipping Bed     ←0 7:02")
}

test "the rules tell of the diary, the stars and what a hint costs" {
  shown = screen_after("?").prose()
  expect shown.contains("v bring back your best y open the diary")
  expect shown.contains("three stars at par") and shown.contains("earn one star ever after.")
}

test "in a lie-in, the rules say that a win that needs it earns no stars" {
  var player = Player.on(first_monday, is_lie_in: true)
  shown = player.press("?").prose()
  expect shown.contains("a win that needs the lie-in earns no stars")
  expect shown.contains("three stars at par") and shown.contains("earn one star ever after.")
}

test "the rules tell of each number of stars that a win can earn, and lose no key to do it" {
  is_lie_in = each(false, true)
  var player = Player.on(first_friday, is_lie_in: is_lie_in)
  page = player.press("?")
  promises = page.prose()
  unaided = keys_to_build(player.game.deal.solution, player.game.deal.hand)
  for (day, keys) in [
    (Day.friday, unaided),
    (Day.monday, slow),
    (Day.friday, "w".repeat(16)),
    (Day.friday, just_in_lie_in),
  ] {
    var winner = Player.on(Date(1, day), is_lie_in: is_lie_in)
    if not winner.press("{keys} \r").contains("It works!") { continue }
    stars = winner.game.entry().best?.stars else 0
    expect promises.contains(["no stars", "one star", "two", "three stars"][stars])
  }

  usual = screen_after("?").rows
  for line in usual[..12] + usual[15..] { expect page.rows.has(line) }
  expect not page.contains("…")
}
