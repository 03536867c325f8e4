// What a player sees when he's washed, or can't be for what he has on.
import ./dealer { Date, Day }
import ./player { Player, key_row, order_row }

// Types the keys, and steps on through the morning until that gadget fires at that time. Returns
// the report, and the Now panel beside it.
fn page_at(edit player: Player, keys: Str, time: Str, title: Str) -> (Text, Text) {
  var screen = player.press("{keys} ")
  while not screen.words(0, 53).starts_with("{time} The {title}") {
    expect not screen.rows[order_row + 1].contains("The end")
    screen = player.press(" ")
  }

  (player.read_report(53), screen.words(54, 26))
}

fn last_report(edit player: Player) -> Text {
  _ = player.press("\r")
  player.read_report(79)
}

test "a card that washes him shows all that it needs, in the workshop and among all the cards" {
  (week, day, card, supply, rest) = each(
    (
      13,
      Day.wednesday,
      "h",
      "hot water",
      "washed, wet, unbuttered, no hot water Misfire soaks him",
    ),
    (6, Day.thursday, "i", "buttered", "washed, unbuttered"),
  )
  needs = "him here, {supply}, socks off, trousers off, shirt off, boots off, coat off, hat off"
  var player = Player.on(Date(u32(week), day))
  expect player.press(card).words(40, 40).ends_with("Needs {needs} Changes {rest}")

  spread = player.press("\t")
  needs_column = List.filled_by(key_row, row => spread.at(28, row, 25))
  expect needs_column.join(" ").contains(needs)
}

test "in his socks, the Sponge Wheel only soaks him" {
  var player = Player.on(Date(13, :wednesday))
  (told, now) = page_at(edit player, "a10j1ab1jf10h2b", "7:08", "Sponge Wheel")
  expect told
    == "7:08 The Sponge Wheel misfires, and soaks him!"
      + " • Missing: socks off. The Sock Roller removed that at 7:03."
  expect now == "up, wet, socks on, hot water"
  expect last_report(edit player)
    .contains("Missing: dry. The Sponge Wheel removed that by misfiring")
}

test "in his socks, the Hungry Cat leaves him buttered" {
  var player = Player.on(Date(6, :thursday))
  expect page_at(edit player, "k10p1ki1p", "7:03", "Buttering Arm").0.contains("butters him")
  (told, now) = page_at(edit player, "", "7:06", "Hungry Cat")
  expect told
    == "7:06 The Hungry Cat misfires. • Missing: socks off. The Sock Roller removed that at 7:01."
  expect now == "in bed, buttered, socks on"
}

test "a wash that misfires names each garment, with the gadget that put it on and the minute" {
  var wednesday = Player.on(Date(13, :wednesday))
  expect page_at(edit wednesday, "a10j1ak1jb1km2bf20h2m", "7:11", "Sponge Wheel").0
    == "7:11 The Sponge Wheel misfires, and soaks him!"
      + " • Missing: socks off. The Sock Roller removed that at 7:03."
      + " • Missing: boots off. The Boot Mallet removed that at 7:05."
      + " • Missing: hat off. The Hat Dropper removed that at 7:09."

  var thursday = Player.on(Date(96, :thursday))
  expect page_at(edit thursday, "a10l1ab1lg20h2b", "7:09", "Sponge Wheel").0
    == "7:09 The Sponge Wheel misfires, and soaks him!"
      + " • Missing: coat off. The Coat Carousel removed that at 7:04."
}

test "he can be washed in his earmuffs" {
  var player = Player.on(Date(14, :wednesday))
  (told, now) = page_at(edit player, "b10a1bc1ag20j2c", "7:06", "Sponge Wheel")
  expect told == "7:06 The Sponge Wheel sponges him from ears to toes."
  expect now == "up, earmuffs on, washed, wet"
}

test "the hints for Tuesday of week 4 wash him before any garment goes on, and win" {
  var player = Player.on(Date(4, :tuesday))
  for _ in 0..player.game.deal.hand.size { _ = player.press("w") }
  expect player.press("w").rows[key_row].contains("He smiles")

  var now = player.press(" ").words(54, 26)
  for _ in 0..player.game.deal.hand.size {
    if now.contains("washed") { break }
    now = player.press(" ").words(54, 26)
    expect not ["socks", "trousers", "shirt", "boots", "coat", "hat"].any(
      worn => now.contains(worn)
    )
  }

  expect now.contains("washed") and last_report(edit player).contains("It works!")
}
