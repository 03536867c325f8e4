import system { FsError }
import ./keys { first_friday, first_monday, just_in_lie_in }
import ./player { Player }

test "the workshop and a win's last page have room for any reason why the diary isn't being saved" {
  reasons = Unusable.all.map(problem => "{problem.reason}")
    + FsError.all.map(reason => short_reason(io.error("diary", reason)))
  (keys, beside) = each(("", "Par 7:08"), ("{"w".repeat(9)} \r", "★☆☆ 1 star, at par. A new best!"))
  for reason in reasons {
    var player = Player.on(first_monday)
    player.game.set_why_unsaved(reason)
    shown = player.press(keys)
    expect shown.contains("The diary isn't being saved: {reason}.") and shown.contains(beside)
  }
}

test "even a win with no stars warns that the diary isn't being saved" {
  var player = Player.on(first_friday, is_lie_in: true)
  player.game.set_why_unsaved("the disk is full")
  ending = player.press("{just_in_lie_in} \r")
  expect ending.contains("No stars") and ending.contains("isn't being saved: the disk is full.")
}
