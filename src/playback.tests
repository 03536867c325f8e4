// Stepping through a morning. screens.tests holds each of its pages against the model.
import ./keys { backspace, down, escape, first_monday, left, right, slow }
import ./player { Player, screen_after }

test "Space steps through the morning, and the left arrow steps back" {
  expect screen_after("{slow} ").contains("The inventor snores.")
  second = screen_after("{slow}   ")
  expect second.contains("7:04 The Trouser Hoist hauls his trousers up.")
  expect second.contains("up, trousers on") and second.contains("←a 7:04✓")
  expect second.contains("Clock 7:04") and not second.contains("7:05✓")
  expect screen_after("{slow}    {left}") == second
  expect screen_after("{slow} {left}") == screen_after("{slow} ")
}

test "the right arrow steps on too, and Backspace steps back" {
  var player = Player.on(first_monday)
  third = player.press("a10g1af1g {right.repeat(3)}")
  expect third.contains("Step 3 of 3") and third.contains("7:05 The Trouser Hoist misfires.")
  second = player.press(backspace)
  expect second.contains("Step 2 of 3") and second.contains("Clock 7:03")
}

test "Enter skips to the end, and stepping stops there" {
  ending = screen_after("{slow} \r")
  expect ending.contains("7:20 He strolls off to work")
  expect screen_after(slow + " ".repeat(20)) == ending
}

test "a mishap is shown with its cause, and the machine can then be mended" {
  buttered = screen_after("i10  ")
  expect buttered.contains("The Buttering Arm misfires, and butters him")
  expect buttered.contains("Missing: toast. The Toaster is still in your")
  expect screen_after("i10  {escape}") == screen_after("i10")
  expect screen_after("i10 \r\r") == screen_after("i10")
}

test "a long report can be scrolled" {
  tangle = "i10b2ic3be4cf10 \r"
  expect not screen_after(tangle).contains("Missing: unbuttered")
  expect screen_after(tangle + down.repeat(20)).contains("Missing: unbuttered")
}

test "a win leads to the next day, through the whole week" {
  var player = Player.on(first_monday)
  for day in [
    "Tuesday, week 1", "Wednesday, week 1", "Thursday, week 1", "Friday, week 1", "Monday, week 2",
  ] {
    expect player.press("w".repeat(16) + " \r").contains("It works!")
    expect player.press("\r").contains(day)
  }
}
