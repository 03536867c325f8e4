// What one game leaves for the next.
import codec
import sha256
import server/scenarios { read_file, start_command, wait, write_file }
import ./commands { at_home, bed, check_refused, diary_a, home_diary, play, press, quit, screen }
import ./keys { clear, ctrl_c, escape, left, level, quick, right, slow, up }

test "however a game ends, the next opens on its hand and machine, with nothing to undo"
    with scenarios {
  at_home(() => {
    first = play("--week 1", "a10sa10")
    match each(0..4) {
      0 => first.type_text("q")
      1 => first.type_text(ctrl_c)
      2 => first.signal(:hup)
      else => first.signal(:kill)
    }

    wait(1s)
    game = play("")
    expect screen(game).contains("Tuesday, week 1")
      and screen(game).contains("a Spring Mattress ←0")
    expect press(game, "u").contains("There's nothing to undo.")
    page = press(game, "y")
    expect page.count("  begun") == 2 and page.count("not begun") == 3 and page.contains("0 of 15")
    expect press(game, "{right}{left}{up}\r").contains(bed)
    expect press(game, "u").contains("Tuesday, week 1")
  })
}

test "the options and the last hand choose where the game opens" with scenarios {
  at_home(() => {
    quit(play("--week 7 --day wednesday"))
    (arguments, title) = each(
      ("", "Wednesday, week 7"),
      ("--day friday", "Friday, week 7"),
      ("--week 3", "Monday, week 3"),
      ("--week 3 --day tuesday", "Tuesday, week 3"),
    )
    quit(play("--diary other --week 9"))
    expect screen(play(arguments)).contains(title)
  })
}

test "a best outlasts a restart, but a diary that's cut in half is refused" with scenarios {
  at_home(() => {
    quit(
      play("--week 1", [slow, level, quick, slow].map(keys => "{clear}{keys} \r{escape}").join(""))
    )
    game = play("")
    expect screen(game).contains("e Revolving Door  ←c 7:20")
    expect press(game, "v").contains("e Revolving Door  ←d 7:06")
    expect press(game, "u").contains("e Revolving Door  ←c 7:20")
    page = press(game, "y")
    expect page.contains("0 hints       ★★★ at 7:06") and page.contains("3 of 15")
    quit(game)

    whole = read_file(home_diary) else panic("it was saved")
    write_file(home_diary, whole[..whole.size / 2])
    check_refused("it's damaged")
  })
}

test "a hint outlasts an undo and a restart" with scenarios {
  at_home(() => {
    quit(play("--week 1", "wu"))
    game = play("")
    expect not screen(game).contains("⌂")
    expect press(game, "{quick} \r").contains("1 star, 2 minutes under par")
    page = press(game, "{escape}y")
    expect page.contains("1 hint        ★☆☆ at 7:06") and page.count("0 hints") == 4
  })
}

test "a diary is saved as the same bytes as ever" with scenarios {
  at_home(() => {
    saved = diary_a()
    expect saved.size == 415 and saved.starts_with("getting-up-diary 3b2c1aeb ")
    expect codec.hex(sha256.sha256(saved))
      == "84ccf96be984ce1f6065219b18efd1f99c7eff2acc69035a9c37007b207dd6ac"
  })
}

test "a diary with blank lines after it opens, and keeps them if nothing changes" with scenarios {
  at_home(() => {
    padded = diary_a() + "\n\n"
    write_file("E", padded)
    game = play("--diary E")
    expect screen(game).contains("Par 7:08, best ★★★ at 7:06")
    quit(game)
    expect read_file("E") == padded
  })
}

test "a game that finds no terminal leaves the last hand as it was" with scenarios {
  at_home(() => {
    quit(play("--week 1"))
    expect start_command("--week 2").wait_for_exit(1s) == 1
    expect screen(play("")).contains("Monday, week 1")
  })
}
