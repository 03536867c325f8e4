// Diaries that a game won't open, because of what's in the file or because another game has it.
import server/scenarios { read_file, start_command, wait, write_file }
import ./commands {
  at_home, bed, check_refused, diary_a, home_diary, play, press, quit, screen, warning,
}
import ./keys { slow }
import ./main

test "a file that isn't a diary is named, and left alone" with scenarios {
  at_home(() => {
    write_file(home_diary, "hello")
    check_refused("it isn't a diary")
  })
}

test "a file with a diary inside it is refused, and left alone" with scenarios {
  at_home(() => {
    a = diary_a()
    quit(play("--week 2 --diary B", "a10"))
    b = read_file("B") else panic("it was saved")
    (contents, reason) = each(
      ("{a}{b}", "it's damaged"),
      ("My notes\n{a}\nMore notes\n", "it isn't a diary"),
      ("{a}\nMore notes\n", "it's damaged"),
    )
    write_file(home_diary, contents)
    check_refused(reason)
  })
}

test "a second game can't have the diary, but can play without one" with scenarios {
  at_home(() => {
    first = play("--week 1")
    check_refused("another running game has it")
    expect not press(first, "wua10").contains(warning)

    before = read_file(home_diary)
    second = play("--week 1 --no-diary")
    expect not screen(second).contains(bed) and not screen(second).contains(warning)
    expect press(second, "{slow} \r").contains("2 stars")
    quit(second)
    expect read_file(home_diary) == before

    quit(first)
    expect screen(play("")).contains(bed)
  })
}

test "of several games that start at once on a new diary, just one opens" with scenarios {
  scenarios.run(main.main, autostart: false, () => {
    simulate(only: [], () => {
      games = List.filled_by(3, _ => start_command("--week 1 --diary diary", has_terminal: true))
      wait(30s)
      expect games.count(game => game.exit_code() == 1) == 2
      expect games.count(game => screen(game).contains("To begin")) == 1
    })
  })
}
