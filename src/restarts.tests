// These tests run whole games on a simulated machine, one after another and side by side.
import file_details
import io
import server/scenarios {
  HostProcess, main_host, read_file, remove_file, set_disk_fault, start_command, wait, write_file,
}
import ./commands {
  at_home, bed, check_refused, diary_a, home_diary, monday_advice, parting_lines, play, press, quit,
  rug, screen, warning,
}
import ./diary { Diary }
import ./diary_file { DiaryFile }
import ./keys { clear, ctrl_c, escape, first_monday, left, level, quick, right, slow, up }
import ./main
import ./player { Player }

test "however a game ends, the next opens on its hand and machine, with nothing to undo"
    with scenarios {
  at_home(() => {
    first = play("--week 1", "a10sa10")
    match each(0..4) {
      0 => first.type_text("q")
      1 => first.type_text(ctrl_c)
      2 => first.signal(:hup)
      else => first.signal(:kill)
    }

    wait(1s)
    game = play("")
    expect screen(game).contains("Tuesday, week 1")
      and screen(game).contains("a Spring Mattress ←0")
    expect press(game, "u").contains("There's nothing to undo.")
    page = press(game, "y")
    expect page.count("  begun") == 2 and page.count("not begun") == 3 and page.contains("0 of 15")
    expect press(game, "{right}{left}{up}\r").contains(bed)
    expect press(game, "u").contains("Tuesday, week 1")
  })
}

test "the options and the last hand choose where the game opens" with scenarios {
  at_home(() => {
    quit(play("--week 7 --day wednesday"))
    (arguments, title) = each(
      ("", "Wednesday, week 7"),
      ("--day friday", "Friday, week 7"),
      ("--week 3", "Monday, week 3"),
      ("--week 3 --day tuesday", "Tuesday, week 3"),
    )
    quit(play("--diary other --week 9"))
    expect screen(play(arguments)).contains(title)
  })
}

test "a best outlasts a restart, but a diary that's cut in half is refused" with scenarios {
  at_home(() => {
    quit(
      play("--week 1", [slow, level, quick, slow].map(keys => "{clear}{keys} \r{escape}").join(""))
    )
    game = play("")
    expect screen(game).contains("e Revolving Door  ←c 7:20")
    expect press(game, "v").contains("e Revolving Door  ←d 7:06")
    expect press(game, "u").contains("e Revolving Door  ←c 7:20")
    page = press(game, "y")
    expect page.contains("0 hints       ★★★ at 7:06") and page.contains("3 of 15")
    quit(game)

    whole = read_file(home_diary) else panic("it was saved")
    write_file(home_diary, whole[..whole.size / 2])
    check_refused("it's damaged")
  })
}

test "a hint outlasts an undo and a restart" with scenarios {
  at_home(() => {
    quit(play("--week 1", "wu"))
    game = play("")
    expect not screen(game).contains("⌂")
    expect press(game, "{quick} \r").contains("1 star, 2 minutes under par")
    page = press(game, "{escape}y")
    expect page.contains("1 hint        ★☆☆ at 7:06") and page.count("0 hints") == 4
  })
}

test "a file that isn't a diary is named, and left alone" with scenarios {
  at_home(() => {
    write_file(home_diary, "hello")
    check_refused("it isn't a diary")
  })
}

test "a game that finds no terminal leaves the last hand as it was" with scenarios {
  at_home(() => {
    quit(play("--week 1"))
    expect start_command("--week 2").wait_for_exit(1s) == 1
    expect screen(play("")).contains("Monday, week 1")
  })
}

test "a second game can't have the diary, but can play without one" with scenarios {
  at_home(() => {
    first = play("--week 1")
    check_refused("another running game has it")
    expect not press(first, "wua10").contains(warning)

    before = read_file(home_diary)
    second = play("--week 1 --no-diary")
    expect not screen(second).contains(bed) and not screen(second).contains(warning)
    expect press(second, "{slow} \r").contains("2 stars")
    quit(second)
    expect read_file(home_diary) == before

    quit(first)
    expect screen(play("")).contains(bed)
  })
}

test "of several games that start at once on a new diary, just one opens" with scenarios {
  scenarios.run(main.main, autostart: false, () => {
    simulate(only: [], () => {
      games = List.filled_by(3, _ => start_command("--week 1 --diary diary", has_terminal: true))
      wait(30s)
      expect games.count(game => game.exit_code() == 1) == 2
      expect games.count(game => screen(game).contains("To begin")) == 1
    })
  })
}

test "once a missing folder is made, the next change saves everything" with scenarios {
  at_home(() => {
    game = play("--week 1 --diary later/diary", "a10")
    expect screen(game).contains(bed)
      and screen(game).contains("{warning}: no such file or folder.")
    write_file("later/other", "")
    expect press(game, "c").contains(warning)
    expect not press(game, "b10").contains(warning)
    game.signal(:kill)
    wait(1s)
    shown = screen(play("--diary later/diary"))
    expect shown.contains(bed) and shown.contains(rug)
  })
}

test "a game that finds another diary in its place leaves it alone, and goes on warning"
    with scenarios {
  at_home(() => {
    quit(play("--week 2", "a10"))
    other = read_file(home_diary) else panic("it was saved")
    game = play("--week 1 --diary later/diary", "a10")
    write_file("later/diary", other)
    for keys in ["b10", "r"] {
      expect press(game, keys).contains("{warning}: another diary has taken its place.")
    }

    expect screen(game).contains("Monday, week 2") and not screen(game).contains(bed)
    quit(game)
    expect read_file("later/diary") == other
  })
}

test "the warning stays from hand to hand, and quitting tries once more" with scenarios {
  at_home(() => {
    game = play("--week 1")
    set_disk_fault(:full)
    expect press(game, "a10s").contains(warning) and press(game, "u").contains(warning)
    set_disk_fault(:ok)
    quit(game)
    expect screen(play("")).contains(bed)
  })
}

test "with no home folder, play goes on unsaved" with scenarios {
  run_as_written()
  scenarios.run(main.main, autostart: false, () => {
    game = play("--week 1")
    expect screen(game).contains("{warning}: there's no home folder.")
    shown = press(game, "a10su")
    expect shown.contains(warning) and shown.contains(bed)
  })
}

test "a lie-in uses the usual diary, and lasts for one game" with scenarios {
  at_home(() => {
    quit(play("--week 1", "a10"))
    game = play("--lie-in")
    for text in ["Monday, week 1 (lie-in)", bed, "Out by 7:36"] {
      expect screen(game).contains(text)
    }

    ending = press(game, "b10g2bc20f20h3fd3gi4de4d \r")
    expect ending.contains("7:06 He strolls off") and ending.contains("★★★ 3 stars")
    expect parting_lines(game) == [monday_advice]

    usual = screen(play(""))
    for text in ["Out by 7:26", bed, "e Revolving Door  ←d 7:06", "best ★★★ at 7:06"] {
      expect usual.contains(text)
    }

    expect not usual.contains("lie-in")
  })
}

test "the workshop has room for a lie-in and the diary's warning at once" with scenarios {
  at_home(() => {
    shown = screen(play("--lie-in --week 1 --day friday --diary nowhere/diary", "a10"))
    expect shown.contains(
      "Out by 7:25  washed, trousers on, shirt on, boots on, fed, dry, unbuttered"
    )
    expect shown.contains("Par 7:13") and shown.contains("Friday, week 1 (lie-in)")
    expect shown.contains("{warning}: no such file or folder.") and not shown.contains("…")
  })
}

test "--help tells of --lie-in" with scenarios {
  at_home(() => {
    help = scenarios.run_command("--help")
    expect help.exit_code == 0
    expect help.stdout.contains("--lie-in      let him sleep ten minutes longer")
  })
}

// Writes into the file that's there, as `cp` and `>` do.
fn copy_into(path: Path, contents: Str) {
  main_host().run_function(() => {
    file = io.open_to_write(path, create: false)
    file.resize(0)
    file.add(contents)
  })
}

test "a backup that's copied over the diary during play is left alone, with a warning"
    with scenarios {
  at_home(() => {
    backup = diary_a()
    game = play("--week 2 --diary X", "a10")
    copy_into("X", backup)
    expect press(game, "b10").contains("{warning}: another diary has taken its place.")
    expect parting_lines(game)[0]
      == "getting-up: the diary X wasn't saved: another diary has taken its place"
    expect read_file("X") == backup
    expect screen(play("--week 1 --diary X")).contains("best ★★★ at 7:06")
  })
}

test "so is one that lands while a save waits for a slow disk" with scenarios {
  at_home(() => {
    backup = diary_a()
    game = play("--week 2 --diary X", "a10")
    set_disk_fault(:slow(1s))
    game.type_text("x")
    wait(each(500ms, 1500ms))
    main_host().edit_disk(disk => disk.write_file("X", backup))
    wait(5s)
    expect read_file("X") == backup and screen(game).contains(warning)
  })
}

test "another game can open such a backup, and the first still leaves it alone" with scenarios {
  at_home(() => {
    backup = diary_a()
    first = play("--week 2 --diary X", "a10")
    copy_into("X", backup)
    _ = press(first, "b10")
    second = play("--diary X")
    expect screen(second).contains("best ★★★ at 7:06")
    expect press(first, "c20").contains("{warning}: another running game has it.")
    quit(second)
    quit(first)
    expect read_file("X") == backup
  })
}

test "other text is left alone too, and once that's removed, everything is saved" with scenarios {
  at_home(() => {
    game = play("--week 2 --diary Y", "a10")
    copy_into("Y", "hello\n")
    expect press(game, "b10").contains("{warning}: it isn't a diary.")
    expect read_file("Y") == "hello\n"
    remove_file("Y")
    expect not press(game, "c20").contains(warning)
    expect parting_lines(game).size == 1
    expect screen(play("--diary Y")).count("⌂") == 3
  })
}

test "a copy of what the game last saved is saved over, with no warning" with scenarios {
  at_home(() => {
    game = play("--week 2 --diary Z", "a10")
    copy_into("Z", read_file("Z") else panic("it was saved"))
    expect not press(game, "b10").contains(warning)
    expect parting_lines(game).size == 1
    expect screen(play("--diary Z")).count("⌂") == 2
  })
}

test "a file with a diary inside it is refused, and left alone" with scenarios {
  at_home(() => {
    a = diary_a()
    quit(play("--week 2 --diary B", "a10"))
    b = read_file("B") else panic("it was saved")
    (contents, reason) = each(
      ("{a}{b}", "it's damaged"),
      ("My notes\n{a}\nMore notes\n", "it isn't a diary"),
      ("{a}\nMore notes\n", "it's damaged"),
    )
    write_file(home_diary, contents)
    check_refused(reason)
  })
}

fn rename(from: Path, to: Path) { main_host().run_function(() => io.rename(from, to)) }

// Wins just after the diary's folder has gone.
fn win_without_folder() -> HostProcess {
  write_file("v/other", "")
  game = play("--week 1 --diary v/X", quick)
  rename("v", "v2")
  ending = press(game, " \r")
  expect ending.contains("It works!") and ending.contains("★★★ 3 stars, 2 minutes under par.")
  expect ending.contains("{warning}: no such file or folder.")
  game
}

test "a win that isn't saved says so, and so does quitting" with scenarios {
  at_home(() => {
    expect parting_lines(win_without_folder(), each("q", ctrl_c))
      == ["getting-up: the diary v/X wasn't saved: no such file or folder", monday_advice]
  })
}

test "if the folder is back by then, quitting saves the win without a word" with scenarios {
  at_home(() => {
    game = win_without_folder()
    rename("v2", "v")
    expect parting_lines(game) == [monday_advice]
    expect screen(play("--diary v/X")).contains("best ★★★ at 7:06")
  })
}

test "a read-only diary is warned of once there's a win to save" with scenarios {
  at_home(() => {
    quit(play("--week 1 --diary R", quick))
    before = read_file("R")
    main_host().run_function(() => file_details.chmod("R", 0o444))
    expect parting_lines(play("--diary R")) == [monday_advice]

    game = play("--diary R", " \r")
    expect screen(game).contains("★★★ 3 stars")
    expect screen(game).contains("{warning}: access is denied.")
    expect parting_lines(game)
      == ["getting-up: the diary R wasn't saved: access is denied", monday_advice]
    expect read_file("R") == before
  })
}

test "with --no-diary, neither a win nor quitting warns" with scenarios {
  at_home(() => {
    game = play("--no-diary --week 1", "{quick} \r")
    expect screen(game).contains("★★★ 3 stars") and not screen(game).contains(warning)
    expect parting_lines(game) == [monday_advice]
  })
}

table Act     | keys: Str {
  win_quickly | "{clear}{quick} \r"
  win_slowly  | "{clear}{slow} \r"
  run         | " \r"
  hint        | "w"
  undo        | "u"
  skip        | "s"
  unplug      | ""
  plug_in     | ""
  protect     | ""
  unprotect   | ""
}

type Acts = List<Act> where it.size <= 8

// Reads a copy, since the game has the lock on the file itself.
fn diary_in(folder: Str) -> Diary {
  write_file("copy", read_file("{folder}/X") else panic("it's there"))
  main_host().run_function(() => DiaryFile.open("copy").saved)
}

test "no win and no quitting leaves a change out of the file without saying so" (
  acts: Acts,
  is_by_ctrl_c: Bool,
) with scenarios {
  set_time_limit(120s)
  at_home(() => {
    write_file("v/other", "")
    game = play("--week 1 --diary v/X", quick)

    // The same keys go to a game that has no file, to know what the diary should hold.
    var twin = Player.on(first_monday)
    _ = twin.press(quick)
    var folder = "v", mode = 0o644
    for act in acts + [Act.run] {
      if act is :unplug | :plug_in {
        moved = if act is :unplug { "v2" } else { "v" }
        rename("./{folder}", "./{moved}")
        folder = moved
      }

      if act is :protect | :unprotect {
        mode = if act is :protect { 0o444 } else { 0o644 }
        main_host().run_function(() => file_details.chmod("./{folder}/X", mode))
      }

      shown = press(game, act.keys)
      _ = twin.press("{act.keys}{escape}")
      if shown.contains("It works!") and diary_in(folder) != twin.game.diary {
        expect shown.contains(warning)
      }

      _ = press(game, escape)
    }

    is_told = parting_lines(game, if is_by_ctrl_c { ctrl_c } else { "q" })
      .any(line => line.contains("wasn't saved"))
    expect is_told or diary_in(folder) == twin.game.diary
    if folder == "v" and mode == 0o644 { expect not is_told }
  })
}

test "a link into a folder that's away says so, and saving resumes when it's back" with scenarios {
  at_home(() => {
    write_file("u/other", "")
    main_host().run_function(() => file_details.make_symlink("u/D", "L"))
    var game = play("--week 1 --diary L", "a10")
    rename("u", "u2")
    if each(false, true) {
      quit(game)
      rename("u2/D", "earlier")
      game = play("--week 1 --diary L", "a10")
    }

    expect press(game, "b10").contains("{warning}: no such file or folder.")
    rename("u2", "u")
    expect not press(game, "c20").contains(warning)
    expect parting_lines(game) == [monday_advice]
    expect main_host().run_function(() => file_details.link_target("L")) == "u/D".bytes
    expect screen(play("--diary L")).count("⌂") == 3
  })
}
