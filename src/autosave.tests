// A diary that can't be saved: the warnings on the screen and at quitting, and the later tries.
// backups.tests has the warnings for a diary that was replaced, and main.tests checks that the
// warning at quitting goes to standard error.
import file_details
import io
import system { FsError }
import server/scenarios { HostProcess, main_host, read_file, set_disk_fault, wait, write_file }
import ./commands {
  at_home, bed, monday_advice, parting_lines, parting_words, play, press, quit, rug, screen,
  warning,
}
import ./diary_file { DiaryFile, Unusable }
import ./keys { clear, ctrl_c, escape, first_friday, first_monday, just_in_lie_in, quick, slow }
import ./main
import ./player { Player }
import ./storage { short_reason }

fn rename(from: Path, to: Path) { main_host().run_function(() => io.rename(from, to)) }

// Wins just after the diary's folder has gone.
fn win_without_folder() -> HostProcess {
  write_file("v/other", "")
  game = play("--week 1 --diary v/X", quick)
  rename("v", "v2")
  ending = press(game, " \r")
  expect ending.contains("It works!") and ending.contains("★★★ 3 stars, 2 minutes under par.")
  expect ending.contains("{warning}: no such file or folder.")
  game
}

// Reads a copy, since the game has the lock on the file itself.
fn diary_in(folder: Str) -> Diary {
  write_file("copy", read_file("{folder}/X") else panic("it's there"))
  main_host().run_function(() => DiaryFile.open("copy").saved)
}

table Act     | keys: Str {
  win_quickly | "{clear}{quick} \r"
  win_slowly  | "{clear}{slow} \r"
  run         | " \r"
  hint        | "w"
  undo        | "u"
  skip        | "s"
  unplug      | ""
  plug_in     | ""
  protect     | ""
  unprotect   | ""
}

type Acts = List<Act> where it.size <= 8

test "the workshop and a win's last page have room for any reason why the diary isn't being saved" {
  reasons = Unusable.all.map(problem => "{problem.reason}")
    + FsError.all.map(reason => short_reason(io.error("diary", reason)))
  (keys, beside) = each(("", "Par 7:08"), ("{"w".repeat(9)} \r", "★☆☆ 1 star, at par. A new best!"))
  for reason in reasons {
    var player = Player.on(first_monday)
    player.game.set_why_unsaved(reason)
    shown = player.press(keys)
    expect shown.contains("The diary isn't being saved: {reason}.") and shown.contains(beside)
  }
}

test "the workshop has room for a lie-in and the diary's warning at once" with scenarios {
  at_home(() => {
    shown = screen(play("--lie-in --week 1 --day friday --diary nowhere/diary", "a10"))
    expect shown.contains(
      "Out by 7:25  washed, trousers on, shirt on, boots on, fed, dry, unbuttered"
    )
    expect shown.contains("Par 7:13") and shown.contains("Friday, week 1 (lie-in)")
    expect shown.contains("{warning}: no such file or folder.") and not shown.contains("…")
  })
}

test "even a win with no stars warns that the diary isn't being saved" {
  var player = Player.on(first_friday, is_lie_in: true)
  player.game.set_why_unsaved("the disk is full")
  ending = player.press("{just_in_lie_in} \r")
  expect ending.contains("No stars") and ending.contains("isn't being saved: the disk is full.")
}

test "a lost morning's pages don't warn, and nor does a signal" with scenarios {
  at_home(() => {
    game = play("--week 1 --diary nowhere/X", "a10")
    expect screen(game).contains("{warning}: no such file or folder.")
    expect not press(game, " ").contains(warning)
    ending = press(game, "\r")
    expect ending.contains("7:27 Time is up. He wakes by himself, in the Bedroom.")
    expect not ending.contains(warning)
    game.signal(:term)
    expect game.wait_for_exit(1s) == 128 + 15
    expect parting_words(game.terminal_output()).is_empty()
  })
}

test "with no home folder, play goes on unsaved" with scenarios {
  run_as_written()
  scenarios.run(main.main, autostart: false, () => {
    game = play("--week 1")
    expect screen(game).contains("{warning}: there's no home folder.")
    shown = press(game, "a10su")
    expect shown.contains(warning) and shown.contains(bed)
  })
}

test "with --no-diary, neither a win nor quitting warns" with scenarios {
  at_home(() => {
    game = play("--no-diary --week 1", "{quick} \r")
    expect screen(game).contains("★★★ 3 stars") and not screen(game).contains(warning)
    expect parting_lines(game) == [monday_advice]
  })
}

test "once a missing folder is made, the next change saves everything" with scenarios {
  at_home(() => {
    game = play("--week 1 --diary later/diary", "a10")
    expect screen(game).contains(bed)
      and screen(game).contains("{warning}: no such file or folder.")
    write_file("later/other", "")
    expect press(game, "c").contains(warning)
    expect not press(game, "b10").contains(warning)
    game.signal(:kill)
    wait(1s)
    shown = screen(play("--diary later/diary"))
    expect shown.contains(bed) and shown.contains(rug)
  })
}

test "a link into a folder that's away says so, and saving resumes when it's back" with scenarios {
  at_home(() => {
    write_file("u/other", "")
    main_host().run_function(() => file_details.make_symlink("u/D", "L"))
    var game = play("--week 1 --diary L", "a10")
    rename("u", "u2")
    if each(false, true) {
      quit(game)
      rename("u2/D", "earlier")
      game = play("--week 1 --diary L", "a10")
    }

    expect press(game, "b10").contains("{warning}: no such file or folder.")
    rename("u2", "u")
    expect not press(game, "c20").contains(warning)
    expect parting_lines(game) == [monday_advice]
    expect main_host().run_function(() => file_details.link_target("L")) == "u/D".bytes
    expect screen(play("--diary L")).count("⌂") == 3
  })
}

test "the warning stays from hand to hand, and quitting tries once more" with scenarios {
  at_home(() => {
    game = play("--week 1")
    set_disk_fault(:full)
    expect press(game, "a10s").contains(warning) and press(game, "u").contains(warning)
    set_disk_fault(:ok)
    quit(game)
    expect screen(play("")).contains(bed)
  })
}

test "a win that isn't saved says so, and so does quitting" with scenarios {
  at_home(() => {
    expect parting_lines(win_without_folder(), each("q", ctrl_c))
      == ["getting-up: the diary v/X wasn't saved: no such file or folder", monday_advice]
  })
}

test "quitting saves an unsaved win without a word, if its folder is back" with scenarios {
  at_home(() => {
    game = win_without_folder()
    rename("v2", "v")
    expect parting_lines(game) == [monday_advice]
    expect screen(play("--diary v/X")).contains("best ★★★ at 7:06")
  })
}

test "a read-only diary is warned of once there's a win to save" with scenarios {
  at_home(() => {
    quit(play("--week 1 --diary R", quick))
    before = read_file("R")
    main_host().run_function(() => file_details.chmod("R", 0o444))
    expect parting_lines(play("--diary R")) == [monday_advice]

    game = play("--diary R", " \r")
    expect screen(game).contains("★★★ 3 stars")
    expect screen(game).contains("{warning}: access is denied.")
    expect parting_lines(game)
      == ["getting-up: the diary R wasn't saved: access is denied", monday_advice]
    expect read_file("R") == before
  })
}

test "no win and no quitting leaves a change out of the file without saying so" (
  acts: Acts,
  is_by_ctrl_c: Bool,
) with scenarios {
  set_time_limit(120s)
  at_home(() => {
    write_file("v/other", "")
    game = play("--week 1 --diary v/X", quick)

    // The same keys go to a game that has no file, to know what the diary should hold.
    var twin = Player.on(first_monday)
    _ = twin.press(quick)
    var folder = "v", mode = 0o644
    for act in acts + [Act.run] {
      if act is :unplug | :plug_in {
        moved = if act is :unplug { "v2" } else { "v" }
        rename("./{folder}", "./{moved}")
        folder = moved
      }

      if act is :protect | :unprotect {
        mode = if act is :protect { 0o444 } else { 0o644 }
        main_host().run_function(() => file_details.chmod("./{folder}/X", mode))
      }

      shown = press(game, act.keys)
      _ = twin.press("{act.keys}{escape}")
      if shown.contains("It works!") and diary_in(folder) != twin.game.diary {
        expect shown.contains(warning)
      }

      _ = press(game, escape)
    }

    is_told = parting_lines(game, if is_by_ctrl_c { ctrl_c } else { "q" })
      .any(line => line.contains("wasn't saved"))
    expect is_told or diary_in(folder) == twin.game.diary
    if folder == "v" and mode == 0o644 { expect not is_told }
  })
}
