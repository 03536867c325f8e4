// What a game does when something else puts a backup, or other text, in its diary's place.
import io
import server/scenarios { main_host, read_file, remove_file, set_disk_fault, wait, write_file }
import ./commands {
  advice, at_home, bed, diary_a, home_diary, parting_lines, play, press, quit, screen, warning,
}

// Writes into the file that's there, as `cp` and `>` do.
fn copy_into(path: Path, contents: Str) {
  main_host().run_function(() => {
    file = io.open_to_write(path, create: false)
    file.resize(0)
    file.add(contents)
  })
}

test "a backup that's copied over the diary during play is left alone, with a warning"
    with scenarios {
  at_home(() => {
    backup = diary_a()
    game = play("--week 2 --diary X", "a10")
    copy_into("X", backup)
    expect press(game, "b10").contains("{warning}: another diary has taken its place.")
    expect parting_lines(game)[0]
      == "getting-up: the diary X wasn't saved: another diary has taken its place"
    expect read_file("X") == backup
    expect screen(play("--week 1 --diary X")).contains("best ★★★ at 7:06")
  })
}

test "a backup that's copied in draws no warning if nothing changes afterward" with scenarios {
  at_home(() => {
    backup = diary_a()
    game = play("--week 2 --diary X", "a10")
    copy_into("X", backup)
    expect not press(game, "b").contains(warning)
    expect parting_lines(game) == ["{advice}--week 2 --day monday"]
    expect read_file("X") == backup
  })
}

test "a backup that lands while a save waits for a slow disk is left alone, with a warning"
    with scenarios {
  at_home(() => {
    backup = diary_a()
    game = play("--week 2 --diary X", "a10")
    set_disk_fault(:slow(1s))
    game.type_text("x")
    wait(each(500ms, 1500ms))
    main_host().edit_disk(disk => disk.write_file("X", backup))
    wait(5s)
    expect read_file("X") == backup and screen(game).contains(warning)
  })
}

test "another game can open a backup that was copied in, and the first still leaves it alone"
    with scenarios {
  at_home(() => {
    backup = diary_a()
    first = play("--week 2 --diary X", "a10")
    copy_into("X", backup)
    _ = press(first, "b10")
    second = play("--diary X")
    expect screen(second).contains("best ★★★ at 7:06")
    expect press(first, "c20").contains("{warning}: another running game has it.")
    quit(second)
    quit(first)
    expect read_file("X") == backup
  })
}

test "a game that finds another diary in its place leaves it alone, and goes on warning"
    with scenarios {
  at_home(() => {
    quit(play("--week 2", "a10"))
    other = read_file(home_diary) else panic("it was saved")
    game = play("--week 1 --diary later/diary", "a10")
    write_file("later/diary", other)
    for keys in ["b10", "r"] {
      expect press(game, keys).contains("{warning}: another diary has taken its place.")
    }

    expect screen(game).contains("Monday, week 2") and not screen(game).contains(bed)
    quit(game)
    expect read_file("later/diary") == other
  })
}

test "text that's copied over the diary is left alone, and once it's removed, everything is saved"
    with scenarios {
  at_home(() => {
    game = play("--week 2 --diary Y", "a10")
    copy_into("Y", "hello\n")
    expect press(game, "b10").contains("{warning}: it isn't a diary.")
    expect read_file("Y") == "hello\n"
    remove_file("Y")
    expect not press(game, "c20").contains(warning)
    expect parting_lines(game).size == 1
    expect screen(play("--diary Y")).count("⌂") == 3
  })
}

test "a copy of what the game last saved is saved over, with no warning" with scenarios {
  at_home(() => {
    game = play("--week 2 --diary Z", "a10")
    copy_into("Z", read_file("Z") else panic("it was saved"))
    expect not press(game, "b10").contains(warning)
    expect parting_lines(game).size == 1
    expect screen(play("--diary Z")).count("⌂") == 2
  })
}
