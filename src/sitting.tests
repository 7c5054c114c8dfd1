// These tests run copies of the real main on a simulated machine.
import file_details
import io
import unix
import server/scenarios { HostProcess, becomes_true, main_host, read_file_bytes, start_command }
import ./player
import ./reader { officer_on }
import ./sitting/machine {
  Exit, begin_to_end, choose_the_sketchbook, end, expect_last_line, expect_refusal,
  expect_silent_success, expect_the_sketchbook_taken, folder, last_words, on_machine, path, press,
  ready_to_file, remove, saved_bytes, screen, start_game, take_the_sketchbook,
}
import ./town { Era, Petition }

fn expect_told_of_the_change(game: HostProcess) {
  expect_last_line(game, ["the patrol isn't saved", "something else has changed it"])
}

test "the next sitting carries on, however the last one ended" with scenarios {
  exit = each(Exit.all)
  on_machine(() => {
    game = start_game()
    take_the_sketchbook(game)
    end(game, exit)
    expect_the_sketchbook_taken()
  })
}

test "the town after an undo is saved, and the moves aren't" with scenarios {
  on_machine(() => {
    first = start_game()
    take_the_sketchbook(first)
    press(first, "\rk\r", "You take a bronze handbell")
    first.type_text("u")
    end(first, :ctrl_c)

    second = start_game()
    press(second, "\ru", "Nothing to undo")
    expect screen(second).contains("Kept 4/5  Disruption 3")
    expect screen(second).contains("◆  a bronze handbell")
      and not screen(second).contains("sketchbook")
    press(second, "s", "◆  a mason's sketchbook")
    expect not screen(second).contains("handbell")
  })
}

test "the save is under XDG_STATE_HOME, or else under HOME" with scenarios {
  state = each("XDG_STATE_HOME=/state", "XDG_STATE_HOME=", "OTHER=")
  on_machine(settings: ["HOME=/home/pat", state], scene: () => {
    end(start_game(), :ctrl_c)
    is_at_home =
      read_file_bytes("/home/pat/.local/state/nothing-to-declare/campaign.save") is not none
    expect is_at_home == not state.ends_with("/state")
    expect (read_file_bytes(path) is none) == is_at_home
  })
}

test "a save that's cut in half, empty or unreadable is refused and left alone" with scenarios {
  on_machine(() => {
    end(start_game(), :ctrl_c)
    whole = saved_bytes()
    for size in [whole.size / 2, 0] {
      scenarios.write_file(path, whole[..size])
      expect_refusal("it's damaged")
    }

    scenarios.write_file(path, whole)
    main_host().edit_disk(disk => disk.denied = [path])
    expect_refusal("denied")
  })
}

test "a save that's a folder is refused" with scenarios {
  on_machine(() => {
    scenarios.write_file("{path}/inside", "")
    expect_refusal("it's a folder")
  })
}

test "a second copy is refused while the first runs, and not once that's killed" with scenarios {
  on_machine(() => {
    first = start_game()
    expect_refusal("another copy")
    take_the_sketchbook(first)
    press(first, "q", "The patrol is saved.")
    expect_refusal("another copy")
    first.signal(:kill)
    expect first.wait_for_exit(1s) is not none
    expect_the_sketchbook_taken()
  })
}

test "of several copies that start at once, just one plays" with scenarios {
  on_machine(() => {
    games = [0, 1, 2].map(_ => start_command("", has_terminal: true))
    scenarios.wait(1s)
    expect games.count(game => game.exit_code() == 1) == 2
    expect games.count(game => screen(game).contains("Petition: The Town")) == 1
  })
}

test "with nowhere to save, the game plays and says so" with scenarios {
  on_machine(settings: ["HOME="], scene: () => {
    game = start_game()
    expect screen(game).contains("Not saved")
    take_the_sketchbook(game)
    press(game, "q", "It isn't saved.")
    game.type_text("y")
    expect game.wait_for_exit(1s) == 0
  })
}

test "while saving fails, play goes on and the last good save remains" with scenarios {
  on_machine(() => {
    game = start_game()
    good = saved_bytes()
    main_host().edit_disk(disk => disk.free_bytes = 0)
    take_the_sketchbook(game)
    press(game, "", "Not saved")
    expect scenarios.consistently(2s, () => screen(game).contains("Not saved"))
    expect saved_bytes() == good

    main_host().edit_disk(disk => disk.free_bytes = 1 << 20)
    expect becomes_true(1s, () => not screen(game).contains("Not saved"))
    game.signal(:kill)
    expect game.wait_for_exit(1s) is not none
    expect_the_sketchbook_taken()
  })
}

test "q straight after filing knows whether the report was saved" with scenarios {
  is_full = each(true, false)
  on_machine(() => {
    scenarios.write_file(path, save.encode(ready_to_file()))
    game = start_game()
    if is_full { main_host().edit_disk(disk => disk.free_bytes = 0) }
    game.type_text("r\rq")
    if is_full { press(game, "", "It isn't saved.") } else { expect game.wait_for_exit(1s) == 0 }
    saved = save.decode(saved_bytes())
    expect saved.best_filed(:town) == if is_full { 9 } else { 7 }
  })
}

test "a folder that can't be made at first is used, and locked, once it can be" with scenarios {
  on_machine(() => {
    scenarios.write_file("/state", "a file in the way")
    game = start_game()
    take_the_sketchbook(game)
    expect screen(game).contains("Not saved")
    scenarios.remove_file("/state")
    expect becomes_true(1s, () => not screen(game).contains("Not saved"))
    expect_refusal("another copy")
    end(game, :ctrl_c)
    expect_the_sketchbook_taken()
  })
}

test "a save that turns up after the start isn't saved over" with scenarios {
  on_machine(() => {
    scenarios.write_file("/state", "a file in the way")
    game = start_game()
    other = save.encode(player.starting(:ringers))
    scenarios.remove_file("/state")
    scenarios.write_file(path, other)
    take_the_sketchbook(game)
    expect scenarios.consistently(2s, () => screen(game).contains("Not saved"))
    end(game, :ctrl_c)
    expect saved_bytes() == other
    expect_told_of_the_change(game)
  })
}

test "a save or a folder that's removed is written again, with no more play" with scenarios {
  (exit, is_whole_folder) = (each(Exit.quit, :ctrl_c, :hangup), each(false, true))
  on_machine(() => {
    game = start_game()
    take_the_sketchbook(game)
    scenarios.wait(1s)
    if is_whole_folder { remove(folder) } else { scenarios.remove_file(path) }
    scenarios.wait(2s)
    expect_refusal("another copy")
    if exit is :quit { press(game, "q", "The patrol is saved.") }
    end(game, exit)
    expect last_words(game).is_empty() and (exit is not :quit or game.exit_code() == 0)
    expect_the_sketchbook_taken()
  })
}

test "q says that a save that's been cut or replaced isn't the patrol's" with scenarios {
  is_cut = each(true, false)
  on_machine(() => {
    game = start_game()
    older = saved_bytes()
    take_the_sketchbook(game)
    scenarios.wait(1s)
    other = if is_cut { copy saved_bytes()[..200] } else { older }
    scenarios.write_file(path, other)
    scenarios.wait(2s)
    press(game, "q", "It isn't saved.")
    game.type_text("y")
    expect game.wait_for_exit(1s) == 0
    expect_told_of_the_change(game)
    expect saved_bytes() == other
  })
}

test "y notices a save that was removed or cut while the question was showing" with scenarios {
  is_cut = each(true, false)
  on_machine(() => {
    game = start_game()
    take_the_sketchbook(game)
    press(game, "q", "The patrol is saved.")
    cut = copy saved_bytes()[..200]
    if is_cut { scenarios.write_file(path, cut) } else { scenarios.remove_file(path) }
    game.type_text("y")
    if is_cut {
      expect game.wait_for_exit(1s) == 0
      expect_told_of_the_change(game)
      expect saved_bytes() == cut
    } else {
      expect_silent_success(game)
      expect_the_sketchbook_taken()
    }
  })
}

test "q on the verdict saves again if the folder is gone, and asks if the save is cut"
    with scenarios {
  (is_cut, pause) = (each(true, false), each(0s, 2s))
  on_machine(() => {
    scenarios.write_file(path, save.encode(ready_to_file()))
    game = start_game()
    press(game, "r\r", "NOTHING TO DECLARE")
    scenarios.wait(1s)
    if is_cut { scenarios.write_file(path, saved_bytes()[..200]) } else { remove(folder) }
    scenarios.wait(pause)
    if is_cut { return press(game, "q", "It isn't saved.") }

    game.type_text("q")
    expect_silent_success(game)
    press(start_game(), "p", "Best 7")
    saved = save.decode(saved_bytes())
    expect Petition.all.all(petition => saved.is_open(petition))
  })
}

// What may happen during a sitting. The last four are done by something other than the game.
type Happening = travel(Era) | pause(ms: u8) | remove_save | remove_folder | spoil | replace
type Happenings = List<Happening> where it.size <= 8

test "a sitting ends with the patrol saved, unless something else's file is there, and then says so" (
  happenings: Happenings,
  exit: Exit,
) with scenarios {
  on_machine(() => {
    game = start_game()
    take_the_sketchbook(game)
    press(game, "\r\x7f", "arrows walk")

    // `intruder` is what something else has left in the save's place.
    var era = Era.medieval, intruder: List<u8>? = none
    for happening in happenings {
      match happening {
        :travel(to) => {
          press(game, "{Int(to) + 1}", "Chapel, {to.year}")
          era = to
        }
        :pause(ms) => scenarios.wait(Duration.from_ms(ms) * 2)
        :remove_save | :remove_folder => {
          if happening is :remove_save { remove(path) } else { remove(folder) }
          intruder = none
        }
        :spoil | :replace => {
          other = save.encode(player.starting(:ringers))
          contents = if happening is :spoil { copy other[..200] } else { other }
          scenarios.write_file(path, contents)
          intruder = contents
        }
      }
    }

    if exit is :quit {
      press(game, "q", if intruder is none { "The patrol is saved." } else { "It isn't saved." })
    }

    end(game, exit)
    if intruder is some(contents) {
      expect saved_bytes() == contents
      if exit is not :kill { expect_told_of_the_change(game) }
    } else {
      expect exit is :kill or last_words(game).is_empty()
      next = start_game()
      press(next, "\r", "Chapel, {era.year}")
      expect screen(next).contains("Kept 4/5  Disruption 3")
    }
  })
}

type Mode = Int where 0 <= it <= 0o777

fn set_mode(of: Path, mode: Mode) { main_host().run_function(() => file_details.chmod(of, mode)) }

test "a save behind a folder that can't be entered is refused, and carries on later"
    with scenarios {
  is_at_home = each(false, true)
  above: Path = if is_at_home { "/home/pat/.local/state" } else { "/state" }
  on_machine(
    settings: [if is_at_home { "HOME=/home/pat" } else { "XDG_STATE_HOME=/state" }],
    scene: () => {
      first = start_game()
      take_the_sketchbook(first)
      end(first, :quit)

      set_mode(above, if is_at_home { 0o600 } else { 0o000 })
      expect_refusal("access is denied", "{above.display()}/nothing-to-declare/campaign.save")

      set_mode(above, 0o755)
      expect_the_sketchbook_taken()
    },
  )
}

test "with plainly no save and nowhere to put one, a new game plays and says so" with scenarios {
  obstacle = each("a read-only folder", "a file", "a link to itself")
  on_machine(() => {
    main_host().run_function(() => {
      io.make_folders("/state")
      match obstacle {
        "a read-only folder" => file_details.chmod("/state", 0o555)
        "a file" => io.save(folder, "in the way")
        else => file_details.make_symlink(folder, folder)
      }
    })

    game = start_game()
    take_the_sketchbook(game)
    expect screen(game).contains("Not saved")
  })
}

test "whatever key gives the terminal back, the move before it is saved by then" with scenarios {
  key = each(0..128)
  on_machine(() => {
    game = start_game()
    choose_the_sketchbook(game)
    game.type_bytes(concat(["\r", [u8(key)]]))
    scenarios.wait(100ms)
    has_left = last_words(game).is_empty()
    expect has_left or key is not 0x03 | 0x1a
    if has_left {
      if game.exit_code() is none { game.signal(:kill) }
      expect game.wait_for_exit(1s) is not none
      expect_the_sketchbook_taken()
    }
  })
}

table Interruption | key: Str? | signal: unix.SignalKind {
  ctrl_c           | "\x03"    | :int
  ctrl_backslash   | "\x1c"    | :quit
  hangup           | none      | :hup
  term             | none      | :term
}

// Once the game has left the screen, a real terminal turns these keys into signals.
fn interrupt(game: HostProcess, interruption: Interruption) {
  if game.exit_code() is not none { return }
  if interruption.key is some(key) and not game.terminal_output().contains("\x1b[?1049l") {
    game.type_text(key)
  } else {
    game.signal(interruption.signal)
  }
}

// `phase` is where the move falls between two of the timer's saves.
test "on a slow disk, a second Ctrl-C doesn't lose the last move" with scenarios {
  phase = Duration.from_ms(each(0..5) * 50)
  on_machine(() => {
    game = start_game()
    choose_the_sketchbook(game)
    scenarios.set_disk_fault(:slow(200ms))
    scenarios.wait(phase)
    game.type_text("\r")
    for pause in [100ms, 150ms] {
      scenarios.wait(pause)
      interrupt(game, :ctrl_c)
    }

    expect game.wait_for_exit(2s) == 130
    expect_the_sketchbook_taken()
  })
}

test "however an ending is interrupted, the last move is saved or the game says that it isn't"
    with scenarios {
  (exit, interruption) = (each(Exit.quit, :ctrl_c, :hangup, :term), each(Interruption.all))
  (pause, is_full) = (each(1ms, 100ms, 300ms), each(false, true))
  on_machine(() => {
    game = start_game()
    choose_the_sketchbook(game)
    scenarios.set_disk_fault(if is_full { :full } else { :slow(200ms) })
    game.type_text("\r")
    scenarios.wait(10ms)
    begin_to_end(game, exit)
    for _ in 0..4 {
      scenarios.wait(pause)
      interrupt(game, interruption)
    }

    expect game.wait_for_exit(2s) is not none
    if is_full {
      expect_last_line(game, ["isn't saved"])
    } else {
      expect last_words(game).is_empty()
      expect_the_sketchbook_taken()
    }
  })
}

test "a backup that's restored while the game is saving isn't saved over" with scenarios {
  was_removed = each(false, true)
  on_machine(() => {
    game = start_game()
    choose_the_sketchbook(game)
    scenarios.set_disk_fault(:slow(200ms))
    if was_removed { scenarios.remove_file(path) }
    game.type_text("\rq")
    scenarios.wait(100ms)
    backup = save.encode(player.starting(:ringers))
    scenarios.write_file(path, backup)
    press(game, "", "It isn't saved.")
    expect saved_bytes() == backup
  })
}

test "--help and an unknown option end the game before it makes the save's folder" with scenarios {
  on_machine(() => {
    help = scenarios.run_command("--help")
    expect help.exit_code == 0 and help.stdout.starts_with("usage: declare")
    expect scenarios.run_command("--nonsense") == scenarios.CommandResult {
      exit_code: 2,
      stderr: "declare: unknown option --nonsense (see --help)\n",
    }

    main_host().run_function(() => { expect not io.exists(folder) })
  })
}

test "an officer who quits in a lane carries on from that spot" with scenarios {
  on_machine(() => {
    first = start_game()
    press(first, "\rLk2", "A lane, in 1530.")
    before = officer_on(screen(first))
    end(first, :quit)

    second = start_game()
    press(second, "\r", "A lane, in 1530.")
    expect officer_on(screen(second)) == before
  })
}

test "a save that was cut and is put back is used again, with the play since" with scenarios {
  on_machine(() => {
    game = start_game()
    take_the_sketchbook(game)
    scenarios.wait(1s)
    whole = saved_bytes()
    scenarios.write_file(path, whole[..200])
    press(game, "", "Not saved")
    press(game, "u", "You undo taking")
    expect scenarios.consistently(1s, () => saved_bytes() == whole[..200])

    scenarios.write_file(path, whole)
    expect becomes_true(1s, () => not screen(game).contains("Not saved"))
    press(game, "q", "The patrol is saved.")
    game.type_text("y")
    expect_silent_success(game)
    expect screen(start_game()).contains("Kept 5/5  Disruption 0")
  })
}

test "a linked folder's target isn't made again, and is used once it's back" with scenarios {
  target: Path = "/elsewhere"
  on_machine(() => {
    main_host().run_function(() => {
      io.make_folders("/state")
      io.make_folders(target)
      file_details.make_symlink(target, folder)
    })

    game = start_game()
    take_the_sketchbook(game)
    scenarios.wait(1s)
    remove(target)
    press(game, "", "Not saved")
    expect scenarios.consistently(2s, () => screen(game).contains("Not saved"))
    main_host().run_function(() => {
      expect not io.exists(target)
      io.make_folders(target)
    })

    expect becomes_true(1s, () => not screen(game).contains("Not saved"))
    end(game, :quit)
    expect_the_sketchbook_taken()
  })
}
