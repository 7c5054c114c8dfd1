// Something else removes, spoils or replaces the save during a sitting.
import server/scenarios { HostProcess, becomes_true }
import /src/player
import /src/save
import /src/town { Era, Petition }
import ./machine {
  Exit, choose_the_sketchbook, end, expect_last_line, expect_refusal, expect_silent_success,
  expect_the_sketchbook_taken, folder, last_words, on_machine, path, press, ready_to_file, remove,
  saved_bytes, screen, start_game, take_the_sketchbook,
}

fn expect_told_of_the_change(game: HostProcess) {
  expect_last_line(game, ["the patrol isn't saved", "something else has changed it"])
}

// What may happen during a sitting. The last four are done by something other than the game.
type Happening = travel(Era) | pause(ms: u8) | remove_save | remove_folder | spoil | replace
type Happenings = List<Happening> where it.size <= 8

test "a save or a folder that's removed is written again, with no more play" with scenarios {
  (exit, is_whole_folder) = (each(Exit.quit, :ctrl_c, :hangup), each(false, true))
  on_machine(() => {
    game = start_game()
    take_the_sketchbook(game)
    scenarios.wait(1s)
    if is_whole_folder { remove(folder) } else { scenarios.remove_file(path) }
    scenarios.wait(2s)
    expect_refusal("another copy")
    if exit is :quit { press(game, "q", "The patrol is saved.") }
    end(game, exit)
    expect last_words(game).is_empty() and (exit is not :quit or game.exit_code() == 0)
    expect_the_sketchbook_taken()
  })
}

test "a save that turns up after the start isn't saved over" with scenarios {
  on_machine(() => {
    scenarios.write_file("/state", "a file in the way")
    game = start_game()
    other = save.encode(player.starting(:ringers))
    scenarios.remove_file("/state")
    scenarios.write_file(path, other)
    take_the_sketchbook(game)
    expect scenarios.consistently(2s, () => screen(game).contains("Not saved"))
    end(game, :ctrl_c)
    expect saved_bytes() == other
    expect_told_of_the_change(game)
  })
}

test "a backup that's restored while the game is saving isn't saved over" with scenarios {
  was_removed = each(false, true)
  on_machine(() => {
    game = start_game()
    choose_the_sketchbook(game)
    scenarios.set_disk_fault(:slow(200ms))
    if was_removed { scenarios.remove_file(path) }
    game.type_text("\rq")
    scenarios.wait(100ms)
    backup = save.encode(player.starting(:ringers))
    scenarios.write_file(path, backup)
    press(game, "", "It isn't saved.")
    expect saved_bytes() == backup
  })
}

test "q says that a save that's been cut or replaced isn't the patrol's" with scenarios {
  is_cut = each(true, false)
  on_machine(() => {
    game = start_game()
    older = saved_bytes()
    take_the_sketchbook(game)
    scenarios.wait(1s)
    other = if is_cut { copy saved_bytes()[..200] } else { older }
    scenarios.write_file(path, other)
    scenarios.wait(2s)
    press(game, "q", "It isn't saved.")
    game.type_text("y")
    expect game.wait_for_exit(1s) == 0
    expect_told_of_the_change(game)
    expect saved_bytes() == other
  })
}

test "a save that was cut and is put back is used again, with the play since" with scenarios {
  on_machine(() => {
    game = start_game()
    take_the_sketchbook(game)
    scenarios.wait(1s)
    whole = saved_bytes()
    scenarios.write_file(path, whole[..200])
    press(game, "", "Not saved")
    press(game, "u", "You undo taking")
    expect scenarios.consistently(1s, () => saved_bytes() == whole[..200])

    scenarios.write_file(path, whole)
    expect becomes_true(1s, () => not screen(game).contains("Not saved"))
    press(game, "q", "The patrol is saved.")
    game.type_text("y")
    expect_silent_success(game)
    expect screen(start_game()).contains("Kept 5/5  Disruption 0")
  })
}

test "y notices a save that was removed or cut while the question was showing" with scenarios {
  is_cut = each(true, false)
  on_machine(() => {
    game = start_game()
    take_the_sketchbook(game)
    press(game, "q", "The patrol is saved.")
    cut = copy saved_bytes()[..200]
    if is_cut { scenarios.write_file(path, cut) } else { scenarios.remove_file(path) }
    game.type_text("y")
    if is_cut {
      expect game.wait_for_exit(1s) == 0
      expect_told_of_the_change(game)
      expect saved_bytes() == cut
    } else {
      expect_silent_success(game)
      expect_the_sketchbook_taken()
    }
  })
}

test "q on the verdict saves again if the folder is gone, and asks if the save is cut"
    with scenarios {
  (is_cut, pause) = (each(true, false), each(0s, 2s))
  on_machine(() => {
    scenarios.write_file(path, save.encode(ready_to_file()))
    game = start_game()
    press(game, "r\r", "NOTHING TO DECLARE")
    scenarios.wait(1s)
    if is_cut { scenarios.write_file(path, saved_bytes()[..200]) } else { remove(folder) }
    scenarios.wait(pause)
    if is_cut { return press(game, "q", "It isn't saved.") }

    game.type_text("q")
    expect_silent_success(game)
    press(start_game(), "p", "Best 7")
    saved = save.decode(saved_bytes())
    expect Petition.all.all(petition => saved.is_open(petition))
  })
}

test "a sitting ends with the patrol saved, unless something else's file is there, and then says so" (
  happenings: Happenings,
  exit: Exit,
) with scenarios {
  on_machine(() => {
    game = start_game()
    take_the_sketchbook(game)
    press(game, "\r\x7f", "arrows walk")

    // `intruder` is what something else has left in the save's place.
    var era = Era.medieval, intruder: List<u8>? = none
    for happening in happenings {
      match happening {
        :travel(to) => {
          press(game, "{Int(to) + 1}", "Chapel, {to.year}")
          era = to
        }
        :pause(ms) => scenarios.wait(Duration.from_ms(ms) * 2)
        :remove_save | :remove_folder => {
          if happening is :remove_save { remove(path) } else { remove(folder) }
          intruder = none
        }
        :spoil | :replace => {
          other = save.encode(player.starting(:ringers))
          contents = if happening is :spoil { copy other[..200] } else { other }
          scenarios.write_file(path, contents)
          intruder = contents
        }
      }
    }

    if exit is :quit {
      press(game, "q", if intruder is none { "The patrol is saved." } else { "It isn't saved." })
    }

    end(game, exit)
    if intruder is some(contents) {
      expect saved_bytes() == contents
      if exit is not :kill { expect_told_of_the_change(game) }
    } else {
      expect exit is :kill or last_words(game).is_empty()
      next = start_game()
      press(next, "\r", "Chapel, {era.year}")
      expect screen(next).contains("Kept 4/5  Disruption 3")
    }
  })
}
