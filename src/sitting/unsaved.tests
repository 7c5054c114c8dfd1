// Play goes on while there's nowhere to save or the disk fails, and the game says so.
import file_details
import io
import server/scenarios { becomes_true, main_host }
import /src/save
import ./machine {
  end, expect_refusal, expect_the_sketchbook_taken, folder, on_machine, path, press, ready_to_file,
  remove, saved_bytes, screen, start_game, take_the_sketchbook,
}

test "with nowhere to save, the game plays and says so" with scenarios {
  on_machine(settings: ["HOME="], scene: () => {
    game = start_game()
    expect screen(game).contains("Not saved")
    take_the_sketchbook(game)
    press(game, "q", "It isn't saved.")
    game.type_text("y")
    expect game.wait_for_exit(1s) == 0
  })
}

test "with plainly no save and nowhere to put one, a new game plays and says so" with scenarios {
  obstacle = each("a read-only folder", "a file", "a link to itself")
  on_machine(() => {
    main_host().run_function(() => {
      io.make_folders("/state")
      match obstacle {
        "a read-only folder" => file_details.chmod("/state", 0o555)
        "a file" => io.save(folder, "in the way")
        else => file_details.make_symlink(folder, folder)
      }
    })

    game = start_game()
    take_the_sketchbook(game)
    expect screen(game).contains("Not saved")
  })
}

test "a folder that can't be made at first is used, and locked, once it can be" with scenarios {
  on_machine(() => {
    scenarios.write_file("/state", "a file in the way")
    game = start_game()
    take_the_sketchbook(game)
    expect screen(game).contains("Not saved")
    scenarios.remove_file("/state")
    expect becomes_true(1s, () => not screen(game).contains("Not saved"))
    expect_refusal("another copy")
    end(game, :ctrl_c)
    expect_the_sketchbook_taken()
  })
}

test "a linked folder's target isn't made again, and is used once it's back" with scenarios {
  target: Path = "/elsewhere"
  on_machine(() => {
    main_host().run_function(() => {
      io.make_folders("/state")
      io.make_folders(target)
      file_details.make_symlink(target, folder)
    })

    game = start_game()
    take_the_sketchbook(game)
    scenarios.wait(1s)
    remove(target)
    press(game, "", "Not saved")
    expect scenarios.consistently(2s, () => screen(game).contains("Not saved"))
    main_host().run_function(() => {
      expect not io.exists(target)
      io.make_folders(target)
    })

    expect becomes_true(1s, () => not screen(game).contains("Not saved"))
    end(game, :quit)
    expect_the_sketchbook_taken()
  })
}

test "while saving fails, play goes on and the last good save remains" with scenarios {
  on_machine(() => {
    game = start_game()
    good = saved_bytes()
    main_host().edit_disk(disk => disk.free_bytes = 0)
    take_the_sketchbook(game)
    press(game, "", "Not saved")
    expect scenarios.consistently(2s, () => screen(game).contains("Not saved"))
    expect saved_bytes() == good

    main_host().edit_disk(disk => disk.free_bytes = 1 << 20)
    expect becomes_true(1s, () => not screen(game).contains("Not saved"))
    game.signal(:kill)
    expect game.wait_for_exit(1s) is not none
    expect_the_sketchbook_taken()
  })
}

test "q straight after filing knows whether the report was saved" with scenarios {
  is_full = each(true, false)
  on_machine(() => {
    scenarios.write_file(path, save.encode(ready_to_file()))
    game = start_game()
    if is_full { main_host().edit_disk(disk => disk.free_bytes = 0) }
    game.type_text("r\rq")
    if is_full { press(game, "", "It isn't saved.") } else { expect game.wait_for_exit(1s) == 0 }
    saved = save.decode(saved_bytes())
    expect saved.best_filed(:town) == if is_full { 9 } else { 7 }
  })
}
