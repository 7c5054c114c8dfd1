// However a sitting ends, the next one carries on from it.
import unix
import server/scenarios { HostProcess }
import /src/reader { officer_on }
import ./machine {
  Exit, begin_to_end, choose_the_sketchbook, end, expect_last_line, expect_the_sketchbook_taken,
  last_words, on_machine, press, screen, start_game, take_the_sketchbook,
}

table Interruption | key: Str? | signal: unix.SignalKind {
  ctrl_c           | "\x03"    | :int
  ctrl_backslash   | "\x1c"    | :quit
  hangup           | none      | :hup
  term             | none      | :term
}

// Once the game has left the screen, a real terminal turns these keys into signals.
fn interrupt(game: HostProcess, interruption: Interruption) {
  if game.exit_code() is not none { return }
  if interruption.key is some(key) and not game.terminal_output().contains("\x1b[?1049l") {
    game.type_text(key)
  } else {
    game.signal(interruption.signal)
  }
}

test "the next sitting carries on, however the last one ended" with scenarios {
  exit = each(Exit.all)
  on_machine(() => {
    game = start_game()
    take_the_sketchbook(game)
    end(game, exit)
    expect_the_sketchbook_taken()
  })
}

test "an officer who quits in a lane carries on from that spot" with scenarios {
  on_machine(() => {
    first = start_game()
    press(first, "\rLk2", "A lane, in 1530.")
    before = officer_on(screen(first))
    end(first, :quit)

    second = start_game()
    press(second, "\r", "A lane, in 1530.")
    expect officer_on(screen(second)) == before
  })
}

test "the town after an undo is saved, and the moves aren't" with scenarios {
  on_machine(() => {
    first = start_game()
    take_the_sketchbook(first)
    press(first, "\rk\r", "You take a bronze handbell")
    first.type_text("u")
    end(first, :ctrl_c)

    second = start_game()
    press(second, "\ru", "Nothing to undo")
    expect screen(second).contains("Kept 4/5  Disruption 3")
    expect screen(second).contains("◆  a bronze handbell")
      and not screen(second).contains("sketchbook")
    press(second, "s", "◆  a mason's sketchbook")
    expect not screen(second).contains("handbell")
  })
}

test "whatever key gives the terminal back, the move before it is saved by then" with scenarios {
  key = each(0..128)
  on_machine(() => {
    game = start_game()
    choose_the_sketchbook(game)
    game.type_bytes(concat(["\r", [u8(key)]]))
    scenarios.wait(100ms)
    has_left = last_words(game).is_empty()
    expect has_left or key is not 0x03 | 0x1a
    if has_left {
      if game.exit_code() is none { game.signal(:kill) }
      expect game.wait_for_exit(1s) is not none
      expect_the_sketchbook_taken()
    }
  })
}

// `phase` is where the move falls between two of the timer's saves.
test "on a slow disk, a second Ctrl-C doesn't lose the last move" with scenarios {
  phase = Duration.from_ms(each(0..5) * 50)
  on_machine(() => {
    game = start_game()
    choose_the_sketchbook(game)
    scenarios.set_disk_fault(:slow(200ms))
    scenarios.wait(phase)
    game.type_text("\r")
    for pause in [100ms, 150ms] {
      scenarios.wait(pause)
      interrupt(game, :ctrl_c)
    }

    expect game.wait_for_exit(2s) == 130
    expect_the_sketchbook_taken()
  })
}

test "however an ending is interrupted, the last move is saved or the game says that it isn't"
    with scenarios {
  (exit, interruption) = (each(Exit.quit, :ctrl_c, :hangup, :term), each(Interruption.all))
  (pause, is_full) = (each(1ms, 100ms, 300ms), each(false, true))
  on_machine(() => {
    game = start_game()
    choose_the_sketchbook(game)
    scenarios.set_disk_fault(if is_full { :full } else { :slow(200ms) })
    game.type_text("\r")
    scenarios.wait(10ms)
    begin_to_end(game, exit)
    for _ in 0..4 {
      scenarios.wait(pause)
      interrupt(game, interruption)
    }

    expect game.wait_for_exit(2s) is not none
    if is_full {
      expect_last_line(game, ["isn't saved"])
    } else {
      expect last_words(game).is_empty()
      expect_the_sketchbook_taken()
    }
  })
}
