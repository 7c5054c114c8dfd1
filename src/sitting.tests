// These tests run copies of the real main on a simulated machine, each with its own terminal.
import file_details
import io
import unix
import extra/tui
import server/scenarios { HostProcess, becomes_true, main_host, read_file_bytes, start_command }
import ./main
import ./player
import ./reader { officer_on }
import ./town { Era, Petition }

const folder = "/state/nothing-to-declare"
const path = "/state/nothing-to-declare/campaign.save"

fn on_machine(scene: fn(), settings: [Str] = ["XDG_STATE_HOME=/state"]) {
  scenarios.run(main.main, autostart: false, settings: settings, scene)
}

fn screen(game: HostProcess) -> Text {
  var pane = tui.Pane.new(80, 24, 0)
  _ = pane.push(game.terminal_output().bytes)
  pane.frame(0).text()
}

// Types the keys, and waits for the screen to show the text.
fn press(game: HostProcess, keys: Str, expected: Str) {
  game.type_text(keys)
  expect becomes_true(1s, () => screen(game).contains(expected))
}

fn start_game() -> HostProcess {
  game = start_command("", has_terminal: true)
  press(game, "", "Petition: The Town")
  game
}

// Asks about the bicycles, and takes the sketchbook from the Chapel in 1420.
fn take_the_sketchbook(game: HostProcess) {
  press(game, "\r\r\r\x7f1LKH\rj\r", "You take a mason's sketchbook")
}

fn expect_the_sketchbook_taken() {
  game = start_game()
  press(game, "\r", "Chapel, 1420 · Odo")
  expect screen(game).contains("Kept 4/5  Disruption 3") and not screen(game).contains("Not saved")
  press(game, "s", "◆  a mason's sketchbook")
  press(game, "n", "Father taught me the hubs")
}

fn stop(game: HostProcess) {
  game.type_text("\x03")
  expect game.wait_for_exit(1s) == 130
}

// Expects a start to end with one line that names the save and gives this reason.
fn expect_refusal(reason: Str) {
  before = read_file_bytes(path)
  game = start_command("", has_terminal: true)
  expect game.wait_for_exit(1s) == 1 and read_file_bytes(path) == before
  output = game.terminal_output()
  expect output.lines().size == 1 and output.contains(path) and output.contains(reason)
}

type Exit = quit | ctrl_c | hangup | term | kill

fn begin_to_end(game: HostProcess, exit: Exit) {
  match exit {
    :quit => game.type_text("qy")
    :ctrl_c => game.type_text("\x03")
    :hangup => game.signal(:hup)
    :term => game.signal(:term)
    :kill => {
      scenarios.wait(1s)
      game.signal(:kill)
    }
  }
}

fn end(game: HostProcess, exit: Exit) {
  begin_to_end(game, exit)
  expect game.wait_for_exit(1s) is not none
}

test "the next sitting carries on, however the last one ended" with scenarios {
  exit = each(Exit.all)
  on_machine(() => {
    game = start_game()
    take_the_sketchbook(game)
    end(game, exit)
    expect_the_sketchbook_taken()
  })
}

test "the town after an undo is saved, and the moves aren't" with scenarios {
  on_machine(() => {
    first = start_game()
    take_the_sketchbook(first)
    press(first, "\rk\r", "You take a bronze handbell")
    first.type_text("u")
    stop(first)

    second = start_game()
    press(second, "\ru", "Nothing to undo")
    expect screen(second).contains("Kept 4/5  Disruption 3")
    expect screen(second).contains("◆  a bronze handbell")
      and not screen(second).contains("sketchbook")
    press(second, "s", "◆  a mason's sketchbook")
    expect not screen(second).contains("handbell")
  })
}

test "the save is under XDG_STATE_HOME, or else under HOME" with scenarios {
  state = each("XDG_STATE_HOME=/state", "XDG_STATE_HOME=", "OTHER=")
  on_machine(settings: ["HOME=/home/pat", state], scene: () => {
    stop(start_game())
    is_at_home =
      read_file_bytes("/home/pat/.local/state/nothing-to-declare/campaign.save") is not none
    expect is_at_home == not state.ends_with("/state")
    expect (read_file_bytes(path) is none) == is_at_home
  })
}

test "a save that's cut in half, empty or unreadable is refused and left alone" with scenarios {
  on_machine(() => {
    stop(start_game())
    whole = read_file_bytes(path) else panic("it wasn't saved")
    for size in [whole.size / 2, 0] {
      scenarios.write_file(path, whole[..size])
      expect_refusal("it's damaged")
    }

    scenarios.write_file(path, whole)
    main_host().edit_disk(disk => disk.denied = [path])
    expect_refusal("denied")
  })
}

test "a save that's a folder is refused" with scenarios {
  on_machine(() => {
    scenarios.write_file("{path}/inside", "")
    expect_refusal("it's a folder")
  })
}

test "a second copy is refused while the first runs, and not once that's killed" with scenarios {
  on_machine(() => {
    first = start_game()
    expect_refusal("another copy")
    take_the_sketchbook(first)
    press(first, "q", "The patrol is saved.")
    expect_refusal("another copy")
    first.signal(:kill)
    expect first.wait_for_exit(1s) is not none
    expect_the_sketchbook_taken()
  })
}

test "of several copies that start at once, just one plays" with scenarios {
  on_machine(() => {
    games = [0, 1, 2].map(_ => start_command("", has_terminal: true))
    scenarios.wait(1s)
    expect games.count(game => game.exit_code() == 1) == 2
    expect games.count(game => screen(game).contains("Petition: The Town")) == 1
  })
}

test "with nowhere to save, the game plays and says so" with scenarios {
  on_machine(settings: ["HOME="], scene: () => {
    game = start_game()
    expect screen(game).contains("Not saved")
    take_the_sketchbook(game)
    press(game, "q", "It isn't saved.")
    game.type_text("y")
    expect game.wait_for_exit(1s) == 0
  })
}

test "while saving fails, play goes on and the last good save remains" with scenarios {
  on_machine(() => {
    game = start_game()
    good = read_file_bytes(path)
    main_host().edit_disk(disk => disk.free_bytes = 0)
    take_the_sketchbook(game)
    press(game, "", "Not saved")
    expect scenarios.consistently(2s, () => screen(game).contains("Not saved"))
    expect good is not none and read_file_bytes(path) == good

    main_host().edit_disk(disk => disk.free_bytes = 1 << 20)
    expect becomes_true(1s, () => not screen(game).contains("Not saved"))
    game.signal(:kill)
    expect game.wait_for_exit(1s) is not none
    expect_the_sketchbook_taken()
  })
}

// The Town's best report is 9, and the patrol in hand would file 7.
fn ready_to_file() -> App {
  var app = App.new()
  player.finish_with(edit app, player.best_loans(:innkeepers))
  player.lend(edit app, [(:handbell, :chapel, :medieval), (:grease, :mill, :medieval)])
  app
}

test "q straight after filing knows whether the report was saved" with scenarios {
  is_full = each(true, false)
  on_machine(() => {
    scenarios.write_file(path, save.encode(ready_to_file()))
    game = start_game()
    if is_full { main_host().edit_disk(disk => disk.free_bytes = 0) }
    game.type_text("r\rq")
    if is_full { press(game, "", "It isn't saved.") } else { expect game.wait_for_exit(1s) == 0 }
    saved = save.decode(read_file_bytes(path) else panic("it's gone"))
    expect saved.best_filed(:town) == if is_full { 9 } else { 7 }
  })
}

test "a folder that can't be made at first is used, and locked, once it can be" with scenarios {
  on_machine(() => {
    scenarios.write_file("/state", "a file in the way")
    game = start_game()
    take_the_sketchbook(game)
    expect screen(game).contains("Not saved")
    scenarios.remove_file("/state")
    expect becomes_true(1s, () => not screen(game).contains("Not saved"))
    expect_refusal("another copy")
    stop(game)
    expect_the_sketchbook_taken()
  })
}

test "a save that turns up after the start isn't saved over" with scenarios {
  on_machine(() => {
    scenarios.write_file("/state", "a file in the way")
    game = start_game()
    other = save.encode(player.starting(:ringers))
    scenarios.remove_file("/state")
    scenarios.write_file(path, other)
    take_the_sketchbook(game)
    expect scenarios.consistently(2s, () => screen(game).contains("Not saved"))
    stop(game)
    expect read_file_bytes(path) == other
    expect game.terminal_output().contains("something else has changed it")
  })
}

// Like rm -r, this fails if the game saves into a folder that it has just emptied, so it's tried
// again.
fn remove(gone: Path) {
  main_host().run_function(() => {
    loop {
      io.remove_tree(gone) catch io.Error { reason: :not_empty, .. } { continue }
      break
    }
  })
}

fn saved_bytes() -> List<u8> { read_file_bytes(path) else panic("there's no save") }

// Returns the lines that a game left on the terminal when it ended.
fn last_words(game: HostProcess) -> List<Text> {
  var pane = tui.Pane.new(500, 24, 0)
  _ = pane.push(game.terminal_output().bytes)
  pane.frame(0).text().lines().filter(line => not line.is_blank()).map(line => "{line}")
}

// Expects the game to end with one line, which says that the patrol isn't saved for this reason.
fn expect_unsaved_end(game: HostProcess, code: Int, reason: Str) {
  expect game.wait_for_exit(1s) == code
  expect last_words(game) is [line] and line.contains("isn't saved") and line.contains(reason)
}

test "a save or a folder that's removed is written again, with no more play" with scenarios {
  (exit, is_whole_folder) = (each(Exit.quit, :ctrl_c, :hangup), each(false, true))
  on_machine(() => {
    game = start_game()
    take_the_sketchbook(game)
    scenarios.wait(1s)
    if is_whole_folder { remove(folder) } else { scenarios.remove_file(path) }
    scenarios.wait(2s)
    expect_refusal("another copy")
    if exit is :quit { press(game, "q", "The patrol is saved.") }
    end(game, exit)
    expect last_words(game).is_empty() and (exit is not :quit or game.exit_code() == 0)
    expect_the_sketchbook_taken()
  })
}

test "q says that a save that's been cut or replaced isn't the patrol's" with scenarios {
  is_cut = each(true, false)
  on_machine(() => {
    game = start_game()
    older = saved_bytes()
    take_the_sketchbook(game)
    scenarios.wait(1s)
    other = if is_cut { copy saved_bytes()[..200] } else { older }
    scenarios.write_file(path, other)
    scenarios.wait(2s)
    press(game, "q", "It isn't saved.")
    game.type_text("y")
    expect_unsaved_end(game, 0, "something else has changed it")
    expect saved_bytes() == other
  })
}

test "y notices a save that was removed or cut while the question was showing" with scenarios {
  is_cut = each(true, false)
  on_machine(() => {
    game = start_game()
    take_the_sketchbook(game)
    press(game, "q", "The patrol is saved.")
    cut = copy saved_bytes()[..200]
    if is_cut { scenarios.write_file(path, cut) } else { scenarios.remove_file(path) }
    game.type_text("y")
    if is_cut {
      expect_unsaved_end(game, 0, "something else has changed it")
      expect saved_bytes() == cut
    } else {
      expect game.wait_for_exit(1s) == 0 and last_words(game).is_empty()
      expect_the_sketchbook_taken()
    }
  })
}

test "q on the verdict saves again if the folder is gone, and asks if the save is cut"
    with scenarios {
  (is_cut, pause) = (each(true, false), each(0s, 2s))
  on_machine(() => {
    scenarios.write_file(path, save.encode(ready_to_file()))
    game = start_game()
    press(game, "r\r", "NOTHING TO DECLARE")
    scenarios.wait(1s)
    if is_cut { scenarios.write_file(path, saved_bytes()[..200]) } else { remove(folder) }
    scenarios.wait(pause)
    if is_cut { return press(game, "q", "It isn't saved.") }

    game.type_text("q")
    expect game.wait_for_exit(1s) == 0 and last_words(game).is_empty()
    press(start_game(), "p", "Best 7")
    saved = save.decode(saved_bytes())
    expect Petition.all.all(petition => saved.is_open(petition))
  })
}

// What may happen during a sitting. The last four are done by something other than the game.
type Happening = travel(Era) | pause(ms: u8) | remove_save | remove_folder | spoil | replace
type Happenings = List<Happening> where it.size <= 8

test "a sitting ends with the patrol saved, unless something else's file is there, and then says so" (
  happenings: Happenings,
  exit: Exit,
) with scenarios {
  on_machine(() => {
    game = start_game()
    take_the_sketchbook(game)
    press(game, "\r\x7f", "arrows walk")

    // `intruder` is what something else has left in the save's place.
    var era = Era.medieval, intruder: List<u8>? = none
    for happening in happenings {
      match happening {
        :travel(to) => {
          press(game, "{Int(to) + 1}", "Chapel, {to.year}")
          era = to
        }
        :pause(ms) => scenarios.wait(Duration.from_ms(ms) * 2)
        :remove_save | :remove_folder => {
          if happening is :remove_save { remove(path) } else { remove(folder) }
          intruder = none
        }
        :spoil | :replace => {
          other = save.encode(player.starting(:ringers))
          contents = if happening is :spoil { copy other[..200] } else { other }
          scenarios.write_file(path, contents)
          intruder = contents
        }
      }
    }

    if exit is :quit {
      press(game, "q", if intruder is none { "The patrol is saved." } else { "It isn't saved." })
    }

    end(game, exit)
    if intruder is some(contents) {
      expect saved_bytes() == contents
      expect exit is :kill
        or last_words(game) is [line] and line.contains("something else has changed it")
    } else {
      expect exit is :kill or last_words(game).is_empty()
      next = start_game()
      press(next, "\r", "Chapel, {era.year}")
      expect screen(next).contains("Kept 4/5  Disruption 3")
    }
  })
}

type Mode = Int where 0 <= it <= 0o777

fn set_mode(of: Path, mode: Mode) { main_host().run_function(() => file_details.chmod(of, mode)) }

test "a save behind a folder that can't be entered is refused, and carries on later"
    with scenarios {
  is_at_home = each(false, true)
  above: Path = if is_at_home { "/home/pat/.local/state" } else { "/state" }
  on_machine(
    settings: [if is_at_home { "HOME=/home/pat" } else { "XDG_STATE_HOME=/state" }],
    scene: () => {
      first = start_game()
      take_the_sketchbook(first)
      end(first, :quit)

      set_mode(above, if is_at_home { 0o600 } else { 0o000 })
      second = start_command("", has_terminal: true)
      expect second.wait_for_exit(1s) == 1
        and last_words(second) is [line]
        and line.contains("{above.display()}/nothing-to-declare/campaign.save")
        and line.contains("access is denied")

      set_mode(above, 0o755)
      expect_the_sketchbook_taken()
    },
  )
}

test "with plainly no save and nowhere to put one, a new game plays and says so" with scenarios {
  obstacle = each("a read-only folder", "a file", "a link to itself")
  on_machine(() => {
    main_host().run_function(() => {
      io.make_folders("/state")
      match obstacle {
        "a read-only folder" => file_details.chmod("/state", 0o555)
        "a file" => io.save(folder, "in the way")
        else => file_details.make_symlink(folder, folder)
      }
    })

    game = start_game()
    take_the_sketchbook(game)
    expect screen(game).contains("Not saved")
  })
}

test "whatever key gives the terminal back, the move before it is saved by then" with scenarios {
  key = each(0..128)
  on_machine(() => {
    game = start_game()
    press(game, "\r\r\r\x7f1LKH\rj", "Take it")
    game.type_bytes(concat(["\r", [u8(key)]]))
    scenarios.wait(100ms)
    has_left = last_words(game).is_empty()
    expect has_left or key is not 0x03 | 0x1a
    if has_left {
      if game.exit_code() is none { game.signal(:kill) }
      expect game.wait_for_exit(1s) is not none
      expect_the_sketchbook_taken()
    }
  })
}

table Interruption | key: Str? | signal: unix.SignalKind {
  ctrl_c           | "\x03"    | :int
  ctrl_backslash   | "\x1c"    | :quit
  hangup           | none      | :hup
  term             | none      | :term
}

// Once the game has left the screen, a real terminal turns these keys into signals.
fn interrupt(game: HostProcess, interruption: Interruption) {
  if game.exit_code() is not none { return }
  if interruption.key is some(key) and not game.terminal_output().contains("\x1b[?1049l") {
    game.type_text(key)
  } else {
    game.signal(interruption.signal)
  }
}

// `phase` is where the move falls between two of the timer's saves.
test "on a slow disk, a second Ctrl-C doesn't lose the last move" with scenarios {
  phase = Duration.from_ms(each(0..5) * 50)
  on_machine(() => {
    game = start_game()
    press(game, "\r\r\r\x7f1LKH\rj", "Take it")
    scenarios.set_disk_fault(:slow(200ms))
    scenarios.wait(phase)
    game.type_text("\r")
    for pause in [100ms, 150ms] {
      scenarios.wait(pause)
      interrupt(game, :ctrl_c)
    }

    expect game.wait_for_exit(2s) == 130
    expect_the_sketchbook_taken()
  })
}

test "however an ending is interrupted, the last move is saved or the game says that it isn't"
    with scenarios {
  (exit, interruption) = (each(Exit.quit, :ctrl_c, :hangup, :term), each(Interruption.all))
  (pause, is_full) = (each(1ms, 100ms, 300ms), each(false, true))
  on_machine(() => {
    game = start_game()
    press(game, "\r\r\r\x7f1LKH\rj", "Take it")
    scenarios.set_disk_fault(if is_full { :full } else { :slow(200ms) })
    game.type_text("\r")
    scenarios.wait(10ms)
    begin_to_end(game, exit)
    for _ in 0..4 {
      scenarios.wait(pause)
      interrupt(game, interruption)
    }

    expect game.wait_for_exit(2s) is not none
    if is_full {
      expect last_words(game) is [line] and line.contains("isn't saved")
    } else {
      expect last_words(game).is_empty()
      expect_the_sketchbook_taken()
    }
  })
}

test "a backup that's restored while the game is saving isn't saved over" with scenarios {
  was_removed = each(false, true)
  on_machine(() => {
    game = start_game()
    press(game, "\r\r\r\x7f1LKH\rj", "Take it")
    scenarios.set_disk_fault(:slow(200ms))
    if was_removed { scenarios.remove_file(path) }
    game.type_text("\rq")
    scenarios.wait(100ms)
    backup = save.encode(player.starting(:ringers))
    scenarios.write_file(path, backup)
    press(game, "", "It isn't saved.")
    expect saved_bytes() == backup
  })
}

test "--help and an unknown option end the game before it makes the save's folder" with scenarios {
  on_machine(() => {
    help = scenarios.run_command("--help")
    expect help.exit_code == 0 and help.stdout.starts_with("usage: declare")
    expect scenarios.run_command("--nonsense") == scenarios.CommandResult {
      exit_code: 2,
      stderr: "declare: unknown option --nonsense (see --help)\n",
    }

    main_host().run_function(() => { expect not io.exists(folder) })
  })
}

test "an officer who quits in a lane carries on from that spot" with scenarios {
  on_machine(() => {
    first = start_game()
    press(first, "\rLk2", "A lane, in 1530.")
    before = officer_on(screen(first))
    end(first, :quit)

    second = start_game()
    press(second, "\r", "A lane, in 1530.")
    expect officer_on(screen(second)) == before
  })
}

test "a save that was cut and is put back is used again, with the play since" with scenarios {
  on_machine(() => {
    game = start_game()
    take_the_sketchbook(game)
    scenarios.wait(1s)
    whole = saved_bytes()
    scenarios.write_file(path, whole[..200])
    press(game, "", "Not saved")
    press(game, "u", "You undo taking")
    expect scenarios.consistently(1s, () => saved_bytes() == whole[..200])

    scenarios.write_file(path, whole)
    expect becomes_true(1s, () => not screen(game).contains("Not saved"))
    press(game, "q", "The patrol is saved.")
    game.type_text("y")
    expect game.wait_for_exit(1s) == 0 and last_words(game).is_empty()
    expect screen(start_game()).contains("Kept 5/5  Disruption 0")
  })
}

test "a linked folder's target isn't made again, and is used once it's back" with scenarios {
  target: Path = "/elsewhere"
  on_machine(() => {
    main_host().run_function(() => {
      io.make_folders("/state")
      io.make_folders(target)
      file_details.make_symlink(target, folder)
    })

    game = start_game()
    take_the_sketchbook(game)
    scenarios.wait(1s)
    remove(target)
    press(game, "", "Not saved")
    expect scenarios.consistently(2s, () => screen(game).contains("Not saved"))
    main_host().run_function(() => {
      expect not io.exists(target)
      io.make_folders(target)
    })

    expect becomes_true(1s, () => not screen(game).contains("Not saved"))
    end(game, :quit)
    expect_the_sketchbook_taken()
  })
}
