// Where a start finds its save, and when it refuses to play.
import file_details
import io
import server/scenarios { main_host, read_file_bytes, start_command }
import ./machine {
  end, expect_refusal, expect_the_sketchbook_taken, folder, on_machine, path, press, saved_bytes,
  screen, start_game, take_the_sketchbook,
}

type Mode = Int where 0 <= it <= 0o777

fn set_mode(of: Path, mode: Mode) { main_host().run_function(() => file_details.chmod(of, mode)) }

test "--help and an unknown option end the game before it makes the save's folder" with scenarios {
  on_machine(() => {
    help = scenarios.run_command("--help")
    expect help.exit_code == 0 and help.stdout.starts_with("usage: declare")
    expect scenarios.run_command("--nonsense") == scenarios.CommandResult {
      exit_code: 2,
      stderr: "declare: unknown option --nonsense (see --help)\n",
    }

    main_host().run_function(() => { expect not io.exists(folder) })
  })
}

test "the save is under XDG_STATE_HOME, or else under HOME" with scenarios {
  state = each("XDG_STATE_HOME=/state", "XDG_STATE_HOME=", "OTHER=")
  on_machine(settings: ["HOME=/home/pat", state], scene: () => {
    end(start_game(), :ctrl_c)
    is_at_home =
      read_file_bytes("/home/pat/.local/state/nothing-to-declare/campaign.save") is not none
    expect is_at_home == not state.ends_with("/state")
    expect (read_file_bytes(path) is none) == is_at_home
  })
}

test "a save that's cut in half, empty or unreadable is refused and left alone" with scenarios {
  on_machine(() => {
    end(start_game(), :ctrl_c)
    whole = saved_bytes()
    for size in [whole.size / 2, 0] {
      scenarios.write_file(path, whole[..size])
      expect_refusal("it's damaged")
    }

    scenarios.write_file(path, whole)
    main_host().edit_disk(disk => disk.denied = [path])
    expect_refusal("denied")
  })
}

test "a save that's a folder is refused" with scenarios {
  on_machine(() => {
    scenarios.write_file("{path}/inside", "")
    expect_refusal("it's a folder")
  })
}

test "a save behind a folder that can't be entered is refused, and carries on later"
    with scenarios {
  is_at_home = each(false, true)
  above: Path = if is_at_home { "/home/pat/.local/state" } else { "/state" }
  on_machine(
    settings: [if is_at_home { "HOME=/home/pat" } else { "XDG_STATE_HOME=/state" }],
    scene: () => {
      first = start_game()
      take_the_sketchbook(first)
      end(first, :quit)

      set_mode(above, if is_at_home { 0o600 } else { 0o000 })
      expect_refusal("access is denied", "{above.display()}/nothing-to-declare/campaign.save")

      set_mode(above, 0o755)
      expect_the_sketchbook_taken()
    },
  )
}

test "a second copy is refused while the first runs, and not once that's killed" with scenarios {
  on_machine(() => {
    first = start_game()
    expect_refusal("another copy")
    take_the_sketchbook(first)
    press(first, "q", "The patrol is saved.")
    expect_refusal("another copy")
    first.signal(:kill)
    expect first.wait_for_exit(1s) is not none
    expect_the_sketchbook_taken()
  })
}

test "of several copies that start at once, just one plays" with scenarios {
  on_machine(() => {
    games = [0, 1, 2].map(_ => start_command("", has_terminal: true))
    scenarios.wait(1s)
    expect games.count(game => game.exit_code() == 1) == 2
    expect games.count(game => screen(game).contains("Petition: The Town")) == 1
  })
}
