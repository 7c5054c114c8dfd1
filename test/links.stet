// Starts the built program, PROGRAM, on saves that are symbolic links. Only it has the limits on
// where a link may lead.
import exec
import file_details
import io
import ./game { Game, check_refusal, complaint, save_in }

const link_out = "it's a link out of its folder"

fn game_with_the_sketchbook(state: Path) -> Game {
  var game = Game.start(state)
  game.press("", "Petition: The Town")
  game.take_the_sketchbook()
  game.press("q", "The patrol is saved.")
  game
}

// Leaves a campaign at `to`, and nothing in the save's place.
fn move_a_campaign(state: Path, to: Path) {
  var game = game_with_the_sketchbook(state)
  game.end(:quit("y"))
  game.check_said_nothing()
  io.rename(save_in(state), to)
}

fn check_link_out_at_the_start(state: Path, leads_to_nothing: Bool) {
  moved: Path = "{state}/moved.save"
  move_a_campaign(state, moved)
  before = io.read(moved)
  if leads_to_nothing { io.remove(moved) }
  file_details.make_symlink(moved, save_in(state))

  check_refusal(state, link_out)
  if file_details.link_target(save_in(state)) != moved.display().bytes { panic("the link changed") }
  is_untouched = if leads_to_nothing { not io.exists(moved) } else { io.read(moved) == before }
  if not is_untouched { panic("its target was touched") }
}

fn check_link_out_during_a_sitting(state: Path) {
  var game = game_with_the_sketchbook(state)
  (other, link): (Path, Path) = ("{state}/copy.save", "{state}/link")
  before = io.read(save_in(state))
  io.save(other, before)
  file_details.make_symlink(other, link)
  io.rename(link, save_in(state))

  game.press("\x7f\x7fl", "Not saved")
  game.press("q", "It isn't saved.")
  game.end(:quit("y"))
  game.check_last_line("declare: the patrol isn't saved: {complaint(state, link_out)}")
  if io.stat_no_follow(save_in(state))?.kind != :link { panic("the link was replaced") }
  if io.read(other) != before { panic("its target was touched") }
}

type Outcome = carries_on | new_game | refused

// Each is run by a shell in the save's folder, which is $F and is under $S. There's a campaign in
// each of kept, inner/kept and $S/outer/kept.
const links: List<(Text, Outcome)> = [
  ("mv kept campaign.save", :carries_on),
  ("ln -s kept campaign.save", :carries_on),
  ("ln -s ./inner//../inner/kept campaign.save", :carries_on),
  ("ln -s $F/kept campaign.save", :carries_on),
  ("ln -s $(pwd -P)/inner/kept campaign.save", :carries_on),
  ("ln -s ../nothing-to-declare/kept campaign.save", :carries_on),
  ("ln -s $F/inner via; ln -s via/kept next; ln -s next campaign.save", :carries_on),
  (`name=$(printf '\377'); mv kept $name; ln -s $name campaign.save`, :carries_on),
  ("ln -s gone campaign.save", :new_game),
  ("ln -s ../outer/kept campaign.save", :refused),
  ("ln -s $S/outer/kept campaign.save", :refused),
  ("ln -s $F/../outer/kept campaign.save", :refused),
  ("ln -s $S/gone/gone campaign.save", :refused),
  ("mv $S/outer $F-too; ln -s $F-too/kept campaign.save", :refused),
  ("ln -s $S/outer/kept next; ln -s next campaign.save", :refused),
  ("ln -s ../../outer inner/via; ln -s inner/via/kept campaign.save", :refused),
  ("ln -s . via; ln -s via/../outer/kept campaign.save", :refused),
  ("ln -s .. campaign.save", :refused),
  ("ln -s /../dev/null campaign.save", :refused),
]

fn check_link(
  state: Path,
  campaign: [u8],
  is_folder_linked: Bool,
  commands: Str,
  outcome: Outcome,
) {
  folder: Path = "{state}/nothing-to-declare"
  if is_folder_linked {
    io.make_folders("{state}/moved")
    file_details.make_symlink("moved", folder)
  }

  places: [Path] = [folder, "{folder}/inner", "{state}/outer"]
  for place in places {
    io.make_folders(place)
    io.save("{place}/kept", campaign)
  }

  _ = exec.output(exec.any_command(["sh", "-ec", "IFS=; cd $F; {commands}"]), exec.Start {
    settings: [exec.any_env("S", state.display()), exec.any_env("F", folder.display())],
  })

  Log.line("trying {commands}")
  if outcome is :refused { return check_refusal(state, link_out) }
  kind = io.stat_no_follow(save_in(state))?.kind
  var game = Game.start(state)
  game.press(
    "",
    if outcome is :carries_on { "Kept 4/5  Disruption 3" } else { "Kept 5/5  Disruption 0" },
  )
  game.press("\r4q", "The patrol is saved.")
  game.end(:quit("y"))
  game.check_said_nothing()
  if io.stat_no_follow(save_in(state))?.kind != kind { panic("the link was replaced") }
}

fn main() {
  campaign = io.with_temp_folder(state => {
    move_a_campaign(state, "{state}/moved.save")
    io.read("{state}/moved.save")
  })

  for (commands, outcome) in links {
    for is_folder_linked in [false, true] {
      io.with_temp_folder(state => check_link(state, campaign, is_folder_linked, commands, outcome))
    }
  }

  io.with_temp_folder(state => check_link_out_at_the_start(state, leads_to_nothing: false))
  io.with_temp_folder(state => check_link_out_at_the_start(state, leads_to_nothing: true))
  io.with_temp_folder(state => check_link_out_during_a_sitting(state))
}
