// Starts the built program, PROGRAM, on saves that are symbolic links. Only it has the limits on
// where a link may lead.
import file_details
import io
import ./game { Game, save_in }

fn link_out(state: Path) -> Text {
  "can't use the save \"{save_in(state).display()}\": it's a link out of its folder"
}

fn game_with_the_sketchbook(state: Path) -> Game {
  var game = Game.start(state)
  game.press("", "Petition: The Town")
  game.take_the_sketchbook()
  game.press("q", "The patrol is saved.")
  game
}

// Leaves a campaign at `to`, and nothing in the save's place.
fn move_a_campaign(state: Path, to: Path) {
  var game = game_with_the_sketchbook(state)
  game.press("y")
  game.check_last_line(0, "")
  io.rename(save_in(state), to)
}

fn check_link_out_at_the_start(state: Path, leads_to_nothing: Bool) {
  moved: Path = "{state}/moved.save"
  move_a_campaign(state, moved)
  before = io.read(moved)
  if leads_to_nothing { io.remove(moved) }
  file_details.make_symlink(moved, save_in(state))

  var game = Game.start(state)
  game.check_last_line(1, "declare: {link_out(state)}")
  if file_details.link_target(save_in(state)) != moved.display().bytes { panic("the link changed") }
  is_untouched = if leads_to_nothing { not io.exists(moved) } else { io.read(moved) == before }
  if not is_untouched { panic("its target was touched") }
}

fn check_link_out_during_a_sitting(state: Path) {
  var game = game_with_the_sketchbook(state)
  (other, link): (Path, Path) = ("{state}/copy.save", "{state}/link")
  before = io.read(save_in(state))
  io.save(other, before)
  file_details.make_symlink(other, link)
  io.rename(link, save_in(state))

  game.press("\x7f\x7fl", "Not saved")
  game.press("q", "It isn't saved.")
  game.press("y")
  game.check_last_line(0, "declare: the patrol isn't saved: {link_out(state)}")
  if io.stat_no_follow(save_in(state))?.kind != :link { panic("the link was replaced") }
  if io.read(other) != before { panic("its target was touched") }
}

fn main() {
  io.with_temp_folder(state => check_link_out_at_the_start(state, leads_to_nothing: false))
  io.with_temp_folder(state => check_link_out_at_the_start(state, leads_to_nothing: true))
  io.with_temp_folder(state => check_link_out_during_a_sitting(state))
}
