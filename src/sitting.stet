// A game and its save, which is kept up to date as it's played.
import io
import extra/term_ui as ui
import ./app { App }
import ./save
import ./save_file { Problem, SaveFile }
import ./view

// This keeps the disk from slowing a walk, and is well inside the second that a kill may lose.
const save_interval = 250ms

// `problem` is why the latest save failed.
pub type Sitting { app: App, file: SaveFile, pub readonly problem: LogLine? = none }

pub fn Sitting.open() -> Sitting {
  (file, app) = save_file.open()
  Sitting { app, file }
}

pub fn Sitting.show(edit self) {
  could_quit = @can_quit()
  view.show(edit @app)

  // Whether it's saved decides what q says and does, so that can't wait for the timer.
  is_due = ui.every("save", save_interval)
  if is_due or @can_quit() and not could_quit { @save() }
}

// Whether the next key may end the game.
fn Sitting.can_quit(self) -> Bool { @app.page is some(:verdict | :resignation) }

// Saves the game if it has changed, or if the last try failed.
pub fn Sitting.save(edit self) {
  contents = save.encode(@app)
  if @app.is_saved and @file.holds(contents) { return }
  @problem = none
  @file.write(contents) catch e {
    @problem = match e {
      Problem(problem) => problem.message
      io.Error(error) => "{error}"
    }
  }

  @app.note_save(@problem is none)
}
