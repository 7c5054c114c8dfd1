// A game and its save, which is kept up to date as it's played.
import io
import extra/term_ui as ui
import extra/tui
import ./app { App }
import ./keys
import ./save
import ./save_file { Problem, SaveFile }
import ./view

// This keeps the disk from slowing a walk, and is well inside the second that a kill may lose.
const save_interval = 250ms

// `problem` is why the latest save failed.
pub type Sitting { app: App, file: SaveFile, pub readonly problem: LogLine? = none }

pub fn Sitting.open() -> Sitting {
  (file, app) = save_file.open()
  Sitting { app, file }
}

pub fn Sitting.show(edit self) {
  ui.intercept_keys(event => {
    if needs_save_first(event) { @save() }
    false
  })

  view.show(edit @app)
  if ui.every("save", save_interval) { @save() }
}

// These can't wait for the timer. Whether it's saved decides what q says and does, and Ctrl-Z stops
// the timer with the rest of the game.
fn needs_save_first(event: tui.Event) -> Bool {
  :key(key, mods) = event else return false
  keys.command(key, mods) is some(:quit) or key is :char('z') and mods.has_ctrl
}

// Saves the game unless the disk already has it, and notes whether the disk has it now.
pub fn Sitting.save(edit self) {
  @problem = none
  @file.write(save.encode(@app)) catch e {
    @problem = match e {
      Problem(problem) => problem.message
      io.Error(error) => "{error}"
    }
  }

  @app.note_save(@problem is none)
}
