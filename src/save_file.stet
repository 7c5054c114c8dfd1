// The file that a campaign is saved in, which only one copy of the game may use at a time.
import io
import settings
import ./app { App }
import ./links
import ./save

pub data Problem { message: LogLine }

// A lock can't be copied, as all of the view's state is, so it's kept behind a port.
pub shared port Latch = LockHolder { hold, is_held }

pub type LockHolder { lock: io.Lock? = none }

pub fn LockHolder.new() -> LockHolder { LockHolder {} }

fn LockHolder.hold(edit self, take lock: io.Lock) { @lock = lock }

fn LockHolder.is_held(self) -> Bool { @lock is not none }

// `last_known` is what this game last read or saved there. A save that fails may still have
// replaced the file, so `unconfirmed` keeps what it tried to write until one succeeds.
pub type SaveFile { folder: Path?, last_known: List<u8>? = none, unconfirmed: List<u8>? = none }

// Returns none if there's nowhere to save.
fn state_folder() -> Path? {
  (settings.path("XDG_STATE_HOME/nothing-to-declare")
      else settings.path("HOME/.local/state/nothing-to-declare")) catch _ {
    none
  }
}

// The name has to be written out here. A constant would count as data, and a save that's a link
// couldn't then be written.
fn file_in(folder: Path) -> Path { "{folder}/campaign.save" }

// Returns the saved game, or a new one if there's no save. Fails if there's one that can't be used,
// or if it can't tell whether there is one.
pub fn open() -> (SaveFile, App) {
  claim io.save never called and io.update never called

  folder = state_folder() else return (SaveFile { folder: none }, App.new())
  path = file_in(folder)

  // After any other failure, play goes on, and each save tries again.
  lock_folder(folder) catch e {
    if e.reason is :busy { fail refusal(path, "another copy of the game is using it") }
  }

  found = read_if_there(folder) catch io.Error(e) {
    if could_exist(folder) { fail Problem { message: "can't read the save {e}" } }
    none
  }

  contents = found else return (SaveFile { folder }, App.new())
  app = save.decode(contents) catch flaw { fail refusal(path, flaw.message) }
  (SaveFile { folder, last_known: found }, app)
}

// A path that's too long or a loop of links leads nowhere. Any other failure may hide a folder.
fn could_exist(folder: Path) -> Bool {
  _ = io.stat(folder) catch e { return e.reason is not :invalid }
  true
}

fn refusal(path: Path, reason: LogLine) -> Problem {
  Problem { message: "can't use the save {path.display()}: {reason}" }
}

// The lock is on the folder, since each save is a new file. It's taken again for every write, since
// the folder may have been missing until now, or made afresh since it was last locked.
fn lock_folder(folder: Path) {
  if not io.exists(folder) { io.make_folders(folder) }

  // Without the slash, a folder that has just been removed would get a lock file in its place.
  lock = io.lock("{folder}/", 0s) catch e {
    // A lock keeps out its own holder too, so "busy" is what a game gets if it has one already.
    if e.reason is :busy and Latch.is_held() { return }
    fail e
  }

  Latch.hold(lock)
}

fn read_if_there(folder: Path) -> List<u8>? {
  path = file_in(folder)
  if links.leads_out(folder, path) { fail refusal(path, "it's a link out of its folder") }

  stat = try io.stat(path)

  // Reading a pipe would hang.
  if stat.kind is not :file | :folder { fail io.error(path, :not_file) }
  io.read(path)
}

// Makes the file hold `contents`, unless it has something that this game has neither read nor
// written.
pub fn SaveFile.write(edit self, contents: [u8]) {
  claim io.save never called
  claim before io.update { lock_folder returned _ }

  folder = @folder else fail Problem { message: "neither XDG_STATE_HOME nor HOME is set" }

  // What was saved may have been removed or changed since, so it has to be read again.
  if @was_saved(contents) and read_if_there(folder) == contents { return }

  lock_folder(folder)
  on_disk = read_if_there(folder)
  if not @may_replace(on_disk) { fail changed_by_another(folder) }

  (@last_known, @unconfirmed) = (on_disk, copy contents)
  replace_unless_changed(folder, on_disk, contents)
  (@last_known, @unconfirmed) = (copy contents, none)
}

fn SaveFile.was_saved(self, contents: [u8]) -> Bool {
  @unconfirmed is none and @last_known == contents
}

fn SaveFile.may_replace(self, on_disk: List<u8>?) -> Bool {
  on_disk is none or on_disk == @last_known or on_disk == @unconfirmed
}

// Unlike a plain save, this notices a file that's put there while the disk is syncing.
fn replace_unless_changed(folder: Path, expected: List<u8>?, contents: [u8]) {
  io.update(file_in(folder), wait: 0s, f: on_disk => {
    if on_disk is not none and on_disk != expected { fail changed_by_another(folder) }
    copy contents
  })
}

fn changed_by_another(folder: Path) -> Problem {
  refusal(file_in(folder), "something else has changed it")
}
