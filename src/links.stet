// Works out where a symbolic link leads, without looking outside its folder. Following one that
// leads out would break the limits in package.stet, and print advice that's meant for a programmer.
import file_details
import io
import system

// Linux takes any more than this to be a loop, and fails.
const max_links = 40

// A path from the root, as the names along it.
type Names = List<Text>

// The folder may be behind a link itself, so a target may spell it in either of two ways. `given`
// is the one that the game was started with, or none if that was relative.
data Folder { path: Path, real: Names, given: Names? }

fn Folder.new(path: Path) -> Folder {
  spelling = path.display()
  given = if spelling.starts_with("/") { names_in(spelling) } else { none }
  Folder { path, real: names_in(io.real_path(path)), given }
}

fn Folder.contains(self, place: [Text]) -> Bool { place.first_items(@real.size) == @real }

// A path that's being followed. It has got as far as `place`, and `remaining` has the names that
// are still to come, with the next one last.
data Walk { folder: Folder, place: Names, remaining: Names }

// Goes on by one name, and returns false if there's none left.
fn Walk.step(edit self) -> Bool {
  name = @remaining.pop() else return false
  if name == ".." { _ = @place.pop() } else { @place.push(name) }
  if @place == @folder.given { @place = @folder.real }
  true
}

// Returns the target of the link that it has reached, if that's one in the folder.
fn Walk.link_here(self) -> Text? {
  if not @folder.contains(@place) { return none }
  target_of(@folder.path, @place[@folder.real.size..])
}

// A relative target starts from the folder that its link is in.
fn Walk.follow(edit self, target: Str) {
  if target.starts_with("/") { @place.clear() } else { _ = @place.pop() }
  @remaining.append(names_in(target).reversed())
}

// Whether a file in this folder is a link that ends outside it, directly or through other links in
// there.
pub fn leads_out(folder: Path, file: Path) -> Bool {
  name = names_in(file.display()).last() else panic("a file has a name")
  if target_of(folder, [name]) is none { return false }

  start = Folder.new(folder)
  var walk = Walk { folder: start, place: start.real, remaining: [name] }, links_followed = 0
  while walk.step() {
    target = walk.link_here() else continue
    links_followed += 1
    if links_followed > max_links { return false }
    walk.follow(target)
  }

  not walk.folder.contains(walk.place)
}

// Returns none unless these names, below the folder, are those of a link.
fn target_of(folder: Path, names: [Text]) -> Text? {
  path = try folder.inside(names.join("/"))
  if not io.exists(path) or io.stat_no_follow(path)?.kind != :link { return none }
  system.decode_file_name(file_details.link_target(path))
}

fn names_in(path: Str) -> Names {
  path.split('/').filter(name => name != "" and name != ".").map(name => "{name}")
}
