// Works out where a symbolic link leads, without looking outside its folder. Following one that
// leads out would break the limits in package.stet, and print advice that's meant for a programmer.
import file_details
import io
import system

// Linux takes any more than this to be a loop, and fails.
const max_links = 40

// Whether a file in this folder is a link that ends outside it, directly or through other links in
// there.
pub fn leads_out(folder: Path, file: Path) -> Bool {
  name = names_in(file.display()).last() else panic("a file has a name")
  if target_of(folder, [name]) is none { return false }

  // The folder may be behind a link itself, so a target may spell it in either way.
  (top, alias) = (names_in(io.real_path(folder)), folder.display())
  var at = copy top, ahead: List<Text> = [name], followed = 0
  while ahead.pop() is some(next) {
    if next == ".." { _ = at.pop() } else { at.push(next) }
    if alias.starts_with("/") and at == names_in(alias) { at = copy top }
    if at.first_items(top.size) == top and target_of(folder, at[top.size..]) is some(target) {
      followed += 1
      if followed > max_links { return false }
      if target.starts_with("/") { at.clear() } else { _ = at.pop() }
      ahead.append(names_in(target).reversed())
    }
  }

  at.first_items(top.size) != top
}

// Returns none unless these names, below the folder, are those of a link.
fn target_of(folder: Path, names: [Text]) -> Text? {
  path = try folder.inside(names.join("/"))
  if not io.exists(path) or io.stat_no_follow(path)?.kind != :link { return none }
  system.decode_file_name(file_details.link_target(path))
}

fn names_in(path: Str) -> List<Text> {
  path.split('/').filter(name => name != "" and name != ".").map(name => "{name}")
}
