// Finds whether a link leads out of its folder. Any library call that followed such a link would be
// denied by the limits in package.stet, which print advice for a programmer. So this follows it by
// hand, as far as it can be seen from inside the folder.
import file_details
import io
import system

// Linux follows no more than this. A loop is left for the read to report.
const max_links = 40

// `link` is directly in the folder, and needn't be a link or exist.
pub program_only fn leads_out(link: Path, folder: Path) -> Bool {
  if io.stat_no_follow(link)?.kind != :link { return false }

  opened = io.Folder.open_to_read(folder)
  name = link.name() else panic("a link has a name")
  home = names_in(io.real_path(folder))
  end = follow(opened, home, "{name}") else return false
  if begins_with(end, home) { return false }
  not (may_come_back(opened, home, end) and really_ends_inside(link, folder))
}

// A path that seems to end outside may still come back by a link that can't be seen from here, as
// when the folder is itself reached by one. This guesses whether that's worth asking the system.
program_only fn may_come_back(folder: io.Folder, home: [Text], end: [Text]) -> Bool {
  file_name = end.last() else return false

  // The folders above this one are known not to be links, so a file in one is really outside.
  parent = end[..end.size - 1]
  if begins_with(home, parent) { return false }

  // If the parent is another name for this folder, then this folder has that file.
  folder.stat(file_name)?.kind == :file
}

// If the link does lead out, this is denied, and the advice is printed.
program_only fn really_ends_inside(link: Path, folder: Path) -> Bool {
  io.is_within(link, folder) catch io.Error { reason: :denied, .. } { false }
}

fn names_in(path: Str) -> List<Text> {
  path.split('/').filter(name => name != "" and name != ".").map(name => "{name}")
}

fn begins_with(path: [Text], folder: [Text]) -> Bool { path.first_items(folder.size) == folder }

// Returns the full path that the name leads to, or none for a loop. `home` is the folder's own.
program_only fn follow(folder: io.Folder, home: [Text], name: Str) -> List<Text>? {
  var path = copy home, ahead: List<Text> = [name], links = 0
  while ahead.pop() is some(next) {
    if next == ".." {
      _ = path.pop()
      continue
    }

    path.push(next)
    if not begins_with(path, home) { continue }
    inside = path[home.size..].join("/")
    if folder.stat(inside)?.kind != :link { continue }

    links += 1
    if links > max_links { return none }
    target = system.decode_file_name(file_details.link_target_in(folder, inside))
    path.truncate(if target.starts_with("/") { 0 } else { path.size - 1 })
    ahead.extend(names_in(target).reversed())
  }

  path
}
