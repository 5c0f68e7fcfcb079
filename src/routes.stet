// Follows links a name at a time, as the system does, to find which of a folder's entries it takes
// to get where a name leads. Comparing files can't tell that: two names may lead to the same file,
// though neither needs the other.

const max_links = 40  // Linux takes any more for a loop.

// A name in a folder, or somewhere below it. If it's a link, this means the link itself.
pub data FolderEntry {
  folder: Path,
  subfolders: List<Text> = [],  // the way down from `folder`, with no links
  name: Text,
}

pub fn FolderEntry.parent(self) -> Path {
  if @subfolders.is_empty() { return @folder }
  @folder.inside(@subfolders.join("/")) else panic("a route has only plain names")
}

pub fn FolderEntry.path(self) -> Path { "{@parent()}/{@name}" }

pub fn FolderEntry.relative_path(self) -> Text { (@subfolders + [@name]).join("/") }

pub data Route {
  entries: List<FolderEntry>,  // its start, the links and folders on the way, and its end
  leaves: Bool,                // whether it goes on outside the folder, where it can't be seen
}

pub fn Route.last_entry(self) -> FolderEntry {
  @entries.last() else panic("a route has its first entry")
}

// `real_folder` is the start's folder, as an absolute path with no links. `target_of` returns none
// unless an entry is a link.
pub fn follow<E>(
  start: FolderEntry,
  real_folder: Str,
  target_of: fn(FolderEntry) -> Text? fails E,
) -> Route fails E {
  top = names_in(real_folder)
  var at = top + start.subfolders, ahead: List<Text> = [start.name]
  var entries = List<FolderEntry>(), link_count = 0
  while link_count <= max_links and ahead.pop() is some(next) {
    if next == ".." { _ = at.pop() } else { at.push(next) }
    if top.first_items(at.size) == at { continue }
    if at.first_items(top.size) != top { return Route { entries, leaves: true } }

    subfolders = copy at[top.size..at.size - 1]
    entry = FolderEntry { folder: start.folder, subfolders, name: at[at.size - 1] }
    entries.push(entry)
    target = target_of(entry) else continue
    link_count += 1
    at.truncate(if target.starts_with("/") { 0 } else { at.size - 1 })
    ahead.append(names_in(target).reversed())
  }

  Route { entries, leaves: false }
}

fn names_in(path: Str) -> List<Text> {
  path.split('/').filter(name => name is not "" | ".").map(name => copy name)
}
