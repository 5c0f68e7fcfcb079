// Follows links a name at a time, as the system does, to find which of a folder's entries it takes
// to get where a name leads. Comparing files can't tell that: two names may lead to the same file,
// though neither needs the other.

const max_links = 40  // Linux takes any more for a loop.

pub data Route {
  entries: List<Text>,  // the links and folders on the way, and its end, as paths in the folder
  leaves: Bool,         // whether it goes on outside the folder, where the rest can't be seen
}

// `folder` is an absolute path with no links. `target_of` returns none unless an entry is a link.
pub fn follow<E>(folder: Str, name: Str, target_of: fn(Str) -> Text? fails E) -> Route fails E {
  top = names_in(folder)
  var at = copy top, ahead = names_in(name).reversed(), entries = List<Text>(), link_count = 0
  while link_count <= max_links and ahead.pop() is some(next) {
    if next == ".." { _ = at.pop() } else { at.push(next) }
    if top.first_items(at.size) == at { continue }
    if at.first_items(top.size) != top { return Route { entries, leaves: true } }

    entry = at[top.size..].join("/")
    entries.push(entry)
    target = target_of(entry) else continue
    link_count += 1
    at.truncate(if target.starts_with("/") { 0 } else { at.size - 1 })
    ahead.append(names_in(target).reversed())
  }

  Route { entries, leaves: false }
}

fn names_in(path: Str) -> List<Text> {
  path.split('/').filter(name => name is not "" | ".").map(name => copy name)
}
