// A folder's checkpoint.img may be a link. This finds the entries that it goes by to reach the
// image, so that no save or export replaces one of them.
part of main

import file_details
import file_trees
import io
import system { Disk }
import unix
import /src/images
import /src/routes { Route }

// A name in a folder. If it's a link, this means the link itself.
type Entry { folder: Path, name: Text }

fn entry_at(folder: Path, below: Str) -> Entry {
  (parent, some(name)) = below.cut_last('/') else return Entry { folder, name: below }
  Entry { folder: folder.inside(parent) else panic("a route has only plain names"), name }
}

fn Entry.path(self) -> Path { "{@folder}/{@name}" }

// Returns none if it's missing or out of reach.
fn Entry.metadata(self) -> unix.Metadata? {
  file_details.metadata(@path(), follow: false) catch io.Error { reason: :denied | :invalid, .. } {
    none
  }
}

// On a disk that ignores case, an entry has other spellings than the one that's listed. Two hard
// links are both listed.
fn Entry.may_be(self, other: Entry) -> Bool {
  is_alike = @name == other.name or match (@metadata(), other.metadata()) {
    (some(first), some(second)) => first.inode == second.inode
      and not Set.of(io.list_names(@folder)).has_all(Set.of([@name, other.name]))
    (none, none) => @name.equals_no_case_ascii(other.name)
    else => false
  }

  is_alike and io.is_same_file(@folder, other.folder)
}

fn route_from(start: Entry) -> Route {
  routes.follow(io.real_path(start.folder), start.name, below => {
    entry = entry_at(start.folder, below)
    if entry.metadata()?.kind != :link { return none }
    system.decode_file_name(file_details.link_target(entry.path()))
  })
}

// The route has to start in the entry's folder.
fn Entry.is_on(self, route: Route) -> Bool {
  route.entries.any(below => entry_at(@folder, below).may_be(self))
}

// A route that leaves the folder can come back by a link outside. Only its last name is known then.
fn unseen_end(folder: Path, route: Route) -> Text? {
  if not route.leaves { return none }
  :other(target) = Disk.save_target(image_path(folder)) else return none
  copy (try target.split('/').last())
}

// Whether the checkpoint.img beside `entry` may no longer lead where it does, once that's replaced.
fn image_needs(entry: Entry) -> Bool {
  image = image_entry(entry.folder)
  route = route_from(image)
  if entry.is_on(route) { return true }
  name = unseen_end(entry.folder, route) else return false

  // To be on the part that can't be seen, it has to lead on to a folder or to the same end.
  onward = route_from(entry)
  if image.is_on(onward) { return false }
  end = entry_at(entry.folder, onward.entries.last() else panic("a route has its first entry"))
  if onward.leaves or end.metadata()?.kind is :link | :folder { return true }
  Entry { ..end, name }.may_be(end) and io.stat(end.path()) == io.stat(image_path(entry.folder))
}

// Saving a file removes any leftover that has the name of its temporary file.
fn passes_temporary_name(folder: Path, route: Route) -> Bool {
  route.entries.any(below => file_trees.is_unfinished(below))
    or (unseen_end(folder, route) is some(name) and file_trees.is_unfinished(name))
}

// Whether replacing the entry would cost its folder an image.
fn carries_image(entry: Entry) -> Bool {
  // This comes first, since the runtime complains if checkpoint.img is followed out of the folder.
  // A file that can't be read may still be an image.
  may_matter = entry.metadata()?.kind == :link or (is_image(entry.path()) catch _ { true })
  may_matter and image_needs(entry) and is_image(image_path(entry.folder))
}

// Links that leave the folder or form a loop lead to nothing that `restore` would read.
fn is_image(path: Path) -> Bool {
  found = io.stat(path) catch io.Error { reason: :denied | :invalid, .. } { none }
  found?.kind == :file and io.open(path).read_exact(0, images.magic.size) == images.magic
}
