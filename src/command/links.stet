// A folder's checkpoint.img may be a link. This finds the entries that it goes by to reach the
// image, so that no save or export replaces one of them.
part of main

import file_details
import file_trees
import io
import system { Disk }
import unix
import /src/images
import /src/routes { FolderEntry, Route }

// The way from a folder's checkpoint.img to its image.
type ImageRoute { folder: Path, seen: Route }

fn ImageRoute.new(folder: Path) -> ImageRoute {
  ImageRoute { folder, seen: route_from(image_entry(folder)) }
}

// A save removes the old steps, and any leftover that has the name of a temporary file.
fn save_would_lose_image(route: ImageRoute) -> Bool {
  route.needs(steps_entry(route.folder)) or route.has_temporary_name()
}

// Whether replacing one of a folder's own entries would cost it an image that it has now.
fn export_would_lose_image(entry: FolderEntry) -> Bool {
  // This comes first, since the runtime complains if checkpoint.img is followed out of the folder.
  // A file that can't be read may still be an image.
  may_matter = is_link(entry) or (is_image(entry.path()) catch _ { true })
  may_matter and ImageRoute(entry.folder).needs(entry) and is_image(image_path(entry.folder))
}

// Whether checkpoint.img may no longer lead where it does, once `entry` is replaced.
fn ImageRoute.needs(self, entry: FolderEntry) -> Bool {
  if is_on_route(entry, @seen) { return true }
  name = @unseen_end() else return false

  // To be on the part that can't be seen, it has to lead on to a folder or to the same end.
  onward = route_from(entry)
  if is_on_route(image_entry(@folder), onward) { return false }
  end = onward.last_entry()
  if onward.leaves or metadata_of(end)?.kind is :link | :folder { return true }
  may_be_same(FolderEntry { ..end, name }, end)
    and io.stat(end.path()) == io.stat(image_path(@folder))
}

fn ImageRoute.has_temporary_name(self) -> Bool {
  @seen.entries.any(entry => file_trees.is_unfinished(entry.relative_path()))
    or (@unseen_end() is some(name) and file_trees.is_unfinished(name))
}

// A route that leaves the folder can come back by a link outside. Only its last name is known then.
fn ImageRoute.unseen_end(self) -> Text? {
  if not @seen.leaves { return none }
  :other(target) = Disk.save_target(image_path(@folder)) else return none
  copy (try target.split('/').last())
}

// What's on the disk

fn route_from(start: FolderEntry) -> Route {
  routes.follow(start, io.real_path(start.folder), entry => {
    if not is_link(entry) { return none }
    system.decode_file_name(file_details.link_target(entry.path()))
  })
}

fn is_on_route(entry: FolderEntry, route: Route) -> Bool {
  route.entries.any(passed => may_be_same(passed, entry))
}

// On a disk that ignores case, an entry has other spellings than the one that's listed. Two hard
// links are both listed.
fn may_be_same(one: FolderEntry, other: FolderEntry) -> Bool {
  is_alike = one.name == other.name or match (metadata_of(one), metadata_of(other)) {
    (some(first), some(second)) => first.inode == second.inode
      and not Set.of(io.list_names(one.parent())).has_all(Set.of([one.name, other.name]))
    (none, none) => one.name.equals_no_case_ascii(other.name)
    else => false
  }

  is_alike and io.is_same_file(one.parent(), other.parent())
}

// Returns none if it's missing or out of reach.
fn metadata_of(entry: FolderEntry) -> unix.Metadata? {
  path = entry.path()
  file_details.metadata(path, follow: false) catch io.Error { reason: :denied | :invalid, .. } {
    none
  }
}

fn is_link(entry: FolderEntry) -> Bool { metadata_of(entry)?.kind == :link }

// Links that leave the folder or form a loop lead to nothing that `restore` would read.
fn is_image(path: Path) -> Bool {
  found = io.stat(path) catch io.Error { reason: :denied | :invalid, .. } { none }
  found?.kind == :file and io.open(path).read_exact(0, images.magic.size) == images.magic
}
