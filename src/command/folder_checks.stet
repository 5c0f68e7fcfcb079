// Refuses a folder for --save before the job runs, if saving there would go wrong.
part of main

import io
import system { Disk }
import unix { FileControl }
import /src/routes { FolderEntry }

// Even a damaged image may be all that's left of someone's work.
fn check_no_image(folder: Path) {
  if io.stat(image_path(folder))?.kind == :file {
    name = image_entry(folder).name
    fail Failure.write_failed(
      "\"{folder}\" already has a {name}: restore it, remove the image or save elsewhere"
    )
  }
}

// A folder that won't take an image should be found out before hours of work, and not after.
// Finding out removes any empty folder that has the steps' name.
fn clear_way_for_saves(folder: Path) {
  // The rehearsed save never gets its name. Apart from that, it can only remove an empty folder.
  claim Disk.publish never called
  claim never uses files except [
    files.read,
    io.Folder.open_to_edit,
    io.save_with,
    FileControl.check_write_access_in,
    FileControl.remove_folder_in,
  ]

  check_image_is_writable(folder)
  check_link_can_be_followed(folder)
  route = ImageRoute(folder)
  check_link_outlasts_save(route)
  rehearse_save(image_path(folder))

  // A save also replaces the image's file and removes the steps, which the rehearsal doesn't try.
  if not route.seen.leaves { remove_if_empty_folder(route.seen.last_entry()) }
  remove_if_empty_folder(steps_entry(folder))
}

fn check_image_is_writable(folder: Path) {
  image = image_path(folder)
  if io.stat(image)?.kind == :folder { fail io.error(image, :is_folder) }
  opened = io.Folder.open_to_edit(folder)
  if FileControl.check_write_access_in(opened.handle, name_of(image), false) is :failed(reason) {
    fail io.error(image, reason)
  }
}

// `save_target` gives the file that a link leads to, even a missing one. So it only says :same of a
// link that it can't follow, such as one into a missing folder.
fn check_link_can_be_followed(folder: Path) {
  image = image_path(folder)
  kind = io.Folder.open_to_edit(folder).stat(name_of(image))?.kind
  if kind == :link and Disk.save_target(image) is :same {
    fail Failure.write_failed("\"{image}\" is a link that can't be followed")
  }
}

fn check_link_outlasts_save(route: ImageRoute) {
  if not save_would_lose_image(route) { return }
  (image, steps) = (image_path(route.folder), steps_entry(route.folder))
  fail Failure.write_failed(
    "\"{image}\" links by way of {steps.name} or a temporary file, which a save would remove"
  )
}

// Ends a save that was only begun to see whether it could be.
type Rehearsed {}

// Begins a save and drops it, so it's refused for the same reasons. Room may be made in time.
fn rehearse_save(path: Path) {
  io.save_with(path, _ => fail Rehearsed {}) catch failure {
    if failure is io.Error(error) and error.reason != :full { fail io.error(path, error.reason) }
  }
}

// It also fails if any other kind of entry couldn't be removed, as another user's can't be from a
// sticky folder. That's because rmdir asks whether a name may be removed before it asks what it is.
fn remove_if_empty_folder(entry: FolderEntry) {
  folder = io.Folder.open_to_edit(entry.parent())
  answer = FileControl.remove_folder_in(folder.handle, system.raw_name_bytes(entry.name))
  if answer is :failed(reason) and reason is not :missing | :not_folder {
    fail folder.error(entry.name, reason)
  }
}
