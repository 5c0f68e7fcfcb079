// Refuses a folder for --save before the job runs, if saving there would go wrong.
part of main

import io
import system { Disk }
import unix { FileControl }
import /src/routes { FolderEntry }

// Even a damaged image may be all that's left of someone's work.
fn check_no_image(folder: Path) {
  if io.stat(image_path(folder))?.kind == :file {
    name = image_entry(folder).name
    fail Failure.write_failed(
      "\"{folder}\" already has a {name}: restore it, remove the image or save elsewhere"
    )
  }
}

// A folder that won't take an image should be found out before hours of work, and not after.
fn check_folder(folder: Path) {
  // The rehearsed save never gets its name. Apart from that, it can only remove an empty folder.
  claim Disk.publish never called
  claim never uses files except [
    files.read,
    io.Folder.open_to_edit,
    io.save_with,
    FileControl.check_write_access_in,
    FileControl.remove_folder_in,
  ]

  image = image_path(folder)
  if io.stat(image)?.kind == :folder { fail io.error(image, :is_folder) }
  name = image_entry(folder).name
  opened = io.Folder.open_to_edit(folder)
  if FileControl.check_write_access_in(opened.handle, name, false) is :failed(reason) {
    fail io.error(image, reason)
  }

  if opened.stat(name)?.kind == :link and Disk.save_target(image) is :same {
    fail Failure.write_failed("\"{image}\" is a link that can't be followed")
  }

  steps = steps_entry(folder)
  if save_would_lose_image(folder) {
    fail Failure.write_failed(
      "\"{image}\" links by way of {steps.name} or a temporary file, which a save would remove"
    )
  }

  rehearse_save(image)
  route = route_from(image_entry(folder))
  if not route.leaves { check_removable(route.last_entry()) }
  check_removable(steps)
}

// Ends a save that was only begun to see whether it could be.
type Rehearsed {}

// Begins a save and drops it, so it's refused for the same reasons. Room may be made in time.
fn rehearse_save(path: Path) {
  io.save_with(path, _ => fail Rehearsed {}) catch failure {
    if failure is io.Error(error) and error.reason != :full { fail io.error(path, error.reason) }
  }
}

// rmdir first asks if a name may be removed, as another user's may not be from a sticky folder, and
// only then what it is. All that it can remove is an empty folder.
fn check_removable(entry: FolderEntry) {
  folder = io.Folder.open_to_edit(entry.parent())
  answer = FileControl.remove_folder_in(folder.handle, system.raw_name_bytes(entry.name))
  if answer is :failed(reason) and reason is not :missing | :not_folder {
    fail folder.error(entry.name, reason)
  }
}
