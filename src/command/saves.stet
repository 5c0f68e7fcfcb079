// Saves a job, for a freeze or a checkpoint: takes its image, tries restoring that, and then
// writes it and its steps.
part of main

import io
import /src/freezer
import /src/images { Image }
import /src/jobs { Job }
import /src/planner
import /src/reports
import /src/restorer
import /src/routes { FolderEntry }

// Only these two paths spell out the files' names. A name that's put into a path as text counts as
// data, and a save wouldn't follow a link there.
fn image_path(folder: Path) -> Path { "{folder}/checkpoint.img" }

fn steps_path(folder: Path) -> Path { "{folder}/steps.txt" }

fn image_entry(folder: Path) -> FolderEntry {
  FolderEntry { folder, name: name_of(image_path(folder)) }
}

fn steps_entry(folder: Path) -> FolderEntry {
  FolderEntry { folder, name: name_of(steps_path(folder)) }
}

fn name_of(file: Path) -> Text { "{file.name() else panic("a file's path ends in its name")}" }

spec fn was_saved(path: Path) -> Bool {
  any io.save(saved, _, _) returned _ { saved == path }
}

fn freeze_into(folder: HeldFolder, take job: Job) {
  // Success means that the image and its steps were written, and `write_failed` that neither was.
  claim if succeeds {
    was_saved(image_path(folder.path)) and was_saved(steps_path(folder.path))
  }

  claim if fails Failure.write_failed(_) { io.save never returned _ }

  image = take_image(job)
  _ = take job  // The trial's machine takes its place in memory.
  io.print_error("ptc: froze {try_and_save(folder, image)}")
}

// Reports how it went, and returns true if the checkpoint was saved.
fn try_checkpoint(folder: HeldFolder, job: Job, number: Int) -> Bool {
  claim if result {
    was_saved(image_path(folder.path)) and was_saved(steps_path(folder.path))
  }

  // A checkpoint that fails can't stop the job.
  claim succeeds

  tick = job.machine.now
  summary = try_and_save(folder, take_image(job)) catch failure {
    io.print_error("ptc: checkpoint failed at tick {tick}: {failure.message()}")
    return false
  }

  io.print_error("ptc: checkpoint {number} at tick {tick}: {summary}")
  true
}

fn take_image(job: Job) -> Image {
  claim result == freezer.freeze(job)

  freezer.freeze(job)
}

// Returns a summary of what was saved.
fn try_and_save(folder: HeldFolder, take image: Image) -> Text {
  file = images.encode(image)
  _ = take image  // The one that the trial reads back takes its place in memory.
  tried = try_restoring(file)
  _lock = lock_if_replaced(folder) catch io.Error(error) { fail Failure.write_failed("{error}") }
  save(folder.path, file, steps_of(tried))
  "{reports.summary(tried)} into {file.size.with_commas()} bytes"
}

// Does all that `restore` would with the file, short of running the job, and returns its image.
fn try_restoring(image_file: [u8]) -> Image uses nothing {
  image = images.decode(image_file) catch damage { fail failed_trial(damage.message) }
  _ = restorer.restore(image) catch error { fail failed_trial(error.message()) }
  image
}

fn failed_trial(reason: Str) -> Failure {
  :write_failed("nothing was saved, because the new image can't be restored: {reason}")
}

fn steps_of(image: Image) -> Text {
  plan = planner.plan(image) catch _ { panic("an image that was restored has a plan") }
  reports.listing(image, plan)
}

// The next four hold before every call of `save`. main.stet claims that of the whole program.

// The only image that's saved is the one that was last taken, and its file reads back exactly.
spec fn is_last_image_taken(image_file: [u8]) -> Bool {
  last take_image returned image
    and images.decode(image_file) returns read_back
    and read_back == image
}

// Nothing is removed or replaced for the sake of a file that can't be restored.
spec fn can_be_restored(image_file: [u8]) -> Bool {
  images.decode(image_file) returns image and restorer.restore(image) succeeds
}

// No image is saved once any output has been lost.
spec fn no_output_was_lost() -> Bool { io.write_stdout never failed and sync_output never failed }

// Only a command that got a folder's lock saves to it.
spec fn was_locked(folder: Path) -> Bool {
  any io.lock(locked, _, _) returned _ { locked == lock_path(folder) }
}

// Each file is replaced whole. The old steps go first, so they're never beside the new image.
fn save(folder: Path, image_file: [u8], listing: Str) {
  claim before io.save(path, contents, _) {
    (path == image_path(folder) and contents == image_file) or path == steps_path(folder)
  }

  claim before io.remove(path, _) { path == steps_path(folder) }
  claim before io.save(path, _, _) {
    io.remove returned _
      and (path == image_path(folder)
        or any io.save(earlier, _, _) returned _ { earlier == image_path(folder) })
  }

  claim never uses files except [files.read, io.remove, io.save]

  io.remove(steps_path(folder)) catch error { fail Failure.write_failed("{error}") }
  io.save(image_path(folder), image_file) catch error {
    // A save syncs the folder after its rename, so it can fail with the new file in place.
    if not may_hold(folder, image_file) { fail Failure.write_failed("{error}") }
    fail Failure.save_unfinished("the new image may have replaced the old one: {error}")
  }

  io.save(steps_path(folder), listing) catch error {
    fail Failure.save_unfinished("the image was saved, but not its steps: {error}")
  }
}

fn may_hold(folder: Path, image_file: [u8]) -> Bool {
  found = io.read(image_path(folder)) catch error {
    return error.reason is not :missing | :is_folder
  }

  found == image_file
}
