// Lets only one command at a time save to a folder.
part of main

import io

// The folder for --save. No other command can save there until this is dropped.
type HeldFolder { path: Path, lock: io.Lock, identity: io.Stat }

// What a command does about an image that's already in the folder for --save.
type OldImage = refuse | replace

// Returns none if the command doesn't save.
fn hold_folder(options: Options, old_image: OldImage) -> HeldFolder? {
  claim if succeeds and options.save is some(named) {
    result is some(held) and held.path == named.path()
  }

  path = (try options.save).path()
  {
    io.make_folders(path)
    lock = lock_folder(path)
    if old_image is :refuse { check_no_image(path) }
    clear_way_for_saves(path)
    HeldFolder { path, lock, identity: io.stat(path) else fail io.error(path, :missing) }
  } catch io.Error(error) {
    fail Failure.write_failed("{error}")
  }
}

fn lock_path(folder: Path) -> Path { "{folder}/" }

fn lock_folder(folder: Path) -> io.Lock {
  io.lock(lock_path(folder), wait: 0s) catch io.Error { reason: :busy, .. } {
    fail Failure.write_failed("\"{folder}\" is in use by another command")
  }
}

// If the folder was removed and made again, the new one may be another command's.
fn lock_if_replaced(folder: HeldFolder) -> io.Lock? {
  if is_at(folder.path, folder.identity) { return none }
  lock_folder(folder.path)
}

// Without the lock, another command could save an image there once the name was found to be free.
fn lock_unless_held(folder: Path, held: HeldFolder?) -> io.Lock? {
  if held is some(own) and is_at(folder, own.identity) { return none }
  lock_folder(folder)
}

fn is_at(path: Path, identity: io.Stat) -> Bool {
  io.stat(path) is some(found) and found.is_same_file(identity)
}
