// Reads a job from its source or its image, and refuses one that's bad.
part of main

import io
import /src/assembler
import /src/images { Image }
import /src/jobs { Job }
import /src/reports
import /src/restorer

fn load_job(path: Path) -> Job {
  source = io.read_text(path) catch error { fail Failure.bad_input("{error}") }
  program = assembler.assemble(source) catch error {
    fail Failure.bad_input("line {error.line}: {error.message}")
  }

  Job.start(program)
}

// A mistyped name is refused before a folder is made for --save.
fn check_exists(folder: Path) {
  found = io.stat(folder) catch error { fail Failure.bad_input("{error}") }
  if found is none {
    fail Failure.bad_input("{io.error(image_path(folder), :missing)}")
  }
}

// The image is dropped here, so it takes no memory while the job runs.
fn resume(folder: Path) -> Job { restore_job(load_image(folder)) }

fn show(folder: Path) {
  image = load_image(folder)
  _ = restore_job(image)  // Only steps that work are shown.
  print("{reports.contents(image)}\n{steps_of(image)}")
}

fn load_image(folder: Path) -> Image {
  file = io.read(image_path(folder)) catch error { fail Failure.bad_input("{error}") }
  images.decode(file) catch damage { fail unusable(damage.message) }
}

fn restore_job(image: Image) -> Job {
  restorer.restore(image) catch error { fail unusable(error.message()) }
}

fn unusable(reason: Str) -> Failure { :bad_input("the image can't be restored: {reason}") }
