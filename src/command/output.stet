// Standard output, which takes what the job prints.
part of main

import io

const output_path: Path = "/dev/stdout"

fn print(bytes: [u8]) {
  io.write_stdout(bytes) catch error { fail lost_output(error) }
}

// If the output goes to a file, a power cut mustn't leave it behind the image. A file that this
// user can't open again, or whose disk can't sync it, is no reason to give up a save.
fn sync_output() {
  if output_file() is none { return }
  io.sync(output_path) catch error {
    if error.reason is not :denied | :unsupported | :invalid { fail lost_output(error) }
  }
}

fn output_file() -> io.Stat? {
  found = io.stat(output_path) catch _ { return none }
  if found?.kind == :file { found } else { none }
}

fn lost_output(error: io.Error) -> Failure { :write_failed("output was lost: {error}") }
