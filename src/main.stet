// The command line. This is the only module that reaches real files.
import cli
import io
import system
import unix { FileControl }
import ./assembler
import ./freezer
import ./images { Image }
import ./jobs { Job }
import ./planner
import ./reports
import ./restorer
import ./timers { Time }

// The only image that's saved is the one that was last taken, and its file reads back exactly.
claim before save(_, image_file, _) {
  last take_image returned image
    and images.decode(image_file) succeeds
    and images.decode(image_file) == image
}

// Nothing is removed or replaced for the sake of a file that can't be restored.
claim before save(_, image_file, _) {
  images.decode(image_file) returns image and restorer.restore(image) succeeds
}

claim never uses files except [
  files.read,
  io.make_folders,
  io.lock,
  io.Folder.open_to_edit,
  FileControl.check_write_access_in,
  save,
]

// Freezes a family of simulated processes into an image, and rebuilds it by system calls.
type Command =
  | run(job: cli.File, Options)         // start a job from its source
  | restore(folder: cli.File, Options)  // rebuild a frozen job, and let it go on
  | show(folder: cli.File)              // print what an image holds, and the steps that restore it

data Options {
  freeze_after: TickCount?,  // freeze the job once it has run for this many more ticks
  save: cli.File?,           // the folder for its image and its restoration steps
} where freeze_after is none or save is not none, "--freeze-after needs --save"

type TickCount = Int where it >= 0, "can't be negative"

Command is cli.Cli

Options is cli.Cli {
  freeze_after as "--freeze-after TICKS", save as "--save FOLDER"
}

// The ways that a command can fail. Those that hold a text hold the message for the user.
type Failure =
  | job_failed(Text)
  | bad_input(Text)
  | write_failed(Text)  // The folder still has its old image.
  | nothing_to_freeze
  | save_unfinished(Text)  // The new image has replaced the old one, or may have.

fn image_path(folder: Path) -> Path { "{folder}/checkpoint.img" }

fn steps_path(folder: Path) -> Path { "{folder}/steps.txt" }

fn load_job(path: Path) -> Job {
  source = io.read_text(path) catch error { fail Failure.bad_input("{error}") }
  program = assembler.assemble(source) catch error {
    fail Failure.bad_input("line {error.line}: {error.message}")
  }

  Job.start(program)
}

fn load_image(folder: Path) -> Image {
  file = io.read(image_path(folder)) catch error { fail Failure.bad_input("{error}") }
  images.decode(file) catch damage { fail unusable(damage.message) }
}

// A mistyped name is refused before a folder is made for --save.
fn check_exists(folder: Path) {
  found = io.stat(folder) catch error { fail Failure.bad_input("{error}") }
  if found is none {
    fail Failure.bad_input("{io.error(image_path(folder), :missing)}")
  }
}

fn unusable(reason: Str) -> Failure { :bad_input("the image can't be restored: {reason}") }

fn restore_job(image: Image) -> Job {
  restorer.restore(image) catch error { fail unusable(error.message()) }
}

// The image is dropped here, so it takes no memory while the job runs.
fn resume(folder: Path) -> Job { restore_job(load_image(folder)) }

fn show(folder: Path) {
  image = load_image(folder)
  _ = restore_job(image)  // Only steps that work are shown.
  print("{reports.contents(image)}\n{steps_of(image)}")
}

fn steps_of(image: Image) -> Text {
  plan = planner.plan(image) catch _ { panic("an image that was restored has a plan") }
  reports.listing(image, plan)
}

fn print(bytes: [u8]) {
  io.write_stdout(bytes) catch error { fail Failure.write_failed("output was lost: {error}") }
}

// Returns true if the job reached the deadline, and false if it succeeded before then.
fn run_until(edit job: Job, deadline: Time?) -> Bool {
  match job.run(deadline, print) {
    :time_up => true
    :ended(0) => false
    :ended(status) => fail Failure.job_failed("the job exited with status {status}")
    :stuck => fail Failure.job_failed("the job is stuck: all of its processes are waiting")
  }
}

spec fn was_saved(path: Path) -> Bool {
  any io.save(saved, _, _) returned _ { saved == path }
}

fn run(take job: Job, options: Options) {
  // Success means that the image and its steps were written, and `write_failed` that neither was.
  claim if succeeds and options.freeze_after is not none and options.save is some(folder) {
    was_saved(image_path(folder.path())) and was_saved(steps_path(folder.path()))
  }

  claim if fails Failure.write_failed(_) { io.save never returned _ }

  (some(ticks), some(folder)) = (options.freeze_after, options.save) else {
    _ = run_until(edit job, none)
    return
  }

  if not run_until(edit job, job.machine.now + ticks) { fail Failure.nothing_to_freeze }

  freeze_into(folder.path(), job)
}

fn freeze_into(folder: Path, take job: Job) {
  file = images.encode(take_image(job))
  image = try_restoring(file)
  save(folder, file, steps_of(image))
  io.print_error("ptc: froze {reports.summary(image)} into {file.size.with_commas()} bytes")
}

// The job is dropped here, so that the trial's machine takes its place in memory.
fn take_image(take job: Job) -> Image {
  claim result == freezer.freeze(old job)

  freezer.freeze(job)
}

// Does all that `restore` would with the file, short of running the job, and returns its image.
fn try_restoring(image_file: [u8]) -> Image uses nothing {
  image = images.decode(image_file) catch damage { fail failed_trial(damage.message) }
  _ = restorer.restore(image) catch error { fail failed_trial(error.message()) }
  image
}

fn failed_trial(reason: Str) -> Failure {
  :write_failed("nothing was saved, because the new image can't be restored: {reason}")
}

// Keeps other commands from saving to the folder, if there is one, until the result is dropped.
fn hold_folder(options: Options) -> io.Lock? {
  folder = (try options.save).path()
  {
    io.make_folders(folder)
    lock = io.lock("{folder}/", wait: 0s) catch io.Error { reason: :busy, .. } {
      fail Failure.write_failed("\"{folder}\" is in use by another command")
    }

    check_folder(folder)
    lock
  } catch io.Error(error) {
    fail Failure.write_failed("{error}")
  }
}

// A folder that won't take an image should be found out before hours of work, and not after.
fn check_folder(folder: Path) {
  _ = io.stat(image_path(folder))  // This refuses a link that leads out of the folder.

  // The full check would refuse any link, so for one of those it only asks about the folder.
  (opened, name) = (io.Folder.open_to_edit(folder), "checkpoint.img")
  is_link = opened.stat(name)?.kind == :link
  if FileControl.check_write_access_in(opened.handle, name, not is_link) is :failed(reason) {
    fail opened.error(name, reason)
  }
}

// Each file is replaced whole. The old steps go first, so they're never beside the new image.
fn save(folder: Path, image_file: [u8], listing: Str) {
  claim before io.save(path, contents, _) {
    (path == image_path(folder) and contents == image_file) or path == steps_path(folder)
  }

  claim before io.remove(path, _) { path == steps_path(folder) }
  claim before io.save(path, _, _) {
    io.remove returned _
      and (path == image_path(folder)
        or any io.save(earlier, _, _) returned _ { earlier == image_path(folder) })
  }

  claim never uses files except [files.read, io.remove, io.save]

  io.remove(steps_path(folder)) catch error { fail Failure.write_failed("{error}") }
  io.save(image_path(folder), image_file) catch error {
    // A save syncs the folder after its rename, so it can fail with the new file in place.
    if not may_hold(folder, image_file) { fail Failure.write_failed("{error}") }
    fail Failure.save_unfinished("the new image may have replaced the old one: {error}")
  }

  io.save(steps_path(folder), listing) catch error {
    fail Failure.save_unfinished("the image was saved, but not its steps: {error}")
  }
}

fn may_hold(folder: Path, image_file: [u8]) -> Bool {
  found = io.read(image_path(folder)) catch error {
    return error.reason is not :missing | :is_folder
  }

  found == image_file
}

fn perform(command: Command) {
  match command {
    :run(source, options) => {
      job = load_job(source.path())
      _lock = hold_folder(options)
      run(job, options)
    }
    :restore(folder, options) => {
      // The image is only read under the lock, or another command could save a later one meanwhile.
      check_exists(folder.path())
      _lock = hold_folder(options)
      run(resume(folder.path()), options)
    }
    :show(folder) => show(folder.path())
  }
}

fn report(exit_code: u8, message: Str) -> u8 {
  io.report(exit_code, "ptc: {system.unquoted_line(message)}")
}

fn main() -> u8 {
  command = cli.read<Command>("ptc") catch error { return cli.report(error) }
  perform(command) catch failure {
    return match failure {
      :job_failed(message) => report(1, message)
      :bad_input(message) => report(2, message)
      :write_failed(message) => report(3, message)
      :nothing_to_freeze => report(4, "the job has finished, so there's nothing to freeze")
      :save_unfinished(message) => report(5, message)
    }
  }

  0
}
