// The command line. This is the only module that reaches real files.
part command/exporting
part command/folder_checks
part command/links
part command/loading
part command/locks
part command/output
part command/saves

import cli
import io
import sockets { SignalQueue }
import system
import tasks
import unix { FileControl, SignalKind }
import ./images
import ./jobs { Job }
import ./restorer
import ./schedules { Period, Schedule, Span }

// The only image that's saved is the one that was last taken, and its file reads back exactly.
claim before save(_, image_file, _) {
  last take_image returned image
    and images.decode(image_file) succeeds
    and images.decode(image_file) == image
}

// Nothing is removed or replaced for the sake of a file that can't be restored.
claim before save(_, image_file, _) {
  images.decode(image_file) returns image and restorer.restore(image) succeeds
}

// No image is taken while the job has output to hand over, nor saved once any has been lost.
claim before take_image(job) { job.machine.files.console.is_empty() }
claim before save(_, _, _) { io.write_stdout never failed and sync_output never failed }

// Only a command that got a folder's lock saves to it.
claim before save(folder, _, _) {
  any io.lock(locked, _, _) returned _ { locked == lock_path(folder) }
}

claim never uses files except [
  files.read,
  io.make_folders,
  io.lock,
  io.sync,
  io.Folder.open_to_edit,
  FileControl.check_write_access_in,
  check_folder,
  save,
  export_file,
]

// Freezes a family of simulated processes into an image, and rebuilds it by system calls.
type Command =
  | run(job: cli.File, Options)         // start a job from its source
  | restore(folder: cli.File, Options)  // rebuild a frozen job, and let it go on
  | show(folder: cli.File)              // print what an image holds, and the steps that restore it

data Options {
  freeze_after: Span?,  // freeze the job after this many ticks, or a time such as 30s, 10m or 6h
  period: Period?,      // save a checkpoint this often, in ticks or time, and go on
  save: cli.File?,      // the folder for its image and its restoration steps
  export: cli.File?,    // the folder that gets the job's files when it ends
}
  where freeze_after is none or save is not none, "--freeze-after needs --save",
    period is none or save is not none, "--every needs --save"

Command is cli.Cli

Options is cli.Cli {
  freeze_after as "--freeze-after SPAN",
  period as "--every SPAN",
  save as "--save FOLDER",
  export as "--export FOLDER"
}

const freezing_signals: [SignalKind] = [:term, :int, :hup]

table Success      | exit_code: u8 {
  as_asked         | 0
  frozen_by_signal | 6
}

// The ways that a command can fail. Those that hold a text hold the message for the user.
type Failure =
  | job_failed(Text)
  | bad_input(Text)
  | write_failed(Text)  // The folder still has its old image.
  | nothing_to_freeze
  | save_unfinished(Text)  // The new image has replaced the old one, or may have.

// Some of the job's files weren't exported, and each of them has been reported.
type IncompleteExport {}

fn Failure.message(self) -> Str {
  match self {
    :job_failed(text) | :bad_input(text) | :write_failed(text) | :save_unfinished(text) => text
    :nothing_to_freeze => "the job has finished, so there's nothing to freeze"
  }
}

table Failure.exit_code(self) -> u8 {
  :job_failed(_)      => 1
  :bad_input(_)       => 2
  :write_failed(_)    => 3
  :nothing_to_freeze  => 4
  :save_unfinished(_) => 5
}

fn Failure.report(self) -> u8 {
  io.report(@exit_code(), "ptc: {system.unquoted_line(@message())}")
}

// Returns true if the job has more to do, and false if it has succeeded.
fn is_unfinished(outcome: jobs.Outcome) -> Bool {
  match outcome {
    :time_up => true
    :ended(0) => false
    :ended(status) => fail Failure.job_failed("the job exited with status {status}")
    :stuck => fail Failure.job_failed("the job is stuck: all of its processes are waiting")
  }
}

fn run(
  take job: Job,
  held: HeldFolder?,
  destination: ExportFolder?,
  options: Options,
  started: MonotonicTime,
  signals: SignalQueue,
) -> Success {
  // If a freeze was asked for, by an option or by a signal, success means that it was saved.
  claim if succeeds and held is some(folder) {
    (any freeze_into(used, _) returned _ { used.path == folder.path })
      or (options.freeze_after is none and result == :as_asked)
  }

  // A freeze exports nothing, and any other success has exported.
  claim if freeze_into called { export never called }
  claim if succeeds { freeze_into called or export returned _ }

  frozen = run_until_freeze(edit job, held, options, started, signals) catch failure {
    if job.is_over() {
      export(job, destination, held) catch incomplete {
        _ = failure.report()
        fail incomplete
      }
    }

    fail failure
  }

  if held is some(folder) and frozen is some(success) {
    freeze_into(folder, job)
    return success
  }

  export(job, destination, held)
  :as_asked
}

// Returns what a freeze would count as, once one is due, or none if the job has succeeded.
fn run_until_freeze(
  edit job: Job,
  held: HeldFolder?,
  options: Options,
  started: MonotonicTime,
  signals: SignalQueue,
) -> Success? {
  claim export_file never called

  folder = held else {
    _ = is_unfinished(job.run(none, print))
    return none
  }

  var schedule = Schedule.new(options.freeze_after, options.period, started, Clock.monotonic())
  var checkpoint_count = 0, is_signaled = false
  loop {
    // Signals are only read here, so one that comes during a restoration or a save waits for it.
    outcome = job.run_or_pause(schedule.next_stop(job), print, running => {
      is_signaled = signals.next(wait: 0s) is not none
      is_signaled or schedule.due(running, Clock.monotonic()) is not none
    })

    if not is_unfinished(outcome) { break }
    due = schedule.due(job, Clock.monotonic())
    if not is_signaled and due is none { continue }
    sync_output()
    if is_signaled { return :frozen_by_signal }
    if due == :freeze { return :as_asked }
    if try_checkpoint(folder, job, checkpoint_count + 1) { checkpoint_count += 1 }
    schedule.note_attempt(job, Clock.monotonic())
  }

  if options.freeze_after is not none { fail Failure.nothing_to_freeze }
  none
}

fn perform(command: Command, signals: SignalQueue) -> Success {
  // A new job is only saved to a folder that was found to have no image.
  claim before save(folder, _, _) {
    command is :restore(_, _)
      or any io.stat(path) returned found { path == image_path(folder) and found?.kind != :file }
  }

  started = Clock.monotonic()
  match command {
    :run(source, options) => {
      job = load_job(source.path())
      held = hold_folder(options, is_restored: false)
      run(job, held, prepare_export(options, held, is_restored: false), options, started, signals)
    }
    :restore(folder, options) => {
      // The image is only read under the lock, or another command could save a later one meanwhile.
      check_exists(folder.path())
      held = hold_folder(options, is_restored: true)
      job = resume(folder.path())
      run(job, held, prepare_export(options, held, is_restored: true), options, started, signals)
    }
    :show(folder) => {
      show(folder.path())
      :as_asked
    }
  }
}

fn Command.may_save(self) -> Bool {
  match self {
    :run(_, options) | :restore(_, options) => options.save is not none
    :show(_) => false
  }
}

fn exit_code_of(command: Command, signals: SignalQueue) -> u8 {
  success = perform(command, signals) catch failure {
    return match failure {
      Failure(unreported) => unreported.report()
      IncompleteExport(_) => 3
    }
  }

  success.exit_code
}

fn main() -> u8 {
  command = cli.read<Command>("ptc") catch error { return cli.report(error) }
  caught: [SignalKind] = if command.may_save() { freezing_signals } else { [] }

  // It quits while signals are still caught, so that a late one can't replace the exit code.
  sockets.receive_signals(caught, signals => tasks.quit(exit_code_of(command, signals)))
}
