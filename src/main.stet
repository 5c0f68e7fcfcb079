// The command line. With its parts, this is the only module that reaches real files.
part command/endings
part command/exporting
part command/folder_checks
part command/links
part command/loading
part command/locks
part command/output
part command/running
part command/saves

import cli
import io
import sockets { SignalQueue }
import tasks
import unix { FileControl, SignalKind }
import ./jobs { Job }
import ./schedules { Period, Span }

// A rule for the whole program has to be in this file. command/saves.stet spells these four out.
claim before save(_, image_file, _) { is_last_image_taken(image_file) }
claim before save(_, image_file, _) { can_be_restored(image_file) }
claim before save(_, _, _) { no_output_was_lost() }
claim before save(folder, _, _) { was_locked(folder) }

// No image is taken while the job has output to hand over.
claim before take_image(job) { job.machine.files.console.is_empty() }

claim never uses files except [
  files.read,
  io.make_folders,
  io.lock,
  io.sync,
  io.Folder.open_to_edit,
  FileControl.check_write_access_in,
  clear_way_for_saves,
  save,
  export_file,
]

// Freezes a family of simulated processes into an image, and rebuilds it by system calls.
type Command =
  | run(job: cli.File, Options)         // start a job from its source
  | restore(folder: cli.File, Options)  // rebuild a frozen job, and let it go on
  | show(folder: cli.File)              // print what an image holds, and the steps that restore it

data Options {
  freeze_after: Span?,  // freeze the job after this many ticks, or a time such as 30s, 10m or 6h
  period: Period?,      // save a checkpoint this often, in ticks or time, and go on
  save: cli.File?,      // the folder for its image and its restoration steps
  export: cli.File?,    // the folder that gets the job's files when it ends
}
  where freeze_after is none or save is not none, "--freeze-after needs --save",
    period is none or save is not none, "--every needs --save"

Command is cli.Cli

Options is cli.Cli {
  freeze_after as "--freeze-after SPAN",
  period as "--every SPAN",
  save as "--save FOLDER",
  export as "--export FOLDER"
}

// Where a command's job comes from.
type Origin = source(file: Path) | image(folder: Path)

const freezing_signals: [SignalKind] = [:term, :int, :hup]

fn perform(command: Command, signals: SignalQueue) -> Success {
  // A new job is only saved to a folder that was found to have no image.
  claim before save(folder, _, _) {
    command is :restore(_, _)
      or any io.stat(path) returned found { path == image_path(folder) and found?.kind != :file }
  }

  match command {
    :run(source, options) => launch(:source(source.path()), options, signals)
    :restore(folder, options) => launch(:image(folder.path()), options, signals)
    :show(folder) => {
      show(folder.path())
      :as_asked
    }
  }
}

// Gets a job and its folders ready, and runs it.
fn launch(origin: Origin, options: Options, signals: SignalQueue) -> Success {
  started = Clock.monotonic()
  (job, held) = load_and_hold(origin, options)
  has_checkpoints = origin is :image(_) or options.period is not none
  destination = prepare_export(options, held, has_checkpoints)
  run(job, held, destination, options, started, signals)
}

fn load_and_hold(origin: Origin, options: Options) -> (Job, HeldFolder?) {
  match origin {
    :source(file) => {
      job = load_job(file)  // A bad source is refused before a folder is made.
      (job, hold_folder(options, old_image: :refuse))
    }
    :image(folder) => {
      // The image is only read under the lock, or another command could save a later one meanwhile.
      check_exists(folder)
      held = hold_folder(options, old_image: :replace)
      (resume(folder), held)
    }
  }
}

fn Command.may_save(self) -> Bool {
  match self {
    :run(_, options) | :restore(_, options) => options.save is not none
    :show(_) => false
  }
}

fn exit_code_of(command: Command, signals: SignalQueue) -> u8 {
  success = perform(command, signals) catch failure {
    failure.report()
    return failure.exit_code()
  }

  success.exit_code
}

fn main() -> u8 {
  command = cli.read<Command>("ptc") catch error { return cli.report(error) }
  caught: [SignalKind] = if command.may_save() { freezing_signals } else { [] }

  // It quits while signals are still caught, so that a late one can't replace the exit code.
  sockets.receive_signals(caught, signals => tasks.quit(exit_code_of(command, signals)))
}
