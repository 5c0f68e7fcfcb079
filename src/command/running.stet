// Runs a job, with its checkpoints, until it ends or is frozen.
part of main

import sockets { SignalQueue }
import /src/jobs { Job, Outcome }
import /src/schedules { Schedule }

// Why a job stopped, if nothing failed. A freeze holds how the command ends once it's saved.
type Stop = job_succeeded | freeze_due(Success)

// A job that's frozen is saved, and one that's over is exported, even if it failed.
fn run(
  take job: Job,
  held: HeldFolder?,
  destination: ExportFolder?,
  options: Options,
  started: MonotonicTime,
  signals: SignalQueue,
) -> Success {
  // If a freeze was asked for, by an option or by a signal, success means that it was saved.
  claim if succeeds and held is some(folder) {
    (any freeze_into(used, _) returned _ { used.path == folder.path })
      or (options.freeze_after is none and result == :as_asked)
  }

  // A freeze exports nothing, and any other success has exported.
  claim if freeze_into called { export never called }
  claim if succeeds { freeze_into called or export returned _ }

  stop = run_until_stop(edit job, held, options, started, signals) catch failure {
    if job.is_over() {
      // If the export fails too, both are reported, and the export decides the exit code.
      export(job, destination, held) catch incomplete {
        failure.report()
        fail incomplete
      }
    }

    fail failure
  }

  match stop {
    :job_succeeded => {
      export(job, destination, held)
      :as_asked
    }
    :freeze_due(success) => {
      freeze_into(held else panic("a freeze is only due with --save"), job)
      success
    }
  }
}

fn run_until_stop(
  edit job: Job,
  held: HeldFolder?,
  options: Options,
  started: MonotonicTime,
  signals: SignalQueue,
) -> Stop {
  claim export_file never called

  folder = held else {
    check_outcome(job.run(none, print))
    return :job_succeeded
  }

  var schedule = Schedule.new(options.freeze_after, options.period, started, Clock.monotonic())
  var checkpoint_count = 0, is_signaled = false
  loop {
    // Signals are only read here, so one that comes during a restoration or a save waits for it.
    outcome = job.run_or_pause(schedule.next_stop(job), print, running => {
      is_signaled = signals.next(wait: 0s) is not none
      is_signaled or schedule.due(running, Clock.monotonic()) is not none
    })

    check_outcome(outcome)
    if outcome is :ended(_) { break }

    due = schedule.due(job, Clock.monotonic())
    if not is_signaled and due is none { continue }
    sync_output()
    if is_signaled { return :freeze_due(:frozen_by_signal) }
    if due == :freeze { return :freeze_due(:as_asked) }
    if try_checkpoint(folder, job, checkpoint_count + 1) { checkpoint_count += 1 }
    schedule.note_attempt(job, Clock.monotonic())
  }

  if options.freeze_after is not none { fail Failure.nothing_to_freeze }
  :job_succeeded
}

// A job that has failed or is stuck fails the command.
fn check_outcome(outcome: Outcome) {
  match outcome {
    :time_up | :ended(0) => {}
    :ended(status) => fail Failure.job_failed("the job exited with status {status}")
    :stuck => fail Failure.job_failed("the job is stuck: all of its processes are waiting")
  }
}
