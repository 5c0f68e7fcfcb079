// Runs a job, with its checkpoints, until it ends or is frozen.
part of main

import sockets { SignalQueue }
import /src/jobs { Job }
import /src/schedules { Schedule }

fn run(
  take job: Job,
  held: HeldFolder?,
  destination: ExportFolder?,
  options: Options,
  started: MonotonicTime,
  signals: SignalQueue,
) -> Success {
  // If a freeze was asked for, by an option or by a signal, success means that it was saved.
  claim if succeeds and held is some(folder) {
    (any freeze_into(used, _) returned _ { used.path == folder.path })
      or (options.freeze_after is none and result == :as_asked)
  }

  // A freeze exports nothing, and any other success has exported.
  claim if freeze_into called { export never called }
  claim if succeeds { freeze_into called or export returned _ }

  frozen = run_until_freeze(edit job, held, options, started, signals) catch failure {
    if job.is_over() {
      export(job, destination, held) catch incomplete {
        _ = failure.report()
        fail incomplete
      }
    }

    fail failure
  }

  if held is some(folder) and frozen is some(success) {
    freeze_into(folder, job)
    return success
  }

  export(job, destination, held)
  :as_asked
}

// Returns what a freeze would count as, once one is due, or none if the job has succeeded.
fn run_until_freeze(
  edit job: Job,
  held: HeldFolder?,
  options: Options,
  started: MonotonicTime,
  signals: SignalQueue,
) -> Success? {
  claim export_file never called

  folder = held else {
    _ = is_unfinished(job.run(none, print))
    return none
  }

  var schedule = Schedule.new(options.freeze_after, options.period, started, Clock.monotonic())
  var checkpoint_count = 0, is_signaled = false
  loop {
    // Signals are only read here, so one that comes during a restoration or a save waits for it.
    outcome = job.run_or_pause(schedule.next_stop(job), print, running => {
      is_signaled = signals.next(wait: 0s) is not none
      is_signaled or schedule.due(running, Clock.monotonic()) is not none
    })

    if not is_unfinished(outcome) { break }
    due = schedule.due(job, Clock.monotonic())
    if not is_signaled and due is none { continue }
    sync_output()
    if is_signaled { return :frozen_by_signal }
    if due == :freeze { return :as_asked }
    if try_checkpoint(folder, job, checkpoint_count + 1) { checkpoint_count += 1 }
    schedule.note_attempt(job, Clock.monotonic())
  }

  if options.freeze_after is not none { fail Failure.nothing_to_freeze }
  none
}

// Returns true if the job has more to do, and false if it has succeeded.
fn is_unfinished(outcome: jobs.Outcome) -> Bool {
  match outcome {
    :time_up => true
    :ended(0) => false
    :ended(status) => fail Failure.job_failed("the job exited with status {status}")
    :stuck => fail Failure.job_failed("the job is stuck: all of its processes are waiting")
  }
}
