// Decides when a running job is saved. Ticks are counted from the command's start, as the clock of
// its machine is.
import ./jobs { Job }
import ./timers { Ticks, Time }

// A length of time, on the machine's clock or on the real one.
pub type Span = ticks(Ticks) | real(Duration)

pub type Period = Span where it.is_positive(), "has to be above 0"

pub fn Span.is_positive(self) -> Bool {
  match self {
    :ticks(count) => count > 0
    :real(duration) => duration > 0s
  }
}

pub Span is Shown {
  fn text(self) -> Text {
    match self {
      :ticks(count) => "{count}"
      :real(duration) => "{duration.seconds()}s"
    }
  }
}

const units: List<(Text, Duration)> = [("s", 1s), ("m", 1m), ("h", 1h)]

pub Span is FromText {
  misfit = "has to be a whole number of ticks, or a time such as 30s, 10m or 6h"

  fn read(text: Str) -> Span? {
    for (suffix, unit) in units {
      if text.strip_suffix(suffix) is some(number) { return :real(unit * try read_count(number)) }
    }

    :ticks(try read_count(text))
  }
}

fn read_count(text: Str) -> Ticks? { Ticks.of(try text.to_int()) }

pub type Save = checkpoint | freeze

pub type Schedule {
  freeze_after: Span?,
  period: Period?,
  command_start: MonotonicTime,
  period_start: MonotonicTime,  // when the job began to run, or the last attempt ended
  attempted_work: Time = 0,     // the job's `busy_ticks` at that moment
}

// Call this as the job begins to run.
pub fn Schedule.new(
  freeze_after: Span?,
  period: Period?,
  command_start: MonotonicTime,
  now: MonotonicTime,
) -> Schedule {
  Schedule { freeze_after, period, command_start, period_start: now }
}

// A freeze takes the place of a checkpoint that's due with it.
pub fn Schedule.due(self, job: Job, now: MonotonicTime) -> Save? {
  claim if @freeze_after is some(:ticks(count)) {
    (result == :freeze) == (job.machine.now >= count)
  }

  claim if @freeze_after is none { result != :freeze }
  claim if result == :checkpoint { job.busy_ticks > @attempted_work }

  if @is_freeze_due(job, now) { return :freeze }
  if @has_new_work(job) and @has_period_ended(job, now) { :checkpoint } else { none }
}

fn Schedule.is_freeze_due(self, job: Job, now: MonotonicTime) -> Bool {
  match @freeze_after else return false {
    :ticks(count) => job.machine.now >= count
    :real(duration) => now - @command_start >= duration
  }
}

fn Schedule.has_period_ended(self, job: Job, now: MonotonicTime) -> Bool {
  match @period else return false {
    :ticks(count) => job.machine.now % count == 0
    :real(duration) => now - @period_start >= duration
  }
}

fn Schedule.has_new_work(self, job: Job) -> Bool { job.busy_ticks > @attempted_work }

// The next tick at which the job has to stop, since a save may be due.
pub fn Schedule.next_stop(self, job: Job) -> Time? {
  // A job is never carried past its freeze, and checkpoints never keep it from moving on.
  claim if @freeze_after is some(:ticks(count)) { result is some(tick) and tick <= count }
  claim if result is some(tick) {
    tick > job.machine.now or (@freeze_after is some(:ticks(count)) and tick == count)
  }

  // Work that hasn't been saved waits for no more than one period.
  claim if @period is some(:ticks(period)) and job.busy_ticks > @attempted_work {
    result is some(tick) and tick <= job.machine.now + period
  }

  var stop: Time? = none
  if @freeze_after is some(:ticks(count)) { stop = count }
  some(:ticks(period)) = @period else return stop

  // The checkpoints that would be left out during a wait are all passed over at once.
  start = if @has_new_work(job) { job.machine.now } else { job.idle_until() }
  checkpoint: Time = start - start % period + period
  min(checkpoint, stop else checkpoint)
}

// Call this as each checkpoint ends, whether or not it was saved.
pub fn Schedule.note_attempt(edit self, job: Job, now: MonotonicTime) {
  @period_start = now
  @attempted_work = job.busy_ticks
}
