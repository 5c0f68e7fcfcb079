// Decides when a running job is saved. Ticks are counted from the command's start, as the clock of
// its machine is.
import ./jobs { Job }
import ./timers { Ticks, Time }

pub type Period = Ticks where it > 0, "has to be above 0"

pub type Save = checkpoint | freeze

pub type Schedule {
  freeze_tick: Ticks?,
  period: Period?,
  attempted_work: Time = 0,  // the job's `busy_ticks` when a checkpoint was last attempted
}

pub fn Schedule.new(freeze_after: Ticks?, every: Period?) -> Schedule {
  Schedule { freeze_tick: freeze_after, period: every }
}

// A freeze takes the place of a checkpoint that's due with it.
pub fn Schedule.due(self, job: Job) -> Save? {
  if @freeze_tick is some(tick) and job.machine.now >= tick { return :freeze }
  if not @has_new_work(job) { return none }
  if job.machine.now % (try @period) == 0 { :checkpoint } else { none }
}

// The next tick at which the job has to stop, since a save may be due.
pub fn Schedule.next_stop(self, job: Job) -> Time? {
  var stop: Time? = none
  if @freeze_tick is some(tick) { stop = tick }
  period = @period else return stop

  // The checkpoints that would be left out during a wait are all passed over at once.
  start = if @has_new_work(job) { job.machine.now } else { job.idle_until() }
  checkpoint: Time = start - start % period + period
  min(checkpoint, stop else checkpoint)
}

// Call this after each checkpoint, whether or not it was saved.
pub fn Schedule.note_attempt(edit self, job: Job) { @attempted_work = job.busy_ticks }

fn Schedule.has_new_work(self, job: Job) -> Bool { job.busy_ticks > @attempted_work }
