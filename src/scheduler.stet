// Decides which process runs next. Processes take turns in order of id.
//
// A process that waits retries its system call when it's woken, and a try that has to wait again
// takes no time and no turn. So waking a process early changes nothing, and an image needs only
// the Turn: it doesn't have to say who was waiting for what.
import sorted { SortedSet }
import ./family { Pid }
import ./timers { Time }

pub const slice_ticks = 100

// The next to run is the first ready process whose id is at least `pid`. If that's `pid` itself, it
// has already had `used` ticks of its time slice.
pub data Turn { pid: Pid, used: Int = 0 } where 0 <= used < slice_ticks

pub type Scheduler {
  pub turn: Turn = Turn { pid: family.first_pid },
  ready: SortedSet<Pid> = SortedSet.new(),
  sleepers: Heap<(Time, Pid)> = Heap(),
}

pub fn Scheduler.new() -> Scheduler { Scheduler {} }

pub fn Scheduler.wake(edit self, pid: Pid) { _ = @ready.add(pid) }

pub fn Scheduler.suspend(edit self, pid: Pid) { _ = @ready.remove(pid) }

pub fn Scheduler.wake_at(edit self, time: Time, pid: Pid) {
  @sleepers.push((time, pid), (a, b) => a.0 < b.0)
}

pub fn Scheduler.next_alarm(self) -> Time? { (try @sleepers.peek()).0 }

// Whether no process will ever get another turn.
pub fn Scheduler.is_done(self) -> Bool { @ready.is_empty() and @next_alarm() is none }

// No process gets a turn before this.
pub fn Scheduler.idle_until(self, now: Time) -> Time {
  if @ready.is_empty() and @next_alarm() is some(alarm) { max(alarm, now) } else { now }
}

// Returns none if no process is ready.
pub fn Scheduler.next_turn(edit self, now: Time) -> Turn? {
  while @sleepers.peek() is some((time, pid)) and time <= now {
    @wake(pid)
    @sleepers.pop((a, b) => a.0 < b.0)
  }

  pid: Pid = try (@ready.iter().at_least(@turn.pid).first() else @ready.first())
  if pid == @turn.pid { @turn } else { Turn { pid } }
}

// Records that a process ran for some ticks of the turn that it was given.
pub fn Scheduler.charge(edit self, turn: Turn, ticks: Size) {
  used = turn.used + ticks
  if used == 0 { return }
  can_continue = used < slice_ticks and @ready.has(turn.pid)
  @turn = if can_continue { Turn { ..turn, used } } else { Turn { pid: turn.pid + 1 } }
}
