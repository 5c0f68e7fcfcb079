// Runs a job on the simulated machine.
import ./family { Pid, first_pid }
import ./kernel { Kernel }
import ./processor
import ./programs { Program }
import ./scheduler { slice_ticks }
import ./timers { Time }
import ./traps

// The exit status of a process that the machine ends because of a fault.
const fault_status = 255

// Output is handed over after this many ticks of work, so that it appears while the job runs.
const output_delay = 20_000

// It's also handed over at the end of any turn that leaves this many bytes of it.
const output_batch = 65_536

// A job can be paused after this much effort. It's counted in plain instructions, and a system call
// counts as many. A fork or an exit also counts its process's size, since that's what takes time.
const pause_effort = 20_000
const call_effort = 50

pub data Job {
  program: Program,
  machine: Kernel,
  busy_ticks: Time = 0,  // those of this machine's ticks that instructions took
}

pub type Outcome =
  | ended(u8)  // Every process has exited. This is the first one's status.
  | stuck      // The processes that are left are all waiting for each other.
  | time_up

pub fn Job.start(take program: Program) -> Job { Job { program, machine: Kernel.start_job() } }

// No instruction can begin before this tick.
pub fn Job.idle_until(self) -> Time { @machine.scheduler.idle_until(@machine.now) }

// Whether it has ended, or is known to be stuck.
pub fn Job.is_over(self) -> Bool { @machine.scheduler.is_done() }

// Runs until the job is over or the clock reaches `deadline`, passing on what it prints.
pub fn Job.run<E>(edit self, deadline: Time?, print: fn([u8]) fails E) -> Outcome fails E {
  @run_or_pause(deadline, print, _ => false)
}

// Like `run`, but the time is also up once `should_pause` says so. That's asked before the first
// instruction and then many times a second, but never of a job that has ended.
pub fn Job.run_or_pause<E>(
  edit self,
  deadline: Time?,
  print: fn([u8]) fails E,
  should_pause: fn(Job) -> Bool,
) -> Outcome fails E {
  claim if succeeds { @machine.files.console.is_empty() }

  var printed_at = @busy_ticks
  loop {
    outcome: Outcome? = if not @has_ended() and should_pause(self) {
      :time_up
    } else {
      @run_briefly(deadline)
    }

    edit console = @machine.files.console
    if outcome is not none
        or @busy_ticks - printed_at >= output_delay
        or console.size >= output_batch {
      if not console.is_empty() { print(replace(edit console, [])) }
      printed_at = @busy_ticks
    }

    if outcome is some(last) { return last }
  }
}

fn Job.has_ended(self) -> Bool { @machine.tasks.size <= 1 }  // Init never exits.

fn Job.run_briefly(edit self, deadline: Time?) -> Outcome? {
  var effort = 0
  while effort < pause_effort and @machine.files.console.size < output_batch {
    turn = @machine.scheduler.next_turn(@machine.now) else {
      alarm = @machine.scheduler.next_alarm() else return @final_outcome(deadline)
      @machine.now = min(alarm, deadline else alarm)
      if @machine.now == deadline { return :time_up }
      continue
    }

    var budget = slice_ticks - turn.used
    if deadline is some(end) and end - @machine.now < budget { budget = Int(end - @machine.now) }
    if budget <= 0 { return :time_up }

    started = @machine.now
    @run_process(turn.pid, started + budget, edit effort)
    ticks = Int(@machine.now - started)
    @machine.scheduler.charge(turn, ticks)
    @busy_ticks += ticks
    effort += ticks
  }

  none
}

// A job is never found to be stuck at its deadline. Its processes make no tries then, and whether
// they're already known to be waiting depends on whether it was restored.
fn Job.final_outcome(self, deadline: Time?) -> Outcome {
  if not @has_ended() {
    return if @machine.now == deadline { :time_up } else { :stuck }
  }

  :ended(@machine.family.identity(first_pid).exit_status else panic("only init is left"))
}

// Runs one process until it waits or exits, the clock reaches `end`, or it's time for a pause. It
// adds the effort of its system calls to `effort`.
fn Job.run_process(edit self, pid: Pid, end: Time, edit effort: Int) {
  while @machine.now < end and effort < pause_effort {
    edit task = @machine.tasks[pid]
    (ticks, stop) = processor.compute(
      @program.code,
      edit task,
      edit @machine.memory,
      edit @machine.files.disk,
      Int(end - @machine.now),
    )
    @machine.now += ticks
    (task_size, task_count) = (task.size(), @machine.tasks.size)
    progress: traps.Progress = match stop {
      :out_of_time => return
      :end_of_code => @end_process(pid, 0)
      :fault(fault) => @kill(pid, fault.message)
      :system_call => traps.trap(@program, edit @machine, pid) catch refusal {
        @kill(pid, refusal.message)
      }
    }

    effort += call_effort + if @machine.tasks.size == task_count { 0 } else { task_size }
    for woken in replace(edit @machine.files.woken, []) { @machine.scheduler.wake(woken) }
    if progress == :must_wait { @machine.scheduler.suspend(pid) } else { @machine.now += 1 }
    if progress != :done { return }
  }
}

fn Job.kill(edit self, pid: Pid, reason: Str) -> traps.Progress {
  line = @program.code[@machine.tasks[pid].context.next_instruction].line
  @machine.files.console.extend("process {pid} was killed at line {line}: {reason}\n")
  @end_process(pid, fault_status)
}

fn Job.end_process(edit self, pid: Pid, status: u8) -> traps.Progress {
  @machine.exit(pid, status) catch _ { panic("a process that was running is alive") }
  :exited
}
