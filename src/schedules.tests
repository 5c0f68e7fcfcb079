import ./helpers { advance, start }
import ./jobs { Outcome }
import ./random_jobs { random_job }

data History { checkpoints: List<Time> = [], printed: Text = "", outcome: Outcome = :time_up }

// Runs a job from stop to stop, as the command does.
fn scheduled(source: Str, freeze_after: Ticks, every: Ticks) -> History {
  now = Clock.monotonic()
  var schedule = Schedule.new(:ticks(freeze_after), :ticks(every), now, now)
  var job = start(source), history = History {}
  loop {
    history.outcome =
      job.run(schedule.next_stop(job), bytes => history.printed.add(bytes.utf8_lossy()))
    if history.outcome != :time_up { return history }
    save = schedule.due(job, now) else continue
    if save == :freeze { return history }
    history.checkpoints.push(job.machine.now)
    schedule.note_attempt(job, now)
  }
}

// Follows the rules one tick at a time. An instruction took a tick if it changed some process's
// place in the code or ended one, so this needs a job with no instruction that jumps to itself.
fn tick_by_tick(source: Str, freeze_after: Ticks, every: Ticks) -> History {
  var job = start(source), history = History {}, has_worked = false
  for tick in 1..=freeze_after {
    before = places(job)
    (printed, outcome) = advance(edit job, 1)
    history.printed.add(printed)
    history.outcome = outcome
    if outcome != :time_up { break }
    if places(job) != before { has_worked = true }
    if tick % every == 0 and tick != freeze_after and has_worked {
      history.checkpoints.push(tick)
      has_worked = false
    }
  }

  history
}

fn places(job: Job) -> List<(Int, Int)> {
  job.machine.tasks.map((pid, task) => (pid, task.context.next_instruction))
}

test "a random job has the checkpoints of a plain model, and prints as it would without them" (
  seed: u32,
  spacing: u8,
) {
  set_time_limit(120s)
  (source, every) = (random_job(seed), 1 + Int(spacing))
  history = scheduled(source, 1500, every)
  expect history == tick_by_tick(source, 1500, every)

  var steady = start(source)
  expect advance(edit steady, 1500) == (history.printed, history.outcome)
}

test "a sleeper has the checkpoints of a plain model, whichever tick it wakes on" {
  source = "timer 0, {each(1..14)}, 7; await r0, 0; await r0, 0; await r0, 0"
  (freeze_after, every) = (each(12, 50), each(1..7))
  expect scheduled(source, freeze_after, every) == tick_by_tick(source, freeze_after, every)
}

fn checkpoints(source: Str, freeze_after: Ticks, every: Ticks) -> List<Time> {
  scheduled(source, freeze_after, every).checkpoints
}

test checkpoints {
  "spin: jump spin", 31, 10                          => [10, 20, 30]
  "spin: jump spin", 30, 10                          => [10, 20]
  "spin: jump spin", 0, 1                            => []
  "set r0, 1; set r0, 2; set r0, 3; exit 0", 99, 2   => [2]
  "set r0, 1; pipe r0, r1; read r0, r0, 0, 1", 99, 2 => [2]
  "set r0, 1; pipe r0, r1; read r0, r0, 0, 1", 99, 3 => []
}

test "a long wait takes no time, even with a checkpoint due at every tick" {
  expect checkpoints("timer 0, 1000000000000000, 0; await r0, 0", Int.max_value(), 1)
    == [1, 1_000_000_000_000_001]
}

fn span_of(text: Str) -> Span? { Span.read(text) }

test span_of {
  "0"                    => :ticks(0)
  "500"                  => :ticks(500)
  "30s"                  => :real(30s)
  "10m"                  => :real(600s)
  "6h"                   => :real(21_600s)
  "9223372036854775807"  => :ticks(Int.max_value())
  "9223372036854775807h" => :real(1_152_921_504_606_846_976us)  // 36,000 years
}

test "nothing else is a span" {
  text = each("", "s", "-1", "-1s", "1.5s", "5ms", "1h30m", "1d", "5S", "5 s", " 5", "1e3", "1_000")
  expect span_of(text) is none
}

test "a real period counts from the job's start, and a real freeze from the command's" {
  began = Clock.monotonic()
  var schedule = Schedule.new(:real(1h), :real(10m), began, began + 5m)
  var job = start("spin: jump spin")
  expect schedule.next_stop(job) is none and schedule.due(job, began + 20m) is none

  _ = advance(edit job, 1)
  expect schedule.due(job, began + 15m - 1us) is none
  expect schedule.due(job, began + 15m) == :checkpoint

  // An attempt that's longer than the period still leaves the job a whole one.
  schedule.note_attempt(job, began + 40m)
  expect schedule.due(job, began + 50m) is none
  _ = advance(edit job, 1)
  expect schedule.due(job, began + 50m - 1us) is none
  expect schedule.due(job, began + 1h - 1us) == :checkpoint
  expect schedule.due(job, began + 1h) == :freeze
}
