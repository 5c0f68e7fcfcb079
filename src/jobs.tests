import ./helpers { advance, start }
import ./random_jobs { random_job }

fn result_of(source: Str) -> (Text, Outcome) {
  var job = start(source)
  advance(edit job)
}

test "a parent reads its child's pipe to the end, and gets its status" {
  expect result_of(`
    pipe r1, r2; fork r0; jeq r0, 0, child
    close r2
    again: read r3, r1, 4094, 3; write r4, 1, 4094, r3; jne r3, 0, again
    wait r0, r1; print 1, " from {r0}"; wait r0, r2; exit r1 + 1
    child: print r2, "hello"; exit 6
    `)
    == ("hello from 3", :ended(7))
}

test "writers of different amounts get through in turn, as each fits" {
  (printed, outcome) = result_of(`
    pipe r1, r2; write r0, r2, 0, 65536
    more: add r5, r5, 1; fork r0; jeq r0, 0, worker; jlt r5, 6, more
    close r2; timer 0, 100, 100
    drain: await r0, 0; read r0, r1, 0, 25000; print 1, "read {r0}\n"; jne r0, 0, drain
    exit 0
    worker: mul r6, r5, 5; mod r6, r6, 7; mul r6, r6, 10000
    write r0, r2, 0, r6; print 1, "worker {r5} wrote {r0}\n"
    `)
  expect outcome == :ended(0)
  expect printed
    == "read 25000\nworker 3 wrote 10000\nread 25000\nworker 2 wrote 30000\n"
      + "read 25000\nworker 6 wrote 20000\nread 25000\nworker 5 wrote 40000\n"
      + "read 25000\nread 25000\nworker 1 wrote 50000\n"
      + "read 25000\nread 25000\nread 15536\nworker 4 wrote 60000\n"
      + "read 25000\nread 25000\nread 10000\nread 0\n"
}

test "an orphan outlives the first process, whose status is the job's" {
  expect result_of(`
    setsid r0; fork r0; jeq r0, 0, child; exit 3
    child: setpgid r0, 0; getpid r1; getppid r2; getpgid r3; getsid r4
    print 1, "{r1} {r2} {r3} {r4}"
    `)
    == ("3 1 3 2", :ended(3))
}

test "a mapped file is shared with a child, and with reads" {
  expect result_of(`
    open r1, "table.{r0}", update; map r1, 8192, 4096, 4096
    fork r0; jeq r0, 0, child
    wait r0, r0; load r2, 8192; seek r1, 4096; read r0, r1, 0, 8; load r3, 0; tell r4, r1
    print 1, "{r2} {r3} {r4}"; exit 0
    child: store 8192, 37
    `)
    == ("37 37 4104", :ended(0))
}

test "the clock skips ahead when everyone is waiting for a timer, but not past a deadline" {
  var job = start(`timer 1, 1000, 30; await r0, 1; remaining r1, 1; print 1, "{r0} {r1}"`)
  expect advance(edit job, 700) == ("", :time_up) and job.machine.now == 700
  expect advance(edit job) == ("1 29", :ended(0))
}

test result_of {
  ""                                  => ("", :ended(0))
  `open r0, "nothing", read; exit r0` => ("", :ended(255))
  `pipe r0, r1; read r0, r0, 0, 1`    => ("", :stuck)
  `pipe r0, r1; print r1, "a"; read r2, r0, -1, 1; read r3, r0, 0, 9; print 1, "{r2} {r3}"` => ("-1 1", :ended(0))
  `pipe r0, r1; write r2, r1, 0, 70000; print 1, "{r2}"` => ("65536", :ended(0))
  `set r0, 1; close 9`                => ("process 2 was killed at line 2: the descriptor isn't open\n", :ended(255))
  `div r0, 1, r0`                     => ("process 2 was killed at line 1: division by zero\n", :ended(255))
  `timer 0, -1, 0`                    => ("process 2 was killed at line 1: a number is out of range\n", :ended(255))
}

// Runs a job that writes to the console in a loop, and returns the size of each piece of output.
fn output_pieces(size: Int, count: Int) -> List<Int> {
  var job = start("again: write r0, 1, 0, {size}; add r1, r1, 1; jlt r1, {count}, again")
  var pieces = List<Int>()
  expect job.run(none, bytes => pieces.push(bytes.size)) == :ended(0)
  pieces
}

test "a job's large output isn't all held in memory" { expect output_pieces(65_536, 200).size > 1 }

test "whatever its writes' size, output comes whole, in pieces of at most 8 MiB" (
  shift: u8,
  count: u8,
) {
  size = 65_536 >> (shift % 17)
  pieces = output_pieces(size, 200 + Int(count))
  expect pieces.sum() == size * (200 + Int(count)) and pieces.all(piece => piece <= 8 << 20)
}

// Pauses a job at its second chance, which is the first after it has run, and returns the tick.
fn first_pause(source: Str) -> Time {
  var job = start(source)
  expect job.run_or_pause(none, _ => {}, paused => paused.busy_ticks > 0) == :time_up
  job.machine.now
}

test first_pause {
  "spin: jump spin"                      => 20_000
  "again: write r0, 1, 0, 1; jump again" => 771  // seven turns of 2,600, and 36 more calls
}

test "a large process can be paused after each fork and each exit" {
  var job = start(`
    again: dup2 1, r1 + 3; add r1, r1, 1; jlt r1, 20000, again
    fork r0; fork r0; exit 0
    `)
  _ = advance(edit job, 60_000)
  var task_counts = List<Int>()
  _ = job.run_or_pause(
    none,
    _ => {},
    running => {
      task_counts.push(running.machine.tasks.size - 1)
      false
    },
  )

  expect task_counts == [1, 2, 3, 2, 3, 2, 1]
}

test "a job that's paused at once runs nothing, and one that has ended isn't paused" {
  var job = start("fork r0; fork r0; exit 3")
  expect job.run_or_pause(none, _ => {}, _ => true) == :time_up and job.machine.now == 0

  var lone = start("again: add r0, r0, 1; jlt r0, 9999, again; set r0, 0; exit 3")
  expect lone.run_or_pause(none, _ => {}, paused => paused.busy_ticks > 0) == :ended(3)
  expect lone.machine.now == pause_effort
}

test "a random job that's paused at every chance prints the same, tick for tick" (seed: u32) {
  set_time_limit(120s)
  var paused = start(random_job(seed)), steady = start(random_job(seed))
  loop {
    from = paused.machine.now
    var printed = List<u8>()
    outcome =
      paused.run_or_pause(5000, bytes => printed.extend(bytes), job => job.machine.now > from)
    var expected = ""
    while steady.machine.now < paused.machine.now { expected.add(advance(edit steady, 1).0) }
    expect printed.utf8_lossy() == expected
    if outcome != :time_up or paused.machine.now == 5000 { return }
  }
}
