import random
import ./family { Pid }
import ./files { Mode, OpenFile }
import ./freezer
import ./helpers { image_after }
import ./jobs { Job }
import ./kernel { Kernel }
import ./programs { Program }
import ./restorer
import ./snapshots { snapshot }

// Leaves out the call that sets the registers, which every live process makes.
fn calls_of(pid: Pid, source: Str) -> List<Call> {
  calls = plan(image_after(900, source)).filter(step => step.pid == pid).map(step => step.call)
  calls.filter(call => call is not :set_context(_))
}

test "a file is opened by the nearest common ancestor, and handed only to those that use it" {
  source = `
    close 0; close 1; close 2
    fork r0; jeq r0, 0, spin
    open r0, "/dev/console", write
    fork r0; jeq r0, 0, spin; fork r0; jeq r0, 0, spin
    close 0
    spin: jump spin
    `
  expect calls_of(2, source) == [
    :spawn(3, [], :member),
    :open(none, :write, 0),
    :spawn(4, [0], :member),
    :spawn(5, [0], :member),
    :close(0),
  ]
  expect calls_of(4, source).is_empty()
}

test "a pipe whose writer has gone is refilled before its write end is closed" {
  expect calls_of(
    2,
    `close 0; close 1; close 2; pipe r0, r1; print 1, "a"; close 1; spin: jump spin`,
  ) == [:pipe(0, 1), :refill(1, 0), :close(1)]
}

test "two descriptors that have traded places go through a spare" {
  expect calls_of(
    2,
    `close 2; pipe r0, r1; dup2 3, 0; dup2 2, 1; close 2; close 3; spin: jump spin`,
  ) == [:pipe(0, 1), :dup2(1, 2), :dup2(0, 1), :dup2(2, 0), :close(2)]
}

test "heirs get a file at the number that they want" {
  source = `
    close 0; close 1; close 2; pipe r0, r1; dup2 0, 8; dup2 1, 9; close 0; close 1
    fork r0; spin: jump spin
    `
  expect calls_of(2, source)
    == [:pipe(0, 1), :dup2(0, 8), :close(0), :dup2(1, 9), :close(1), :spawn(3, [8, 9], :member)]
  expect calls_of(3, source).is_empty()
}

test "a file whose users are far apart is lent by init" {
  // The last of a line of descent shares a file with an orphan.
  source = `
    close 0; close 1; close 2; set r3, GENERATIONS
    again: sub r3, r3, 1; jeq r3, 0, last; fork r0; jeq r0, 0, again; wait r0, r0
    last: open r0, "/dev/console", write; fork r0; jne r0, 0, spin; fork r0; jeq r0, 0, spin; exit 0
    spin: jump spin
    `
  near = source.replace("GENERATIONS", "8")
  expect calls_of(8, near) == [:spawn(9, [0], :member), :close(0)]

  far = source.replace("GENERATIONS", "9")
  expect calls_of(1, far)[..4]
    == [:spawn(2, [], :member), :spawn(12, [], :member), :open(none, :write, 0), :close(0)]
  expect calls_of(10, far) == [:spawn(11, [], :member), :dup_from(1, 0, 0)]
  expect calls_of(12, far) == [:dup_from(1, 0, 0)]
}

fn live_pids(machine: Kernel) -> List<Pid> { machine.tasks.keys().filter(pid => pid != 1).sorted() }

fn make_random_call(edit machine: Kernel, edit rng: random.Rng) {
  pid = rng.choice(live_pids(machine)) else return
  descriptor = rng.below(7)
  match rng.below(12) {
    0 | 1 => _ = machine.fork(pid)
    2 => if pid != 2 { machine.exit(pid, 0) }
    3 => machine.family.setsid(pid)
    4 => _ = machine.open(pid, "/dev/console", Mode.all[rng.below(4)])
    5 => _ = machine.pipe(pid)
    6 | 7 => machine.dup2(pid, descriptor, rng.below(9))
    8 | 9 => machine.close(pid, descriptor)
    10 => _ = machine.write(pid, descriptor, rng.bytes(3))
    else => _ = machine.read(pid, descriptor, 2)
  }
}

fn image_of(machine: Kernel) -> Image { freezer.freeze(Job { program: Program {}, machine }) }

fn expect_same_sharing(original: Kernel) {
  image = image_of(original)
  restored = restorer.restore(image).machine
  expect snapshot(restored) == snapshot(original)
  expect restored.tasks[1].descriptors.entries().is_empty()
  expect image_of(restored) == image
}

test "descriptors share after a restoration just as they did before" (seed: u32) {
  var rng = random.new(seed), original = Kernel.start_job()
  for _ in 0..120 {
    make_random_call(edit original, edit rng) catch _ {}
  }

  expect_same_sharing(original)
}

// The open files on the disk that init lends.
fn lent_disk_files(image: Image) -> List<OpenFile> {
  tree = lineage.plan(image.processes.map(process => process.identity), image.next_pid)
  lent = inheritance.plan(image, tree.nodes).lent.map(file => image.open_files[file])
  lent.filter(file => file.target is :disk(_))
}

test "a disk file keeps its sharing, mode and position, however far apart its users are" {
  (generations, mode, position) = (each(1, 8, 9, 20), each(Mode.all), each(0, 2, 6, 1 << 40))
  var machine = Kernel.start_job()
  _ = machine.write(2, machine.open(2, "log", :write), "abcdef")
  machine.close(2, 3)

  // Descriptors 3 and 4 are separate, though they look alike, and 5 shares with 3.
  for _ in 0..2 { machine.seek(2, machine.open(2, "log", mode), position) }
  machine.dup2(2, 3, 5)

  var last: Pid = 2
  for _ in 0..generations { last = machine.fork(last) }
  for between in 3..last {
    for descriptor in 3..=5 { machine.close(between, descriptor) }
  }

  // The last has one more of its own.
  machine.seek(last, machine.open(last, "log", mode), position)
  expect lent_disk_files(image_of(machine)).size == if generations > 8 { 2 } else { 0 }
  expect_same_sharing(machine)
}

// How many descriptors the plan's spawns hand down, and how many the processes end up with.
fn inherited_and_kept(image: Image) -> (Int, Int) {
  inherited = plan(image).sum(step => if step.call is :spawn(_, given, _) { given.size } else { 0 })
  (inherited, image.processes.sum(process => process.task?.descriptors.size else 0))
}

test "a chain whose every link has a pipe to an orphan doesn't hand all the pipes down" {
  (inherited, kept) = inherited_and_kept(image_after(90_000, `
    again: pipe r1, r2; fork r0; jeq r0, 0, launcher
    wait r0, r0; close r2; fork r0; jne r0, 0, sleep
    close r1; add r3, r3, 1; jlt r3, 500, again; jump sleep
    launcher: fork r0; jeq r0, 0, sleep; exit 0
    sleep: timer 0, 100000, 0; await r0, 0
    `))
  expect kept == 4503 and inherited < 2 * kept
}

// There are few names and positions, so that separate open files often look alike.
fn open_disk_file(edit machine: Kernel, pid: Pid, edit rng: random.Rng) {
  descriptor = machine.open(pid, "f{rng.below(2)}", Mode.all[rng.below(4)]) catch :no_file {
    return
  }

  machine.seek(pid, descriptor, rng.below(3))
}

// Mostly one long line of descent, with orphans and side branches, in which each process has only a
// few descriptors.
fn deep_family(edit rng: random.Rng, moves: Int) -> Kernel {
  session_length = 1 + rng.below(100)
  var machine = Kernel.start_job(), youngest: Pid = 2
  for _ in 0..moves {
    match rng.below(10) {
      0 | 1 => youngest = machine.fork(youngest)
      2 => _ = machine.fork(youngest)
      3 | 4 => {
        launcher = machine.fork(youngest)
        _ = machine.fork(launcher)
        machine.exit(launcher, 0)
      }
      5 => if rng.below(session_length) == 0 {
        machine.family.setsid(youngest) catch _ {}
      }
      6 => _ = machine.open(youngest, "/dev/console", :write)
      7 => open_disk_file(edit machine, youngest, edit rng)
      else => _ = machine.write(youngest, machine.pipe(youngest).1, rng.bytes(2))
    }

    for entry in machine.tasks[youngest].descriptors.entries() {
      if rng.below(4) == 0 { machine.close(youngest, entry.descriptor) }
    }
  }

  machine
}

test "however deep a family is, its plan is right, and is in proportion to its image" (seed: u32) {
  set_time_limit(120s)
  var rng = random.new(seed)
  machine = deep_family(edit rng, rng.below(1500))
  expect_same_sharing(machine)

  image = image_of(machine)
  (inherited, kept) = inherited_and_kept(image)
  expect inherited + plan(image).size <= 10 * (kept + image.processes.size)
}

test "the deep families have disk files to lend, in every mode and at every position" {
  var rng = random.new(0)
  var lent = List<OpenFile>()
  for _ in 0..5 {
    lent.extend(lent_disk_files(image_of(deep_family(edit rng, 1500))))
  }

  expect Set.of(lent.map(file => (file.mode, file.position))).size == Mode.all.size * 3
}
