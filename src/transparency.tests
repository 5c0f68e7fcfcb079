// A job can't tell that it was frozen. These tests compare a run that's never interrupted with one
// that's saved, read back and restored on a new machine again and again.
import crc
import random
import ./freezer
import ./helpers { advance, start }
import ./images
import ./jobs { Job, Outcome }
import ./restorer

// Each fragment does something that an image has to keep, or prints what a process can see of it.
// r1 is a descriptor, r2 a process group, r3 an address and r4 a running sum of results.
fn random_fragment(edit rng: random.Rng) -> Text {
  descriptor = 3 + rng.below(5)
  small = rng.below(4)
  address = 4096 * rng.below(6) + 4088 * rng.below(2)
  match rng.below(30) {
    0 | 1 | 2 => "fork r0"
    3 => "fork r0; jeq r0, 0, NEXT; exit {small}"
    4 => "fork r0; jne r0, 0, NEXT; setpgid r0, 0; fork r0; jeq r0, 0, NEXT; exit {small}"
    5 => "setsid r0"
    6 => "setpgid r0, {rng.below(7)}"
    7 => "wait r0, r5; add r4, r4, r5"
    8 => "getppid r5; getpgid r6; getsid r7; print 1, \"<\{r5} \{r6} \{r7}>\""
    9 | 10 => "open r0, \"f{rng.below(2)}\", {["read", "write", "append", "update"][small]}"
    11 | 12 => "pipe r1, r0"
    13 => "pipe r1, r0; dup2 r1, {descriptor}"
    14 => "open r1, \"f0\", update; dup2 r1, {descriptor}"
    15 => "dup2 1, {descriptor}; close {descriptor}"
    16 | 17 | 18 => "write r0, {descriptor}, {address}, {[1, 9, 5000, 40_000][small]}"
    19 | 20 => "read r0, {descriptor}, {address}, {[1, 3, 9, 30_000][small]}"
    21 => "tell r0, {descriptor}"
    22 =>
      "open r1, \"f{rng.below(2)}\", update; map r1, {4096 * rng.below(9)}, 4096, {4096 * small}"
    23 | 24 => "store {address}, r4"
    25 => "load r0, {address}"
    26 => "timer {small}, {1 + rng.below(400)}, {rng.below(2) * rng.below(90)}"
    27 => "await r0, {small}"
    28 => "remaining r0, {small}"
    else => "set r0, {rng.below(150)}; SELF: sub r0, r0, 1; jlt 0, r0, SELF"
  }
}

// After each fragment, the job prints a hash of every result so far.
fn random_job(edit rng: random.Rng) -> Text {
  var source = ""
  for at in 0..10 + rng.below(30) {
    source.add(random_fragment(edit rng).replace("NEXT", "next{at}").replace("SELF", "self{at}"))
    source.add("; next{at}: mul r4, r4, 31; add r4, r4, r0; getpid r0; print 1, \"\{r0}:\{r4} \"\n")
  }

  source
}

fn move_to_new_machine(job: Job) -> Job {
  restorer.restore(images.decode(images.encode(freezer.freeze(job))))
}

// Runs both copies in step, so that it also compares the tick at which each thing is printed.
fn expect_same_runs(source: Str, next_stretch: fn() -> Int) {
  var steady = start(source), moved = start(source)
  for _ in 0..400 {
    ticks = next_stretch()
    (printed, outcome) = advance(edit steady, ticks)
    expect advance(edit moved, ticks) == (printed, outcome)
    if outcome != :time_up { return }
    moved = move_to_new_machine(moved)
  }
}

test "a random job prints the same, however often it's frozen" (seed: u32) {
  set_time_limit(120s)
  var rng = random.new(seed)
  source = random_job(edit rng)
  expect_same_runs(source, () => 1 + rng.below(120))
}

test "a job can be frozen after every single tick" {
  expect_same_runs(
    `
      pipe r1, r2; timer 0, 40, 25; fork r0; jeq r0, 0, child
      close r2
      again: read r3, r1, 0, 2; write r0, 1, 0, r3; jne r3, 0, again
      await r3, 0; wait r0, r1; print 1, "{r0} {r1} {r3}"; exit 0
      child: setsid r0; fork r0; jeq r0, 0, orphan; exit 5
      orphan: timer 0, 30, 30
      tick: await r0, 0; getppid r0; getsid r3; print r2, "{r0} {r3},"; add r4, r4, 1; jlt r4, 4, tick
      `,
    () => 1,
  )
}

// The checksum is put right, so the damage reaches the checks, the planner and the kernel.
test "a forged image is refused, or else restored exactly and safe to run" (seed: u32) {
  set_time_limit(120s)
  var rng = random.new(seed), job = start(random_job(edit rng))
  _ = advance(edit job, rng.below(600))
  var original = freezer.freeze(job)
  for edit pipe in original.pipes { pipe.truncate(4) }  // Most changes would land in these bytes.
  file = images.encode(original)
  for _ in 0..100 {
    var forged = copy file
    for _ in 0..=rng.below(2) {
      forged[forged.size - 1 - rng.below(min(forged.size - 8, 900))] = u8(rng.below(16))
    }

    forged.store_le32(4, crc.crc32(0, forged[8..]))
    image = images.decode(forged) catch _ { continue }
    var restored = restorer.restore(image) catch _ { continue }
    expect freezer.freeze(restored) == image
    _ = advance(edit restored, 300)
  }
}
