// A job can't tell that it was frozen. These tests compare a run that's never interrupted with one
// that's saved, read back and restored on a new machine again and again.
import crc
import random
import ./freezer
import ./helpers { advance, start }
import ./images
import ./jobs { Job, Outcome }
import ./random_jobs { random_job }
import ./restorer
import ./snapshots { snapshot }
import ./soundness { is_sound }

fn move_to_new_machine(job: Job) -> Job {
  restorer.restore(images.decode(images.encode(freezer.freeze(job))))
}

// Runs both copies in step, so that it also compares the tick at which each thing is printed.
fn expect_same_runs(source: Str, next_stretch: fn() -> Int) {
  var steady = start(source), moved = start(source)
  for _ in 0..400 {
    ticks = next_stretch()
    (printed, outcome) = advance(edit steady, ticks)
    expect advance(edit moved, ticks) == (printed, outcome)
    if outcome != :time_up { return }
    moved = move_to_new_machine(moved)

    // This also finds a loss that the job would never have looked at.
    expect snapshot(moved.machine) == snapshot(steady.machine)

    // The proof that an image is consistent starts from this.
    expect is_sound(steady) and is_sound(moved)
  }
}

test "a random job prints the same, however often it's frozen" (seed: u32) {
  set_time_limit(120s)
  var rng = random.new(seed)
  source = random_job(seed)
  expect_same_runs(source, () => 1 + rng.below(120))
}

// Eight processes take turns at both ends of one pipe, and each says when it gets through.
fn crowded_job(edit rng: random.Rng, sizes: [Int]) -> Text {
  // Where most of them read, the pipe is mostly empty, and where most write, it's mostly full.
  reader_share = 1 + rng.below(5)
  var source = "pipe r1, r2; fork r0; fork r0; fork r0; getpid r4; jump r4 + 4\n"
  for pid in 2..10 { source.add("jump start{pid}\n") }
  for pid in 2..10 {
    source.add("start{pid}:\n")
    is_reader = rng.below(6) < reader_share
    for _ in 0..4 + rng.below(8) {
      size = sizes[rng.below(sizes.size)]
      source.add("timer 0, {1 + rng.below(40)}, 0; await r0, 0; ")
      source.add(if is_reader { "read r0, r1, 0, {size}" } else { "write r0, r2, 0, {size}" })
      source.add("; print 1, \"{pid}:\{r0} \"\n")
    }

    source.add("exit 0\n")
  }

  source
}

// A restoration wakes everyone, so this finds a waiter that the steady run should have woken.
test "processes that crowd one pipe get through in the same order" (seed: u32) {
  set_time_limit(120s)
  var rng = random.new(seed)
  sizes: List<Int> = each([1, 30_000, 65_536], List.filled_by(32, at => (at + 1) * 2048))
  source = crowded_job(edit rng, sizes)
  expect_same_runs(source, () => 1)
}

test "a job that gets stuck on the tick of its freeze ends the same way after a restoration" {
  // The sixth tick is the child's exit, which leaves its parent waiting for ever.
  source = "pipe r1, r2; fork r0; jeq r0, 0, child; read r0, r1, 0, 1; child: set r3, 1; exit 0"
  expect_same_runs(source, () => 1)
}

test "a job can be frozen after every single tick" {
  expect_same_runs(
    `
      pipe r1, r2; timer 0, 40, 25; fork r0; jeq r0, 0, child
      close r2
      again: read r3, r1, 0, 2; write r0, 1, 0, r3; jne r3, 0, again
      await r3, 0; wait r0, r1; print 1, "{r0} {r1} {r3}"; exit 0
      child: setsid r0; fork r0; jeq r0, 0, orphan; exit 5
      orphan: timer 0, 30, 30
      tick: await r0, 0; getppid r0; getsid r3; print r2, "{r0} {r3},"; add r4, r4, 1; jlt r4, 4, tick
      `,
    () => 1,
  )
}

// The checksum is put right, so the damage reaches the checks, the planner and the kernel.
test "a forged image is refused, or else restored exactly and safe to run" (seed: u32) {
  set_time_limit(120s)
  var rng = random.new(seed), job = start(random_job(seed))
  _ = advance(edit job, rng.below(600))
  var original = freezer.freeze(job)
  for edit pipe in original.pipes { pipe.truncate(4) }  // Most changes would land in these bytes.
  file = images.encode(original)
  for _ in 0..100 {
    var forged = copy file
    for _ in 0..=rng.below(2) {
      forged[forged.size - 1 - rng.below(min(forged.size - 8, 900))] = u8(rng.below(16))
    }

    forged.store_le32(4, crc.crc32(0, forged[8..]))
    image = images.decode(forged) catch _ { continue }
    var restored = restorer.restore(image) catch error {
      // Only a slip in the planner gives these, whatever the image.
      expect error is not :refused(_, :off_plan) | :init_holds_files
      continue
    }

    expect freezer.freeze(restored) == image
    _ = advance(edit restored, 300)
  }
}
