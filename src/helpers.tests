import ./assembler
import ./freezer
import ./images { Image }
import ./jobs { Job, Outcome }
import ./timers { Time }

// Starts a job whose lines may be separated by semicolons.
pub fn start(source: Str) -> Job { Job.start(assembler.assemble(source.replace(";", "\n"))) }

// Runs a job for some ticks, or to its end, and returns what it printed meanwhile.
pub fn advance(edit job: Job, ticks: Int? = none) -> (Text, Outcome) {
  var printed = List<u8>(), deadline: Time? = none
  if ticks is some(count) { deadline = job.machine.now + count }
  outcome = job.run(deadline, bytes => printed.extend(bytes))
  (printed.utf8_lossy(), outcome)
}

pub fn image_after(ticks: Int, source: Str) -> Image {
  var job = start(source)
  _ = advance(edit job, ticks)
  freezer.freeze(job)
}

// Has one of everything: a parent, its live child and its zombie, with a file, a pipe and so on.
pub fn sample_image() -> Image {
  image_after(500, `
    open r0, "a", update; print 3, "abc"; map r0, 4096, 4096, 0; store 8, 1
    pipe r0, r1; print r1, "unread"
    fork r0; jeq r0, 0, spin; fork r0; jeq r0, 0, done; timer 0, 900, 7
    spin: jump spin
    done:
    `)
}
