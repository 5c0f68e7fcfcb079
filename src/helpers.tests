import ./assembler
import ./jobs { Job, Outcome }
import ./timers { Time }

// Starts a job whose lines may be separated by semicolons.
pub fn start(source: Str) -> Job { Job.start(assembler.assemble(source.replace(";", "\n"))) }

// Runs a job for some ticks, or to its end, and returns what it printed meanwhile.
pub fn advance(edit job: Job, ticks: Int? = none) -> (Text, Outcome) {
  var printed = List<u8>(), deadline: Time? = none
  if ticks is some(count) { deadline = job.machine.now + count }
  outcome = job.run(deadline, bytes => printed.extend(bytes))
  (printed.utf8_lossy(), outcome)
}
