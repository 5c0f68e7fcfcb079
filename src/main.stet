// The command line. This is the only module that reaches real files.
import cli
import io
import system
import ./assembler
import ./jobs { Job }

// Freezes a family of simulated processes into an image, and rebuilds it by system calls.
type Command =
  | run(job: cli.File)  // start a job from its source

Command is cli.Cli

// The ways that a command can fail. Each holds the message for the user.
type Failure = job_failed(Text) | bad_input(Text) | write_failed(Text)

fn load_job(path: Path) -> Job {
  source = io.read_text(path) catch error { fail Failure.bad_input("{error}") }
  program = assembler.assemble(source) catch error {
    fail Failure.bad_input("line {error.line}: {error.message}")
  }

  Job.start(program)
}

fn print(bytes: [u8]) {
  io.write_stdout(bytes) catch error { fail Failure.write_failed("output was lost: {error}") }
}

fn run(take job: Job) {
  match job.run(none, print) {
    :ended(0) | :time_up => {}
    :ended(status) => fail Failure.job_failed("the job exited with status {status}")
    :stuck => fail Failure.job_failed("the job is stuck: all of its processes are waiting")
  }
}

fn perform(command: Command) {
  match command {
    :run(source) => run(load_job(source.path()))
  }
}

fn report(exit_code: u8, message: Str) -> u8 {
  io.report(exit_code, "ptc: {system.unquoted_line(message)}")
}

fn main() -> u8 {
  command = cli.read<Command>("ptc") catch error { return cli.report(error) }
  perform(command) catch failure {
    return match failure {
      :job_failed(message) => report(1, message)
      :bad_input(message) => report(2, message)
      :write_failed(message) => report(3, message)
    }
  }

  0
}
