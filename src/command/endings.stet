// The ways that a command can end, with their messages and exit codes.
part of main

import system

table Success      | exit_code: u8 {
  as_asked         | 0
  frozen_by_signal | 6
}

// The ways that a command can fail. Those that hold a text hold the message for the user.
type Failure =
  | job_failed(Text)
  | bad_input(Text)
  | write_failed(Text)  // The folder still has its old image.
  | nothing_to_freeze
  | save_unfinished(Text)  // The new image has replaced the old one, or may have.
  | export_incomplete

fn Failure.message(self) -> Str {
  match self {
    :job_failed(text) | :bad_input(text) | :write_failed(text) | :save_unfinished(text) => text
    :nothing_to_freeze => "the job has finished, so there's nothing to freeze"
    :export_incomplete => "some of the job's files weren't exported"
  }
}

table Failure.exit_code(self) -> u8 {
  :job_failed(_)      => 1
  :bad_input(_)       => 2
  :write_failed(_)    => 3
  :export_incomplete  => 3
  :nothing_to_freeze  => 4
  :save_unfinished(_) => 5
}

fn Failure.report(self) {
  if self is :export_incomplete { return }  // The export has named each file that it left out.
  Log.line("ptc: {system.unquoted_line(@message())}")
}
