// The reasons for which the kernel refuses a system call, or a step of a restoration.

pub table Refusal | message: Str {
  no_process      | "there's no such process"
  id_in_use       | "that id is in use"
  no_child        | "there's no such child"
  no_group        | "the session has no such group"
  leads_session   | "a session's leader can't change its group"
  founded_group   | "a group has this process's id"
  bad_descriptor  | "the descriptor isn't open"
  no_file         | "there's no such file"
  wrong_mode      | "the file isn't open for that"
  not_on_disk     | "it isn't a file on the disk"
  broken_pipe     | "the pipe has no reader"
  out_of_range    | "a number is out of range"
  already_mapped  | "those pages overlap another mapping"
  off_plan        | "its result isn't the one that was planned"
}
