// The reasons for which the kernel refuses a system call.

pub table Refusal | message: Str {
  id_in_use       | "that id is in use"
  no_child        | "there's no such child"
  no_group        | "the session has no such group"
  leads_session   | "a session's leader can't change its group"
  founded_group   | "a group has this process's id"
}
