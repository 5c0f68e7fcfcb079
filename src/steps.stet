// The steps of a restoration. Each is one system call by one process.
import ./descriptors { Descriptor }
import ./family { Pid }
import ./files { Mode }
import ./images { Image }
import ./kernel { Kernel }
import ./refusals { Refusal }

// Why a process is spawned. All but a member are helpers, which exit before the job resumes.
pub type Role =
  | member
  | session_founder  // stands in for one that has exited
  | group_founder    // likewise
  | orphan_parent    // brings orphans into a session whose leader is still there
  | group_holder     // keeps a group alive while its founder leaves it

// A call that makes descriptors holds the numbers that the plan expects it to return. Files and
// pipes are named by their positions in the image.
pub type Call =
  | spawn(child: Pid, inherited: List<Descriptor>, role: Role)
  | setsid
  | setpgid(group: Pid)
  | exit(status: u8)
  | wait(child: Pid)
  | set_next_pid(Pid)
  | open(file: Size?, mode: Mode, opened: Descriptor)  // With no file, this opens the console.
  | pipe(read_end: Descriptor, write_end: Descriptor)
  | refill(write_end: Descriptor, pipe: Size)  // writes the bytes that were unread
  | seek(Descriptor, position: Int)
  | dup2(source: Descriptor, target: Descriptor)
  | close(Descriptor)

pub data Step { pid: Pid, call: Call }

pub fn Step.perform(self, image: Image, edit machine: Kernel) fails Refusal {
  if not machine.tasks.has(@pid) { fail Refusal.no_process }
  match @call {
    :spawn(child, inherited, _) => machine.spawn(@pid, child, inherited)
    :setsid => machine.family.setsid(@pid)
    :setpgid(group) => machine.family.setpgid(@pid, group)
    :exit(status) => machine.exit(@pid, status)
    :wait(child) => machine.family.wait_for(@pid, child)
    :set_next_pid(pid) => machine.family.next_pid = pid
    :open(file, mode, opened) => {
      if machine.open(@pid, path_of(image, file), mode) != opened { fail Refusal.bad_descriptor }
    }
    :pipe(read_end, write_end) => {
      if machine.pipe(@pid) != (read_end, write_end) { fail Refusal.bad_descriptor }
    }
    :refill(write_end, pipe) => {
      if not machine.write(@pid, write_end, image.pipes[pipe]) { fail Refusal.out_of_range }
    }
    :seek(descriptor, position) => machine.seek(@pid, descriptor, position)
    :dup2(source, target) => machine.dup2(@pid, source, target)
    :close(descriptor) => machine.close(@pid, descriptor)
  }
}

fn path_of(image: Image, file: Size?) -> Str {
  if file is some(number) { image.disk[number].path } else { files.console_path }
}
