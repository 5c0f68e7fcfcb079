// The steps of a restoration. Each is one system call by one process.
import ./descriptors { Descriptor }
import ./family { Pid }
import ./kernel { Kernel }
import ./refusals { Refusal }

// Why a process is spawned. All but a member are helpers, which exit before the job resumes.
pub type Role =
  | member
  | session_founder  // stands in for one that has exited
  | group_founder    // likewise
  | orphan_parent    // brings orphans into a session whose leader is still there
  | group_holder     // keeps a group alive while its founder leaves it

pub type Call =
  | spawn(child: Pid, inherited: List<Descriptor>, role: Role)
  | setsid
  | setpgid(group: Pid)
  | exit(status: u8)
  | wait(child: Pid)
  | set_next_pid(Pid)

pub data Step { pid: Pid, call: Call }

pub fn Step.perform(self, edit machine: Kernel) fails Refusal {
  if not machine.tasks.has(@pid) { fail Refusal.no_process }
  match @call {
    :spawn(child, inherited, _) => machine.spawn(@pid, child, inherited)
    :setsid => machine.family.setsid(@pid)
    :setpgid(group) => machine.family.setpgid(@pid, group)
    :exit(status) => machine.exit(@pid, status)
    :wait(child) => machine.family.wait_for(@pid, child)
    :set_next_pid(pid) => machine.family.next_pid = pid
  }
}
