// The steps of a restoration. Each is one system call by one process.
import ./descriptors { Descriptor }
import ./family { Pid }
import ./files { Mode }
import ./images { Image, Run }
import ./kernel { Context, Kernel }
import ./pages { Frame }
import ./refusals { Refusal }
import ./scheduler { Turn }
import ./spaces { Mapping }
import ./timers { Setting }

// Why a process is spawned. All but a member are helpers, which exit before the job resumes.
pub type Role =
  | member
  | session_founder  // stands in for one that has exited
  | group_founder    // likewise
  | orphan_parent    // brings orphans into a session whose leader is still there
  | group_holder     // keeps a group alive while its founder leaves it

// A call that makes descriptors holds the numbers that the plan expects it to return. Files and
// pipes are named by their positions in the image.
pub type Call =
  | spawn(child: Pid, inherited: List<Descriptor>, role: Role)
  | setsid
  | setpgid(group: Pid)
  | exit(status: u8)
  | wait(child: Pid)
  | set_next_pid(Pid)
  | open(file: Size?, mode: Mode, opened: Descriptor)  // With no file, this opens the console.
  | pipe(read_end: Descriptor, write_end: Descriptor)
  | refill(write_end: Descriptor, pipe: Size)  // writes the bytes that were unread
  | seek(Descriptor, position: Int)
  | dup2(source: Descriptor, target: Descriptor)
  | dup_from(owner: Pid, source: Descriptor, opened: Descriptor)
  | close(Descriptor)
  | grow(Descriptor, size: Int)
  | clone_pages(Descriptor, Run)
  | map_private(Run)
  | map_shared(Descriptor, Mapping)
  | set_timer(id: Int, Setting)
  | set_context(Box<Context>)
  | set_turn(Turn)

pub data Step { pid: Pid, call: Call }

// `stored` has the frame that holds each of the image's pages.
pub fn Step.perform(self, image: Image, stored: [Frame], edit machine: Kernel) fails Refusal {
  if not machine.tasks.has(@pid) { fail Refusal.no_process }
  match @call {
    :spawn(child, inherited, _) => machine.spawn(@pid, child, inherited)
    :setsid => machine.family.setsid(@pid)
    :setpgid(group) => machine.family.setpgid(@pid, group)
    :exit(status) => machine.exit(@pid, status)
    :wait(child) => machine.family.wait_for(@pid, child)
    :set_next_pid(pid) => machine.family.next_pid = pid
    :open(file, mode, opened) => {
      if machine.open(@pid, path_of(image, file), mode) != opened { fail Refusal.off_plan }
    }
    :pipe(read_end, write_end) => {
      if machine.pipe(@pid) != (read_end, write_end) { fail Refusal.off_plan }
    }
    :refill(write_end, pipe) => {
      if not machine.write(@pid, write_end, image.pipes[pipe]) { fail Refusal.off_plan }
    }
    :seek(descriptor, position) => machine.seek(@pid, descriptor, position)
    :dup2(source, target) => machine.dup2(@pid, source, target)
    :dup_from(owner, source, opened) => {
      if machine.dup_from(@pid, owner, source) != opened { fail Refusal.off_plan }
    }
    :close(descriptor) => machine.close(@pid, descriptor)
    :grow(descriptor, size) => machine.grow(@pid, descriptor, size)
    :clone_pages(descriptor, run) =>
      machine.clone_pages(@pid, descriptor, run.first_page, frames_of(run, stored))
    :map_private(run) => machine.map_private(@pid, run.first_page, frames_of(run, stored))
    :map_shared(descriptor, mapping) => {
      machine.map(@pid, descriptor, mapping.first_page, mapping.page_count, mapping.file_page)
    }
    :set_timer(id, setting) => machine.set_timer(@pid, id, setting)
    :set_context(context) => machine.tasks[@pid].context = context.value
    :set_turn(turn) => machine.scheduler.turn = turn
  }
}

pub fn path_of(image: Image, file: Size?) -> Str {
  if file is some(number) { image.disk[number].path } else { files.console_path }
}

fn frames_of(run: Run, stored: [Frame]) -> List<Frame> {
  List.filled_by(run.page_count, offset => stored[run.stored(offset)])
}
