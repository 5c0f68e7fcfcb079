// A plain account of a machine's state, for tests to compare. It shares no code with the freezer,
// so it sees whatever that drops or mixes up.
import ./family { Identity, Pid, init_pid }
import ./files { Mode }
import ./kernel { Context, Kernel }
import ./pages { PageTable, zero_frame }
import ./scheduler { Turn }
import ./spaces { Mapping }
import ./timers { Setting }

// The contents of each page that isn't all zeros.
pub type Pages = Map<Int, List<u8>>

// A process and one of its descriptors. A shared object is named by the first one that leads to it.
pub type User = (Pid, Int)

pub type Reached = console | disk(path: Text) | pipe(User, unread: List<u8>)

pub data DescriptorState { open_file: User, mode: Mode, position: Int, reached: Reached }

pub data TaskState {
  context: Context,
  pages: Pages,
  mappings: List<Mapping>,
  timers: Map<Int, Setting>,
}

pub data Snapshot {
  identities: List<Identity>,
  next_pid: Pid,
  turn: Turn,
  disk: List<(Text, Int, Pages)>,
  tasks: Map<Pid, TaskState>,
  descriptors: Map<User, DescriptorState>,
}

pub fn snapshot(machine: Kernel) -> Snapshot {
  Snapshot {
    identities: machine.family.identities(),
    next_pid: machine.family.next_pid,
    turn: machine.scheduler.turn,
    disk: machine.files.disk.map(
      file => (file.path, Int(file.size), pages_of(machine, file.pages))
    ),
    tasks: Map.of(machine.tasks.keys(), pid => (pid, task_state(machine, pid))),
    descriptors: descriptor_states(machine),
  }
}

fn pages_of(machine: Kernel, page_table: PageTable) -> Pages {
  var contents: Pages = Map()
  for page, frame in page_table.frames {
    bytes = machine.memory.page(frame)
    if bytes != machine.memory.page(zero_frame) { contents[page] = bytes }
  }

  contents
}

fn task_state(machine: Kernel, pid: Pid) -> TaskState {
  task = machine.tasks[pid]
  TaskState {
    context: task.context,
    pages: pages_of(machine, task.space.private),
    mappings: task.space.mappings,
    timers: Map.of(task.timers.keys(), id => (id, machine.timer(pid, id))),
  }
}

fn descriptor_states(machine: Kernel) -> Map<User, DescriptorState> {
  var states = Map<User, DescriptorState>()
  var file_users = Map<Int, User>(), pipe_users = Map<Int, User>()
  for pid in machine.tasks.keys().sorted() {
    for entry in machine.tasks[pid].descriptors.entries() {
      user: User = (pid, entry.descriptor)
      file = machine.files.open_file(entry.file)
      states[user] = DescriptorState {
        open_file: file_users.get_or_insert(entry.file, user),
        mode: file.mode,
        position: file.position,
        reached: match file.target {
          :console => :console
          :disk(number) => :disk(machine.files.disk[number].path)
          :pipe(pipe) => :pipe(pipe_users.get_or_insert(pipe, user), machine.files.unread(pipe))
        },
      }
    }
  }

  states
}
