// The simulated machine and its system calls. Jobs and restorations both go through these calls,
// and each names the process that makes it.
import ./descriptors { Descriptor }
import ./family { Family, Pid, init_pid }
import ./files { Files, Mode }
import ./pages { Frame, Frames }
import ./refusals { Refusal }
import ./scheduler { Scheduler }
import ./spaces { Mapping, Space }
import ./timers { Setting, Time, Timer }

pub const register_count = 16

pub data Context {
  registers: [Int; register_count] = [0; register_count],
  next_instruction: Int = 0,
}

// What a process has while it's alive. A zombie has none of it.
pub data Task {
  context: Context = Context {},
  space: Space = Space.new(),
  descriptors: descriptors.Table = descriptors.Table.new(),
  timers: Map<Int, Timer> = Map(),
  waits_for_child: Bool = false,
}

// The number of pages, mappings and descriptors that a fork has to copy, and an exit to drop.
pub fn Task.size(self) -> Int {
  @space.private.frames.size + @space.mappings.size + @descriptors.size()
}

pub data Kernel {
  family: Family = Family.new(),
  tasks: Map<Pid, Task> = Map.of_pairs([(init_pid, Task {})]),
  memory: Frames = Frames.new(),
  files: Files = Files.new(),
  scheduler: Scheduler = Scheduler.new(),
  now: Time = 0,
}

// Returns a machine with a job's first process, which has the console as descriptors 0, 1 and 2.
pub fn Kernel.start_job() -> Kernel {
  var kernel = Kernel {}
  {
    pid = kernel.fork(init_pid)
    console = kernel.open(pid, files.console_path, :update)
    for descriptor in 1..=2 { kernel.dup2(pid, console, descriptor) }
  } catch refusal {
    panic("a new machine refused to start a job: {refusal.message}")
  }

  kernel
}

// Processes

// The child is a copy of its parent, without the timers, and is ready to run.
pub fn Kernel.fork(edit self, parent: Pid) -> Pid {
  child = @family.fork(parent)
  task = @tasks[parent]
  for entry in task.descriptors.entries() { @files.retain(entry.file) }
  space = task.space.share(edit @memory)
  @tasks[child] = Task { context: task.context, space, descriptors: task.descriptors }
  @scheduler.wake(child)
  child
}

// The child has empty memory and only the `inherited` descriptors. It's stopped until `resume`.
pub fn Kernel.spawn(edit self, parent: Pid, child: Pid, inherited: [Descriptor]) {
  var task = Task {}
  for descriptor in inherited {
    _ = task.descriptors.put(descriptor, @file(parent, descriptor))
  }

  @family.spawn(parent, child)
  for entry in task.descriptors.entries() { @files.retain(entry.file) }
  @tasks[child] = task
}

// Lets every process of the job run.
pub fn Kernel.resume(edit self) {
  for pid, _ in @tasks {
    if pid != init_pid { @scheduler.wake(pid) }
  }
}

pub fn Kernel.exit(edit self, pid: Pid, status: u8) {
  var task = @tasks.swap_remove(pid) else fail Refusal.no_process
  task.space.private.clear(edit @memory)
  for entry in task.descriptors.entries() { @files.release(entry.file) }
  @scheduler.suspend(pid)

  parent = @family.identity(pid).parent
  @family.exit(pid, status)
  if replace(edit @tasks[parent].waits_for_child, false) { @scheduler.wake(parent) }
}

// Returns a reaped child's id and status, or none if the caller has to wait.
pub fn Kernel.wait(edit self, pid: Pid) -> (Pid, u8)? {
  reaped = @family.wait_for_any(pid)
  @tasks[pid].waits_for_child = reaped is none
  reaped
}

// Descriptors

// Returns the open file that a descriptor refers to.
pub fn Kernel.file(self, pid: Pid, descriptor: Int) -> Int {
  @tasks[pid].descriptors.file(descriptor) else fail Refusal.bad_descriptor
}

pub fn Kernel.open(edit self, pid: Pid, path: Str, mode: Mode) -> Descriptor {
  file = @files.open(path, mode)
  @tasks[pid].descriptors.add(file)
}

// Returns the read end and the write end.
pub fn Kernel.pipe(edit self, pid: Pid) -> (Descriptor, Descriptor) {
  (reader, writer) = @files.open_pipe()
  read_end = @tasks[pid].descriptors.add(reader)
  (read_end, @tasks[pid].descriptors.add(writer))
}

pub fn Kernel.dup2(edit self, pid: Pid, source: Int, target: Int) {
  file = @file(pid, source)
  descriptor = Descriptor.of(target) else fail Refusal.out_of_range
  @files.retain(file)
  if @tasks[pid].descriptors.put(descriptor, file) is some(replaced) { @files.release(replaced) }
}

// Duplicates another process's descriptor, as pidfd_getfd does.
pub fn Kernel.dup_from(edit self, pid: Pid, owner: Pid, source: Int) -> Descriptor {
  file = @file(owner, source)
  @files.retain(file)
  @tasks[pid].descriptors.add(file)
}

pub fn Kernel.close(edit self, pid: Pid, descriptor: Int) {
  file = @tasks[pid].descriptors.remove(descriptor) else fail Refusal.bad_descriptor
  @files.release(file)
}

pub fn Kernel.seek(edit self, pid: Pid, descriptor: Int, position: Int) {
  @files.seek(@file(pid, descriptor), position)
}

pub fn Kernel.tell(self, pid: Pid, descriptor: Int) -> Int {
  file = @file(pid, descriptor)
  _ = @files.disk_number(file)
  @files.open_file(file).position
}

// Returns none if the caller has to wait.
pub fn Kernel.read(edit self, pid: Pid, descriptor: Int, limit: Size) -> List<u8>? {
  @files.read(@memory, @file(pid, descriptor), limit, pid)
}

// Returns false if the caller has to wait.
pub fn Kernel.write(edit self, pid: Pid, descriptor: Int, bytes: [u8]) -> Bool {
  file = @file(pid, descriptor)
  @files.write(edit @memory, file, bytes, pid)
}

// Makes a file at least this long.
pub fn Kernel.grow(edit self, pid: Pid, descriptor: Int, size: Int) {
  number = @writable_file(pid, descriptor)
  @files.disk[number].grow(size)
}

// Fills whole pages of a file without copying them, as copy_file_range can.
pub fn Kernel.clone_pages(edit self, pid: Pid, descriptor: Int, first_page: Size, frames: [Frame]) {
  number = @writable_file(pid, descriptor)
  @files.disk[number].pages.attach(edit @memory, first_page, frames)
}

fn Kernel.writable_file(self, pid: Pid, descriptor: Int) -> Size {
  file = @file(pid, descriptor)
  if not @files.open_file(file).mode.can_write { fail Refusal.wrong_mode }
  @files.disk_number(file)
}

// Memory

// Maps pages copy-on-write. The process mustn't have a shared mapping yet.
pub fn Kernel.map_private(edit self, pid: Pid, first_page: Size, frames: [Frame]) {
  if not @tasks[pid].space.mappings.is_empty() { fail Refusal.already_mapped }
  @tasks[pid].space.private.attach(edit @memory, first_page, frames)
}

// Shares part of a file, which has to be open for both reading and writing.
pub fn Kernel.map(
  edit self,
  pid: Pid,
  descriptor: Int,
  first_page: Size,
  page_count: Size,
  file_page: Size,
) {
  file = @file(pid, descriptor)
  mapping = Mapping { first_page, page_count, file: @files.disk_number(file), file_page }
  if @files.open_file(file).mode != :update { fail Refusal.wrong_mode }
  @tasks[pid].space.map(edit @memory, edit @files.disk, mapping)
}

// Timers

pub fn Kernel.set_timer(edit self, pid: Pid, id: Int, setting: Setting) {
  @tasks[pid].timers[id] = Timer.start(setting, @now)
}

// A timer that was never set is one that will never expire.
pub fn Kernel.timer(self, pid: Pid, id: Int) -> Setting {
  timer = @tasks[pid].timers.get(id) else return Setting { remaining: 0, interval: 0 }
  timer.setting(@now)
}

// Collects a timer's expirations, or returns none if the caller has to wait for one. It returns 0
// if there will never be one.
pub fn Kernel.await_timer(edit self, pid: Pid, id: Int) -> Int? {
  setting = @timer(pid, id)
  if setting.expirations > 0 { return @tasks[pid].timers[id].collect(@now) }
  if setting.remaining == 0 { return 0 }
  @scheduler.wake_at(@now + setting.remaining, pid)
  none
}
