// The machine's disk, pipes and console, and the open files through which processes reach them.
//
// An open file is what POSIX calls an open file description. Descriptors that refer to the same
// one share its position.
import ./family { Pid }
import ./pages { Frames, PageTable }
import ./pipes
import ./refusals { Refusal }
import ./waiters { Waiters }

pub const console_path = "/dev/console"
pub const max_file_size = 1 << 48

pub type Offset = Int where 0 <= it <= max_file_size

pub table Mode | can_read: Bool | can_write: Bool {
  read         | true           | false
  write        | false          | true
  append       | false          | true
  update       | true           | true
}

// A file on the disk, or a pipe, is identified by its number.
pub type Target = console | disk(Size) | pipe(Size)

pub data OpenFile { target: Target, mode: Mode, position: Offset = 0 }
pub data DiskFile { path: Text, size: Offset = 0, pages: PageTable = PageTable.new() }

// Each end of a pipe is a single open file, however many descriptors refer to it.
type Pipe {
  buffer: pipes.Buffer = pipes.Buffer.new(),
  has_reader: Bool = true,
  has_writer: Bool = true,
  readers: Waiters = Waiters.new(),
  writers: Waiters = Waiters.new(),
}

type Slot { file: OpenFile, descriptor_count: Int = 1 }

pub type Files {
  pub disk: List<DiskFile> = [],
  pub console: List<u8> = [],  // what's been printed and not yet collected
  pub woken: List<Pid> = [],   // the processes that had to wait at a pipe, and should try again
  paths: Map<Text, Size> = Map(),
  slots: Map<Int, Slot> = Map(),
  pipes: Map<Int, Pipe> = Map(),
  next_id: Size = 0,
}

pub fn Files.new() -> Files { Files {} }

// No file has pages past its end, each open file's target exists, and a pipe has one of each end.
pub fn Files.is_sound(self) -> Bool {
  (@disk.all(file => file.pages.is_below(file.size.ceil_div(pages.page_size))))
    and every id, slot in @slots {
      match slot.file.target {
        :console => true
        :disk(number) => number < @disk.size
        :pipe(_) => every other_id, other in @slots {
          other_id == id
            or other.file.target != slot.file.target
            or other.file.mode.can_read != slot.file.mode.can_read
        }
      }
    }
}

pub fn Files.open_file(self, id: Int) -> OpenFile { @slots[id].file }

pub fn Files.unread(self, pipe: Int) -> [u8] { @pipes[pipe].buffer.unread() }

// What those two give, for claims.
pub spec fn Files.find_open_file(self, id: Int) -> OpenFile? { @slots.get(id)?.file }

pub spec fn Files.find_unread(self, pipe: Int) -> [u8]? { (try @pipes.get(pipe)).buffer.unread() }

fn Files.new_id(edit self) -> Size {
  @next_id += 1
  @next_id - 1
}

fn Files.add(edit self, file: OpenFile) -> Int {
  id = @new_id()
  @slots[id] = Slot { file }
  id
}

// Returns a new open file. A missing file is created if the mode can write.
pub fn Files.open(edit self, path: Str, mode: Mode) -> Int {
  if path == console_path { return @add(OpenFile { target: :console, mode }) }
  if not @paths.has(path) {
    if not mode.can_write { fail Refusal.no_file }
    @paths[path] = @disk.size
    @disk.push(DiskFile { path })
  }

  @add(OpenFile { target: :disk(@paths[path]), mode })
}

// Returns the open files for a new pipe's read end and write end.
pub fn Files.open_pipe(edit self) -> (Int, Int) {
  pipe = @new_id()
  @pipes[pipe] = Pipe {}
  reader = @add(OpenFile { target: :pipe(pipe), mode: :read })
  (reader, @add(OpenFile { target: :pipe(pipe), mode: :write }))
}

// Counts one more descriptor that refers to the open file.
pub fn Files.retain(edit self, id: Int) { @slots[id].descriptor_count += 1 }

pub fn Files.release(edit self, id: Int) {
  @slots[id].descriptor_count -= 1
  if @slots[id].descriptor_count > 0 { return }

  file = @open_file(id)
  @slots.swap_remove(id)
  :pipe(number) = file.target else return
  edit pipe = @pipes[number]
  pipe.readers.wake_all(edit @woken)
  pipe.writers.wake_all(edit @woken)
  if file.mode.can_read { pipe.has_reader = false } else { pipe.has_writer = false }
  if not pipe.has_reader and not pipe.has_writer { @pipes.swap_remove(number) }
}

// This has to follow every transfer, since the waiters that are left rely on it.
fn Pipe.wake_next(edit self, running: Pid, edit woken: List<Pid>) {
  unread = @buffer.unread().size
  @readers.wake_next(unread, running, edit woken)
  @writers.wake_next(pipes.capacity - unread, running, edit woken)
}

pub fn Files.disk_number(self, id: Int) -> Size {
  :disk(number) = @open_file(id).target else fail Refusal.not_on_disk
  number
}

pub fn Files.seek(edit self, id: Int, position: Int) {
  _ = @disk_number(id)
  @slots[id].file.position = Offset.of(position) else fail Refusal.out_of_range
}

// Files only grow, so a page that's mapped into a process stays part of its file.
pub fn DiskFile.grow(edit self, size: Int) {
  @size = max(@size, Offset.of(size) else fail Refusal.out_of_range)
}

// Returns no bytes at the end of a file, and none if `caller` has to wait until it's woken.
pub fn Files.read(edit self, memory: Frames, id: Int, limit: Size, caller: Pid) -> List<u8>? {
  file = @open_file(id)
  if not file.mode.can_read { fail Refusal.wrong_mode }
  match file.target {
    :console => List<u8>()
    :disk(number) => {
      size = (@disk[number].size - file.position).clamp(0, limit)
      @slots[id].file.position += size
      @disk[number].pages.read(memory, file.position, size)
    }
    :pipe(number) => {
      edit pipe = @pipes[number]
      if limit > 0 and pipe.buffer.unread().is_empty() and pipe.has_writer {
        pipe.readers.add(caller, need: 1)
        return none
      }

      bytes = pipe.buffer.read(limit)
      pipe.wake_next(caller, edit @woken)
      bytes
    }
  }
}

// Writes all of the bytes, or returns false and writes none if `caller` has to wait.
pub fn Files.write(edit self, edit memory: Frames, id: Int, bytes: [u8], caller: Pid) -> Bool {
  file = @open_file(id)
  if not file.mode.can_write { fail Refusal.wrong_mode }
  if bytes.is_empty() { return true }
  match file.target {
    :console => @console.extend(bytes)
    :disk(number) => {
      start = if file.mode == :append { @disk[number].size } else { file.position }
      @disk[number].grow(start + bytes.size)
      @disk[number].pages.write(edit memory, start, bytes)
      @slots[id].file.position = start + bytes.size
    }
    :pipe(number) => {
      edit pipe = @pipes[number]
      if not pipe.has_reader { fail Refusal.broken_pipe }
      if bytes.size > pipes.capacity { fail Refusal.out_of_range }
      if not pipe.buffer.write(bytes) {
        pipe.writers.add(caller, need: bytes.size)
        return false
      }

      pipe.wake_next(caller, edit @woken)
    }
  }

  true
}
