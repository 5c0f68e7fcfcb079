// Takes the image of a job.
//
// Shared objects are numbered in the order in which they're first met, and nothing of the kernel's
// own numbering or clock is kept. So two machines whose jobs are in the same state give equal
// images, which is how a restoration is checked.
import ./descriptors { Entry }
import ./files { Files, OpenFile }
import ./images { Image, Run, SavedFile, SavedProcess, SavedTask }
import ./jobs { Job }
import ./kernel { Task }
import ./packing
import ./pages { Frame, Frames, PageTable }
import ./timers { Time }

pub fn freeze(job: Job) -> Image {
  claim result.processes.map(process => process.identity) == job.machine.family.identities()

  machine = job.machine
  var store = PageStore.new(machine.memory), open_files = Numbering {}
  disk = machine.files.disk.map(file => {
    SavedFile { path: file.path, size: file.size, runs: store.add(machine.memory, file.pages) }
  })

  processes = machine.family.identities().map(identity => {
    task = machine.tasks.get(identity.pid) else return SavedProcess { identity, task: none }
    runs = store.add(machine.memory, task.space.private)
    SavedProcess { identity, task: save_task(task, runs, edit open_files, machine.now) }
  })

  (saved_files, pipes) = save_open_files(machine.files, open_files.ids)
  Image {
    program: job.program,
    pages: store.into_pages(),
    disk,
    pipes,
    open_files: saved_files,
    processes,
    next_pid: machine.family.next_pid,
    turn: machine.scheduler.turn,
  }
}

// Returns the open files, and the unread bytes of the pipes that they refer to.
fn save_open_files(files: Files, ids: [Int]) -> (List<OpenFile>, List<List<u8>>) {
  // Each keeps its position and mode, and each end of a pipe leads to exactly its unread bytes.
  claim result.0.size == ids.size
  claim every at, id in ids {
    if files.open_file(id).target is :pipe(pipe) {
      result.0[at].mode == files.open_file(id).mode
        and result.0[at].target is :pipe(number)
        and number < result.1.size
        and result.1[number] == files.unread(pipe)
    } else {
      result.0[at] == files.open_file(id)
    }
  }

  var saved = List<OpenFile>(), pipes = Numbering {}
  for done, id in ids {
    invariant every at in 0..done {
      if files.open_file(ids[at]).target is :pipe(pipe) {
        saved[at].mode == files.open_file(ids[at]).mode
          and saved[at].target is :pipe(number)
          and pipes.ids.get(number) == pipe
      } else {
        saved[at] == files.open_file(ids[at])
      }
    }

    var file = files.open_file(id)
    if file.target is :pipe(pipe) { file.target = :pipe(pipes.number(pipe)) }
    saved.push(file)
  }

  (saved, pipes.ids.map(pipe => copy files.unread(pipe)))
}

fn save_task(task: Task, take runs: List<Run>, edit open_files: Numbering, now: Time) -> SavedTask {
  claim result.timers.size == task.timers.size
  claim every id, timer in task.timers { result.timers.has((id, timer.setting(now))) }

  SavedTask {
    context: task.context,
    runs,
    mappings: task.space.mappings,
    descriptors: save_descriptors(task.descriptors.entries(), edit open_files),
    timers: task.timers.map((id, timer) => (id, timer.setting(now))).sorted_by(timer => timer.0),
  }
}

fn save_descriptors(entries: [Entry], edit open_files: Numbering) -> List<Entry> {
  // Each descriptor is saved with the number of its own open file, and no earlier number changes.
  // As no file has two numbers, descriptors share in the image exactly when they did in the kernel.
  claim result.size == entries.size
  claim every at in 0..entries.size {
    result[at].descriptor == entries[at].descriptor
      and open_files.ids.get(result[at].file) == entries[at].file
  }

  claim open_files.ids.starts_with((old open_files).ids)

  var saved = List<Entry>()
  for entry in entries {
    saved.push(Entry { ..entry, file: open_files.number(entry.file) })
  }

  saved
}

// Numbers the kernel's objects from 0 up. An object's number is its position in `ids`.
type Numbering { ids: List<Int> = [], numbers: Map<Int, Size> = Map() }
  claim every at, id in @ids { @numbers.get(id) == at }
  claim every id, at in @numbers { @ids.get(at) == id }

fn Numbering.number(edit self, id: Int) -> Size {
  claim @ids.get(result) == id
  claim @ids.starts_with(old @ids)

  if @numbers.get(id) is some(known) { return known }
  @numbers[id] = @ids.size
  @ids.push(id)
  @ids.size - 1
}

// A frame is packed only the first time that it's met, however many tables share it.
type FrameState = unseen | zeros | stored(Size)

type PageStore { packed: Map<List<u8>, ()> = Map(), frames: List<FrameState> }

fn PageStore.new(memory: Frames) -> PageStore {
  PageStore { frames: List.filled(memory.end(), FrameState.unseen) }
}

fn PageStore.into_pages(take self) -> List<List<u8>> {
  var all = List<List<u8>>()
  for (page, _) in take (take @packed).into_list() { all.push(page) }
  all
}

// Returns the position of the frame's contents, or none if they're all zeros.
fn PageStore.position(edit self, memory: Frames, frame: Frame) -> Size? {
  if @frames[frame] == :unseen {
    page = packing.pack(memory.page(frame))
    @frames[frame] = if page.is_empty() {
      :zeros
    } else {
      :stored(@packed.position_or_insert(page, ()))
    }
  }

  if @frames[frame] is :stored(position) { position } else { none }
}

fn PageStore.add(edit self, memory: Frames, page_table: PageTable) -> List<Run> {
  var entries = page_table.frames.map((page, frame) => (page, frame)), runs = List<Run>()
  entries.sort_by_int(entry => entry.0)
  for (page, frame) in entries {
    stored = @position(memory, frame) else continue
    if edit runs.last() is some(run) and run.first_page + run.page_count == page {
      if run.page_count == 1 { run.repeats = stored == run.first_stored }
      if run.stored(run.page_count) == stored {
        run.page_count += 1
        continue
      }
    }

    runs.push(Run { first_page: page, page_count: 1, first_stored: stored })
  }

  runs
}
