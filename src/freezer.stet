// Takes the image of a job.
//
// Shared objects are numbered in the order in which they're first met, and nothing of the kernel's
// own numbering or clock is kept. So two machines whose jobs are in the same state give equal
// images, which is how a restoration is checked.
import ./descriptors { Entry }
import ./fidelity {
  Legend, are_stored_once, covers, has_no_repeats, holds_descriptors, holds_disk, holds_job,
  holds_memory, holds_open_files, holds_pages, holds_pipes, holds_sharing, holds_table, holds_tasks,
  holds_timers, is_true_run,
}
import ./files { DiskFile, Files, OpenFile }
import ./images { Image, Run, SavedFile, SavedProcess, SavedTask }
import ./jobs { Job }
import ./kernel { Kernel, Task }
import ./packing { packed_form }
import ./pages { Frame, Frames, PageTable }
import ./soundness
import ./timers { Time }

pub fn freeze(job: Job) -> Image {
  // Nothing is dropped or mixed up, and whatever is shared is stored once.
  claim holds_job(result, job)
  claim are_stored_once(result.pages)

  // A consistent image is one that reads back from its file.
  claim if soundness.is_sound(job) and result.next_pid <= images.max_next_pid {
    result.is_consistent()
  }

  machine = job.machine
  var store = PageStore.new(machine.memory), open_files = Numbering {}
  disk = save_disk(machine.memory, machine.files.disk, edit store)
  processes = save_processes(machine, edit store, edit open_files)

  var pipes = Numbering {}
  saved_files = save_open_files(machine.files, open_files.ids, edit pipes)
  image = Image {
    program: job.program,
    pages: store.into_pages(),
    disk,
    pipes: pipes.ids.map(pipe => copy machine.files.unread(pipe)),
    open_files: saved_files,
    processes,
    next_pid: machine.family.next_pid,
    turn: machine.scheduler.turn,
  }

  spec legend = Legend { file_ids: open_files.ids, pipe_ids: pipes.ids }
  prove holds_sharing(image, machine.tasks, machine.files, legend)
  proof if soundness.is_sound(job) and image.next_pid <= images.max_next_pid {
    soundness.image_is_consistent(image, job)
  }

  image
}

fn save_disk(memory: Frames, disk: [DiskFile], edit store: PageStore) -> List<SavedFile> {
  proved require store.is_for(memory)
  claim store.is_for(memory)
  claim holds_disk(store.pages(), result, memory, disk)

  var saved = List<SavedFile>()
  saved.reserve(disk.size)
  for file in disk {
    runs = store.add(memory, file.pages)
    saved.push(SavedFile { path: file.path, size: file.size, runs })
  }

  saved
}

fn save_processes(
  machine: Kernel,
  edit store: PageStore,
  edit open_files: Numbering,
) -> List<SavedProcess> {
  proved require store.is_for(machine.memory)
  claim (old store).pages().is_prefix_of(store.pages())
  claim result.map(process => process.identity) == machine.family.identities()
  claim holds_memory(store.pages(), result, machine.memory, machine.tasks)
  claim holds_tasks(result, machine.tasks, machine.now)
  claim holds_descriptors(result, machine.tasks, open_files.ids)

  identities = machine.family.identities()
  var saved = List<SavedProcess>()
  saved.reserve(identities.size)
  for identity in identities {
    task = machine.tasks.get(identity.pid) else {
      saved.push(SavedProcess { identity, task: none })
      continue
    }

    runs = store.add(machine.memory, task.space.private)
    saved.push(SavedProcess { identity, task: save_task(task, runs, edit open_files, machine.now) })
  }

  saved
}

fn save_open_files(files: Files, ids: [Int], edit pipes: Numbering) -> List<OpenFile> {
  claim holds_open_files(result, files, ids, pipes.ids)

  var saved = List<OpenFile>()
  for id in ids {
    var file = files.open_file(id)
    if file.target is :pipe(pipe) { file.target = :pipe(pipes.number(pipe)) }
    saved.push(file)
  }

  saved
}

fn save_task(task: Task, take runs: List<Run>, edit open_files: Numbering, now: Time) -> SavedTask {
  claim result.runs == old runs and result.mappings == task.space.mappings
  claim result.context == task.context and holds_timers(result.timers, task.timers, now)
  claim holds_table(result.descriptors, task.descriptors, open_files.ids)
  claim open_files.ids.starts_with((old open_files).ids)

  SavedTask {
    context: task.context,
    runs,
    mappings: task.space.mappings,
    descriptors: save_descriptors(task.descriptors.entries(), edit open_files),
    timers: task.timers.map((id, timer) => (id, timer.setting(now))).sorted_by(timer => timer.0),
  }
}

fn save_descriptors(entries: [Entry], edit open_files: Numbering) -> List<Entry> {
  // Each descriptor is saved with the number of its own open file, and no earlier number changes.
  // As no file has two numbers, descriptors share in the image exactly when they did in the kernel.
  claim result.size == entries.size
  claim every at in 0..entries.size {
    result[at].descriptor == entries[at].descriptor
      and open_files.ids.get(result[at].file) == entries[at].file
  }

  claim open_files.ids.starts_with((old open_files).ids)

  var saved = List<Entry>()
  for entry in entries {
    saved.push(Entry { ..entry, file: open_files.number(entry.file) })
  }

  saved
}

// Numbers the kernel's objects from 0 up. An object's number is its position in `ids`.
type Numbering { ids: List<Int> = [], numbers: Map<Int, Size> = Map() }
  claim every at, id in @ids { @numbers.get(id) == at }
  claim every id, at in @numbers { @ids.get(at) == id }

fn Numbering.number(edit self, id: Int) -> Size {
  claim @ids.get(result) == id
  claim @ids.starts_with(old @ids)

  if @numbers.get(id) is some(known) { return known }
  @numbers[id] = @ids.size
  @ids.push(id)
  @ids.size - 1
}

// A frame is packed only the first time that it's met, however many tables share it.
type FrameState = unseen | zeros | stored(Size)

type PageStore { packed: Map<List<u8>, ()> = Map(), frames: List<FrameState> }
  claim every page, _ in @packed { not page.is_empty() }

spec fn PageStore.pages(self) -> [List<u8>] { @packed.entry_list().map(entry => entry.key) }

// What's remembered of each frame is true of this memory.
spec fn PageStore.is_for(self, memory: Frames) -> Bool {
  every frame: Frame {
    match @frames.get(frame) else FrameState.unseen {
      :unseen => true
      :zeros => packed_form(memory.contents(frame)).is_empty()
      :stored(at) => at < @pages().size and @pages()[at] == packed_form(memory.contents(frame))
    }
  }
}

fn PageStore.new(memory: Frames) -> PageStore {
  claim result.is_for(memory)

  PageStore { frames: List.filled(memory.end(), FrameState.unseen) }
}

fn PageStore.into_pages(take self) -> List<List<u8>> {
  claim result == (old self).pages()
  claim are_stored_once(result)

  var all = List<List<u8>>()
  for (page, _) in take (take @packed).into_list() { all.push(page) }
  all
}

// Returns the position of the frame's contents, or none if they're all zeros.
fn PageStore.position(edit self, memory: Frames, frame: Frame) -> Size? {
  proved require @is_for(memory)
  claim @is_for(memory) and (old self).pages().is_prefix_of(@pages())
  claim if result is some(at) {
    at < @pages().size and @pages()[at] == packed_form(memory.contents(frame))
  } else {
    packed_form(memory.contents(frame)).is_empty()
  }

  if @frames[frame] == :unseen {
    page = packing.pack(memory.page(frame))
    @frames[frame] = if page.is_empty() {
      :zeros
    } else {
      :stored(@packed.position_or_insert(page, ()))
    }
  }

  if @frames[frame] is :stored(position) { position } else { none }
}

fn PageStore.add(edit self, memory: Frames, page_table: PageTable) -> List<Run> {
  proved require @is_for(memory)
  claim @is_for(memory) and (old self).pages().is_prefix_of(@pages())
  claim holds_pages(@pages(), result, memory, page_table)

  var entries = page_table.frames.map((page, frame) => (page, frame)), runs = List<Run>()
  entries.sort_by_int(entry => entry.0)
  prove every page, frame in page_table.frames { entries.has((page, frame)) }
  for done, (page, frame) in entries {
    invariant @is_for(memory) and (old self).pages().is_prefix_of(@pages())
    invariant every run in runs { is_true_run(@pages(), run, memory, page_table) }

    // So far, only pages of zeros have been left out.
    invariant every entry in entries[..done] {
      packed_form(memory.contents(entry.1)).is_empty() or any run in runs { covers(run, entry.0) }
    }

    stored = @position(memory, frame) else continue
    add_page(edit runs, page, stored)
  }

  runs
}

// Lengthens the last run if the page follows on from it, and otherwise starts a new one.
inline fn add_page(edit runs: List<Run>, page: Int, stored: Size) {
  if edit runs.last() is some(run) and run.first_page + run.page_count == page {
    if run.page_count == 1 { run.repeats = stored == run.first_stored }
    if run.stored(run.page_count) == stored {
      run.page_count += 1
      return
    }
  }

  runs.push(Run { first_page: page, page_count: 1, first_stored: stored })
}
