// Says what it means for an image to hold a job's state. It's written from the machine's side and
// calls nothing in the freezer, so a freeze can't meet it by making the same mistake twice.
import ./descriptors { Entry, Table }
import ./family { Pid }
import ./files { DiskFile, Files, OpenFile }
import ./images { Image, Run, SavedFile, SavedProcess }
import ./jobs { Job }
import ./kernel { Task }
import ./packing { packed_form }
import ./pages { Frames, PageTable }
import ./timers { Setting, Time, Timer }

pub spec fn holds_job(image: Image, job: Job) -> Bool {
  machine = job.machine
  image.program == job.program
    and image.next_pid == machine.family.next_pid
    and image.turn == machine.scheduler.turn
    and image.processes.map(process => process.identity) == machine.family.identities()
    and holds_tasks(image.processes, machine.tasks, machine.now)
    and holds_memory(image.pages, image.processes, machine.memory, machine.tasks)
    and holds_disk(image.pages, image.disk, machine.memory, machine.files.disk)
    and any legend: Legend { holds_sharing(image, machine.tasks, machine.files, legend) }
}

// Registers and timers

// Each live process is saved with a task, and each zombie without one.
pub spec fn holds_tasks(processes: [SavedProcess], tasks: Map<Pid, Task>, now: Time) -> Bool {
  every process in processes {
    if tasks.get(process.identity.pid) is some(task) {
      process.task is some(saved)
        and saved.context == task.context
        and holds_timers(saved.timers, task.timers, now)
    } else {
      process.task is none
    }
  }
}

// Each timer is saved once, with what remains of it, and no others are.
pub spec fn holds_timers(saved: [(Int, Setting)], live: Map<Int, Timer>, now: Time) -> Bool {
  opaque
  saved.size == live.size
    and (every id, timer in live {
      timer.setting_at(now) is some(left) and saved.has((id, left))
    })
    and every entry in saved {
      live.get(entry.0) is some(timer) and timer.setting_at(now) == entry.1
    }
}

// Descriptors, open files and pipes

// The kernel's id for each of an image's open files, and for each of its pipes.
pub data Legend { file_ids: List<Int>, pipe_ids: List<Int> }

// No id is listed twice, so each open file and each pipe is stored once, and two descriptors share
// one in the image exactly when they do in the kernel.
pub spec fn holds_sharing(
  image: Image,
  tasks: Map<Pid, Task>,
  files: Files,
  legend: Legend,
) -> Bool {
  opaque
  has_no_repeats(legend.file_ids)
    and has_no_repeats(legend.pipe_ids)
    and holds_descriptors(image.processes, tasks, legend.file_ids)
    and holds_open_files(image.open_files, files, legend.file_ids, legend.pipe_ids)
    and holds_pipes(image.pipes, files, legend.pipe_ids)
}

pub spec fn has_no_repeats(ids: [Int]) -> Bool {
  every at, id in ids {
    every earlier in 0..at { ids[earlier] != id }
  }
}

pub spec fn holds_descriptors(
  processes: [SavedProcess],
  tasks: Map<Pid, Task>,
  file_ids: [Int],
) -> Bool {
  every process in processes {
    if tasks.get(process.identity.pid) is some(task) {
      process.task is some(saved) and holds_table(saved.descriptors, task.descriptors, file_ids)
    }
  }
}

// Just the open descriptors are saved, in order, and each leads to its own open file.
pub spec fn holds_table(saved: [Entry], live: Table, file_ids: [Int]) -> Bool {
  opaque
  descriptors.are_in_order(saved)
    and (every entry in saved {
      file_ids.get(entry.file) is some(id) and live.file(entry.descriptor) == id
    })
    and every descriptor: Int {
      live.file(descriptor) is none or any entry in saved { entry.descriptor == descriptor }
    }
}

// Each keeps its mode and its position, and leads to the same file, pipe or console.
pub spec fn holds_open_files(
  saved: [OpenFile],
  files: Files,
  file_ids: [Int],
  pipe_ids: [Int],
) -> Bool {
  saved.size == file_ids.size and every at, id in file_ids {
    files.find_open_file(id) is some(file)
      and saved[at].mode == file.mode
      and saved[at].position == file.position
      and if file.target is :pipe(pipe) {
        saved[at].target is :pipe(number) and pipe_ids.get(number) == pipe
      } else {
        saved[at].target == file.target
      }
  }
}

pub spec fn holds_pipes(saved: [List<u8>], files: Files, pipe_ids: [Int]) -> Bool {
  saved.size == pipe_ids.size and every at, id in pipe_ids {
    files.find_unread(id) is some(unread) and saved[at] == unread
  }
}

// Numbering more open files doesn't disturb the descriptors that lead to the earlier ones.
pub proof fn more_files(saved: [Entry], live: Table, file_ids: [Int], more: [Int]) {
  require file_ids.is_prefix_of(more), holds_table(saved, live, file_ids)

  about holds_table(saved, live, file_ids), holds_table(saved, live, more)
  claim holds_table(saved, live, more)
}

// Memory and files

// No two pages are alike, and none is all zeros.
pub spec fn are_stored_once(stored: [List<u8>]) -> Bool {
  every at, page in stored {
    not page.is_empty() and every earlier in 0..at { stored[earlier] != page }
  }
}

pub spec fn covers(run: Run, page: Int) -> Bool {
  run.first_page <= page < run.first_page + run.page_count
}

// Each page of the run is one of the table's, and leads to that page's packed contents.
pub spec fn is_true_run(stored: [List<u8>], run: Run, memory: Frames, owner: PageTable) -> Bool {
  run.page_count > 0 and every page in run.first_page..run.first_page + run.page_count {
    position = run.first_stored + if run.repeats { 0 } else { page - run.first_page }
    owner.frames.get(page) is some(frame)
      and position < stored.size
      and stored[position] == packed_form(memory.contents(frame))
  }
}

// The runs are true, and leave out only pages of zeros.
pub spec fn holds_pages(stored: [List<u8>], runs: [Run], memory: Frames, owner: PageTable) -> Bool {
  opaque
  (every run in runs { is_true_run(stored, run, memory, owner) })
    and every page, frame in owner.frames {
      packed_form(memory.contents(frame)).is_empty() or any run in runs { covers(run, page) }
    }
}

pub spec fn holds_disk(
  stored: [List<u8>],
  saved: [SavedFile],
  memory: Frames,
  disk: [DiskFile],
) -> Bool {
  saved.size == disk.size and every at, file in disk {
    saved[at].path == file.path
      and saved[at].size == file.size
      and holds_pages(stored, saved[at].runs, memory, file.pages)
  }
}

// Each live process is saved with its private pages and its mappings.
pub spec fn holds_memory(
  stored: [List<u8>],
  processes: [SavedProcess],
  memory: Frames,
  tasks: Map<Pid, Task>,
) -> Bool {
  every process in processes {
    if tasks.get(process.identity.pid) is some(task) {
      process.task is some(saved)
        and saved.mappings == task.space.mappings
        and holds_pages(stored, saved.runs, memory, task.space.private)
    }
  }
}

// Storing more pages doesn't disturb the runs that lead to the earlier ones.
pub proof fn more_pages(
  stored: [List<u8>],
  more: [List<u8>],
  runs: [Run],
  memory: Frames,
  owner: PageTable,
) {
  require stored.is_prefix_of(more), holds_pages(stored, runs, memory, owner)

  about holds_pages(stored, runs, memory, owner), holds_pages(more, runs, memory, owner)
  claim holds_pages(more, runs, memory, owner)
}
