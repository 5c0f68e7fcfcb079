// Says what it means for an image to hold a job's state. It's written from the machine's side and
// calls nothing in the freezer, so a freeze can't meet it by making the same mistake twice.
import ./family { Pid }
import ./files { DiskFile }
import ./images { Run, SavedFile, SavedProcess }
import ./kernel { Task }
import ./packing { packed_form }
import ./pages { Frames, PageTable }

// Memory and files

// No two pages are alike, and none is all zeros.
pub spec fn are_stored_once(stored: [List<u8>]) -> Bool {
  every at, page in stored {
    not page.is_empty() and every earlier in 0..at { stored[earlier] != page }
  }
}

pub spec fn covers(run: Run, page: Int) -> Bool {
  run.first_page <= page < run.first_page + run.page_count
}

// Each page of the run is one of the table's, and leads to that page's packed contents.
pub spec fn is_true_run(stored: [List<u8>], run: Run, memory: Frames, owner: PageTable) -> Bool {
  run.page_count > 0 and every page in run.first_page..run.first_page + run.page_count {
    position = run.first_stored + if run.repeats { 0 } else { page - run.first_page }
    owner.frames.get(page) is some(frame)
      and position < stored.size
      and stored[position] == packed_form(memory.contents(frame))
  }
}

// The runs are true, and leave out only pages of zeros.
pub spec fn holds_pages(stored: [List<u8>], runs: [Run], memory: Frames, owner: PageTable) -> Bool {
  opaque
  (every run in runs { is_true_run(stored, run, memory, owner) })
    and every page, frame in owner.frames {
      packed_form(memory.contents(frame)).is_empty() or any run in runs { covers(run, page) }
    }
}

pub spec fn holds_disk(
  stored: [List<u8>],
  saved: [SavedFile],
  memory: Frames,
  disk: [DiskFile],
) -> Bool {
  saved.size == disk.size and every at, file in disk {
    saved[at].path == file.path
      and saved[at].size == file.size
      and holds_pages(stored, saved[at].runs, memory, file.pages)
  }
}

// Each live process is saved with its private pages and its mappings, and each zombie without.
pub spec fn holds_memory(
  stored: [List<u8>],
  processes: [SavedProcess],
  memory: Frames,
  tasks: Map<Pid, Task>,
) -> Bool {
  every process in processes {
    if tasks.get(process.identity.pid) is some(task) {
      process.task is some(saved)
        and saved.mappings == task.space.mappings
        and holds_pages(stored, saved.runs, memory, task.space.private)
    } else {
      process.task is none
    }
  }
}

// Storing more pages doesn't disturb the runs that lead to the earlier ones.
pub proof fn more_pages(
  stored: [List<u8>],
  more: [List<u8>],
  runs: [Run],
  memory: Frames,
  owner: PageTable,
) {
  require stored.is_prefix_of(more), holds_pages(stored, runs, memory, owner)

  about holds_pages(stored, runs, memory, owner), holds_pages(more, runs, memory, owner)
  claim holds_pages(more, runs, memory, owner)
}
