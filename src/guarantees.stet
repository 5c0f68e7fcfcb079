// What a job can rely on when it's frozen and restored. These rules compare the two machines, and
// don't mention the image. They're about the restorations that succeed, and that one does is
// tested.
part proofs/guarantees

import ./family { Pid }
import ./fidelity { Legend, holds_job, holds_pages, holds_sharing, holds_table, holds_timers }
import ./files { OpenFile }
import ./freezer { freeze }
import ./images { Image, Run, SavedTask }
import ./jobs { Job }
import ./kernel { Kernel, Task }
import ./packing
import ./pages { Frames, PageTable, page_size }
import ./restorer { restore }
import ./timers { Setting }

// One descriptor of one process.
pub data Handle { pid: Pid, descriptor: Int }

// Descriptors that shared a file position share one afterward, and separate ones stay separate.
// The same goes for pipes.
pub proof fn sharing_is_kept(job: Job, a: Handle, b: Handle) {
  require is_member(job.machine, a.pid), is_member(job.machine, b.pid)

  claim if restore(freeze(job)) returns restored {
    shares_alike(job.machine, restored.machine, a, b)
  }

  if restore(freeze(job)) returns restored {
    same_image_same_files(freeze(job), job, restored, a, b)
  }
}

spec fn is_member(machine: Kernel, pid: Pid) -> Bool {
  any identity in machine.family.identities() { identity.pid == pid }
}

spec fn file_id(machine: Kernel, handle: Handle) -> Int? {
  (try machine.tasks.get(handle.pid)).descriptors.file(handle.descriptor)
}

spec fn open_file(machine: Kernel, handle: Handle) -> OpenFile? {
  machine.files.find_open_file(try file_id(machine, handle))
}

spec fn pipe_id(machine: Kernel, handle: Handle) -> Int? {
  if (try open_file(machine, handle)).target is :pipe(pipe) { pipe } else { none }
}

spec fn shares_alike(before: Kernel, after: Kernel, a: Handle, b: Handle) -> Bool {
  (file_id(before, a) == file_id(before, b)) == (file_id(after, a) == file_id(after, b))
    and (pipe_id(before, a) == pipe_id(before, b)) == (pipe_id(after, a) == pipe_id(after, b))
}

// A descriptor is open afterward just if it was before. It has the same mode and position, and
// leads to the same file, or to a pipe with exactly the same unread bytes.
pub proof fn descriptors_are_kept(job: Job, handle: Handle) {
  require is_member(job.machine, handle.pid)

  claim if restore(freeze(job)) returns restored {
    leads_alike(job.machine, restored.machine, handle)
  }

  if restore(freeze(job)) returns restored {
    same_image_same_files(freeze(job), job, restored, handle, handle)
  }
}

spec fn leads_alike(before: Kernel, after: Kernel, handle: Handle) -> Bool {
  if file_id(before, handle) is none { return file_id(after, handle) is none }
  open_file(before, handle) is some(was)
    and open_file(after, handle) is some(now)
    and now.mode == was.mode
    and now.position == was.position
    and if was.target is :pipe(old_pipe) {
      now.target is :pipe(new_pipe)
        and before.files.find_unread(old_pipe) is some(unread)
        and after.files.find_unread(new_pipe) == unread
    } else {
      now.target == was.target
    }
}

// Each timer has exactly the same ticks left, interval and uncollected expirations.
pub proof fn timers_are_kept(job: Job, pid: Pid, id: Int) {
  require is_member(job.machine, pid)

  claim if restore(freeze(job)) returns restored {
    timer(restored.machine, pid, id) == timer(job.machine, pid, id)
  }

  if restore(freeze(job)) returns restored {
    same_image_same_timer(freeze(job), job, restored, pid, id)
  }
}

spec fn timer(machine: Kernel, pid: Pid, id: Int) -> Setting? {
  (try (try machine.tasks.get(pid)).timers.get(id)).setting_at(machine.now)
}

// The code is the same, and so are the processes, with their parents, groups, sessions and exit
// statuses, the next id, and whose turn it is.
pub proof fn family_is_kept(job: Job) {
  claim if restore(freeze(job)) returns restored {
    restored.program == job.program
      and restored.machine.family.identities() == job.machine.family.identities()
      and restored.machine.family.next_pid == job.machine.family.next_pid
      and restored.machine.scheduler.turn == job.machine.scheduler.turn
  }
}

// A live process has the same registers, next instruction and mappings, and the same bytes in each
// of its own pages.
pub proof fn memory_is_kept(job: Job, pid: Pid, page: Int) {
  require is_member(job.machine, pid)

  claim if restore(freeze(job)) returns restored {
    if job.machine.tasks.get(pid) is some(was) {
      restored.machine.tasks.get(pid) is some(now)
        and now.context == was.context
        and now.space.mappings == was.space.mappings
        and bytes_of(restored.machine.memory, now.space.private, page)
          == bytes_of(job.machine.memory, was.space.private, page)
    } else {
      not restored.machine.tasks.has(pid)
    }
  }
}

// Each file has the same name, size and bytes.
pub proof fn disk_is_kept(job: Job, page: Int) {
  claim if restore(freeze(job)) returns restored {
    restored.machine.files.disk.size == job.machine.files.disk.size
      and every at, was in job.machine.files.disk {
        now = restored.machine.files.disk[at]
        now.path == was.path
          and now.size == was.size
          and bytes_of(restored.machine.memory, now.pages, page)
            == bytes_of(job.machine.memory, was.pages, page)
      }
  }
}

spec fn bytes_of(memory: Frames, owner: PageTable, page: Int) -> [u8] {
  if owner.frames.get(page) is some(frame) {
    memory.contents(frame)
  } else {
    repeated_byte(0, page_size)
  }
}
