// Two jobs that one image holds are alike. Each lemma reads an answer out of the image, and shows
// that it's the answer for any such job.
part of guarantees

proof fn same_runs_same_bytes(
  stored: [List<u8>],
  runs: [Run],
  before: Frames,
  was: PageTable,
  after: Frames,
  now: PageTable,
  page: Int,
) {
  require holds_pages(stored, runs, before, was), holds_pages(stored, runs, after, now)

  about holds_pages(stored, runs, before, was),
    holds_pages(stored, runs, after, now),
    bytes_of(before, was, page)
  claim bytes_of(before, was, page) == bytes_of(after, now, page)

  packing.loses_nothing(bytes_of(before, was, page), bytes_of(after, now, page))
}

spec fn saved_task(image: Image, pid: Pid) -> SavedTask? {
  (try image.processes.first_where(process => process.identity.pid == pid)).task
}

proof fn same_image_same_timer(image: Image, before: Job, after: Job, pid: Pid, id: Int) {
  require holds_job(image, before), holds_job(image, after), is_member(before.machine, pid)

  claim timer(after.machine, pid, id) == timer(before.machine, pid, id)

  if saved_task(image, pid) is some(saved) {
    timer_is_saved(saved.timers, before.machine, pid, id)
    timer_is_saved(saved.timers, after.machine, pid, id)
  }
}

proof fn timer_is_saved(saved: [(Int, Setting)], machine: Kernel, pid: Pid, id: Int) {
  require machine.tasks.get(pid) is some(task) and holds_timers(saved, task.timers, machine.now)

  claim timer(machine, pid, id) == saved.first_where(entry => entry.0 == id)?.1
}

// The position in the image of a descriptor's open file.
spec fn saved_file(image: Image, handle: Handle) -> Int? {
  task = try saved_task(image, handle.pid)
  task.descriptors.first_where(entry => entry.descriptor == handle.descriptor)?.file
}

spec fn is_explained(image: Image, machine: Kernel, legend: Legend, handle: Handle) -> Bool {
  if saved_file(image, handle) is some(number) {
    legend.file_ids.get(number) is some(id) and file_id(machine, handle) == id
  } else {
    file_id(machine, handle) is none
  }
}

proof fn descriptor_is_saved(image: Image, job: Job, legend: Legend, handle: Handle) {
  require holds_job(image, job), is_member(job.machine, handle.pid)
  require holds_sharing(image, job.machine.tasks, job.machine.files, legend)

  claim is_explained(image, job.machine, legend, handle)
}

proof fn same_image_same_files(image: Image, before: Job, after: Job, a: Handle, b: Handle) {
  require holds_job(image, before), holds_job(image, after)
  require is_member(before.machine, a.pid), is_member(before.machine, b.pid)

  spec is_alike = shares_alike(before.machine, after.machine, a, b)
    and leads_alike(before.machine, after.machine, a)
  claim is_alike

  prove every was: Legend {
    every now: Legend {
      if holds_sharing(image, before.machine.tasks, before.machine.files, was)
          and holds_sharing(image, after.machine.tasks, after.machine.files, now) {
        is_alike
      }
    }
  } by {
    descriptor_is_saved(image, before, was, a)
    descriptor_is_saved(image, before, was, b)
    descriptor_is_saved(image, after, now, a)
    descriptor_is_saved(image, after, now, b)
  }
}
