// What's true of a machine whenever its job is running, and why its image is then consistent.
import ./fidelity { Legend, holds_job, holds_pages, holds_sharing, holds_table }
import ./images { Image, Run, SavedProcess }
import ./jobs { Job }
import ./kernel { Task }
import ./pages { Frames, PageTable }
import ./spaces

pub fn is_sound(job: Job) -> Bool {
  machine = job.machine
  job.program.is_well_formed()
    and machine.family.is_sound()
    and machine.files.is_sound()
    and (machine.family.identities()
      .all(own => machine.tasks.has(own.pid) == (own.exit_status is none)))
    and every _, task in machine.tasks {
      0 <= task.context.next_instruction <= job.program.code.size
        and task.space.is_sound(machine.files.disk)
    }
}

pub proof fn image_is_consistent(image: Image, job: Job) {
  require holds_job(image, job), is_sound(job), image.next_pid <= images.max_next_pid

  claim image.is_consistent()

  machine = job.machine
  prove image.has_ordered_family() by { family_is_ordered(image, job) }
  prove every at, file in image.disk {
    every run in file.runs { image.holds_run(run, file.size.ceil_div(pages.page_size)) }
  } by {
    runs_are_inside(
      image,
      file.runs,
      machine.memory,
      machine.files.disk[at].pages,
      file.size.ceil_div(pages.page_size),
    )
  }

  prove every legend: Legend {
    if holds_sharing(image, machine.tasks, machine.files, legend) {
      image.has_valid_open_files()
        and every process in image.processes { image.holds_process(process) }
    }
  } by {
    open_files_are_valid(image, job, legend)
    prove every process in image.processes { image.holds_process(process) } by {
      process_is_valid(image, job, legend, process)
    }
  }
}

proof fn family_is_ordered(image: Image, job: Job) {
  require image.processes.map(process => process.identity) == job.machine.family.identities()
  require job.machine.family.is_sound()
  require image.next_pid == job.machine.family.next_pid, image.next_pid <= images.max_next_pid

  claim image.has_ordered_family()
}

proof fn runs_are_inside(image: Image, runs: [Run], memory: Frames, owner: PageTable, limit: Int) {
  require holds_pages(image.pages, runs, memory, owner), owner.is_below(limit)

  claim every run in runs { image.holds_run(run, limit) }
}

proof fn open_files_are_valid(image: Image, job: Job, legend: Legend) {
  require holds_sharing(image, job.machine.tasks, job.machine.files, legend)
  require job.machine.files.is_sound(), image.disk.size == job.machine.files.disk.size

  claim image.has_valid_open_files()
}

proof fn process_is_valid(image: Image, job: Job, legend: Legend, process: SavedProcess) {
  require holds_job(image, job),
    is_sound(job),
    any listed in image.processes { identical(listed, process) }
  require holds_sharing(image, job.machine.tasks, job.machine.files, legend)

  claim image.holds_process(process)

  if job.machine.tasks.get(process.identity.pid) is some(task) and process.task is some(saved) {
    runs_are_inside(image, saved.runs, job.machine.memory, task.space.private, spaces.space_pages)
    prove holds_table(saved.descriptors, task.descriptors, legend.file_ids)
  }
}
