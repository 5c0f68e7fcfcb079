// Rebuilds a job on a new machine, from its image.
import ./family { Pid, init_pid }
import ./fidelity
import ./freezer
import ./images { Image }
import ./jobs { Job }
import ./kernel { Kernel }
import ./packing
import ./pages { Frame, Frames }
import ./planner
import ./processor
import ./refusals { Refusal }
import ./traps

// An image that this program saved gives none of these, since a save tries it first.
pub type RestoreError =
  | impossible_family(Pid)
  | bad_page(Size)
  | refused(step: Size, Refusal)  // Steps are numbered from 1.
  | differs
  | init_holds_files

pub fn RestoreError.message(self) -> Text {
  match self {
    :impossible_family(pid) => "process {pid} can't have got into its session"
    :bad_page(page) => "page {page} is malformed"
    :refused(step, refusal) => "step {step} was refused: {refusal.message}"
    :differs => "the rebuilt job differs from it"
    :init_holds_files => "init still has a file open"
  }
}

// Returns the job, ready to run. The image has to be consistent.
pub fn restore(image: Image) -> Job fails RestoreError {
  // Nothing runs here, and nothing is made ready to run until the machine holds exactly what the
  // image does. In particular it has the image's processes and no others, so no helper is left.
  claim processor.compute never called and traps.trap never called
  claim before Kernel.resume(machine) {
    machine.family.identities() == image.processes.map(process => process.identity)
  }

  claim before Kernel.resume(_) { last freezer.freeze returned rebuilt and rebuilt == image }

  // Init isn't in the image. If it kept one end of a pipe, the job would never see that end close.
  claim before Kernel.resume(machine) {
    machine.tasks.get(init_pid) is some(init) and init.descriptors.is_empty()
  }

  claim if succeeds { Kernel.resume called }
  claim if succeeds { fidelity.holds_job(image, result) }

  var job = Job { program: image.program, machine: rebuild(image) }
  if freezer.freeze(job) != image { fail RestoreError.differs }
  if not job.machine.tasks[init_pid].descriptors.is_empty() { fail RestoreError.init_holds_files }
  job.machine.resume()
  job
}

fn rebuild(image: Image) -> Kernel fails RestoreError {
  steps = planner.plan(image) catch family { fail RestoreError.impossible_family(family.pid) }
  var machine = Kernel {}
  stored = load_pages(image, edit machine.memory)
  for at, step in steps {
    step.perform(image, stored, edit machine) catch refusal {
      fail RestoreError.refused(at + 1, refusal)
    }
  }

  for frame in stored { machine.memory.release(frame) }
  machine
}

fn load_pages(image: Image, edit memory: Frames) -> List<Frame> {
  var frames = List<Frame>()
  for at, packed in image.pages {
    frame = memory.allocate()
    if not packing.unpack(packed, edit memory.page(frame)) { fail RestoreError.bad_page(at) }
    frames.push(frame)
  }

  frames
}
