// A frozen job. Pages, files, pipes and open files are each listed once, and processes refer to
// them by position.
//
// An image's file has the four bytes "PTC1", then the CRC-32 of the rest, lowest byte first, and
// then the Image in Stet's binary format.
import bytes { Bytes }
import crc
import ./descriptors { Entry }
import ./family { Identity, Pid, first_pid, init_pid }
import ./files { Offset, OpenFile }
import ./kernel { Context }
import ./pages { page_size }
import ./programs { Program }
import ./scheduler { Turn }
import ./spaces { Mapping, space_pages }
import ./timers { Setting }

// Consecutive pages of a process or a file. Their contents are the image's pages from
// `first_stored` on, or if `repeats` is set, that one page each time. Pages of zeros are in no run.
pub data Run { first_page: Size, page_count: Size, first_stored: Size, repeats: Bool = false }

pub fn Run.stored(self, offset: Int) -> Int {
  if @repeats { @first_stored } else { @first_stored + offset }
}

pub data SavedFile { path: Text, size: Offset, runs: List<Run> }

pub data SavedTask {
  context: Context,
  runs: List<Run>,
  mappings: List<Mapping>,
  descriptors: List<Entry>,
  timers: List<(Int, Setting)>,  // in order of id
}

// A zombie has no task.
pub data SavedProcess { identity: Identity, task: SavedTask? }

pub data Image {
  program: Program,
  pages: List<List<u8>>,  // each one packed, and no two alike
  disk: List<SavedFile>,
  pipes: List<List<u8>>,  // each one's unread bytes
  open_files: List<OpenFile>,
  processes: List<SavedProcess>,  // in order of id
  next_pid: Pid,
  turn: Turn,
}

Image is Bytes { is_saved = true }

pub const magic: [u8; 4] = ['P', 'T', 'C', '1']
const header_size = 8

// No job can fork this often, and it leaves room for the ids of helpers.
pub const max_next_pid = 1 << 62

pub table Damage | message: Str {
  not_an_image   | "it isn't an image"
  bad_checksum   | "it's damaged or incomplete"
  inconsistent   | "its parts don't fit together"
}

pub fn encode(image: Image) -> List<u8> {
  claim result.size >= header_size and result[..4] == magic
  claim result.le32(4) == crc.crc32(0, result[header_size..])
  claim bytes.spells(result[header_size..], image)

  body = bytes.encode(image)
  var file = copy magic[..]
  file.put_le32(crc.crc32(0, body))
  file.extend(body)
  file
}

pub fn decode(file: [u8]) -> Image fails Damage {
  claim if succeeds {
    file.size >= header_size and file.le32(4) == crc.crc32(0, file[header_size..])
  }

  if not file.starts_with(magic) { fail Damage.not_an_image }
  if file.size < header_size or file.le32(4) != crc.crc32(0, file[header_size..]) {
    fail Damage.bad_checksum
  }

  image = bytes.try_decode<Image>(file[header_size..]) else fail Damage.inconsistent
  if not image.is_consistent() { fail Damage.inconsistent }
  image
}

// An image is read back exactly as it was written.
pub proof fn reads_back(image: Image) {
  require image.is_consistent()

  claim decode(encode(image)) succeeds and decode(encode(image)) == image
}

// Whether every reference leads somewhere, so that a restoration can be planned. It may still be
// of a family that can't exist, which the kernel then refuses to build.
pub fn Image.is_consistent(self) -> Bool {
  @program.is_well_formed()
    and @has_ordered_family()
    and @disk.all(file => file.runs.all(run => @holds_run(run, file.size.ceil_div(page_size))))
    and @has_valid_open_files()
    and @processes.all(process => @holds_process(process))
}

// A parent is always older than its child, so it has a lower id.
pub fn Image.has_ordered_family(self) -> Bool {
  spec identities = @processes.map(process => process.identity)
  claim if family.is_ordered(identities, @next_pid) and @next_pid <= max_next_pid { result }

  if @processes.first()?.identity.pid != first_pid or @next_pid > max_next_pid { return false }
  var live = Set.of([init_pid]), previous = init_pid
  for done, process in @processes {
    invariant previous == if done == 0 { init_pid } else { identities[done - 1].pid }
    invariant live.has(init_pid) and every at in 0..done {
      identities[at].exit_status is not none or live.has(identities[at].pid)
    }

    identity = process.identity
    ids_were_issued = [identity.pid, identity.group, identity.session].all(id => 0 < id < @next_pid)
    if not ids_were_issued or identity.pid <= previous or not live.has(identity.parent) {
      return false
    }

    if identity.exit_status is none { live.add(identity.pid) }
    previous = identity.pid
  }

  true
}

pub spec fn Image.has_real_targets(self) -> Bool {
  every at, file in @open_files {
    match file.target {
      :console => true
      :disk(number) => number < @disk.size
      :pipe(number) => number < @pipes.size and every earlier in 0..at {
        @open_files[earlier].target != file.target
          or @open_files[earlier].mode.can_read != file.mode.can_read
      }
    }
  }
}

pub fn Image.has_valid_open_files(self) -> Bool {
  claim if @has_real_targets() { result }

  var pipe_ends = Set<(Int, Bool)>()
  for done, file in @open_files {
    invariant every end in pipe_ends {
      any at in 0..done {
        @open_files[at].target is :pipe(pipe) and end == (pipe, @open_files[at].mode.can_read)
      }
    }

    is_valid = match file.target {
      :console => true
      :disk(number) => number < @disk.size
      :pipe(number) => number < @pipes.size and pipe_ends.add((number, file.mode.can_read))
    }

    if not is_valid { return false }
  }

  true
}

pub fn Image.holds_run(self, run: Run, page_limit: Int) -> Bool {
  run.page_count > 0
    and run.first_page + run.page_count <= page_limit
    and run.stored(run.page_count - 1) < @pages.size
}

pub fn Image.holds_process(self, process: SavedProcess) -> Bool {
  task = process.task else return process.identity.exit_status is not none
  var previous = -1
  for entry in task.descriptors {
    if entry.descriptor <= previous or not 0 <= entry.file < @open_files.size { return false }
    previous = entry.descriptor
  }

  process.identity.exit_status is none
    and 0 <= task.context.next_instruction <= @program.code.size
    and task.runs.all(run => @holds_run(run, space_pages))
    and task.mappings.all(mapping => mapping.file < @disk.size)
}
