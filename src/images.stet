// A frozen job. Pages, files, pipes and open files are each listed once, and processes refer to
// them by position.
import ./descriptors { Entry }
import ./family { Identity, Pid }
import ./files { Offset, OpenFile }
import ./kernel { Context }
import ./programs { Program }
import ./scheduler { Turn }
import ./spaces { Mapping }
import ./timers { Setting }

// Consecutive pages of a process or a file. Their contents are the image's pages from
// `first_stored` on, or if `repeats` is set, that one page each time. Pages of zeros are in no run.
pub data Run { first_page: Size, page_count: Size, first_stored: Size, repeats: Bool = false }

pub fn Run.stored(self, offset: Int) -> Int {
  if @repeats { @first_stored } else { @first_stored + offset }
}

pub data SavedFile { path: Text, size: Offset, runs: List<Run> }

pub data SavedTask {
  context: Context,
  runs: List<Run>,
  mappings: List<Mapping>,
  descriptors: List<Entry>,
  timers: List<(Int, Setting)>,  // in order of id
}

// A zombie has no task.
pub data SavedProcess { identity: Identity, task: SavedTask? }

pub data Image {
  program: Program,
  pages: List<List<u8>>,  // each one packed, and no two alike
  disk: List<SavedFile>,
  pipes: List<List<u8>>,  // each one's unread bytes
  open_files: List<OpenFile>,
  processes: List<SavedProcess>,  // in order of id
  next_pid: Pid,
  turn: Turn,
}
