// Works out which of a job's files can be exported, and what has to be written for each.
import file_trees
import ./files { DiskFile }
import ./pages { Frames, page_size }

const max_size = 4 << 30

pub table Unfit | message: Str {
  bad_name      | "its name is empty, \".\" or \"..\", or holds a \"/\""
  too_large     | "it's over 4 GiB"
  over_image    | "it would replace the folder's image"
  over_output   | "it would replace the file that takes the output"
}

pub fn check(file: DiskFile) fails Unfit {
  if file.path is "" | "." | ".." or file.path.has('/') { fail Unfit.bad_name }
  if file.size > max_size { fail Unfit.too_large }
}

// Writing a file removes any leftover that has the name of its temporary file. So a job's files
// that have such names come last.
pub fn order(disk: [DiskFile]) -> List<Int> {
  numbers = List.filled_by(disk.size, number => number)
  numbers.sorted_by(number => file_trees.is_unfinished(disk[number].path))
}

// Bytes that belong at some offset of a file.
pub data Piece { start: Int, bytes: [u8] }

// The pages that the job wrote, in order. The rest of the file is zeros, which needn't be written.
pub fn pieces(memory: Frames, file: DiskFile) -> List<Piece> {
  var all = List<Piece>()
  for page in file.pages.frames.keys().sorted() {
    start = page * page_size
    bytes = memory.page(file.pages.frame(page))[..min(page_size, file.size - start)]
    all.push(Piece { start, bytes })
  }

  all
}
