// Works out which of a job's files can be exported, and what has to be written for each.
import file_trees
import ./files { DiskFile }
import ./pages { Frames, page_size }

const max_size = 4 << 30

pub table Unfit | message: Str {
  bad_name      | "its name is empty, \".\" or \"..\", or holds a \"/\""
  too_large     | "it's over 4 GiB"
  over_image    | "it would replace the folder's image"
  over_output   | "it would replace the file that takes the output"
}

// Such a name can't lead out of a folder, or to the folder itself.
pub spec fn is_one_entry(name: Str) -> Bool {
  name.size > 0 and name != "." and name != ".." and every byte in name.bytes { byte != '/' }
}

pub fn check(file: DiskFile) fails Unfit {
  claim succeeds == (is_one_entry(file.path) and file.size <= 4_294_967_296)

  if file.path is "" | "." | ".." or file.path.has('/') { fail Unfit.bad_name }
  if file.size > max_size { fail Unfit.too_large }
}

// Writing a file removes any leftover that has the name of its temporary file. So a job's files
// that have such names come last.
pub fn order(disk: [DiskFile]) -> List<Int> {
  numbers = List.filled_by(disk.size, number => number)
  numbers.sorted_by(number => file_trees.is_unfinished(disk[number].path))
}

// Bytes that belong at some offset of a file.
pub data Piece { start: Int, bytes: [u8] }

// It's all of one page, or as much of it as comes before the end of the file.
pub spec fn is_true_piece(piece: Piece, memory: Frames, file: DiskFile) -> Bool {
  piece.start % page_size == 0
    and piece.start + piece.bytes.size == min(piece.start + page_size, file.size)
    and file.pages.frames.get(piece.start / page_size) is some(frame)
    and memory.contents(frame).starts_with(piece.bytes)
}

// The pages that the job wrote, in order. The rest of the file is zeros, which needn't be written.
pub fn pieces(memory: Frames, file: DiskFile) -> List<Piece> {
  // Each piece has the file's own bytes for its place, and no byte that's left out was written.
  claim every piece in result { is_true_piece(piece, memory, file) }
  claim every page, _ in file.pages.frames {
    any piece in result { piece.start == page * page_size }
  }

  var all = List<Piece>()
  for page in file.pages.frames.keys().sorted() {
    start = page * page_size
    bytes = memory.page(file.pages.frame(page))[..min(page_size, file.size - start)]
    all.push(Piece { start, bytes })
  }

  all
}
