// A process's address space. Every address is valid, and starts as zero. A page is private to the
// process unless it's in a mapping, which shows part of a file to all the processes that map it.
import ./files { DiskFile }
import ./pages { Frame, Frames, PageTable, page_size }
import ./refusals { Refusal }

pub const space_size = 1 << 32
pub const space_pages = space_size / page_size

// `file` is a file's number on the disk, and `file_page` is its page that's seen at `first_page`.
pub data Mapping { first_page: Size, page_count: Size, file: Size, file_page: Size }

pub fn Mapping.end_page(self) -> Int { @first_page + @page_count }

pub type Space {
  pub private: PageTable = PageTable.new(),   // has no page that's in a mapping
  pub readonly mappings: List<Mapping> = [],  // in order of address
}

pub fn Space.new() -> Space { Space {} }

// Its pages are inside the address space, and each mapping's file exists.
pub fn Space.is_sound(self, disk: [DiskFile]) -> Bool {
  @private.is_below(space_pages) and @mappings.all(mapping => mapping.file < disk.size)
}

pub fn Space.share(self, edit memory: Frames) -> Space {
  Space { private: @private.share(edit memory), mappings: @mappings }
}

// The position of the first mapping that has this page or a later one.
fn Space.mapping_position(self, page: Int) -> Int {
  @mappings.partition_point(mapping => mapping.end_page() <= page)
}

// Returns the file and the page of it that are mapped here.
inline fn Space.file_page(self, page: Int) -> (Int, Int)? {
  mapping = try @mappings.get(@mapping_position(page))
  if page < mapping.first_page { return none }
  (mapping.file, mapping.file_page + page - mapping.first_page)
}

// Replaces private pages with a mapping, and extends the file to cover it.
pub fn Space.map(edit self, edit memory: Frames, edit disk: [DiskFile], mapping: Mapping) {
  if mapping.page_count == 0
      or mapping.end_page() > space_pages
      or mapping.file_page + mapping.page_count > files.max_file_size / page_size {
    fail Refusal.out_of_range
  }

  at = @mapping_position(mapping.first_page)
  if @mappings.get(at) is some(next) and next.first_page < mapping.end_page() {
    fail Refusal.already_mapped
  }

  disk[mapping.file].grow((mapping.file_page + mapping.page_count) * page_size)
  @private.discard(edit memory, mapping.first_page, mapping.end_page())
  @mappings.insert(at, mapping)
}

pub inline fn Space.frame(self, disk: [DiskFile], page: Int) -> Frame {
  (file, file_page) = @file_page(page) else return @private.frame(page)
  disk[file].pages.frame(file_page)
}

pub inline fn Space.writable_frame(
  edit self,
  edit memory: Frames,
  edit disk: [DiskFile],
  page: Int,
) -> Frame {
  (file, file_page) = @file_page(page) else return @private.writable_frame(edit memory, page)
  disk[file].pages.writable_frame(edit memory, file_page)
}

pub fn check_range(address: Int, size: Int) {
  if not (0 <= size <= space_size and 0 <= address <= space_size - size) {
    fail Refusal.out_of_range
  }
}

pub fn Space.read(self, memory: Frames, disk: [DiskFile], address: Int, size: Int) -> List<u8> {
  check_range(address, size)
  var bytes = List<u8>()
  pages.each_piece(address, size, (page, offset, _, piece_size) => {
    bytes.extend(memory.page(@frame(disk, page))[offset..offset + piece_size])
  })

  bytes
}

pub fn Space.write(
  edit self,
  edit memory: Frames,
  edit disk: [DiskFile],
  address: Int,
  bytes: [u8],
) {
  check_range(address, bytes.size)
  pages.each_piece(address, bytes.size, (page, offset, done, piece_size) => {
    frame = @writable_frame(edit memory, edit disk, page)
    memory.page(frame)[offset..offset + piece_size].copy_from(bytes[done..done + piece_size])
  })
}
