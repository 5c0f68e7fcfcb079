// The machine's physical memory, and the page tables that map it into processes and files.
//
// Tables share frames freely. A write to a shared frame copies it first, so sharing only ever
// shows in how much memory is used.

pub const page_size = 4096

pub type Frame = u32

// This frame is never written or freed, and stands for every page that a table doesn't have.
pub const zero_frame: Frame = 0

pub type Frames {
  bytes: List<u8> = List.filled(page_size, u8(0)),
  users: List<Int> = [1],  // how many references there are to each frame
  unused: List<Frame> = [],
}

pub fn Frames.new() -> Frames { Frames {} }

// Every frame's number is below this.
pub fn Frames.end(self) -> Size { @users.size }

pub fn Frames.in_use(self) -> Int { @users.size - @unused.size - 1 }

pub inline fn Frames.page(self, frame: Frame) -> edit [u8] {
  @bytes[Int(frame) * page_size..Int(frame) * page_size + page_size]
}

// What `page` gives, for claims. A frame that doesn't exist counts as zeros.
pub spec fn Frames.contents(self, frame: Frame) -> [u8] {
  claim result.size == page_size

  start = Int(frame) * page_size
  if start + page_size <= @bytes.size {
    @bytes[start..start + page_size]
  } else {
    repeated_byte(0, page_size)
  }
}

// Returns a frame with unspecified contents, and one reference, which the caller has to release.
pub fn Frames.allocate(edit self) -> Frame {
  if @unused.pop() is some(frame) {
    @users[frame] = 1
    return frame
  }

  @bytes.grow_by(page_size, 0)
  @users.push(1)
  u32(@users.size - 1)
}

pub fn Frames.release(edit self, frame: Frame) {
  @users[frame] -= 1
  if @users[frame] == 0 { @unused.push(frame) }
}

fn Frames.duplicate(edit self, original: Frame) -> Frame {
  frame = @allocate()
  @bytes.copy_items(Int(original) * page_size, Int(frame) * page_size, page_size)
  frame
}

// Maps page numbers to frames. It's sparse, so untouched pages cost nothing.
//
// A table holds a reference to each of its frames. Copy it with `share`, and `clear` it before
// it's dropped.
pub type PageTable { pub readonly frames: Map<Int, Frame> = Map() }

pub fn PageTable.new() -> PageTable { PageTable {} }

pub fn PageTable.is_below(self, end_page: Int) -> Bool {
  every page, _ in @frames { page < end_page }
}

pub inline fn PageTable.frame(self, page: Int) -> Frame { @frames.get(page) else zero_frame }

// Returns the page's frame, once it belongs to this table alone.
pub inline fn PageTable.writable_frame(edit self, edit memory: Frames, page: Int) -> Frame {
  current = @frame(page)
  if current != zero_frame and memory.users[current] == 1 { return current }
  @unshare(edit memory, page, current)
}

fn PageTable.unshare(edit self, edit memory: Frames, page: Int, shared: Frame) -> Frame {
  frame = memory.duplicate(shared)
  if @frames.put(page, frame) is some(replaced) { memory.release(replaced) }
  frame
}

// Shows these frames at consecutive pages, copy-on-write.
pub fn PageTable.attach(edit self, edit memory: Frames, first_page: Int, frames: [Frame]) {
  @frames.reserve(frames.size)  // A table that grew by doubling would be larger than the original.
  for offset, frame in frames {
    memory.users[frame] += 1
    if @frames.put(first_page + offset, frame) is some(replaced) { memory.release(replaced) }
  }
}

pub fn PageTable.share(self, edit memory: Frames) -> PageTable {
  for _, frame in @frames { memory.users[frame] += 1 }
  self
}

// Drops the pages from `first_page` up to `end_page`, which then read as zeros.
pub fn PageTable.discard(edit self, edit memory: Frames, first_page: Int, end_page: Int) {
  // This visits the range or the table, whichever is smaller.
  if end_page - first_page < @frames.size {
    for page in first_page..end_page {
      if @frames.swap_remove(page) is some(frame) { memory.release(frame) }
    }

    return
  }

  @frames.retain((page, frame) => {
    is_dropped = first_page <= page < end_page
    if is_dropped { memory.release(frame) }
    not is_dropped
  })
}

pub fn PageTable.clear(edit self, edit memory: Frames) {
  for _, frame in @frames { memory.release(frame) }
  @frames = Map()
}

// Splits a range of addresses at page boundaries. It calls `visit` with each piece's page number,
// its offset in that page, its offset in the range, and its size.
pub inline fn each_piece(start: Int, size: Int, visit: fn(Int, Int, Int, Int)) {
  var done = 0
  while done < size {
    offset = (start + done) % page_size
    piece_size = min(page_size - offset, size - done)
    visit((start + done) / page_size, offset, done, piece_size)
    done += piece_size
  }
}

pub fn PageTable.read(self, memory: Frames, start: Int, size: Int) -> List<u8> {
  var bytes = List<u8>()
  each_piece(start, size, (page, offset, _, piece_size) => {
    bytes.extend(memory.page(@frame(page))[offset..offset + piece_size])
  })

  bytes
}

pub fn PageTable.write(edit self, edit memory: Frames, start: Int, bytes: [u8]) {
  each_piece(start, bytes.size, (page, offset, done, piece_size) => {
    frame = @writable_frame(edit memory, page)
    memory.page(frame)[offset..offset + piece_size].copy_from(bytes[done..done + piece_size])
  })
}
