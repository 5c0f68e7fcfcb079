// A process's descriptor table. The kernel keeps one for each process, and the planner uses its
// own to predict which numbers the kernel will give out.

pub type Descriptor = Int where it >= 0

// `file` identifies an open file, which is what holds a position.
pub data Entry { descriptor: Descriptor, file: Int }

// The entries are sorted by descriptor, so a high number costs no more than a low one.
pub type Table { pub readonly entries: List<Entry> = [] }

pub fn Table.new() -> Table { Table {} }

fn Table.position(self, descriptor: Int) -> Int {
  @entries.partition_point(entry => entry.descriptor < descriptor)
}

pub fn Table.file(self, descriptor: Int) -> Int? {
  entry = try @entries.get(@position(descriptor))
  if entry.descriptor == descriptor { entry.file } else { none }
}

// Returns the file that the descriptor referred to before.
pub fn Table.put(edit self, descriptor: Descriptor, file: Int) -> Int? {
  at = @position(descriptor)
  if at < @entries.size and @entries[at].descriptor == descriptor {
    return replace(edit @entries[at].file, file)
  }

  @entries.insert(at, Entry { descriptor, file })
  none
}

// Gives the file the lowest descriptor that's free.
pub fn Table.add(edit self, file: Int) -> Descriptor {
  // Below the first gap, each descriptor equals its position.
  var low = 0, high: Int = @entries.size
  while low < high {
    middle = (low + high) / 2
    if @entries[middle].descriptor == middle { low = middle + 1 } else { high = middle }
  }

  @entries.insert(low, Entry { descriptor: low, file })
  low
}

pub fn Table.remove(edit self, descriptor: Int) -> Int? {
  file = try @file(descriptor)
  @entries.remove(@position(descriptor))
  file
}
