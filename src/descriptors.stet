// A process's descriptor table. The kernel keeps one for each process, and the planner uses its
// own to predict which numbers the kernel will give out.
import sorted { SortedMap, SortedSet }

pub type Descriptor = Int where it >= 0

// `file` identifies an open file, which is what holds a position.
pub data Entry { descriptor: Descriptor, file: Int }

// No call takes time in proportion to the table's size, or to how high a descriptor is.
pub type Table {
  files: SortedMap<Int, Int> = SortedMap.new(),
  searched: Descriptor = 0,  // The search for a free descriptor has passed all those below this.
  gaps: SortedSet<Int> = SortedSet.new(),  // the ones among them that are free now
}
  claim @files.is_valid()

pub fn Table.new() -> Table { Table {} }

pub spec fn are_in_order(entries: [Entry]) -> Bool {
  every at in 1..entries.size { entries[at - 1].descriptor < entries[at].descriptor }
}

pub fn Table.entries(self) -> List<Entry> {
  claim are_in_order(result)
  claim every entry in result { @file(entry.descriptor) == entry.file }
  claim every descriptor: Int {
    @file(descriptor) is none or any entry in result { entry.descriptor == descriptor }
  }

  @files.iter().map((descriptor, file) => Entry { descriptor, file })
}

pub fn Table.size(self) -> Int { @files.size }

pub fn Table.is_empty(self) -> Bool { @files.is_empty() }

pub fn Table.file(self, descriptor: Int) -> Int? { @files.get(descriptor) }

// Returns the file that the descriptor referred to before.
pub fn Table.put(edit self, descriptor: Descriptor, file: Int) -> Int? {
  _ = @gaps.remove(descriptor)
  @files.put(descriptor, file)
}

// Gives the file the lowest descriptor that's free.
pub fn Table.add(edit self, file: Int) -> Descriptor {
  lowest = @gaps.pop_first() else {
    while @files.has(@searched) { @searched += 1 }
    _ = @files.put(@searched, file)
    return @searched
  }

  _ = @files.put(lowest, file)
  lowest
}

pub fn Table.remove(edit self, descriptor: Int) -> Int? {
  file = try @files.remove(descriptor)
  if descriptor < @searched { _ = @gaps.add(descriptor) }
  file
}
