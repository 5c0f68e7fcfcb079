// Works out which open files each process has to inherit.
//
// Two processes can only share an open file by inheriting it. So each is opened once, by the
// nearest common ancestor of the processes that use it, and handed down just the branches that
// lead to them. A pipe's two ends are made together, so they count as one object.
import ./descriptors { Entry }
import ./images { Image, SavedTask }
import ./lineage { Node }

// Init, helpers and zombies have no task.
pub fn task_of(image: Image, node: Node) -> read SavedTask? {
  from image

  image.processes[try node.saved].task
}

// The descriptors that a node has to end up with.
pub fn final_descriptors(image: Image, node: Node) -> [Entry] {
  from image

  task = task_of(image, node) else return []
  task.descriptors
}

// Returns the open files that each node inherits.
pub fn inherited_files(image: Image, nodes: [Node]) -> List<List<Int>> {
  openers = find_openers(image, nodes)
  var inherited = List.filled(nodes.size, List<Int>())
  for at, node in reverse nodes {
    var needed = final_descriptors(image, node).map(entry => entry.file)
    for child in node.children { needed.extend(inherited[child]) }
    needed.retain(file => openers[object_of(image, file)] != at)
    needed.sort()
    needed.dedup()
    inherited[at] = needed
  }

  inherited
}

fn object_of(image: Image, file: Int) -> Int {
  if image.open_files[file].target is :pipe(pipe) { image.open_files.size + pipe } else { file }
}

// Returns the node that opens each object, or none if nobody uses it.
fn find_openers(image: Image, nodes: [Node]) -> List<Size?> {
  var users = List<(Size, Size)?>.filled(image.open_files.size + image.pipes.size, none)
  for at, node in nodes {
    for entry in final_descriptors(image, node) {
      edit first_and_last = users[object_of(image, entry.file)]
      first_and_last = (first_and_last?.0 else at, at)
    }
  }

  // A node's descendants come right after it. So an ancestor of the last user that's no later than
  // the first is an ancestor of them all.
  users.map(first_and_last => {
    (first, last) = try first_and_last
    var ancestor = last
    while ancestor > first { ancestor = nodes[ancestor].parent }
    some(ancestor)
  })
}
