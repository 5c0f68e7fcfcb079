// Works out which open files each process has to inherit.
//
// Each is opened once, by the nearest common ancestor of the processes that use it, and handed down
// just the branches that lead to them. A pipe's two ends are made together, so they count as one
// object.
//
// Orphans can share files with processes far down another branch, and to hand all of those down
// could take steps in the square of the family's size. So init lends a file whose users are far
// apart, and each of them duplicates init's descriptor.
import ./descriptors { Entry }
import ./images { Image, SavedTask }
import ./lineage { Node }

// The most generations that a file is handed down for the sake of any one of its users.
const max_generations = 8

pub data Inheritance {
  inherited: List<List<Int>>,  // the open files that each node inherits
  lent: List<Int>,             // those that nobody does
}

// Init, helpers and zombies have no task.
pub fn task_of(image: Image, node: Node) -> read SavedTask? {
  from image

  image.processes[try node.saved].task
}

// The descriptors that a node has to end up with.
pub fn final_descriptors(image: Image, node: Node) -> [Entry] {
  from image

  task = task_of(image, node) else return []
  task.descriptors
}

pub fn plan(image: Image, nodes: [Node]) -> Inheritance {
  openers = find_openers(image, nodes)
  var inherited = List.filled(nodes.size, List<Int>())
  for at, node in reverse nodes {
    var needed = final_descriptors(image, node).map(entry => entry.file)
    for child in node.children { needed.extend(inherited[child]) }
    needed.retain(file => openers[object_of(image, file)] is some(opener) and opener != at)
    needed.sort()
    needed.dedup()
    inherited[at] = needed
  }

  var lent = List<Int>()
  for file in 0..image.open_files.size {
    if openers[object_of(image, file)] is none { lent.push(file) }
  }

  Inheritance { inherited, lent }
}

fn object_of(image: Image, file: Int) -> Int {
  if image.open_files[file].target is :pipe(pipe) { image.open_files.size + pipe } else { file }
}

// The first and the latest node that use an object, and the nearest common ancestor of all that do,
// unless they're far apart.
type Users { first: Size, last: Size, ancestor: Size? }

// Returns the node that opens each object and hands it down, or none if it isn't handed down.
fn find_openers(image: Image, nodes: [Node]) -> List<Size?> {
  var all_users = List<Users?>.filled(image.open_files.size + image.pipes.size, none)
  for at, node in nodes {
    for entry in final_descriptors(image, node) {
      object = object_of(image, entry.file)
      users = all_users[object] else Users { first: at, last: at, ancestor: at }
      all_users[object] = users.joined_by(nodes, at)
    }
  }

  all_users.map(found => {
    users = try found
    close_ancestor(nodes, users.first, try users.ancestor)
  })
}

fn Users.joined_by(self, nodes: [Node], at: Size) -> Users {
  (some(ancestor), some(branch)) = (@ancestor, close_ancestor(nodes, at, @last))
    else return Users { ..self, last: at, ancestor: none }

  Users { ..self, last: at, ancestor: min(ancestor, branch) }
}

// Returns the nearest common ancestor of a node and an earlier one, unless it's far above the node.
// A node's descendants come right after it, so that's the first ancestor that's early enough.
fn close_ancestor(nodes: [Node], node: Size, earlier: Size) -> Size? {
  var ancestor = node
  for _ in 0..max_generations {
    if ancestor > earlier { ancestor = nodes[ancestor].parent }
  }

  if ancestor <= earlier { ancestor } else { none }
}
