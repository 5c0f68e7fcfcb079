// Plans the system calls that rebuild a job from its image.
//
// Each process makes its calls in one go, after its parent's and before its children's. The groups
// are arranged last, and then the helpers exit.
import ./descriptors { Descriptor, Entry, Table }
import ./family { init_pid }
import ./images { Image, SavedTask }
import ./inheritance { Inheritance, final_descriptors }
import ./lineage { ImpossibleFamily, Node }
import ./steps { Call, Step }

// Stands in a Table for a file that's only open for a moment.
const temporary = -1

// What the plan has to know of every process.
type Layout {
  image: read Image,
  nodes: [Node],
  inherited: List<List<Int>>,
  pipe_ends: Map<(Int, Bool), Int>,    // the open file for a pipe's number and whether it's to read
  usual_places: Map<Int, Descriptor>,  // each open file's number in the first process that has it
  loans: Map<Int, Descriptor>,         // init's number for each file that it has opened to lend
}

// One process's steps so far, and the descriptors that it will have after them.
type Script {
  calls: List<Call> = [],
  table: Table = Table.new(),
  places: Map<Int, Descriptor> = Map(),  // for each open file that it has, one of its descriptors
}

// The image has to be consistent.
pub fn plan(image: Image) -> List<Step> fails ImpossibleFamily {
  tree = lineage.plan(image.processes.map(process => process.identity), image.next_pid)
  var pipe_ends = Map<(Int, Bool), Int>()
  for at, file in image.open_files {
    if file.target is :pipe(pipe) { pipe_ends[(pipe, file.mode.can_read)] = at }
  }

  var usual_places = Map<Int, Descriptor>()
  for node in tree.nodes {
    for entry in final_descriptors(image, node) {
      _ = usual_places.get_or_insert(entry.file, entry.descriptor)
    }
  }

  Inheritance { inherited, lent } = inheritance.plan(image, tree.nodes)
  var layout = Layout { image, nodes: tree.nodes, inherited, pipe_ends, usual_places, loans: Map() }
  var all = List<Step>(), at_birth = List.filled(tree.nodes.size, List<Entry>())
  for at, node in tree.nodes {
    var script = Script.inheriting(at_birth[at])
    if node.pid == init_pid { script.create_disk(image) }
    script.spawn_children(layout, node, edit at_birth)
    script.arrange_descriptors(layout, final_descriptors(image, node))
    if inheritance.task_of(image, node) is some(task) { script.load(task) }
    if node.pid == init_pid {
      layout.loans = Map.of(lent, file => (file, script.obtain(layout, file)))
    }

    for call in take script.calls { all.push(Step { pid: node.pid, call }) }
  }

  for _, descriptor in layout.loans { all.push(Step { pid: init_pid, call: :close(descriptor) }) }
  all.extend(tree.finish)
  all.push(Step { pid: init_pid, call: :set_turn(image.turn) })
  all
}

fn Script.inheriting(entries: [Entry]) -> Script {
  var script = Script {}
  for entry in entries {
    _ = script.table.put(entry.descriptor, entry.file)
    script.places[entry.file] = entry.descriptor
  }

  script
}

fn Script.create_disk(edit self, image: Image) {
  for number, file in image.disk {
    descriptor = @add(temporary)
    @calls.push(:open(number, :write, descriptor))
    if file.size > 0 { @calls.push(:grow(descriptor, file.size)) }
    for run in file.runs { @calls.push(:clone_pages(descriptor, run)) }
    @close(descriptor)
  }
}

// Every process maps the same copy of a stored page, so pages that were shared take no more memory
// than they did. The job's clock doesn't move until it resumes, so no timer loses a tick.
fn Script.load(edit self, task: SavedTask) {
  for run in task.runs { @calls.push(:map_private(run)) }
  for mapping in task.mappings {
    descriptor = @add(temporary)
    @calls.push(:open(mapping.file, :update, descriptor))
    @calls.push(:map_shared(descriptor, mapping))
    @close(descriptor)
  }

  for (id, setting) in task.timers { @calls.push(:set_timer(id, setting)) }
  @calls.push(:set_context(Box.of(task.context)))
}

// Each file is opened just before the first child that needs it, and closed just after the last,
// which keeps the table small.
fn Script.spawn_children(edit self, layout: Layout, node: Node, edit at_birth: [List<Entry>]) {
  var last_heirs = Map<Int, Int>()
  for child in node.children {
    for file in layout.inherited[child] { last_heirs[file] = child }
  }

  for entry in final_descriptors(layout.image, node) { last_heirs.swap_remove(entry.file) }

  var needs_setsid = node.founds_session
  for child in node.children {
    heir = layout.nodes[child]
    if not heir.is_early and replace(edit needs_setsid, false) { @calls.push(:setsid) }

    var entries = layout.inherited[child].map(file => Entry {
      descriptor: @obtain_for_heir(layout, file),
      file,
    })

    entries.sort_by_int(entry => entry.descriptor)
    @calls.push(:spawn(heir.pid, entries.map(entry => entry.descriptor), heir.role))
    for entry in reverse entries {
      if last_heirs.get(entry.file) == child { @close(entry.descriptor) }
    }

    at_birth[child] = entries
  }

  if needs_setsid { @calls.push(:setsid) }
}

// Returns a descriptor for an open file. If the process didn't inherit it and can't borrow it, it's
// the one to open it.
fn Script.obtain(edit self, layout: Layout, file: Int) -> Descriptor {
  if @places.get(file) is some(place) { return place }
  if layout.loans.get(file) is some(source) {
    @calls.push(:dup_from(init_pid, source, @add(file)))
    return @places[file]
  }

  saved = layout.image.open_files[file]
  match saved.target {
    :pipe(pipe) => @open_pipe(layout, pipe)
    :console => @calls.push(:open(none, saved.mode, @add(file)))
    :disk(number) => {
      descriptor = @add(file)
      @calls.push(:open(number, saved.mode, descriptor))
      if saved.position > 0 { @calls.push(:seek(descriptor, saved.position)) }
    }
  }

  @places[file]
}

// A pipe is refilled while it still has both ends, and then loses any that had been closed.
fn Script.open_pipe(edit self, layout: Layout, pipe: Size) {
  read_end = @add(layout.pipe_ends.get((pipe, true)) else temporary)
  write_end = @add(layout.pipe_ends.get((pipe, false)) else temporary)
  @calls.push(:pipe(read_end, write_end))
  if not layout.image.pipes[pipe].is_empty() { @calls.push(:refill(write_end, pipe)) }
  for end in [read_end, write_end] {
    if @table.file(end) == temporary { @close(end) }
  }
}

// Returns a descriptor to hand a file down by. Heirs mostly want it at the same number, so it's
// moved there once here, if that number is free, and not by each of them.
fn Script.obtain_for_heir(edit self, layout: Layout, file: Int) -> Descriptor {
  place = @obtain(layout, file)
  usual = layout.usual_places[file]
  if @table.file(usual) is not none { return place }
  @dup2(Entry { descriptor: usual, file })
  @close(place)
  usual
}

// Moves the open files to their final numbers, each of which is written at most once.
//
// If a file's only descriptor is in the way, that file moves first, and so on along the chain. A
// chain that comes back to its start is broken by way of a number that nothing needs.
fn Script.arrange_descriptors(edit self, layout: Layout, final: [Entry]) {
  final_numbers = Set.of(final.map(entry => entry.descriptor))
  var homes = Map<Int, Entry>(), chain = List<Entry>(), spare: Descriptor = 0
  for entry in reverse final { homes[entry.file] = entry }

  for entry in final {
    _ = @obtain(layout, entry.file)
    if @table.file(entry.descriptor) == entry.file { continue }

    var blocked = entry
    chain.push(blocked)
    while @table.file(blocked.descriptor) is some(file) and @places[file] == blocked.descriptor {
      if file == entry.file {
        while final_numbers.has(spare) or @table.file(spare) is not none { spare += 1 }
        @dup2(Entry { descriptor: spare, file })
        break
      }

      blocked = homes.get(file) else break
      chain.push(blocked)
    }

    while chain.pop() is some(move) { @dup2(move) }
  }

  for entry in reverse @table.entries() {
    if not final_numbers.has(entry.descriptor) { @close(entry.descriptor) }
  }
}

// Records the descriptor that the kernel will give to a newly opened file.
fn Script.add(edit self, file: Int) -> Descriptor {
  descriptor = @table.add(file)
  @places[file] = descriptor
  descriptor
}

fn Script.dup2(edit self, target: Entry) {
  @calls.push(:dup2(@places[target.file], target.descriptor))
  _ = @table.put(target.descriptor, target.file)
  @places[target.file] = target.descriptor
}

fn Script.close(edit self, descriptor: Descriptor) {
  @calls.push(:close(descriptor))
  _ = @table.remove(descriptor)
}
