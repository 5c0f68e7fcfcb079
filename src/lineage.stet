// Works out who has to spawn whom, and how the processes then get into their groups.
//
// A process can't join a session: it can only found one, or be born in it. So sessions decide the
// tree of spawns. Groups can be joined, so they're arranged afterward.
import ./family { Identity, Pid, init_pid }
import ./steps { Role, Step }

// No series of system calls could have put this process where the image says that it is.
pub data ImpossibleFamily { pid: Pid }

pub data Node {
  pid: Pid,
  role: Role = :member,
  saved: Size? = none,  // its position among the image's processes, unless it's init or a helper
  founds_session: Bool = false,
  is_early: Bool = false,  // whether it has to be spawned before its parent's setsid
  parent: Size = 0,
  children: List<Size> = [],  // the early ones first
}

pub data Lineage {
  nodes: List<Node>,   // Init is first, and each node is followed by all of its descendants.
  finish: List<Step>,  // what's left to do once those have all been spawned
}

type Helper { pid: Pid, parent: Pid }

type Planner {
  identities: [Identity],
  positions: Map<Pid, Size>,
  spare_pid: Pid,
  helpers: List<Helper> = [],
  finish: List<Step> = [],
}

// The identities are in order of id, and each one's parent is init or an earlier one.
pub fn plan(identities: [Identity], next_pid: Pid) -> Lineage fails ImpossibleFamily {
  var positions = Map<Pid, Size>()
  for at, identity in identities { positions[identity.pid] = at }

  var planner = Planner { identities, positions, spare_pid: next_pid }
  nodes = flatten(planner.assign_spawners())
  planner.arrange_groups()
  planner.dismiss()
  planner.add(init_pid, :set_next_pid(next_pid))
  Lineage { nodes, finish: take planner.finish }
}

fn Planner.add(edit self, pid: Pid, take call: steps.Call) { @finish.push(Step { pid, call }) }

fn Planner.take_spare_pid(edit self) -> Pid {
  @spare_pid += 1
  @spare_pid - 1
}

// Returns the session that each process has to be born in. A leader's is free, unless some of its
// descendants were left behind in the session that it came from.
fn Planner.birth_sessions(self) -> List<Pid?> {
  var sessions =
    @identities.map(own => if own.session == own.pid { none } else { some(own.session) })
  for at, identity in reverse @identities {
    session = sessions[at] else continue
    has_false_leader =
      @positions.get(session) is some(leader) and @identities[leader].session != session
    if session > identity.pid or has_false_leader { fail ImpossibleFamily { pid: identity.pid } }
    if identity.parent == init_pid or identity.parent == session { continue }

    edit inherited = sessions[@positions[identity.parent]]
    if inherited is some(other) and other != session { fail ImpossibleFamily { pid: identity.pid } }
    inherited = session
  }

  sessions
}

// Returns the processes that each one spawns. An orphan can't come from init unless it's to be born
// in init's session, so for each other session, one helper spawns its orphans and later exits.
fn Planner.assign_spawners(edit self) -> Map<Pid, List<Node>> {
  var spawns = Map<Pid, List<Node>>(), session_helpers = Map<Pid, Pid>()
  for at, birth_session in @birth_sessions() {
    identity = @identities[at]
    var node = Node {
      pid: identity.pid,
      saved: at,
      founds_session: identity.session == identity.pid,
    }

    var spawner = identity.parent
    if birth_session is some(session) and session != spawner {
      if spawner == init_pid {
        spawner =
          session_helpers.get_or_insert_by(session, () => @add_session_helper(session, edit spawns))
      } else {
        node.is_early = true
      }
    }

    spawns.get_or_insert(spawner, []).push(node)
  }

  spawns
}

fn Planner.add_session_helper(edit self, session: Pid, edit spawns: Map<Pid, List<Node>>) -> Pid {
  (parent, node) = if @positions.has(session) {
    (session, Node { pid: @take_spare_pid(), role: :orphan_parent })
  } else {
    (init_pid, Node { pid: session, role: :session_founder, founds_session: true })
  }

  @helpers.push(Helper { pid: node.pid, parent })
  spawns.get_or_insert(parent, []).push(node)
  node.pid
}

// This keeps its own stack, since a family can be a chain of any length.
fn flatten(take spawns: Map<Pid, List<Node>>) -> List<Node> {
  var nodes = List<Node>(), pending: List<Node> = [Node { pid: init_pid }]
  while pending.pop() is some(node) {
    at = nodes.size
    if at > 0 { nodes[node.parent].children.push(at) }
    var children = spawns.swap_remove(node.pid) else []
    children.sort_by(child => not child.is_early)
    for child in reverse children { pending.push(Node { ..child, parent: at }) }
    nodes.push(node)
  }

  nodes
}

fn Planner.spawn_helper(edit self, parent: Pid, pid: Pid, role: Role) {
  @add(parent, :spawn(pid, [], role))
  @helpers.push(Helper { pid, parent })
}

// Each process starts in the group of its session's founder. This founds every other group, and
// only then fills them, so that no process joins one too soon.
fn Planner.arrange_groups(edit self) {
  var founded = Set<Pid>()
  for identity in @identities {
    if identity.group == identity.session or not founded.add(identity.group) { continue }
    if not @positions.has(identity.group) {
      @spawn_helper(identity.pid, identity.group, :group_founder)
    }

    @add(identity.group, :setpgid(identity.group))
  }

  var departures = Map<Pid, Pid>(), held = Set<Pid>()
  for identity in @identities {
    if founded.has(identity.pid) and identity.group != identity.pid {
      departures[identity.pid] = identity.group
      continue
    }

    held.add(identity.group)
    if identity.group != identity.session and identity.group != identity.pid {
      @add(identity.pid, :setpgid(identity.group))
    }
  }

  // A founder can only leave once somebody else is in its group, or the group would end.
  founders = departures.keys()
  for founder in founders {
    if held.has(founder) { @depart(founder, edit departures) }
  }

  // Those that are left form rings, in which each belongs in the next one's group.
  for founder in founders {
    if not departures.has(founder) { continue }
    @spawn_helper(founder, @take_spare_pid(), :group_holder)
    @depart(founder, edit departures)
  }
}

// Moves a founder to its final group, which in turn frees that group's founder to leave.
fn Planner.depart(edit self, first: Pid, edit departures: Map<Pid, Pid>) {
  var founder = first
  while departures.swap_remove(founder) is some(group) {
    @add(founder, :setpgid(group))
    founder = group
  }
}

// The helpers exit before the zombies do, since a zombie may have helpers of its own to reap.
fn Planner.dismiss(edit self) {
  for helper in replace(edit @helpers, []) {
    @add(helper.pid, :exit(0))
    if helper.parent != init_pid { @add(helper.parent, :wait(helper.pid)) }
  }

  for identity in @identities {
    if identity.exit_status is some(status) { @add(identity.pid, :exit(status)) }
  }
}
