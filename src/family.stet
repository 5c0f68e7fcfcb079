// Who is whose parent, and in which process group and session. The rules are those of Linux.
import sorted { SortedSet }
import ./refusals { Refusal }

// The id of a process. A group or a session has the id of the process that founded it.
pub type Pid = Int

// Init is the machine's own process. It adopts orphans, and is no part of the job.
pub const init_pid: Pid = 1

// Init leaves this child unreaped, since its status is the result of the whole job.
pub const first_pid: Pid = 2

pub data Identity {
  pid: Pid,
  parent: Pid,
  group: Pid,
  session: Pid,
  exit_status: u8? = none,  // set for a zombie, which has exited but hasn't been reaped
}

type Member {
  identity: Identity,
  live_children: Set<Pid> = Set(),
  zombies: SortedSet<Pid> = SortedSet.new(),
}

type Group { session: Pid, size: Int }

pub type Family {
  members: Map<Pid, Member>,
  groups: Map<Pid, Group>,
  session_sizes: Map<Pid, Int>,
  pub next_pid: Pid,  // Forks take ids in order, and never reuse one.
}

pub fn Family.new() -> Family {
  var family = Family { members: Map(), groups: Map(), session_sizes: Map(), next_pid: first_pid }
  init = Identity { pid: init_pid, parent: 0, group: init_pid, session: init_pid }
  family.members[init_pid] = Member { identity: init }
  family.enroll(init)
  family
}

pub fn Family.identity(self, pid: Pid) -> Identity { @members[pid].identity }

fn Family.is_alive(self, pid: Pid) -> Bool {
  @members.get(pid) is some(member) and member.identity.exit_status is none
}

// Every id has been issued, and every parent is alive and older than its child.
pub fn Family.is_sound(self) -> Bool {
  @is_alive(init_pid) and @members.has(first_pid) and every pid, member in @members {
    own = member.identity
    own.pid == pid
      and own.has_ids_below(@next_pid)
      and (pid == init_pid or (own.parent < pid and @is_alive(own.parent)))
  }
}

pub fn Identity.has_ids_below(self, next_pid: Pid) -> Bool {
  0 < @pid < next_pid and 0 < @group < next_pid and 0 < @session < next_pid
}

// The same, of a list in order of id that leaves out init.
pub spec fn is_ordered(identities: [Identity], next_pid: Pid) -> Bool {
  identities.first()?.pid == first_pid and every at, own in identities {
    own.has_ids_below(next_pid)
      and (at == 0 or identities[at - 1].pid < own.pid)
      and (own.parent == init_pid or any earlier in 0..at {
        identities[earlier].pid == own.parent and identities[earlier].exit_status is none
      })
  }
}

// Returns every process but init, in order of id.
pub fn Family.identities(self) -> List<Identity> {
  claim every pid, member in @members { pid == init_pid or result.has(member.identity) }
  claim if @is_sound() { is_ordered(result, @next_pid) }

  var all =
    @members.filter_map((pid, member) => if pid != init_pid { member.identity } else { none })
  prove if @is_sound() {
    every own in all {
      own.pid != init_pid and @members.get(own.pid)?.identity == own
    }
  }

  prove if @is_sound() {
    every j in 0..all.size {
      every i in 0..j { all[i].pid != all[j].pid }
    }
  }

  all.sort_by_int(identity => identity.pid)
  prove if @is_sound() {
    every own in all {
      own.pid != init_pid and @members.get(own.pid)?.identity == own
    }
  }

  prove if @is_sound() {
    every j in 0..all.size {
      every i in 0..j { all[i].pid < all[j].pid }
    }
  }

  prove if @is_sound() {
    every own in all {
      own.parent == init_pid or all.has(@members[own.parent].identity)
    }
  }

  all
}

pub fn Family.fork(edit self, parent: Pid) -> Pid {
  child = @next_pid
  @spawn(parent, child)
  @next_pid += 1
  child
}

// Adds a child with a chosen id, as clone3 can.
pub fn Family.spawn(edit self, parent: Pid, child: Pid) {
  if @members.has(child) or @groups.has(child) or @session_sizes.has(child) {
    fail Refusal.id_in_use
  }

  identity = Identity { ..@identity(parent), pid: child, parent }
  @members[child] = Member { identity }
  @members[parent].live_children.add(child)
  @enroll(identity)
}

pub fn Family.setsid(edit self, pid: Pid) {
  if @groups.has(pid) { fail Refusal.founded_group }
  @move(pid, group: pid, session: pid)
}

// Joins a group in the same session, or founds one if `group` is the process's own id.
pub fn Family.setpgid(edit self, pid: Pid, group: Pid) {
  session = @identity(pid).session
  if session == pid { fail Refusal.leads_session }
  if group != pid and @groups.get(group)?.session != session { fail Refusal.no_group }
  @move(pid, group, session)
}

// Makes the process a zombie, which stays in its group, and gives its children to init.
pub fn Family.exit(edit self, pid: Pid, status: u8) {
  for zombie in @members[pid].zombies.keys() { @reap(zombie) }
  for orphan in replace(edit @members[pid].live_children, Set()) {
    @members[orphan].identity.parent = init_pid
    @members[init_pid].live_children.add(orphan)
  }

  @members[pid].identity.exit_status = status
  parent = @identity(pid).parent
  @members[parent].live_children.swap_remove(pid)
  _ = @members[parent].zombies.add(pid)
  if parent == init_pid and pid != first_pid { @reap(pid) }
}

// Reaps the zombie child with the lowest id. Returns none if all the children are still alive.
pub fn Family.wait_for_any(edit self, parent: Pid) -> (Pid, u8)? {
  member = @members[parent]
  if member.zombies.is_empty() and member.live_children.is_empty() { fail Refusal.no_child }
  zombie: Pid = try member.zombies.first()
  (zombie, @reap(zombie))
}

// Reaps one child, which has to have exited.
pub fn Family.wait_for(edit self, parent: Pid, child: Pid) {
  if not @members[parent].zombies.has(child) { fail Refusal.no_child }
  @reap(child)
}

fn Family.reap(edit self, zombie: Pid) -> ignorable u8 {
  identity = @identity(zombie)
  @members.swap_remove(zombie)
  _ = @members[identity.parent].zombies.remove(zombie)
  @withdraw(identity)
  identity.exit_status else panic("only a zombie is reaped")
}

fn Family.move(edit self, pid: Pid, group: Pid, session: Pid) {
  before = @identity(pid)
  after = Identity { ..before, group, session }
  @members[pid].identity = after
  @enroll(after)
  @withdraw(before)
}

fn Family.enroll(edit self, identity: Identity) {
  @groups.get_or_insert(identity.group, Group { session: identity.session, size: 0 }).size += 1
  @session_sizes.increment(identity.session)
}

// A group or a session ends when its last member leaves.
fn Family.withdraw(edit self, identity: Identity) {
  @groups[identity.group].size -= 1
  if @groups[identity.group].size == 0 { @groups.swap_remove(identity.group) }
  @session_sizes[identity.session] -= 1
  if @session_sizes[identity.session] == 0 { @session_sizes.swap_remove(identity.session) }
}
