import random
import ./family { Family }
import ./images { Image, SavedProcess }
import ./kernel { Kernel }
import ./planner
import ./programs { Program }
import ./scheduler { Turn }

// Everything that a process can do to its family.
type Move = fork | setsid | setpgid(Pid) | exit | wait

fn make_move(edit history: Family, pid: Pid, move: Move) {
  match move {
    :fork => _ = history.fork(pid)
    :setsid => history.setsid(pid)
    :setpgid(group) => history.setpgid(pid, group)
    :exit => history.exit(pid, 7)
    :wait => _ = history.wait_for_any(pid)
  }
}

fn live_pids(history: Family) -> List<Pid> {
  history.identities().filter(own => own.exit_status is none).map(own => own.pid)
}

fn first_family() -> Family {
  var history = Family.new()
  _ = history.fork(1)
  history
}

fn image_of(identities: [Identity], next_pid: Pid) -> Image {
  Image {
    program: Program {},
    pages: [],
    disk: [],
    pipes: [],
    open_files: [],
    processes: identities.map(identity => SavedProcess { identity, task: none }),
    next_pid,
    turn: Turn { pid: 2 },
  }
}

// Returns the roles of the helpers that it took.
fn expect_rebuilt(history: Family) -> List<Role> {
  var machine = Kernel {}, helpers = List<Role>()
  image = image_of(history.identities(), history.next_pid)
  for step in planner.plan(image) {
    step.perform(image, [], edit machine)
    if step.call is :spawn(_, _, role) and role != :member { helpers.push(role) }
  }

  expect machine.family.identities() == history.identities()
  expect machine.family.next_pid == history.next_pid
  helpers
}

fn helpers_after(moves: [(Pid, Move)]) -> List<Role> {
  var history = first_family()
  for (pid, move) in moves { make_move(edit history, pid, move) }
  expect_rebuilt(history)
}

test "each kind of helper is used just where it's needed" {
  expect helpers_after([(2, :fork), (2, :setsid), (2, :fork), (4, :setpgid(4))]).is_empty()
  expect helpers_after([(2, :fork), (3, :fork), (3, :exit), (2, :wait)]).is_empty()
  expect helpers_after([(2, :fork), (3, :setsid), (3, :fork), (3, :fork), (3, :exit), (2, :wait)])
    == [:session_founder]
  expect helpers_after([(2, :fork), (3, :setpgid(3)), (3, :fork), (3, :exit), (2, :wait)])
    == [:group_founder]
  expect helpers_after([(2, :fork), (3, :setpgid(3)), (3, :fork), (3, :exit)]).is_empty()
  expect helpers_after([(2, :setsid), (2, :fork), (3, :fork), (3, :exit)]) == [:orphan_parent]
}

test "two founders can end up in each other's groups" {
  expect helpers_after([
    (2, :fork),
    (2, :setpgid(2)),
    (3, :setpgid(3)),
    (2, :fork),
    (2, :setpgid(3)),
    (3, :setpgid(2)),
    (4, :exit),
    (2, :wait),
  ]) == [:group_holder]
}

test "every family that four processes can make is rebuilt" {
  set_time_limit(120s)
  last_pid = 5
  var pending: List<Family> = [first_family()], seen = Set<(List<Identity>, Pid)>()
  while pending.pop() is some(history) {
    _ = expect_rebuilt(history)
    var moves: List<Move> = [:setsid, :exit, :wait]
    for group in 1..history.next_pid { moves.push(:setpgid(group)) }
    if history.next_pid <= last_pid { moves.push(:fork) }
    for pid in live_pids(history) {
      for move in moves {
        var next = copy history
        make_move(edit next, pid, move) catch _ { continue }
        if seen.add((next.identities(), next.next_pid)) { pending.push(next) }
      }
    }
  }

  expect seen.size == 62_606  // This notices if the search is ever cut short.
}

test "a family with a long random history is rebuilt after each move" (seed: u32) {
  var rng = random.new(seed), history = first_family()
  for _ in 0..80 {
    live = live_pids(history)
    pid = rng.choice(live) else return
    other = try rng.choice(live)
    moves: List<Move> = [
      :fork,
      :fork,
      :fork,
      :setsid,
      :exit,
      :wait,
      :setpgid(pid),
      :setpgid(history.identity(other).group),
    ]
    make_move(edit history, pid, try rng.choice(moves)) catch _ { continue }
    _ = expect_rebuilt(history)
  }
}

test "a family that no history leads to has no plan" {
  first = Identity { pid: 2, parent: 1, group: 1, session: 1 }
  stray = each(
    Identity { pid: 4, parent: 2, group: 3, session: 3 },  // Its parent was never in its session.
    Identity { pid: 4, parent: 1, group: 2, session: 2 },  // Its session's leader isn't in it.
    Identity { pid: 4, parent: 1, group: 5, session: 5 },  // It's older than its session.
  )
  expect plan([first, stray], 9) fails ImpossibleFamily { pid: 4 }
}
