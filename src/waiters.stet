// The processes that wait at one end of a pipe. Each needs some bytes to read, or some room.
//
// To wake them all at each change would take time in the square of their number. Of those whose
// need can be met, it's enough to wake the one whose turn comes first. Either it gets through, or
// another process uses the pipe before it does, and both are changes that wake the next. So nothing
// else may wake a process while it's listed here.
import ./family { Pid }

pub type Waiters { root: Node = :empty }

// A tree in order of id, which forks at the highest bit in which its ids differ. So it's never
// deeper than an id has bits, in whatever order they come.
type Node = empty | leaf(pid: Pid, need: Int) | fork(Fork)

// The lowest 1 in `split` is the bit that parts `low` from `high`. Their ids agree above that bit.
type Fork { split: Pid, least_need: Int, low: Node, high: Node }

pub fn Waiters.new() -> Waiters { Waiters {} }

pub fn Waiters.add(edit self, pid: Pid, need: Int) { @root.add(pid, need) }

// Of those whose need can be met, wakes the process whose turn comes soonest after `running`'s.
pub fn Waiters.wake_next(edit self, available: Int, running: Pid, edit woken: List<Pid>) {
  next = @root.take_first(running, available) else @root.take_first(0, available)
  if next is some(pid) { woken.push(pid) }
}

pub fn Waiters.wake_all(edit self, edit woken: List<Pid>) {
  while @root.take_first(0, Int.max_value()) is some(pid) { woken.push(pid) }
}

fn Node.least_need(self) -> Int {
  match self {
    :empty => Int.max_value()
    :leaf(_, need) => need
    :fork(fork) => fork.least_need
  }
}

fn Fork.update(edit self) { @least_need = min(@low.least_need(), @high.least_need()) }

fn highest_difference(first: Pid, second: Pid) -> Int { (first ^ second).bit_width() - 1 }

fn Node.add(edit self, pid: Pid, need: Int) {
  match edit self {
    :leaf(other, _) if other != pid => @add_beside(other, pid, need)
    :empty | :leaf(_, _) => self = :leaf(pid, need)
    :fork(fork) => {
      if highest_difference(pid, fork.split) > fork.split.trailing_zeros() {
        return @add_beside(fork.split, pid, need)
      }

      if pid < fork.split { fork.low.add(pid, need) } else { fork.high.add(pid, need) }
      fork.update()
    }
  }
}

// Puts a new fork above this node. `inside` is in the node's range of ids, and `pid` isn't.
fn Node.add_beside(edit self, inside: Pid, pid: Pid, need: Int) {
  bit = highest_difference(inside, pid)
  var fork = Fork {
    split: (max(inside, pid) >> bit) << bit,
    least_need: min(@least_need(), need),
    low: replace(edit self, :empty),
    high: :leaf(pid, need),
  }

  if pid < inside { swap(edit fork.low, edit fork.high) }
  self = :fork(fork)
}

// Removes and returns the lowest id that's at least `from`, of those whose need can be met.
fn Node.take_first(edit self, from: Pid, available: Int) -> Pid? {
  if @least_need() > available { return none }
  if self is :leaf(pid, _) and pid >= from {
    self = :empty
    return pid
  }

  :fork(fork) = edit self else return none
  lower = if from < fork.split { fork.low.take_first(from, available) } else { none }
  taken = lower else try fork.high.take_first(from, available)
  if fork.low is :empty {
    self = replace(edit fork.high, :empty)
  } else if fork.high is :empty {
    self = replace(edit fork.low, :empty)
  } else {
    fork.update()
  }

  taken
}
