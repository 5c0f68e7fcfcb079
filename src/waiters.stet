// The processes that wait at one end of a pipe. Each needs some bytes to read, or some room.
//
// To wake them all at each change would take time in the square of their number. Of those with the
// same need, it's enough to wake the one whose turn comes first. Either it gets through, which is a
// change that wakes the next, or none of them would have. So nothing else may wake a process
// while it's listed here.
import sorted { SortedSet }
import ./family { Pid }

pub type Waiters { queue: SortedSet<(Int, Pid)> = SortedSet.new() }  // by need, and then by id

pub fn Waiters.new() -> Waiters { Waiters {} }

pub fn Waiters.add(edit self, pid: Pid, need: Int) { _ = @queue.add((need, pid)) }

// For each need that can be met, wakes the process whose turn comes soonest after `running`'s.
pub fn Waiters.wake_next(edit self, available: Int, running: Pid, edit woken: List<Pid>) {
  if available == 0 or @queue.is_empty() { return }
  var met = 0
  while @first_from(met + 1, 0) is some((need, lowest)) and need <= available {
    next = if @first_from(need, running) is some((same, pid)) and same == need {
      pid
    } else {
      lowest
    }

    _ = @queue.remove((need, next))
    woken.push(next)
    met = need
  }
}

pub fn Waiters.wake_all(edit self, edit woken: List<Pid>) {
  while @queue.pop_first() is some((_, pid)) { woken.push(pid) }
}

fn Waiters.first_from(self, need: Int, pid: Pid) -> (Int, Pid)? {
  @queue.iter().at_least((need, pid)).first()
}
