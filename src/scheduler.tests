fn with_ready(pids: [Pid]) -> Scheduler {
  var scheduler = Scheduler.new()
  for pid in pids { scheduler.wake(pid) }
  scheduler
}

test "a process keeps its turn until its slice is used up" {
  var scheduler = with_ready([7, 3])
  scheduler.charge(try scheduler.next_turn(0), 60)
  expect scheduler.next_turn(60) == Turn { pid: 3, used: 60 }
  scheduler.charge(try scheduler.next_turn(60), 40)
  expect scheduler.next_turn(100) == Turn { pid: 7 }
  scheduler.charge(try scheduler.next_turn(100), 100)
  expect scheduler.next_turn(200) == Turn { pid: 3 }
}

test "a process that goes straight back to sleep doesn't move the turn" {
  var scheduler = with_ready([3, 7])
  for pid in [3, 7] {
    turn = try scheduler.next_turn(0)
    scheduler.suspend(pid)
    scheduler.wake_at(50, pid)
    scheduler.charge(turn, 0)
  }

  expect scheduler.turn == Scheduler.new().turn
  expect scheduler.next_turn(49) is none and scheduler.next_alarm() == 50
  expect scheduler.next_turn(50) == Turn { pid: 3 }
}
