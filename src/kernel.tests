import ./scheduler { Turn }

test "a fork or a dup2 shares a position, and a second open doesn't" {
  var kernel = Kernel.start_job()
  expect kernel.open(2, "log", :write) == 3 and kernel.open(2, "log", :write) == 4
  kernel.dup2(2, 3, 900)
  child = kernel.fork(2)
  expect kernel.write(child, 3, "rank 2\n")
  expect kernel.tell(2, 3) == 7 and kernel.tell(2, 900) == 7 and kernel.tell(2, 4) == 0

  kernel.close(2, 3)
  expect kernel.tell(2, 3) fails :bad_descriptor
  expect kernel.dup2(2, 4, -1) fails :out_of_range
  expect kernel.map(2, 4, 0, 1, 0) fails :wrong_mode
}

test "an exit closes descriptors, frees memory and wakes the parent" {
  var kernel = Kernel.start_job()
  (reader, writer) = kernel.pipe(2)
  child = kernel.fork(2)
  kernel.close(2, writer)
  kernel.tasks[child].space.private.write(edit kernel.memory, 0, "scratch")
  expect kernel.wait(2) is none
  kernel.scheduler.suspend(2)

  kernel.exit(child, 5)
  expect kernel.scheduler.next_turn(0) == Turn { pid: 2 }
  expect kernel.wait(2) == (child, 5)
  expect kernel.read(2, reader, 9) == "".bytes and kernel.memory.in_use() == 0
}

test "a spawned process has only what it's given, and is stopped until it's resumed" {
  var kernel = Kernel {}
  (reader, writer) = kernel.pipe(init_pid)
  kernel.spawn(init_pid, 40, [writer])
  expect kernel.file(40, writer) == kernel.file(init_pid, writer)
  expect kernel.file(40, reader) fails :bad_descriptor

  expect kernel.scheduler.next_turn(0) is none
  kernel.resume()
  expect kernel.scheduler.next_turn(0) == Turn { pid: 40 }
}

test "waiting for a timer collects all of its expirations" {
  var kernel = Kernel.start_job()
  expect kernel.await_timer(2, 7) == 0
  kernel.set_timer(2, 7, Setting { remaining: 10, interval: 4 })
  expect kernel.await_timer(2, 7) is none and kernel.scheduler.next_alarm() == 10

  kernel.now = 19
  expect kernel.await_timer(2, 7) == 3
  expect kernel.timer(2, 7) == Setting { remaining: 3, interval: 4 }
  expect kernel.timer(kernel.fork(2), 7).remaining == 0
}
