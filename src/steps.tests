import ./family { init_pid }
import ./helpers { sample_image }

// A panic here would end a freeze's trial with the wrong exit code.
test "a step whose result isn't the planned one fails" {
  image = sample_image()
  var machine = Kernel {}
  (_, write_end) = machine.pipe(init_pid)
  _ = machine.write(init_pid, write_end, List.filled(65_536, u8(0)))

  // The next free descriptor is 2, and the pipe is full.
  call: Call = each(
    :open(none, :write, 3),
    :pipe(2, 4),
    :dup_from(init_pid, write_end, 3),
    :refill(write_end, 0),
  )
  expect Step { pid: init_pid, call }.perform(image, [], edit machine) fails :off_plan
}
