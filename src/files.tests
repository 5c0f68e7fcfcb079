import random

test "each open of a file has its own position" {
  var files = Files.new(), memory = Frames.new()
  expect files.open("curves", :read) fails :no_file
  writer = files.open("curves", :write)
  appender = files.open("curves", :append)
  reader = files.open("curves", :read)

  expect files.write(edit memory, writer, "11a1", 2)
  expect files.write(edit memory, appender, " 37a1", 2)
  expect files.read(memory, reader, 3, 2) == "11a".bytes
  expect files.read(memory, reader, 99, 2) == "1 37a1".bytes
  expect files.read(memory, reader, 99, 2) == "".bytes
  expect files.open_file(writer).position == 4

  expect files.read(memory, writer, 1, 2) fails :wrong_mode
  expect files.write(edit memory, reader, "x", 2) fails :wrong_mode
}

test "a write past the end leaves a hole, up to the largest size" {
  var files = Files.new(), memory = Frames.new()
  file = files.open("sparse", :update)
  files.seek(file, max_file_size - 1)
  expect files.read(memory, file, 9, 2) == "".bytes
  expect files.write(edit memory, file, "ab", 2) fails :out_of_range
  expect files.write(edit memory, file, "a", 2)
  files.seek(file, max_file_size - 2)
  expect files.read(memory, file, 9, 2) == [0, 'a']
  expect files.seek(file, -1) fails :out_of_range
}

test "a pipe's reader waits until there are bytes, or the last writer has gone" {
  var files = Files.new(), memory = Frames.new()
  (reader, writer) = files.open_pipe()
  files.retain(writer)
  expect files.read(memory, reader, 9, 2) is none
  expect files.write(edit memory, writer, "ab", 3) and files.woken == [2]
  expect files.read(memory, reader, 9, 2) == "ab".bytes

  files.release(writer)
  expect files.read(memory, reader, 9, 4) is none
  files.release(writer)
  expect files.woken == [2, 4] and files.read(memory, reader, 9, 4) == "".bytes
  expect files.seek(reader, 0) fails :not_on_disk
}

test "a pipe's writer waits for room, and fails once the reader has gone" {
  var files = Files.new(), memory = Frames.new()
  (reader, writer) = files.open_pipe()
  expect files.write(edit memory, writer, List.filled(pipes.capacity, u8(1)), 3)
  expect not files.write(edit memory, writer, "a", 3)
  files.release(reader)
  expect files.woken == [3]
  expect files.write(edit memory, writer, "a", 3) fails :broken_pipe
}

test "a write wakes only the next of a pool of readers" {
  var files = Files.new(), memory = Frames.new()
  (reader, writer) = files.open_pipe()
  for worker in 3..1000 {
    if worker != 500 { expect files.read(memory, reader, 8, worker) is none }
  }

  expect files.write(edit memory, writer, "one item", 500)
  expect files.woken.size == 1 and files.woken[0] == 501
}

test "however many wait at a pipe, the wakings are in proportion to the transfers" (seed: u32) {
  var rng = random.new(seed), files = Files.new(), memory = Frames.new()
  (reader, writer) = files.open_pipe()
  sizes = List.filled_by(2 << rng.below(7), at => 1 + rng.below([9, pipes.capacity][at % 2]))
  reader_share = 1 + rng.below(9)
  var waiting = Set<Pid>(), bytes = List.filled(pipes.capacity, u8(0))
  for _ in 0..400 {
    pid = 2 + rng.below(100)
    if waiting.has(pid) { continue }
    size = sizes[rng.below(sizes.size)]
    is_done = if rng.below(10) < reader_share {
      files.read(memory, reader, size, pid) is not none
    } else {
      files.write(edit memory, writer, bytes[..size], pid)
    }

    // At most one reader and one writer are woken, whatever the sizes.
    expect files.woken.size <= if is_done { 2 } else { 0 }
    for woken in replace(edit files.woken, []) { expect waiting.swap_remove(woken) }
    if not is_done { waiting.add(pid) }
  }
}
