import ./helpers { advance, start }

test "only a name that's one entry of a folder can be exported" {
  path = each("", ".", "..", "/", "/a", "a/", "a/b", "../a", "./a")
  expect check(DiskFile { path }) fails :bad_name
  check(DiskFile { path: each("a", "...", ".a", "..a", "a..", " ", "a\\b", "é\n") })
}

test "a file of 4 GiB can be exported, but not one byte more" {
  check(DiskFile { path: "a", size: 4_294_967_296 })
  expect check(DiskFile { path: "a", size: 4_294_967_297 }) fails :too_large
}

test "the pieces leave out the holes, and stop at the end of the file" {
  var job =
    start(`open r1, "a", write; seek r1, 0x5000; print r1, "end"; seek r1, 1; print r1, "x"`)
  _ = advance(edit job)
  [first, last] = pieces(job.machine.memory, job.machine.files.disk[0]) else panic("two pages")
  expect first.start == 0 and first.bytes == concat([[0], "x", List.filled(4094, u8(0))])
  expect last.start == 0x5000 and last.bytes == "end".bytes
}
