fn one_file() -> List<DiskFile> { [DiskFile { path: "shared" }] }

test "after a fork, mapped pages are shared and the others aren't" {
  var memory = Frames.new(), disk = one_file(), parent = Space.new()
  parent.write(edit memory, edit disk, page_size - 2, "abcd")
  parent.map(edit memory, edit disk, Mapping {
    first_page: 1,
    page_count: 2,
    file: 0,
    file_page: 5,
  })

  expect parent.read(memory, disk, page_size - 2, 4) == ['a', 'b', 0, 0]
  expect disk[0].size == 7 * page_size

  var child = parent.share(edit memory)
  child.write(edit memory, edit disk, page_size - 2, "wxyz")
  expect parent.read(memory, disk, page_size - 2, 4) == "abyz".bytes
  expect disk[0].pages.read(memory, 5 * page_size, 2) == "yz".bytes
}

test "mappings can touch, but not overlap or leave the address space" {
  var memory = Frames.new(), disk = one_file(), space = Space.new()
  middle = Mapping { first_page: 4, page_count: 2, file: 0, file_page: 0 }
  for first_page in [4, 6, 2] {
    space.map(edit memory, edit disk, Mapping { ..middle, first_page })
  }

  expect space.mappings.map(mapping => Int(mapping.first_page)) == [2, 4, 6]

  overlapping = Mapping { ..middle, first_page: each(1, 4, 7) }
  expect space.map(edit memory, edit disk, overlapping) fails :already_mapped
  too_high = Mapping { ..middle, first_page: space_pages - 1 }
  expect space.map(edit memory, edit disk, too_high) fails :out_of_range
  expect space.read(memory, disk, space_size - 1, 2) fails :out_of_range
  expect space.read(memory, disk, -1, 1) fails :out_of_range
}
