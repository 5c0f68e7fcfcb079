type Owner = Int where 0 <= it < 3
type Place = Int where 0 <= it < 3
type Action = write(Owner, Place, u8) | share(Owner, Owner) | discard(Owner, Place) | clear(Owner)

const span = 4 * page_size

test "tables that share frames act like separate arrays" (actions: List<Action>) {
  var memory = Frames.new()
  var tables = List.filled(3, PageTable.new()), model = List.filled(3, List.filled(span, u8(0)))
  for action in actions {
    match action {
      :write(owner, place, byte) => {
        start = place * page_size + page_size - 2  // The write crosses into the next page.
        tables[owner].write(edit memory, start, [byte; 4])
        model[owner][start..start + 4].fill(byte)
      }
      :share(source, target) => {
        shared = tables[source].share(edit memory)
        tables[target].clear(edit memory)
        tables[target] = shared
        model[target] = model[source]
      }
      :discard(owner, place) => {
        tables[owner].discard(edit memory, place, place + 1)
        model[owner][place * page_size..(place + 1) * page_size].fill(0)
      }
      :clear(owner) => {
        tables[owner].clear(edit memory)
        model[owner].fill(0)
      }
    }
  }

  for owner, expected in model { expect tables[owner].read(memory, 0, span) == expected }
  for edit page_table in tables { page_table.clear(edit memory) }
  expect memory.in_use() == 0
}

test "a shared page is only copied when it's written" {
  var memory = Frames.new(), parent = PageTable.new(), child = PageTable.new()
  parent.write(edit memory, 0, "curve")
  child.attach(edit memory, 7, [parent.frame(0)])
  expect memory.in_use() == 1

  child.write(edit memory, 7 * page_size, "n")
  expect memory.in_use() == 2
  expect parent.read(memory, 0, 5) == "curve".bytes
  expect child.read(memory, 7 * page_size, 5) == "nurve".bytes
}
