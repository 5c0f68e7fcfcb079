type Number = Int where 0 <= it < 6
type Action = add | put(Number) | remove(Number)

test "a table agrees with a Map" (actions: List<Action>) {
  var actual = Table.new(), model = Map<Int, Int>()
  for file, action in actions {
    match action {
      :add => {
        var lowest = 0
        while model.has(lowest) { lowest += 1 }
        model[lowest] = file
        expect actual.add(file) == lowest
      }
      :put(number) => expect actual.put(number, file) == model.put(number, file)
      :remove(number) => expect actual.remove(number) == model.swap_remove(number)
    }

    expect actual.entries().map(entry => (Int(entry.descriptor), entry.file))
      == model.map((descriptor, held) => (descriptor, held)).sorted()
  }
}
