import random

// The model is a plain map from each waiter to its need.
test "the one that's woken is the next in turn whose need can be met" (seed: u32) {
  var rng = random.new(seed), waiters = Waiters.new(), model = Map<Pid, Int>()
  pids = List.filled_by(100, _ => 2 + rng.below([20, 300, 1 << 62][rng.below(3)]))
  (max_need, waiting_share) = (1 << rng.below(17), 1 + rng.below(9))
  for _ in 0..400 {
    pid = pids[rng.below(pids.size)]
    if rng.below(10) < waiting_share {
      model[pid] = 1 + rng.below(max_need)
      waiters.add(pid, model[pid])
      continue
    }

    available = rng.below(max_need + 1)
    in_turn = model.keys().sorted_by(other => (other < pid, other))
    var woken = List<Pid>()
    waiters.wake_next(available, pid, edit woken)
    expect woken == in_turn.filter(other => model[other] <= available).first_items(1)
    for other in woken { model.swap_remove(other) }
  }

  var rest = List<Pid>()
  waiters.wake_all(edit rest)
  expect rest == model.keys().sorted() and waiters.root is :empty
}
