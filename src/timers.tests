type Small = Int where 0 <= it <= 9

test "a timer agrees with one that counts down tick by tick" (
  first: Small,
  interval: Small,
  collects: List<Bool>,
) {
  var timer = Timer.start(Setting { remaining: first, interval }, 100)
  var remaining: Int = first, expirations = 0
  for tick, is_collected in collects {
    expect timer.setting(100 + tick) == Setting { remaining, interval, expirations }
    if is_collected {
      expect timer.collect(100 + tick) == replace(edit expirations, 0)
    }

    if remaining == 1 {
      expirations += 1
      remaining = interval
    } else if remaining > 1 {
      remaining -= 1
    }
  }
}

test "the count of expirations stops at its limit" {
  timer = Timer.start(Setting { remaining: 1, interval: 1, expirations: 5 }, 0)
  expect timer.setting(i128(Int.max_value()) * 4)
    == Setting { remaining: 1, interval: 1, expirations: Int.max_value() }
}
