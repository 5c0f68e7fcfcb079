// Interval timers, which count their expirations as a timerfd does.

// A machine's clock, in ticks since it started. It's wide because one sleep can take 2^63 ticks.
pub type Time = i128 where it >= 0

pub type Ticks = Int where it >= 0

// The count of expirations stops here, as an overrun count does in Linux.
const max_expirations = Int.max_value()

// A timer's state without reference to any clock, so that it can move to another machine.
pub data Setting {
  remaining: Ticks,      // until the next expiration, or 0 if there won't be one
  interval: Ticks,       // between later expirations, or 0 for a timer that expires once
  expirations: Int = 0,  // that nobody has collected yet
} where expirations >= 0

// Expirations aren't counted as they happen, but worked out from the clock when somebody asks.
pub type Timer { started: Time, initial: Setting }

pub fn Timer.start(setting: Setting, now: Time) -> Timer {
  claim result.setting(now) == setting

  Timer { started: now, initial: setting }
}

pub fn Timer.setting(self, now: Time) -> Setting {
  require now >= @started

  @initial.after(now - @started)
}

// What `setting` gives, for claims.
pub spec fn Timer.setting_at(self, now: Time) -> Setting? {
  if now >= @started { @setting(now) } else { none }
}

// Returns the number of expirations since the last call.
pub fn Timer.collect(edit self, now: Time) -> Int {
  claim result == (old self).setting(now).expirations
  claim @setting(now) == Setting { ..(old self).setting(now), expirations: 0 }

  current = @setting(now)
  self = Timer.start(Setting { ..current, expirations: 0 }, now)
  current.expirations
}

fn Setting.after(self, elapsed: Time) -> Setting {
  if @remaining == 0 { return self }
  if elapsed < @remaining {
    return Setting { ..self, remaining: Int(@remaining - elapsed) }
  }

  if @interval == 0 {
    return Setting { ..self, remaining: 0, expirations: @count_with(1) }
  }

  overdue = elapsed - @remaining
  Setting {
    remaining: Int(@interval - overdue % @interval),
    interval: @interval,
    expirations: @count_with(1 + overdue / @interval),
  }
}

fn Setting.count_with(self, more: Time) -> Int {
  if more >= max_expirations - @expirations { max_expirations } else { Int(@expirations + more) }
}

// A timer that's saved at `frozen`, and started again when another clock reads `thawed`, is in the
// same state as the original after any amount of time.
pub proof fn survives_a_move(timer: Timer, frozen: Time, thawed: Time, later: Time) {
  require frozen >= timer.started
  require frozen + later <= i128.max_value(), thawed + later <= i128.max_value()

  claim Timer.start(timer.setting(frozen), thawed).setting(thawed + later)
    == timer.setting(frozen + later)

  initial = timer.initial
  if initial.interval > 0 and frozen - timer.started >= initial.remaining {
    periods_add_up(frozen - timer.started - initial.remaining, later, initial.interval)
  }
}

// The periods that end in two stretches of time are those of the first, and then those of the
// second, which starts partway through one.
proof fn periods_add_up(first: Int, second: Int, period: Int) {
  require first >= 0, second >= 0, period > 0

  spec rest = period - first % period
  claim (first + second) / period
    == first / period + if second < rest { 0 } else { 1 + (second - rest) / period }
}
