// Times one connection.
//
// The monotonic clock stands still while a machine sleeps, so a laptop that's opened after an hour
// would take its last heartbeat for a recent one. The date does move on, which gives that away.
import /share/wire { Millis }

const max_unexplained = 1s

pub type Stopwatch { started: MonotonicTime, last_time: MonotonicTime, last_date: Moment }

pub data ClockJumped {}

pub ClockJumped is Shown {
  fn text(self) -> LogLine { "this machine has slept, or its clock was changed" }
}

pub fn Stopwatch.start() -> Stopwatch {
  claim last Clock.monotonic returned now and result.started == now

  now = Clock.monotonic()
  Stopwatch { started: now, last_time: now, last_date: Clock.now() }
}

// A date that goes back fails too, or it could cancel out a sleep that follows it.
pub fn Stopwatch.read(edit self) -> Millis fails ClockJumped {
  // It's the time since the start, so a heartbeat ages as fast as the clock runs.
  claim @started == old @started
  claim if succeeds {
    last Clock.monotonic returned now and result == (now - @started).ms()
  }

  now = Clock.monotonic()
  date = Clock.now()
  unexplained = (date - @last_date) - (now - @last_time)
  if not (-max_unexplained <= unexplained <= max_unexplained) { fail ClockJumped {} }

  @last_time = now
  @last_date = date
  Millis((now - @started).ms())
}
