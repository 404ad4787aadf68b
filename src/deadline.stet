// Filing time, and how much of the time until then the converters get.
import error
import time

// Filing time, which is `length` after `start` on a clock that can't be set.
pub type Deadline { start: MonotonicTime, length: Duration }

// Starts the clock. `option` is what the command line gave.
pub fn Deadline.new(option: Str) -> Deadline {
  length = time_until(option, Clock.now())
    else fail error.other("--deadline has to be like 90s or 2027-03-01T16:00:00Z")
  if length <= 0s { fail error.other("the deadline has already passed") }

  Deadline { start: Clock.monotonic(), length }
}

pub fn Deadline.time_until_cutoff(self) -> Duration { time_for_converters(@length) - @elapsed() }

// Returns none unless the deadline has passed.
pub fn Deadline.overrun(self) -> Duration? {
  late = @elapsed() - @length
  if late > 0s { late } else { none }
}

fn Deadline.elapsed(self) -> Duration { Clock.monotonic() - @start }

// Reads a length of time such as 90s, or an RFC 3339 time. The result is negative if that's past.
fn time_until(deadline: Str, now: Moment) -> Duration? {
  time.parse_duration(deadline) else try time.parse(deadline) - now
}

// The last tenth of the time, up to 10 s, is kept for settling the numbers and saving the bundle.
fn time_for_converters(time_left: Duration) -> Duration { time_left - min(time_left / 10, 10s) }

test "a deadline is a length of time, or a time with its zone" {
  now = time.parse("2027-03-01T15:00:00Z") else panic("that is a time")
  expect time_until("1m30s", now) == 90s
  expect time_until("2027-03-01T17:00:00+01:00", now) == 1h
  expect time_until("2027-03-01T14:00:00Z", now) == -1h
  expect time_until(each("", "soon", "2027-03-01", "2027-03-01T16:00:00"), now) is none
}

expect time_for_converters(2s) == 1.8s
expect time_for_converters(1h) == 59m + 50s
