// Filing time, and how much of the time until then the converters get.
import time

// Reads a length of time such as 90s, or an RFC 3339 time. The result is negative if that's past.
pub fn time_until(deadline: Str, now: Moment) -> Duration? {
  time.parse_duration(deadline) else try time.parse(deadline) - now
}

// The last tenth of the time, up to 10 s, is kept for settling the numbers and saving the bundle.
pub fn time_for_converters(time_left: Duration) -> Duration { time_left - min(time_left / 10, 10s) }

test "a deadline is a length of time, or a time with its zone" {
  now = time.parse("2027-03-01T15:00:00Z") else panic("that is a time")
  expect time_until("1m30s", now) == 90s
  expect time_until("2027-03-01T17:00:00+01:00", now) == 1h
  expect time_until("2027-03-01T14:00:00Z", now) == -1h
  expect time_until(each("", "soon", "2027-03-01", "2027-03-01T16:00:00"), now) is none
}

expect time_for_converters(2s) == 1.8s
expect time_for_converters(1h) == 59m + 50s
