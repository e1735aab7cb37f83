// Whole seconds of UTC, and stretches of them.
import json { Json }
import time

pub type UnixSecond = Int where -62_167_219_200 <= it <= 253_402_300_799  // the years 0 to 9999

// Written as in RFC 3339. A fraction of a second is refused, since rounding it could make
// neighboring entries of a log overlap.
pub data Instant { unix: UnixSecond }

pub fn Instant.moment(self) -> Moment { Moment.from_seconds(@unix) }

pub Instant is Shown {
  fn text(self) -> Text { time.Timestamp.of(@moment()).format_fixed(0) }
}

pub Instant is FromText {
  misfit = "must be a time in whole seconds, such as 2027-01-06T23:30:00Z"

  fn read(text: Str) -> Instant? {
    timestamp = time.Timestamp.parse(text) catch _ { return none }
    (unix, nanoseconds) = timestamp.to_parts()
    if nanoseconds == 0 { Instant { unix } } else { none }
  }
}

// It includes `start` and not `end`, so one span may start when another ends.
pub data Span is Json { start: Instant, end: Instant }
  where start.unix < end.unix, "must end after it starts"

pub fn Span.seconds(self) -> Int { @end.unix - @start.unix }

pub spec fn Span.has(self, second: Int) -> Bool { @start.unix <= second < @end.unix }

pub fn Span.contains(self, other: Span) -> Bool {
  @start.unix <= other.start.unix and other.end.unix <= @end.unix
}

pub fn Span.overlaps(self, other: Span) -> Bool {
  // If they have any second in common, they have the later of their first ones.
  spec first = max(@start.unix, other.start.unix)
  claim result == (@has(first) and other.has(first))

  @start.unix < other.end.unix and other.start.unix < @end.unix
}
