test "a time is read in any zone, and written in UTC" {
  expect Instant.read("1970-01-01T00:01:00Z") == Instant { unix: 60 }
  expect Instant.read("1969-12-31T21:01:00.000-03:00") == Instant { unix: 60 }
  expect "{Instant { unix: 60 }}" == "1970-01-01T00:01:00Z"
}

test "a time needs a zone, and has no fraction" {
  expect Instant.read(each("1970-01-01T00:01:00", "1970-01-01T00:01:00.5Z", "")) is none
}

test "every time reads back" (instant: Instant) { expect Instant.read("{instant}") == instant }

test "a span ends after it starts" {
  empty = `{"start":"2027-01-06T23:00:00Z","end":"2027-01-06T23:00:00Z"}`
  expect json.decode<Span>(empty) fails json.Error { .. }
}
