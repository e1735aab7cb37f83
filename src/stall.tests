import ./night_log { Readout }
import ./samples { between }
import ./sketch { drawn }
import ./span { Span }
import ./timeline

// Returns the drawn night with each of the first observation's stalls as W or F. `clouds` is more
// bad weather, which isn't drawn.
fn stalled(letters: Str, readout: Readout, clouds: List<Span> = []) -> Text {
  var log = drawn(letters, a: readout)
  log.weather += clouds
  log.observations[0].exposures.reverse()
  night = timeline.lay_out(log)
  stalls = find(night, running_counts_of(night), log, 0)
  var marked = copy letters.bytes
  for at in stalls.by_weather { marked[at] = 'W' }
  for at in stalls.by_fault { marked[at] = 'F' }
  marked.into_text() else panic("they're all letters")
}

test "a readout's idle seconds on each side of bad weather or a fault are stalls" {
  expect stalled("a...w.....f...a", readout: 2) == "a.WWwWW.FFfFF.a"
  expect stalled("a...w.....f...a", readout: 0) == "a...w.....f...a"
}

test "a stall is between two exposures, though its cause needn't be" {
  expect stalled("..wa.....af..", readout: 2) == "..waW...Faf.."
  expect stalled(".w.a.w.", readout: 300) == ".w.a.w."
  expect stalled(".w.", readout: 300) == ".w."
  expect stalled("a....a", readout: 2, clouds: [between(0, 1)]) == "aWW..a"
}

test "only an idle second is a stall, and the others don't make blame reach further" {
  expect stalled("a..mcwb...a", readout: 3) == "a.WmcwbWW.a"
  expect stalled("a.w.a", readout: 3) == "a.w.a"
}

test "a second that's near both is weather's alone" {
  expect stalled("a...wf...a", readout: 2) == "a.WWwfWF.a"
  expect stalled("a..*..a", readout: 1) == "a.W*W.a"
}
