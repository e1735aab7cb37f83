import ./night_log { Calibration, Observation, Readout }
import ./samples { between, observation }
import ./span { Span }
import ./timeline

// Takes a night with a letter for each second: x and m for the observation's exposures and moves,
// o for another's exposure, c for a calibration that nobody used, w for weather, f for a fault, and
// b for both. Returns it with each stall as W or F. `clouds` is more bad weather, which isn't
// drawn.
fn stalled(letters: Str, readout: Readout, clouds: List<Span> = []) -> Text {
  own = Observation { ..observation("x", "giants", 0), readout_seconds: readout }
  var log = NightLog {
    night: between(0, letters.size),
    observations: [own, observation("o", "dwarfs", 0)],
    weather: clouds,
  }

  for at, letter in letters.bytes {
    time = between(at, at + 1)
    if letter is 'w' | 'b' { log.weather.push(time) }
    match letter {
      'x' => log.observations[0].exposures.push(time)
      'm' => log.observations[0].moves.push(time)
      'o' => log.observations[1].exposures.push(time)
      'c' => log.calibrations.push(Calibration { time, used_by: [] })
      'f' | 'b' => log.faults.push(time)
      else => {}
    }
  }

  log.observations[0].exposures.reverse()
  night = timeline.lay_out(log)
  stalls = find(night, outages_of(night), log, 0)
  var marked = copy letters.bytes
  for at in stalls.by_weather { marked[at] = 'W' }
  for at in stalls.by_fault { marked[at] = 'F' }
  marked.into_text() else panic("they're all letters")
}

test "a readout's idle seconds on each side of bad weather or a fault are stalls" {
  expect stalled("x...w.....f...x", readout: 2) == "x.WWwWW.FFfFF.x"
  expect stalled("x...w.....f...x", readout: 0) == "x...w.....f...x"
}

test "a stall is between two exposures, though its cause needn't be" {
  expect stalled("..wx.....xf..", readout: 2) == "..wxW...Fxf.."
  expect stalled(".w.x.w.", readout: 300) == ".w.x.w."
  expect stalled(".w.", readout: 300) == ".w."
  expect stalled("x....x", readout: 2, clouds: [between(0, 1)]) == "xWW..x"
}

test "only an idle second is a stall, and the others don't make blame reach further" {
  expect stalled("x..mcwo...x", readout: 3) == "x.WmcwoWW.x"
  expect stalled("x.w.x", readout: 3) == "x.w.x"
}

test "a second that's near both is weather's alone" {
  expect stalled("x...wf...x", readout: 2) == "x.WWwfWF.x"
  expect stalled("x..b..x", readout: 1) == "x.WbW.x"
}
