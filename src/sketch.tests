// A night that's drawn with a letter for each second:
//
//     a  an exposure of the first observation, and m a move of it
//     b  an exposure of the second observation, and n a move of it
//     c  a calibration that nobody used
//     w  bad weather
//     f  a fault
//     *  both bad weather and a fault
//     .  nothing
import ./night_log { Calibration, NightLog, Observation, Readout }
import ./samples { between, observation }

// `a` and `b` are the two observations' readouts.
pub fn drawn(letters: Str, a: Readout = 0, b: Readout = 0) -> NightLog {
  var log = NightLog {
    night: between(0, letters.size),
    observations: [
      Observation { ..observation("a", "giants", 0), readout_seconds: a },
      Observation { ..observation("b", "dwarfs", 0), readout_seconds: b },
    ],
  }

  for at, letter in letters.bytes {
    time = between(at, at + 1)
    match letter {
      'a' => log.observations[0].exposures.push(time)
      'b' => log.observations[1].exposures.push(time)
      'm' => log.observations[0].moves.push(time)
      'n' => log.observations[1].moves.push(time)
      'c' => log.calibrations.push(Calibration { time, used_by: [] })
      'w' => log.weather.push(time)
      'f' => log.faults.push(time)
      '*' => {
        log.weather.push(time)
        log.faults.push(time)
      }
      '.' => {}
      else => panic("that letter stands for nothing")
    }
  }

  log
}
