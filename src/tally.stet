// Counting a night's seconds.
import ./night_log { NightLog }
import ./second { Second }
import ./spec/settlement { all_night }
import ./spec/spending
import ./timeline

// How many seconds there are of each kind. The lists go by position in the log.
pub data Tally {
  idle: Int = 0,
  weather: Int = 0,
  fault: Int = 0,
  exposures: List<Int>,
  moves: List<Int>,
  calibrations: List<Int>,
}

// Each count is the one that the log gives, and together they have the whole night.
pub spec fn Tally.is_as_logged(self, log: NightLog) -> Bool {
  @idle + @weather + @fault + @exposures.sum() + @moves.sum() + @calibrations.sum()
      == log.night.seconds()
    and @weather == all_night(log, :weather)
    and @fault == all_night(log, :fault)
    and @exposures.size == log.observations.size
    and @moves.size == log.observations.size
    and @calibrations.size == log.calibrations.size
    and (every index, count in @exposures { count == all_night(log, :exposure(index)) })
    and (every index, count in @moves { count == all_night(log, :move(index)) })
    and every index, count in @calibrations { count == all_night(log, :calibration(index)) }
}

pub fn of(seconds: [Second], log: NightLog) -> Tally {
  proved require spending.is_layout(seconds, log)
  claim result.is_as_logged(log)

  // Counting a kind in the layout is counting it in the log.
  prove every kind: Second {
    seconds.count(second => second == kind) == all_night(log, kind)
  } by {
    timeline.counts_as_logged(seconds, log, kind, 0, seconds.size)
  }

  count_each_kind(seconds, log.observations.size, log.calibrations.size)
}

fn count_each_kind(seconds: [Second], observation_count: Size, calibration_count: Size) -> Tally {
  claim result.idle
      + result.weather
      + result.fault
      + result.exposures.sum()
      + result.moves.sum()
      + result.calibrations.sum()
    == seconds.size
  claim result.exposures.size == observation_count
    and result.moves.size == observation_count
    and result.calibrations.size == calibration_count
  claim result.weather == seconds.count(second => second is :weather)
  claim result.fault == seconds.count(second => second is :fault)
  claim every index, count in result.exposures {
    count == seconds.count(second => second == :exposure(index))
  }

  claim every index, count in result.moves {
    count == seconds.count(second => second == :move(index))
  }

  claim every index, count in result.calibrations {
    count == seconds.count(second => second == :calibration(index))
  }

  var counts = Tally {
    exposures: List.filled(observation_count, 0),
    moves: List.filled(observation_count, 0),
    calibrations: List.filled(calibration_count, 0),
  }

  for second in seconds {
    match second {
      :idle => counts.idle += 1
      :weather => counts.weather += 1
      :fault => counts.fault += 1
      :exposure(index) => counts.exposures[index] += 1
      :move(index) => counts.moves[index] += 1
      :calibration(index) => counts.calibrations[index] += 1
    }
  }

  counts
}
