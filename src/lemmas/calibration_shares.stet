// Charging one calibration doesn't change how another is divided.
import ../ledger { Judged }
import ../night_log { NightLog }
import ../program { Name }
import ../spec/settlement { share, shares, users_named }

pub spec fn differ_only_in_shares(these: [Judged], those: [Judged]) -> Bool {
  these.size == those.size and every at, judged in these {
    judged == Judged { ..those[at], calibration_seconds: judged.calibration_seconds }
  }
}

pub proof fn users_ignore_shares(names: [Name], these: [Judged], those: [Judged]) {
  require differ_only_in_shares(these, those)
  claim users_named(names, these) == users_named(names, those)

  if names.last() is some(last) {
    users_ignore_shares(names[..names.size - 1], these, those)
    prove these.find_where(it => it.name == last) == those.find_where(it => it.name == last)
  }
}

pub proof fn shares_ignore_shares(log: NightLog, count: Int, these: [Judged], those: [Judged]) {
  require differ_only_in_shares(these, those)
  claim every index in 0..these.size {
    shares(log, count, these, index) == shares(log, count, those, index)
  } by {
    prove every at in 0..count { share(log, at, these, index) == share(log, at, those, index) } by {
      if log.calibrations.get(at) is some(calibration) {
        users_ignore_shares(calibration.used_by, these, those)
      }
    }
  }
}
