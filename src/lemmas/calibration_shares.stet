// Charging one calibration doesn't change how another is divided.
import ../ledger { Judged }
import ../night_log { NightLog }
import ../program { Name }
import ../sharing
import ../spec/settlement { all_night, as_user, share, shares, users_named }

pub spec fn differ_only_in_shares(these: [Judged], those: [Judged]) -> Bool {
  these.size == those.size and every at, judged in these {
    judged == Judged { ..those[at], calibration_seconds: judged.calibration_seconds }
  }
}

pub proof fn users_ignore_shares(names: [Name], these: [Judged], those: [Judged]) {
  require differ_only_in_shares(these, those)
  claim users_named(names, these) == users_named(names, those)

  if names.last() is some(last) {
    users_ignore_shares(names[..names.size - 1], these, those)
    prove these.find_where(it => it.name == last) == those.find_where(it => it.name == last)
  }
}

pub proof fn shares_ignore_shares(log: NightLog, count: Int, these: [Judged], those: [Judged]) {
  require differ_only_in_shares(these, those)
  claim every index in 0..these.size {
    shares(log, count, these, index) == shares(log, count, those, index)
  } by {
    prove every at in 0..count { share(log, at, these, index) == share(log, at, those, index) } by {
      if log.calibrations.get(at) is some(calibration) {
        users_ignore_shares(calibration.used_by, these, those)
      }
    }
  }
}

// What the calibration at `index` adds to each observation, whatever shares they have so far.
pub proof fn one_more_calibration(
  log: NightLog,
  index: Size,
  so_far: [Judged],
  unshared: [Judged],
) {
  require differ_only_in_shares(so_far, unshared), index < log.calibrations.size

  spec users = users_named(log.calibrations[index].used_by, so_far)
  spec seconds = all_night(log, :calibration(index))
  claim every at in 0..so_far.size {
    if as_user(so_far, at) is some(user) {
      shares(log, index + 1, unshared, at)
        == shares(log, index, unshared, at) + sharing.share_of(user, seconds, users)
    }
  }

  users_ignore_shares(log.calibrations[index].used_by, so_far, unshared)
}
