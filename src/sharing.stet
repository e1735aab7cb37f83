// Dividing a calibration among the programs that used it.
import ./program { Code, Seconds }

// An observation that used the calibration, by its position in the log.
pub data User { observation: Size, program: Code, is_refunded: Bool }

// A program's share goes on one of its observations, and is charged or refunded with it.
pub data Share { user: User, seconds: Seconds }

// Gives each program an equal share, however many of its observations used the calibration. Seconds
// that are left over go one each to the programs that are listed first.
pub fn divide(seconds: Seconds, users: [User]) -> List<Share> {
  claim result.sum(share => share.seconds) == if users.is_empty() { 0 } else { seconds }
  claim every share in result { users.has(share.user) }
  claim every user in users {
    any share in result { stands_for(share.user, user) }
  }

  claim every i, a in result {
    every j, b in result {
      i == j or (a.user.program != b.user.program and a.seconds <= b.seconds + 1)
    }
  }

  payers = one_for_each_program(users)
  if payers.is_empty() { return [] }

  (equal_share, left_over) = (seconds / payers.size, seconds % payers.size)
  var shares = List<Share>()
  for at, user in payers {
    invariant shares.sum(share => share.seconds) == at * equal_share + min(at, left_over)

    shares.push(Share { user, seconds: if at < left_over { equal_share + 1 } else { equal_share } })
  }

  shares
}

// A program's share is refunded only if all of its observations that used the calibration are.
spec fn stands_for(payer: User, user: User) -> Bool {
  payer.program == user.program and (user.is_refunded or not payer.is_refunded)
}

fn one_for_each_program(users: [User]) -> List<User> {
  claim every payer in result { users.has(payer) }
  claim every user in users {
    any payer in result { stands_for(payer, user) }
  }

  claim every i, a in result {
    every j, b in result { i == j or a.program != b.program }
  }

  var payers = List<User>()
  for user in users {
    match payers.find_where(payer => payer.program == user.program) {
      none => payers.push(user)
      some(at) => if payers[at].is_refunded and not user.is_refunded { payers[at] = user }
    }
  }

  payers
}
