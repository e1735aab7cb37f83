// Dividing a calibration among the programs that used it.
import ./program { Code, Seconds }

// An observation that used the calibration, by its position in the log.
pub data User { observation: Size, program: Code, is_refunded: Bool }

// A program's share goes on one of its observations, and is charged or refunded with it.
pub data Share { user: User, seconds: Seconds }

// Gives each program an equal share, however many of its observations used the calibration. Seconds
// that are left over go one each to the programs that are listed first.
pub fn divide(seconds: Seconds, users: [User]) -> List<Share> {
  claim result.sum(share => share.seconds) == if users.is_empty() { 0 } else { seconds }
  claim every share in result { users.has(share.user) }
  claim every user in users {
    any share in result { stands_for(share.user, user) }
  }

  claim every i, a in result {
    every j, b in result {
      i == j or (a.user.program != b.user.program and a.seconds <= b.seconds + 1)
    }
  }

  claim every user: User { given_to(result, user) == share_of(user, seconds, users) }

  payers = one_for_each_program(users)
  if payers.is_empty() { return [] }

  (equal_share, left_over) = (seconds / payers.size, seconds % payers.size)
  var shares = List<Share>()
  for at, user in payers {
    invariant shares.sum(share => share.seconds) == at * equal_share + min(at, left_over)
    invariant every one: User {
      given_to(shares, one) == if payers[..at].has(one) { share_of(one, seconds, users) } else { 0 }
    }

    shares.push(Share { user, seconds: if at < left_over { equal_share + 1 } else { equal_share } })
  }

  shares
}

pub spec fn given_to(shares: [Share], user: User) -> Int {
  shares.sum(share => if share.user == user { share.seconds } else { 0 })
}

// What goes on one observation: its program's share if it carries that, and otherwise nothing.
pub spec fn share_of(user: User, seconds: Int, users: [User]) -> Int {
  programs = programs_of(users)
  place = programs.find(user.program) else return 0
  if carrier(users, user.program) != user { return 0 }
  seconds / programs.size + Int(place < seconds % programs.size)
}

// Each program once, in the order that they're first listed.
spec fn programs_of(users: [User]) -> [Code] {
  last = users.last() else return []
  earlier = programs_of(users[..users.size - 1])
  if earlier.has(last.program) { earlier } else { earlier + [last.program] }
}

// A program's first observation that's charged, or else its first.
spec fn carrier(users: [User], code: Str) -> User? {
  opaque
  users.first_where(it => it.program == code and not it.is_refunded)
    else users.first_where(it => it.program == code)
}

proof fn carrier_after_one_more(users: [User], done: Int, code: Str) {
  require 0 <= done < users.size

  spec before = carrier(users[..done], code)
  spec next = users[done]
  claim (before is none) == every it in users[..done] { it.program != code }
  claim carrier(users[..done + 1], code)
    == if next.program == code
        and (before is not some(it) or (it.is_refunded and not next.is_refunded)) {
          some(next)
        } else {
          before
        }
}

// A program's share is refunded only if all of its observations that used the calibration are.
spec fn stands_for(payer: User, user: User) -> Bool {
  payer.program == user.program and (user.is_refunded or not payer.is_refunded)
}

fn one_for_each_program(users: [User]) -> List<User> {
  claim every payer in result { users.has(payer) }
  claim every user in users {
    any payer in result { stands_for(payer, user) }
  }

  claim every i, a in result {
    every j, b in result { i == j or a.program != b.program }
  }

  claim result.map(payer => payer.program) == programs_of(users)
  claim every payer in result { carrier(users, payer.program) == payer }

  var payers = List<User>()
  for done, user in users {
    invariant every payer in payers { carrier(users[..done], payer.program) == payer }

    prove every payer in payers {
      carrier(users[..done + 1], payer.program)
        == if payer.program == user.program and payer.is_refunded and not user.is_refunded {
          user
        } else {
          payer
        }
    } by {
      carrier_after_one_more(users, done, payer.program)
    }

    match payers.find_where(payer => payer.program == user.program) {
      none => payers.push(user)
      some(at) => if payers[at].is_refunded and not user.is_refunded { payers[at] = user }
    }
  }

  payers
}
