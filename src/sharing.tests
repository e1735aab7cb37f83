fn user(observation: Size, program: Code, is_refunded: Bool = false) -> User {
  User { observation, program, is_refunded }
}

// Each share's observation and seconds.
fn shares_of(seconds: Seconds, users: [User]) -> List<(Int, Int)> {
  divide(seconds, users).map(share => (Int(share.user.observation), Int(share.seconds)))
}

test "seconds that are left over go to the programs that are listed first" {
  users = [user(2, "c"), user(0, "a"), user(1, "b")]
  expect shares_of(101, users) == [(2, 34), (0, 34), (1, 33)]
  expect shares_of(1, users) == [(2, 1), (0, 0), (1, 0)]
}

test "a program pays one share, however often it's listed" {
  users = [user(0, "a"), user(1, "a"), user(2, "b"), user(0, "a")]
  expect shares_of(100, users) == [(0, 50), (2, 50)]
}

test "one program's bad luck doesn't raise another's share" {
  expect shares_of(100, [user(0, "a", is_refunded: true), user(1, "b")]) == [(0, 50), (1, 50)]
}

test "a share goes on an observation that's charged, if the program has one" {
  users = [user(0, "a", is_refunded: true), user(1, "b"), user(2, "a")]
  expect shares_of(101, users) == [(2, 51), (1, 50)]
}

test "nobody pays for a calibration that nobody used" { expect shares_of(100, []).is_empty() }
