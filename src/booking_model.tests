// A slow, plain version of bookings, written from NOTES.md. It lists every second, counted from
// dusk, and calls nothing of the real code's.
import ./program { Program }

pub data Booked { id: Text, code: Text, planet: Text, crossing: List<Int>, window: List<Int> }
pub data Seen { code: Text, planet: Text, crossing: List<Int>, charged_seconds: Int }
pub data Logged { seconds: List<Int>, observations: List<Seen> }

pub data Telescope {
  programs: Map<Text, Program> = Map(),
  nights: Map<Int, Logged> = Map(),  // by day
  bookings: List<Booked> = [],
}

pub fn seconds(start: Int, end: Int) -> List<Int> { List.filled_by(end - start, at => start + at) }

fn share_a_second(these: [Int], those: [Int]) -> Bool { these.any(it => those.has(it)) }

pub fn Telescope.status(self, booked: Booked) -> Text {
  nights = @nights.values().filter(it => share_a_second(it.seconds, booked.crossing))
  if nights.is_empty() { return "held" }
  for night in nights {
    for seen in night.observations {
      is_its_own = seen.code == booked.code and seen.planet == booked.planet
      if is_its_own and share_a_second(seen.crossing, booked.crossing) { return "observed" }
    }
  }

  "missed"
}

pub fn Telescope.earliest_first(self) -> List<Booked> { @bookings.sorted_by(it => it.window[0]) }

fn Telescope.held(self, code: Str) -> List<Booked> {
  @earliest_first().filter(it => it.code == code and @status(it) == "held")
}

// The seconds that remain, are held and are free.
pub fn Telescope.hours(self, code: Str) -> (Int, Int, Int) {
  var remaining = (@programs.get(code) else panic("it's saved")).hours.units * 36
  for _, night in @nights {
    remaining -= night.observations.filter(it => it.code == code).sum(it => it.charged_seconds)
  }

  held = @held(code).sum(it => it.window.size)
  (remaining, held, remaining - held)
}

pub fn Telescope.is_funded(self, booked: Booked) -> Bool {
  var left = @hours(booked.code).0
  for it in @held(booked.code) {
    left -= it.window.size
    if it.id == booked.id { return left >= 0 }
  }

  true
}

// Books the same crossing again, on an empty telescope, and sees whether that needs another second.
pub fn Telescope.is_outdated(self, booked: Booked) -> Bool {
  if @status(booked) != "held" { return false }
  var empty = Telescope { programs: @programs }
  for _, edit program in empty.programs { program.hours = 100_000 }
  if empty.book("", booked.code, booked.planet, booked.crossing[0]) != "201" { return true }
  empty.bookings[0].window.any(it => not booked.window.has(it))
}

// Returns the refusal, or "201". `id` is the one that the server gave, if it did.
pub fn Telescope.book(edit self, id: Str, code: Str, planet: Str, start: Int) -> Text {
  program = @programs.get(code) else panic("it's saved")
  known = program.planets.first_where(it => it.name == planet) else return "400 unknown_planet"
  (needs, end) = (program.requirements, start + known.crossing_seconds)
  window =
    seconds(start - needs.before_seconds - program.overhead_seconds, end + needs.after_seconds)
  booked = Booked { id, code, planet, crossing: seconds(start, end), window }

  if @status(booked) != "held" { return "409 already_logged" }
  if @bookings.any(it => share_a_second(it.window, window)) { return "409 time_taken" }
  if window.size > @hours(code).2 { return "409 not_enough_hours" }
  @bookings.push(booked)
  "201"
}

pub fn Telescope.cancel(edit self, code: Str, id: Str) -> Int {
  at = @bookings.find_where(it => it.code == code and it.id == id) else return 404
  if @status(@bookings[at]) != "held" { return 409 }
  _ = @bookings.remove(at)
  204
}
