// A program: its hours, its planets, and what it requires of an observation.
import json { Json }

pub const seconds_per_day = 86_400

// What a program is known by, in paths and in night logs.
pub type Code = Text
  where 1 <= it.size <= 40 and it.bytes.all(byte => byte is 'a'..='z' | '0'..='9' | '-'),
    "must be 1 to 40 lower-case letters, digits or hyphens"

pub type Name = Text
  where not it.is_blank() and it.char_count() <= 100, "must be 1 to 100 characters"

// A hundredth of an hour is 36 seconds, so any allocation is a whole number of seconds.
pub type Hours = Decimal(2)
pub type Allocation = Hours where 0 <= it <= 100_000

pub type Seconds = Int where 0 <= it <= seconds_per_day
pub type Length = Int where 1 <= it <= seconds_per_day
pub type Percent = Int where 1 <= it <= 100

// How long to watch the star on each side of a crossing, and how much of each phase has to be
// covered by clear exposures.
pub data Requirements is Json {
  before_seconds: Length,
  after_seconds: Length,
  before_percent: Percent,
  during_percent: Percent,
  after_percent: Percent,
}

pub data Planet is Json { name: Name, crossing_seconds: Length }

pub type Planets = List<Planet>
  where it.size <= 1000 and are_distinct(it.map(planet => planet.name)),
    "must be up to 1000 planets with different names"

pub type MemberIds = List<Text> where it.size <= 200, "must be up to 200 members' ids"

pub data Program is Json {
  title: Name,
  hours: Allocation,
  requirements: Requirements,
  overhead_seconds: Seconds,  // What to allow for the moves and calibrations of one observation.
  planets: Planets,
  investigators: MemberIds,
}

pub fn Program.planet_named(self, name: Str) -> read Planet? {
  @planets.first_where(it => it.name == name)
}

pub fn are_distinct(names: [Text]) -> Bool { Set.of(names).size == names.size }
