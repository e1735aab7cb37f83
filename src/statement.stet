// What a program's investigators are told. It's added up from the nights each time it's asked for.
import json { Json }
import time { Date }
import server/store
import ./access { Visible }
import ./balance { Balance, Funds, Outlook, Usage }
import ./booking_queries
import ./booking_views { BookingView }
import ./ledger { Judged }
import ./lemmas/tables
import ./paging { Paging }
import ./program { Program }
import ./spec/booking_rules
import ./spec/funding
import ./spec/history
import ./state { BookingKey, Night, State }
import ./views { ObservationView }

pub data Statement is Json {
  code: Text,
  balance: Balance,
  outlook: List<Outlook>,
  program: Program,
}

// Each planet has the outlook that the free seconds give it.
pub spec fn Statement.has_its_outlooks(self) -> Bool {
  @outlook.size == @program.planets.size and every at, planet in @program.planets {
    @outlook[at] == balance.outlook(@program, planet, @balance.free_seconds)
  }
}

pub fn of(state: State, visible: Visible) -> Statement {
  spec observations = history.of(state, visible.code)
  spec held = booking_rules.held(state, visible.code)
  claim result.code == visible.code and result.program == visible.program
  claim balance.is_balance(result.balance, visible.program, observations, held)
  claim result.has_its_outlooks()

  // Whoever is promised another crossing has the hours for it, after all that's spent or held.
  claim every at, planet in visible.program.planets {
    if result.outlook[at].covers_another_crossing {
      observations.sum(it => balance.cost(it))
          + held.sum(it => it.seconds())
          + planet.crossing_seconds
        < visible.program.hours.units * 36
    }
  }

  (program, left) = (visible.program, funds_of(state, visible).left)
  outlook = program.planets.map(planet => balance.outlook(program, planet, left.free_seconds))
  Statement { code: visible.code, balance: left, outlook, program }
}

pub data Summary is Json { code: Text, title: Text, balance: Balance }

pub fn summary(state: State, visible: Visible) -> Summary {
  claim result.code == visible.code and result.title == visible.program.title
  claim funding.gives(state, visible.code, visible.program, result.balance)

  Summary {
    code: visible.code,
    title: visible.program.title,
    balance: funds_of(state, visible).left,
  }
}

pub data NightCharges is Json { date: Date, observations: List<ObservationView> }

// It has all of this program's observations on its date, and no others. There's at least one, or
// its date would give away a night that only others used.
pub spec fn NightCharges.shows_only(self, state: State, code: Str) -> Bool {
  own = history.on(state, @date, code)
  own.size > 0
    and @observations.size == own.size
    and every at, view in @observations { view.shows(own[at]) }
}

// Latest first.
pub fn charges(state: State, visible: Visible, paging: Paging) -> store.Page<NightCharges> {
  claim every it in result.items { it.shows_only(state, visible.code) }

  nights = state.nights.all_with_key(it => it.program, visible.code).reversed()
  nights.page(paging.from, paging.limit, (date, night) => {
    NightCharges {
      date,
      observations: own_observations(night, visible).map(it => views.observation(it)),
    }
  })
}

// Latest first.
pub fn bookings(state: State, visible: Visible, paging: Paging) -> store.Page<BookingView> {
  proved require state.programs.row(visible.code) == visible.program
  claim every it in result.items { it.program == visible.code and it.is_saved_in(state) }

  funds = funds_of(state, visible)
  own = state.bookings.all_by(it => it.program_and_start).under(visible.code).reversed()
  page = own.page<BookingKey>(paging.from, paging.limit, (key, _) => key)
  var items = List<BookingView>()
  for key in page.items {
    // A proof doesn't know which rows are under a part of an index's key.
    if key.0 != visible.code { panic("the walk has only this program's bookings") }
    items.push(booking_views.of_saved(state, key, funds))
  }

  store.Page { items, next: page.next }
}

pub fn funds_of(state: State, visible: Visible) -> Funds {
  claim funding.gives(state, visible.code, visible.program, result.left)
  claim result.held == booking_rules.held(state, visible.code)

  held = booking_queries.held_windows(state, visible.code)
  Funds { left: balance.of(visible.program, usage_of(state, visible), held), held }
}

fn usage_of(state: State, visible: Visible) -> Usage {
  claim result.is_of(history.of(state, visible.code))

  var usage = Usage {}
  dates = state.nights.all_with_key(it => it.program, visible.code).keys()
  for done, date in dates {
    invariant usage.is_of(dates[..done].flat_map(it => history.on(state, it, visible.code)))

    // Unlike a walk's `value()`, `read` doesn't copy the night.
    usage = state.nights.read(date, night => usage.plus(night.ledger.observations, visible.code))
      else panic("the index has only stored nights")
  }

  proof tables.is_on_these_dates(state, visible.code, dates)
  usage
}

fn own_observations(night: Night, visible: Visible) -> List<Judged> {
  night.ledger.observations.filter(it => it.program == visible.code)
}
