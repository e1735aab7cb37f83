// Booking a crossing, and what then becomes of the booking.
import json
import tasks
import server/scenarios { Reply, anonymous, wait }
import ../night_log { NightLog, Observation }
import ../program { Program }
import ../samples { march, night_span, on_night }
import ../span { Span }
import ./api {
  book, book_as_written, cancel, covered, giants_bookings, hours_of, listed_bookings, put_program,
  refusal,
}
import ./logs { watch, whole_night }
import ./observatory {
  Observatory, crash_and_restart, example_program, gj, wasp, with_example_programs,
}

fn window_of(booking: Reply) -> Text {
  "{booking.text_at("window.start")} to {booking.text_at("window.end")}"
}

fn as_outdated(booking: Reply) -> Text {
  booking.body.replace(`"outdated":false`, `"outdated":true`)
}

// What the list of "giants" says of its one booking. If it's held, the schedule has to agree.
fn is_outdated(site: Observatory) -> Bool {
  own = site.ann.client.get(giants_bookings)
  if own.text_at("bookings.0.status") == "held" {
    expect site.olga.get("/schedule").body == own.body
  }

  json.decode<Bool>(own.json_at("bookings.0.outdated"))
}

// "giants" watches WASP-12 b on March 1.
fn first_of_march(weather: List<Span> = []) -> Text {
  watched = Observation {
    ..watch(march(1), wasp, "21:35:00", [("21:05:00", "01:05:00")]),
    moves: [night_span(march(1), "21:00:00", "21:05:00")],
  }

  json.encode(NightLog { ..whole_night(march(1), [watched]), weather })
}

// ## Booking and cancelling

test "a booking takes its window from everyone, and survives a crash" with scenarios {
  with_example_programs(site => {
    reply = book_as_written(site.ann.client, "giants", wasp, "2027-03-01T22:30:00+01:00")
    expect reply.status() == 201 and reply.text_at("status") == "held"
    expect reply.text_at("program") == "giants" and reply.text_at("planet") == wasp
    expect reply.text_at("crossing_start") == "2027-03-01T21:30:00Z"
    expect reply.json_at("window")
      == `{"start":"2027-03-01T20:50:00Z","end":"2027-03-02T01:00:00Z"}`
    expect reply.int_at("seconds") == 15_000

    crash_and_restart()
    for clock in ["19:20:01", "01:39:59"] {
      expect refusal(book(site.bo.client, "dwarfs", gj, on_night(march(1), clock)))
        == "409 time_taken"
    }

    for clock in ["19:20:00", "01:40:00"] {
      expect book(site.bo.client, "dwarfs", gj, on_night(march(1), clock)).status() == 201
    }
  })
}

test "a program's investigators and operators book for it, and nobody else" with scenarios {
  with_example_programs(site => {
    time = on_night(march(1), "21:30:00")
    expect book(anonymous(), "giants", wasp, time).status() == 401
    hidden = book(site.bo.client, "giants", "Vulcan", time)
    expect hidden.status() == 404 and hidden.body == book(site.olga, "comets", wasp, time).body
    expect book(site.olga, "giants", wasp, time).status() == 201
  })
}

test "a crossing of any year is booked, if its window can be written" with scenarios {
  with_example_programs(site => {
    for time in ["0000-01-01T00:39:59Z", "9999-12-31T22:30:00Z", "9999-12-31T23:59:59Z"] {
      expect refusal(book_as_written(site.ann.client, "giants", gj, time)) == "400 outside_calendar"
    }

    for time in [
      "0000-01-01T00:00:00+23:59", "9999-12-31T23:59:59-23:59", "2027-03-01T21:30:00.5Z",
    ] {
      expect book_as_written(site.ann.client, "giants", gj, time).status() == 400
    }

    for time in ["0000-01-01T00:40:00Z", "9999-12-31T22:29:59Z"] {
      expect book_as_written(site.ann.client, "giants", gj, time).status() == 201
    }
  })
}

test "a five-hour program that books one planet is no longer promised the other" with scenarios {
  with_example_programs(site => {
    ann = site.ann.client
    _ = put_program(site.admin, "giants", example_program([site.ann.id], hours: 5))
    expect covered(ann) == (1, 2)
    expect book(ann, "giants", wasp, on_night(march(1), "21:30:00")).status() == 201
    expect hours_of(ann, "giants") == (18_000, 15_000, 3000) and covered(ann) == (0, 0)
    expect ann.get("/programs").int_at("programs.0.balance.free_seconds") == 3000
    expect refusal(book(ann, "giants", gj, on_night(march(3), "21:30:00")))
      == "409 not_enough_hours"
  })
}

test "cancelling frees a booking's time and hours, and its id isn't used again" with scenarios {
  with_example_programs(site => {
    (ann, bo, time) = (site.ann.client, site.bo.client, on_night(march(1), "21:30:00"))
    first = book(ann, "giants", wasp, time)
    for client in [bo, site.olga] { expect cancel(client, "dwarfs", first).status() == 404 }
    expect cancel(bo, "giants", first).status() == 404
    expect ann.delete("{giants_bookings}/{"a".repeat(4000)}").status() == 404

    expect cancel(ann, "giants", first).status() == 204
    expect hours_of(ann, "giants") == (36_000, 0, 36_000)

    crash_and_restart()
    second = book(ann, "giants", wasp, time)
    expect cancel(ann, "giants", first).status() == 404
    expect cancel(site.olga, "giants", second).status() == 204
  })
}

// ## Lists, as nights and programs change

test "a program's bookings are listed latest first, and outlast its hours and planets"
    with scenarios {
  with_example_programs(site => {
    ann = site.ann.client
    replies = [5, 1, 3].map(day => book(ann, "giants", gj, on_night(march(day), "22:00:00")))
    expect book(site.bo.client, "dwarfs", gj, on_night(march(2), "22:00:00")).status() == 201
    expect ann.get(giants_bookings).json_at("bookings.0") == replies[0].body

    _ = put_program(site.admin, "giants", Program {
      ..example_program([site.ann.id], 5),
      planets: [],
    })

    expect listed_bookings(ann, giants_bookings) == [
      "giants 2027-03-05T22:00:00Z held unfunded outdated",
      "giants 2027-03-03T22:00:00Z held outdated",
      "giants 2027-03-01T22:00:00Z held outdated",
    ]
    expect ann.get(giants_bookings).json_at("bookings.2") == as_outdated(replies[1])
    expect site.bo.client.get(giants_bookings).status() == 404
  })
}

test "the schedule has each program's held bookings, earliest first, funded by its own hours"
    with scenarios {
  with_example_programs(site => {
    for (code, day) in [("giants", 4), ("dwarfs", 3), ("giants", 2), ("dwarfs", 1), ("dwarfs", 5)] {
      expect book(site.olga, code, gj, on_night(march(day), "22:00:00")).status() == 201
    }

    _ = put_program(site.admin, "dwarfs", example_program([site.bo.id], hours: 3))
    _ = site.olga.put("/nights/2027-03-01", first_of_march())
    expect listed_bookings(site.olga, "/schedule") == [
      "giants 2027-03-02T22:00:00Z held",
      "dwarfs 2027-03-03T22:00:00Z held",
      "giants 2027-03-04T22:00:00Z held",
      "dwarfs 2027-03-05T22:00:00Z held unfunded",
    ]
  })
}

test "bookings follow a night that's uploaded, corrected and withdrawn, and a cut in hours"
    with scenarios {
  with_example_programs(site => {
    (admin, olga, ann, bo) = (site.admin, site.olga, site.ann.client, site.bo.client)
    night = "/nights/2027-03-01"

    // 1. Ann's booking holds its hours.
    first = book(ann, "giants", wasp, on_night(march(1), "21:30:00"))
    expect first.status() == 201 and first.int_at("seconds") == 15_000
    expect window_of(first) == "2027-03-01T20:50:00Z to 2027-03-02T01:00:00Z"
    expect first.text_at("status") == "held" and first.json_at("funded") == "true"
    expect hours_of(ann, "giants") == (36_000, 15_000, 21_000) and covered(ann) == (1, 2)

    // 2. Bo has to book around it, and isn't told whose it is.
    taken = book(bo, "dwarfs", gj, on_night(march(1), "01:39:59"))
    expect refusal(taken) == "409 time_taken"
    expect not taken.contains("giants") and not taken.contains("WASP")
    bos = book(bo, "dwarfs", gj, on_night(march(1), "01:40:00"))
    expect bos.status() == 201 and window_of(bos) == "2027-03-02T01:00:00Z to 2027-03-02T03:10:00Z"
    expect bo.get(giants_bookings).status() == 404
    expect book(bo, "giants", gj, on_night(march(9), "22:00:00")).status() == 404
    expect cancel(bo, "giants", first).status() == 404
    expect bo.get("/schedule").status() == 403

    // 3. Ann runs out of hours, and is given just enough more.
    fourth = book(ann, "giants", wasp, on_night(march(4), "22:00:00"))
    expect hours_of(ann, "giants") == (36_000, 30_000, 6000) and covered(ann) == (0, 0)
    expect refusal(book(ann, "giants", gj, on_night(march(5), "02:00:00")))
      == "409 not_enough_hours"
    _ = put_program(admin, "giants", example_program([site.ann.id], hours: 10.5))
    expect book(ann, "giants", gj, on_night(march(5), "02:00:00")).status() == 201
    expect hours_of(ann, "giants") == (37_800, 37_800, 0)

    // 4. The night is logged.
    useful = olga.put(night, first_of_march())
    expect useful.text_at("observations.0.verdict") == "useful"
    expect useful.int_at("observations.0.charged_seconds") == 14_700
    observed: List<Text> = [
      "giants 2027-03-06T02:00:00Z held",
      "giants 2027-03-04T22:00:00Z held",
      "giants 2027-03-01T21:30:00Z observed",
    ]
    expect listed_bookings(ann, giants_bookings) == observed
    expect hours_of(ann, "giants") == (23_100, 22_800, 300)
    expect listed_bookings(bo, "/programs/dwarfs/bookings")
      == ["dwarfs 2027-03-02T01:40:00Z missed"]
    expect hours_of(bo, "dwarfs") == (36_000, 0, 36_000)
    expect refusal(cancel(ann, "giants", first)) == "409 already_logged"
    expect refusal(cancel(bo, "dwarfs", bos)) == "409 already_logged"
    expect refusal(book(ann, "giants", gj, on_night(march(1), "04:30:00"))) == "409 already_logged"

    // 5. It turns out to have been cloudy.
    clouds = night_span(march(1), "22:00:00", "23:00:00")
    ruined = olga.put(night, first_of_march([clouds]))
    expect ruined.text_at("observations.0.verdict") == "ruined_by_weather"
    expect listed_bookings(ann, giants_bookings) == observed
    expect hours_of(ann, "giants") == (37_800, 22_800, 15_000) and covered(ann) == (1, 1)
    expect listed_bookings(olga, "/schedule")
      == ["giants 2027-03-04T22:00:00Z held", "giants 2027-03-06T02:00:00Z held"]

    // 6. It's withdrawn.
    expect olga.delete(night).status() == 204
    for _ in 0..2 {
      expect hours_of(ann, "giants") == (37_800, 37_800, 0)
      expect listed_bookings(olga, "/schedule") == [
        "giants 2027-03-01T21:30:00Z held",
        "dwarfs 2027-03-02T01:40:00Z held",
        "giants 2027-03-04T22:00:00Z held",
        "giants 2027-03-06T02:00:00Z held",
      ]

      crash_and_restart()
    }

    // 7. The hours are cut.
    cut = Program { ..example_program([site.ann.id], hours: 7), overhead_seconds: 0 }
    expect put_program(admin, "giants", cut).status() == 200
    expect ann.get(giants_bookings).json_at("bookings.2") == first.body
    expect hours_of(ann, "giants") == (25_200, 37_800, -12_600)
    expect listed_bookings(ann, giants_bookings) == [
      "giants 2027-03-06T02:00:00Z held unfunded",
      "giants 2027-03-04T22:00:00Z held unfunded",
      "giants 2027-03-01T21:30:00Z held",
    ]

    expect cancel(ann, "giants", fourth).status() == 204
    expect cancel(ann, "giants", fourth).status() == 404
    expect listed_bookings(ann, giants_bookings)
      == ["giants 2027-03-06T02:00:00Z held", "giants 2027-03-01T21:30:00Z held"]
    expect hours_of(ann, "giants") == (25_200, 22_800, 2400)
  })
}

test "a held booking is outdated while its window is too small or its planet is gone"
    with scenarios {
  with_example_programs(site => {
    (admin, ann, time) = (site.admin, site.ann.client, on_night(march(1), "22:00:00"))
    var program = example_program([site.ann.id], hours: 20)
    first = book(ann, "giants", gj, time)
    expect window_of(first) == "2027-03-01T21:20:00Z to 2027-03-01T23:30:00Z"

    // The program asks for more than the window has, and nothing else about the booking changes.
    program.requirements.after_seconds = 4000
    _ = put_program(admin, "giants", program)
    for _ in 0..2 {
      expect is_outdated(site) and hours_of(ann, "giants") == (72_000, 7800, 64_200)
      expect ann.get(giants_bookings).json_at("bookings.0") == as_outdated(first)
      crash_and_restart()
    }

    program.requirements.after_seconds = 1800
    for overhead in [600, 601, 0] {
      program.overhead_seconds = overhead
      _ = put_program(admin, "giants", program)
      expect is_outdated(site) == (overhead == 601)
    }

    // The planet is renamed, and the night comes and goes.
    program.planets[1].name = "GJ 1214b"
    _ = put_program(admin, "giants", program)
    expect is_outdated(site)
    empty = `{"night": {"start": "2027-03-01T20:00:00Z", "end": "2027-03-02T06:00:00Z"}}`
    expect site.olga.put("/nights/2027-03-01", empty).status() == 201
    expect ann.get(giants_bookings).text_at("bookings.0.status") == "missed"
      and not is_outdated(site)
    expect site.olga.delete("/nights/2027-03-01").status() == 204
    expect ann.get(giants_bookings).text_at("bookings.0.status") == "held" and is_outdated(site)

    expect cancel(ann, "giants", first).status() == 204
    second = book(ann, "giants", "GJ 1214b", time)
    expect window_of(second) == "2027-03-01T21:30:00Z to 2027-03-01T23:30:00Z"
    expect second.json_at("outdated") == "false" and not is_outdated(site)
  })
}

// ## Races and failures

test "when two programs ask for the same time at once, one gets it" with scenarios {
  with_example_programs(site => {
    (clients, codes) = ([site.ann.client, site.bo.client], ["giants", "dwarfs"])
    statuses = simulate(only: [], () => tasks.map_index(2, i => {
      book(clients[i], codes[i], gj, on_night(march(1), "2{i}:00:00")).status()
    }))

    expect statuses.sorted() == [201, 409]
  })
}

test "when two people ask for a program's last hours at once, one gets them" with scenarios {
  with_example_programs(site => {
    _ = put_program(site.admin, "giants", example_program([site.ann.id], hours: 5))
    clients = [site.ann.client, site.olga]
    statuses = simulate(only: [], () => tasks.map_index(2, i => {
      book(clients[i], "giants", wasp, on_night(march(i + 1), "21:30:00")).status()
    }))

    expect statuses.sorted() == [201, 409]
    expect hours_of(site.olga, "giants") == (18_000, 15_000, 3000)
  })
}

test "whatever fails, an acknowledged booking is kept, and a retry doesn't hold its hours twice"
    with scenarios {
  set_time_limit(120s)
  with_example_programs(site => {
    (ann, time) = (site.ann.client, on_night(march(1), "21:30:00"))
    reply = simulate(() => book(ann, "giants", wasp, time))

    // A request whose connection was lost runs to its end, and may still be waiting for the disk.
    if reply.end is not :status(_) { wait(30s) }
    is_saved = not listed_bookings(ann, giants_bookings).is_empty()
    if reply.end is :status(201) { expect is_saved }
    expect book(ann, "giants", wasp, time).status() == if is_saved { 409 } else { 201 }
    expect hours_of(ann, "giants") == (36_000, 15_000, 21_000)
  })
}
