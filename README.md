# Telescope Time Charges

An HTTP service that charges exoplanet programs for one telescope's time. An operator uploads each
night's log. The service judges every observation against its program's requirements, divides shared
calibrations, refunds what weather or a fault ruined, and tells investigators whether their hours
cover another crossing. They can book coming crossings, which holds the telescope and their hours.
NOTES.md has the finer rules.

## Running it

    stet build
    ADMIN_NAME=chair ADMIN_PASSWORD='a long password' tmp/main

It listens on `HOST` (127.0.0.1) and `PORT` (8080), and saves its data in the folder `DATA` (data).
Once it's deployed, set `HOSTS` to the names that it answers to.

## A first night

Log in as the admin, and give a program five hours. An observation of it has to cover half of the
30 minutes on each side of a crossing, and 80% of the crossing itself.

```sh
TOKEN=$(curl -s 127.0.0.1:8080/login --json '{"name": "chair", "password": "a long password"}' |
  sed 's/.*"token":"\([^"]*\)".*/\1/')

curl -X PUT 127.0.0.1:8080/programs/giants -H "Authorization: Bearer $TOKEN" --json '{
  "title": "Warm giants", "hours": 5, "overhead_seconds": 600, "investigators": [],
  "requirements": {"before_seconds": 1800, "after_seconds": 1800,
                   "before_percent": 50, "during_percent": 80, "after_percent": 50},
  "planets": [{"name": "WASP-12 b", "crossing_seconds": 10800},
              {"name": "GJ 1214 b", "crossing_seconds": 3600}]}'
```

Upload a night in which clouds took half of the second crossing, and see what's left.

```sh
curl -X PUT 127.0.0.1:8080/nights/2027-01-05 -H "Authorization: Bearer $TOKEN" --json '{
  "night": {"start": "2027-01-05T20:00:00Z", "end": "2027-01-06T06:00:00Z"},
  "observations": [
    {"name": "first", "program": "giants", "planet": "WASP-12 b",
     "crossing_start": "2027-01-05T21:30:00Z",
     "moves": [{"start": "2027-01-05T20:55:00Z", "end": "2027-01-05T21:00:00Z"}],
     "exposures": [{"start": "2027-01-05T21:00:00Z", "end": "2027-01-06T01:00:00Z"}]},
    {"name": "second", "program": "giants", "planet": "GJ 1214 b",
     "crossing_start": "2027-01-06T04:00:00Z",
     "exposures": [{"start": "2027-01-06T03:30:00Z", "end": "2027-01-06T05:30:00Z"}]}],
  "calibrations": [{"time": {"start": "2027-01-05T20:00:00Z", "end": "2027-01-05T20:10:00Z"},
                    "used_by": ["first", "second"]}],
  "weather": [{"start": "2027-01-06T04:15:00Z", "end": "2027-01-06T04:45:00Z"}],
  "faults": []}'

curl 127.0.0.1:8080/programs/giants -H "Authorization: Bearer $TOKEN"
```

The first observation is `useful`, and costs 15,300 seconds. The second is `ruined_by_weather`, so
its 5,400 clear seconds are refunded. The 0.75 hours that remain cover neither planet's crossing.
The other verdicts are `ruined_by_fault`, which is refunded, and `incomplete`, which is charged.

**Don't split a night's log during an observation.** An observation is one night's attempt at a
crossing, and the refund rule speaks of that. If a crossing is in two nights' logs, each part is
judged alone, so a clear part is charged even if clouds ruined the other.

## A first booking

The first night left too little for a crossing, so send the program again with `"hours": 10`. Then
book one.

```sh
curl 127.0.0.1:8080/programs/giants/bookings -H "Authorization: Bearer $TOKEN" --json '{
  "planet": "WASP-12 b", "crossing_start": "2027-03-01T21:30:00Z"}'
```

The reply has those two fields, and `id`, `program`, `window`, `seconds`, `status`, `funded` and
`outdated`. Its window is from 20:50 to 01:00, which is the overhead and all three phases, and nobody
else can book any of it. The balance now has 15,000 `held_seconds`, which leaves 5,700 `free_seconds`,
and the outlook goes by those.

A booking is `held` until a saved night has some of its crossing. It's then `observed` or `missed`,
and holds no hours. Either way, the program pays only for what the log says. A held booking stops
being `funded` if the hours that remain no longer cover it and the program's earlier held ones.

**If a booking is `outdated`, cancel it and book again.** A held booking is outdated when its planet has
been renamed or removed, or when its program has changed so that its window would now start earlier or
end later. It keeps its window and its hours, but following it may waste them.

## A camera's readout

A camera pauses after each exposure to read it out. Log just the times when the shutter was open, and
give the observation `readout_seconds`, a whole number from 0 to 300. It's 0 if it's left out. A gap of
that long or less, from one of its exposures to its next, then counts as exposure.

```sh
curl -X PUT 127.0.0.1:8080/nights/2027-01-06 -H "Authorization: Bearer $TOKEN" --json '{
  "night": {"start": "2027-01-06T20:00:00Z", "end": "2027-01-07T06:00:00Z"},
  "observations": [
    {"name": "only", "program": "giants", "planet": "GJ 1214 b",
     "crossing_start": "2027-01-06T22:00:00Z", "readout_seconds": 60,
     "exposures": [{"start": "2027-01-06T21:30:00Z", "end": "2027-01-06T21:59:30Z"},
                   {"start": "2027-01-06T22:00:30Z", "end": "2027-01-06T22:30:00Z"},
                   {"start": "2027-01-06T22:31:01Z", "end": "2027-01-06T23:30:00Z"}]}]}'
```

The first gap is 60 seconds, so it's charged, and covers the phases that it falls in. The second is 61,
so all of it is idle. The observation has 7,139 `exposure_seconds`, and costs that.

In a gap that counts, the observation's own move counts as exposure too, so dithering loses nothing.
Calibrations, bad weather and faults keep their own seconds. None of a gap counts if another
observation has any exposure or move in it.

**Leave cloudy exposures in the log.** Their cloudy seconds are never charged, and the readouts on both
sides still count. Leaving one out usually makes a gap that's too long to count. Weather is then also
blamed for the idle seconds in the `readout_seconds` just before and just after it, if they're between
two of the observation's exposures and outside any calibration. So is a fault. Those seconds stay idle
and cover nothing, so they can get an observation refunded, but can't make it useful.

That rule has a limit, since a log can't say just what a cloud cost. Blame reaches no further than one
readout from the weather that's logged, and not to a move, nor before the first exposure or after the
last. If a short cloud spoils a long exposure and that's left out, the observation can still be
`incomplete`, and charged. So can one that dithered on each side of the exposures that were left out.

A saved night keeps its charges until it's uploaded again. To count its readout, or to judge it by
these rules, get its log, set `readout_seconds` if need be, and upload that. It keeps the requirements
that it was first judged by.

## Routes

| Route | Who | What |
|-|-|-|
| `POST /join`, `POST /login` | anyone | Takes `name` and `password`, and gives an `id` and a `token` |
| `POST /logout` | members | Ends the session |
| `GET /members` | admins | Each member's id, name and role: 0, 1 for an operator, or 2 for an admin |
| `PUT`, `DELETE /members/:id/operator` | admins | Makes a member an operator, or an ordinary member |
| `PUT /programs/:code` | admins | Adds or replaces a program. `investigators` are members' ids |
| `GET /programs` | members | The balance of each program that the caller may see |
| `GET /programs/:code` | its investigators, operators | Its balance, its outlook for each planet, and its settings |
| `GET /programs/:code/charges` | its investigators, operators | Its observations by night, with their coverage and cost |
| `POST /programs/:code/bookings` | its investigators, operators | Books a crossing |
| `GET /programs/:code/bookings` | its investigators, operators | All of its bookings, latest first |
| `DELETE /programs/:code/bookings/:id` | its investigators, operators | Cancels a held booking |
| `GET /schedule` | operators | Every program's held bookings, earliest first |
| `PUT /nights/:date` | operators | Uploads or corrects a log, and gives the night's charges |
| `GET /nights`, `GET /nights/:date` | operators | Where each night's seconds went |
| `GET /nights/:date/log` | operators | The log, in the form that `PUT` takes |
| `DELETE /nights/:date` | operators | Withdraws a night and its charges |
| `GET /healthz` | anyone | Whether the server is ready |

An admin is an operator too. Lists take `limit` (50, and at most 200) and `from`, which is the `next`
of the page before. A refusal looks like `{"error": "overlapping_entries", "message": "…"}`.

**Ask a member for their id** before you give them a program or a role. Nobody can join under a name with
a character outside ASCII, but names can still look alike, as `bill` and `biIl` do. Older members and
`ADMIN_NAME` may have names in any alphabet. A member gets their id when they join or log in.

## What's proved and what's tested

The proofs cover the calls that finish, and take the store and the other libraries on trust. They start
once a request has been read, and trust each handler to pass on the real caller and what was sent.

**Proved, from a log to its charges** (src/settlement.stet and src/readout.stet)
- A log is recorded exactly when it meets the rules in NOTES.md, and changes only its own date. One
  that's refused changes nothing. Each observation is judged by the requirements that its night
  already had for that program's planet, or else by the program's.
- An observation's time, and its coverage of each phase, are the clear seconds that the log gives it.
  Those include its readout, exactly as NOTES.md gives it.
- A gap between an observation's exposures counts in full as its exposure, if it's `readout_seconds`
  or less and nothing but its own moves is logged in it. None of a longer gap counts, nor of one in
  which another observation exposed or moved, and nothing before the first exposure or after the last.
  With a readout of 0, no gap counts.
- Adding an observation's own move to a gap that counts changes nobody's coverage, verdict or charge.
- Readouts make no difference to whether a log is recorded, as long as it still fits in 16 MiB.
- An observation is useful exactly when all three phases have the seconds that they need, and it's
  ruined by weather or a fault exactly when NOTES.md blames them, counting the idle seconds near them.
  A ruined observation is charged nothing, and a night with no bad weather and no fault refunds nothing.
- Adding bad weather to a log takes no refund away, and adds to no observation's exposure or moves.
- A calibration's clear seconds are divided into one share for each program that used it. The shares
  add up to those seconds, and differ by a second at most. Each goes on that program's first listed
  observation that's charged, or else on its first, and never on one that didn't use the calibration.
- A night's totals add up to its length. Weather's is the bad weather that was logged, and the time
  of the observations that it ruined. The same goes for faults, in the seconds that weather left.

**Proved of bookings** (src/bookings.stet and src/history.stet)
- A booking is made exactly when none of NOTES.md's refusals applies, with the window that NOTES.md
  gives. Otherwise nothing changes, and the error is the first that applies. The code
  `outside_calendar` is only tested.
- Cancelling succeeds exactly when the booking is the program's own, and held. No other is touched.
- Each booking in a reply is one that's saved, with the status that the saved nights give it, and is
  `funded` exactly when NOTES.md says. It's `outdated` exactly when it's held, and either its planet has
  left the program or its window lacks room for today's overhead and three phases.

**Proved of every route, including any that's added** (`State.rules`)
- Each saved night has the charges that follow from the log and the requirements that are saved with
  it, and neither a night nor a log is saved alone. The proof starts from an empty store, so it leaves
  out nights that an earlier version judged.
- A change that makes a booking never leaves its program's free hours negative.

These are proved of every route too, and the running server also checks them at every change:
- No second is in two nights, and none is booked twice.
- Only admins change programs, and only operators change nights and logs.
- Only operators and a program's investigators change its bookings, and a booking only changes by
  being cancelled while it's held.
- A change to bookings changes no program, night or log, and so no verdict or charge.

**Proved of joining** (src/main.stet)
- No route signs anyone up with a password under a name that has a character outside ASCII.

**Proved of what an investigator is told** (src/replies.stet and src/privacy.stet)
- A balance is the allocation less the cost of the program's useful and incomplete observations,
  each counted once, over all of the saved nights. What's free is that, less each held window once.
- The crossings that an outlook promises of a planet fit in the seconds that are free, and one more
  wouldn't. That's for each planet alone: the hours may not cover two planets' crossings together.
- Today's routes under `/programs` give a program's balance, outlook, charges and bookings to its
  investigators and to operators, and to nobody else. Reading another's program is refused just as if
  it didn't exist, and booking or cancelling for it gets 404. That a list has only its program's
  bookings is checked on every call.
- `GET /programs/:code` depends only on the caller's programs, their saved observations and their held
  windows. Each row of `GET /programs` and of `GET /programs/:code/charges` is made from those alone
  too, and the charges never list a night on which the program didn't observe.
- Every route under `/nights` asks for the server's staff role. That this is the operator's role is
  only tested.

An investigator's own figures can still show that others used the telescope (NOTES.md). A share of a
calibration depends on how many programs used it, and another program's work in a gap stops it from
counting as readout, and leaves fewer idle seconds to blame on weather. Held hours, a booking's status
and a refusal to book can show that some time is logged or taken. The proofs say nothing of how long a
reply takes.

**Only tested**
- Reading and writing JSON, the limits on what's sent, and that each handler passes on what it was
  sent and replies with what was worked out. The server is compared with a plain model, through
  random uploads, corrections, withdrawals and crashes, and with another through random bookings,
  cancellations and changes to nights and programs.
- That a readout is 0 when it's left out, and that one outside 0 to 300 is refused.
- Which rows are on which page of a list, that none is left out, and that a page and its `next` give
  nothing away. The server is run with and without other programs, and an investigator has to get the
  same bytes from every route.
- The order of bookings in a list, and that the schedule has just the held ones, and is for operators.
- That a booking's id and the words of a refusal tell nothing of other programs. Ids are 122 random
  bits, so it's by chance alone that none comes twice.
- The rest of accounts, who may give out roles, and that no other route shows a program, a night or a log.
- That more bad weather never raises a program's whole bill, with its shares of calibrations.
- Races between operators and between bookings, crashes and disk failures, the largest log, the most
  held bookings, and that a long history of nights doesn't use up a request's memory.
