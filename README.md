# Telescope Time Charges

This HTTP service keeps the accounts for one telescope that several exoplanet programs share. An admin
gives each program its hours, and an operator uploads each night's log. The service judges every
observation, divides shared calibrations, and refunds what weather or a fault ruined. A program's
investigators can see whether their hours cover another observation, and book the telescope for it.

NOTES.md has the finer rules, and AGENTS.md is the guide to the code.

## How an observation is judged

A **crossing** is the time that a planet spends in front of its star. An **observation** is one night's
attempt to watch one. The star has to be watched in three **phases**: just before the crossing, during
it, and just after it. A program says how long each phase is, and what percentage of each has to be
**covered**, which means exposed with no bad weather and no fault. The log says when the crossing starts.

Each observation gets one of four verdicts.

| Verdict | What it means | Is it charged? |
|-|-|-|
| `useful` | All three phases had enough coverage. | Yes |
| `ruined_by_weather` | A phase fell short, and bad weather is to blame. | No |
| `ruined_by_fault` | A phase fell short, and a fault is to blame, alone or with the weather. | No |
| `incomplete` | A phase fell short for another reason, such as a late start. | Yes |

An observation that's charged costs the clear seconds of its exposures, its telescope moves and its
share of the calibrations.

## Running it

```sh
stet build
ADMIN_NAME=chair ADMIN_PASSWORD='a long password' tmp/main
```

It listens on `HOST` (127.0.0.1) and `PORT` (8080), and saves its data in the folder `DATA` (data).
Once it's deployed, set `HOSTS` to the names that it answers to. Run the examples below in order, in
another terminal.

## A first night

Log in as the admin, and give a program ten hours. An observation of it has to cover half of the
30 minutes on each side of a crossing, and 80% of the crossing itself. Its overhead is the time to allow
for moves and calibrations when it plans an observation.

```sh
TOKEN=$(curl -s 127.0.0.1:8080/login --json '{"name": "chair", "password": "a long password"}' |
  sed 's/.*"token":"\([^"]*\)".*/\1/')

curl -X PUT 127.0.0.1:8080/programs/giants -H "Authorization: Bearer $TOKEN" --json '{
  "title": "Warm giants", "hours": 10, "overhead_seconds": 600, "investigators": [],
  "requirements": {"before_seconds": 1800, "after_seconds": 1800,
                   "before_percent": 50, "during_percent": 80, "after_percent": 50},
  "planets": [{"name": "WASP-12 b", "crossing_seconds": 10800},
              {"name": "GJ 1214 b", "crossing_seconds": 3600}]}'
```

Upload a night in which clouds took half of the second crossing, and see what's left.

```sh
curl -X PUT 127.0.0.1:8080/nights/2027-01-05 -H "Authorization: Bearer $TOKEN" --json '{
  "night": {"start": "2027-01-05T20:00:00Z", "end": "2027-01-06T06:00:00Z"},
  "observations": [
    {"name": "first", "program": "giants", "planet": "WASP-12 b",
     "crossing_start": "2027-01-05T21:30:00Z",
     "moves": [{"start": "2027-01-05T20:55:00Z", "end": "2027-01-05T21:00:00Z"}],
     "exposures": [{"start": "2027-01-05T21:00:00Z", "end": "2027-01-06T01:00:00Z"}]},
    {"name": "second", "program": "giants", "planet": "GJ 1214 b",
     "crossing_start": "2027-01-06T04:00:00Z",
     "exposures": [{"start": "2027-01-06T03:30:00Z", "end": "2027-01-06T05:30:00Z"}]}],
  "calibrations": [{"time": {"start": "2027-01-05T20:00:00Z", "end": "2027-01-05T20:10:00Z"},
                    "used_by": ["first", "second"]}],
  "weather": [{"start": "2027-01-06T04:15:00Z", "end": "2027-01-06T04:45:00Z"}],
  "faults": []}'

curl 127.0.0.1:8080/programs/giants -H "Authorization: Bearer $TOKEN"
```

The first observation is `useful`, and costs 15,300 seconds. The second is `ruined_by_weather`, so
its 5,400 clear seconds are refunded. The program's `outlook` says that the 5.75 hours that remain cover
one crossing of WASP-12 b, or two of GJ 1214 b.

**Don't split a night's log during an observation.** If a crossing is in two nights' logs, each part is
judged alone, so a clear part is charged even if clouds ruined the other.

## A first booking

A booking holds the telescope, and the program's hours, for a coming crossing.

```sh
curl 127.0.0.1:8080/programs/giants/bookings -H "Authorization: Bearer $TOKEN" --json '{
  "planet": "WASP-12 b", "crossing_start": "2027-03-01T21:30:00Z"}'

curl 127.0.0.1:8080/programs/giants -H "Authorization: Bearer $TOKEN"
```

The booking has those two fields, and `id`, `program`, `window`, `seconds`, `status`, `funded` and
`outdated`. Its **window** is from 20:50 to 01:00, which is the overhead and then all three phases, and
nobody else can book any of it. Of the 20,700 `remaining_seconds`, 15,000 are now `held_seconds`. The
outlook goes by the 5,700 `free_seconds`, which cover neither planet's crossing.

A booking is `held` until a saved night has some of its crossing. It's then `observed` or `missed`,
and holds no hours. Either way, the program pays only for what the log says. A booking is `funded`
unless it's held and the hours that remain don't cover its window and the program's earlier held ones.

**If a booking is `outdated`, cancel it and book again.** A held booking is outdated when its planet has
been renamed or removed, or when its program has changed so that its window would now start earlier or
end later. It keeps its window, its status and its hours, but following it may waste them.

## A camera's readout

A camera pauses after each exposure to read it out. Log just the times when the shutter was open, and
give the observation `readout_seconds`, a whole number from 0 to 300. It's 0 if it's left out. A gap of
that long or less, from one of its exposures to its next, then counts as exposure.

```sh
curl -X PUT 127.0.0.1:8080/nights/2027-01-06 -H "Authorization: Bearer $TOKEN" --json '{
  "night": {"start": "2027-01-06T20:00:00Z", "end": "2027-01-07T06:00:00Z"},
  "observations": [
    {"name": "only", "program": "giants", "planet": "GJ 1214 b",
     "crossing_start": "2027-01-06T22:00:00Z", "readout_seconds": 60,
     "exposures": [{"start": "2027-01-06T21:30:00Z", "end": "2027-01-06T21:59:30Z"},
                   {"start": "2027-01-06T22:00:30Z", "end": "2027-01-06T22:30:00Z"},
                   {"start": "2027-01-06T22:31:01Z", "end": "2027-01-06T23:30:00Z"}]}]}'
```

The first gap is 60 seconds, so it's charged, and covers the phases that it falls in. The second is 61,
so all of it is idle. The observation has 7,139 `exposure_seconds`, and costs that.

In a gap that counts, the observation's own move counts as exposure, and not as a move. So dithering,
or nudging the telescope between exposures, loses nothing. Calibrations, bad weather and faults keep
their own seconds. None of a gap counts if another observation has any exposure or move in it.

**Leave cloudy exposures in the log.** Their cloudy seconds are never charged, and the readouts on both
sides still count. Leaving one out usually makes a gap that's too long to count. Weather is then also
blamed for the idle seconds in the `readout_seconds` just before and just after it, if they're between
two of the observation's exposures and outside any calibration. So is a fault. Those seconds stay idle
and cover nothing, so they can get an observation refunded, but can't make it useful.

That rule has a limit, since a log can't say just what a cloud cost. Blame reaches no further than one
readout from the weather that's logged, and not before the first exposure or after the last. Weather
isn't blamed for a move next to a cloud. So an observation can still be `incomplete`, and charged, if it
dithered on each side of the exposures that were left out, or if a short cloud spoiled a long exposure
and that was left out.

## Routes

| Route | Who | What |
|-|-|-|
| `POST /join`, `POST /login` | anyone | Takes `name` and `password`, and gives an `id` and a `token` |
| `POST /logout` | members | Ends the session |
| `GET /members` | admins | Each member's id, name and role: 0, 1 for an operator, or 2 for an admin |
| `PUT`, `DELETE /members/:id/operator` | admins | Makes a member an operator, or an ordinary member |
| `PUT /programs/:code` | admins | Adds or replaces a program. `investigators` are members' ids |
| `GET /programs` | members | The balance of each program that the caller may see |
| `GET /programs/:code` | its investigators, operators | Its balance, its outlook for each planet, and its settings |
| `GET /programs/:code/charges` | its investigators, operators | Its observations by night, with their coverage and cost |
| `POST /programs/:code/bookings` | its investigators, operators | Books a crossing |
| `GET /programs/:code/bookings` | its investigators, operators | All of its bookings, latest first |
| `DELETE /programs/:code/bookings/:id` | its investigators, operators | Cancels a held booking |
| `GET /schedule` | operators | Every program's held bookings, earliest first |
| `PUT /nights/:date` | operators | Uploads or corrects a log, and gives the night's charges |
| `GET /nights`, `GET /nights/:date` | operators | Where each night's seconds went |
| `GET /nights/:date/log` | operators | The log, in the form that `PUT` takes |
| `DELETE /nights/:date` | operators | Withdraws a night and its charges |
| `GET /healthz` | anyone | Whether the server is ready |

An admin is an operator too. Lists take `limit` (50, and from 1 to 200) and `from`, which is the `next`
of the page before. A refusal looks like `{"error": "overlapping_entries", "message": "…"}`.

**Ask a member for their id** before you give them a program or a role. Nobody can join under a name with
a character outside ASCII, but names can still look alike, as `bill` and `biIl` do. Older members and
`ADMIN_NAME` may have names in any alphabet. A member gets their id when they join or log in.

## Backups and upgrades

To back up, stop the server, copy the whole data folder, and start the server again. To restore, stop the
server, and put a copy of the backup in place of the data folder, or set `DATA` to such a copy. Everything
that was saved after the backup is then gone. Never copy files over those of a running server.

**Check that a copy is complete.** A copy that's taken after a crash, and is cut short, can open with
nights missing. So after a crash, start the server and stop it cleanly before you copy its data.

**Back up before you upgrade.** An earlier version may refuse data that a later one has upgraded, so
going back may need that backup.

An upgrade doesn't judge saved nights again. To have a night judged by the new version, or to count its
readout, get its log, set `readout_seconds` if need be, and upload that. It keeps the requirements that
it was first judged by.

## Replacing an admin

**A new `ADMIN_PASSWORD` doesn't change an existing admin's password.** The old one still works, and
there's no way to change it. If an admin's password has leaked, replace that admin:

1. Restart the server with an `ADMIN_NAME` that no member has, and a new `ADMIN_PASSWORD`. That adds a
   second admin. Either can demote the other, so keep others away from the server until you're done.
2. Log in as the new admin, and find the old one's id in `GET /members`.
3. Send `DELETE /members/:id/operator` with that id. The old account can still log in, but only as an
   ordinary member, and that goes for its open sessions too.
4. Take it off any program's `investigators`. Check the roles, programs, nights and bookings for changes
   that you didn't make.

## What's proved and what's tested

You can count on the following, which is proved for every input. The proofs cover the calls that finish.
They trust the store and the other libraries, and that each handler passes on the real caller and what
was sent.

**Every second is accounted for.** A log is recorded exactly when it meets the rules in NOTES.md, and
changes only its own date. A refused log changes nothing, and readouts never get one refused, as long as
it fits in 16 MiB. A night's totals add up to its length, and no second is in two nights. Every saved
night has the coverage, readouts, verdicts and charges that the rules here and in NOTES.md give its log.
That leaves out nights that an earlier version judged.

**A ruined observation costs nothing.** A night with no bad weather and no fault refunds nothing. More
bad weather takes no refund away, and adds to nobody's exposure or moves. Dithering in a gap that counts
changes nobody's coverage, verdict or charge.

**A calibration is charged once.** Each program that used it has one share, and no other has any. The
shares add up to its clear seconds, and differ by a second at most.

**You're only promised hours that you have.** A balance counts each charge and each held window once. The
crossings in an outlook fit in the free hours, and one more wouldn't. That's for each planet alone, so
the hours may not cover two planets' crossings together.

**No second is booked twice, or from hours that aren't free.** A booking is made or refused exactly as
NOTES.md says, and a refusal changes nothing. It only changes by being cancelled, which succeeds exactly
when it's the program's own and is held. It never changes a verdict or a charge. Each booking in a reply
is a saved one, with the right `status`, `funded` and `outdated`.

**Only the right people change things.** Only admins change programs, only operators change nights, and
only operators and a program's investigators change its bookings. Nobody signs up with a password under
a name outside ASCII. These hold for every route, including any that's added.

**A program is private.** Today's routes under `/programs` show it only to its investigators and to
operators. Reading another's is refused just as if it didn't exist, and booking or cancelling for it gets
404. A balance, an outlook and each row of charges depend only on the program's own settings, saved
observations and held windows, and the charges never list a night on which it didn't observe. Every
route under `/nights` asks for the server's staff role.

Your own figures can still show that others used the telescope. A share of a calibration depends on how
many programs used it. Another program's work in a gap stops it from counting as readout, and leaves
fewer idle seconds to blame on weather. Held hours, a booking's status and a refusal to book can show
that some time is logged or taken. The proofs say nothing of how long a reply takes. That a list has only
its program's bookings is checked on every call.

These are **only tested**:
- Reading and writing JSON, the limits on what's sent, a readout's range and default, the code
  `outside_calendar`, and that each handler passes on its inputs and its answer. The server is compared
  with plain models through random uploads, corrections, withdrawals, bookings, cancellations, changes
  to programs and crashes.
- The order and the pages of each list, that no row is left out, and that the schedule has just the held
  bookings and is for operators.
- That pages, cursors, a booking's id and the words of a refusal tell nothing of other programs. Ids are
  122 random bits, so it's by chance alone that none comes twice.
- The rest of accounts, who may give out roles, that the staff role is the operator's, and that no other
  route shows a program, a night or a log.
- That more bad weather never raises a program's whole bill, with its shares of calibrations.
- Races, crashes, disk failures, restoring a backup, the largest log, the most held bookings, and that a
  long history of nights doesn't use up a request's memory.
