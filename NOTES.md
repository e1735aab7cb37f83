# Notes

## Rules that must always hold
1. Every second of a night is assigned exactly once: to a program, weather, a fault or idle time.
2. An observation is useful only with enough clear coverage before, during and after the crossing.
3. An observation ruined by weather costs its program nothing, even if part of it was clear. An
   observation is one night's attempt at a crossing.
4. A shared calibration is charged once, divided evenly among the programs that used it.
5. Nobody is charged twice for a night, however often its log is uploaded.
6. Nobody is told that their hours cover another crossing when they don't.
7. Only operators change the charges, only admins give out hours, and investigators see only their
   own programs.
8. No second of the telescope is booked twice, even when two people ask at once.
9. Nobody can book, or is promised, a crossing from hours that are spent or held.
10. A booking never changes a verdict or a charge.
11. A log with no `readout_seconds` is judged and charged by its entries alone: no gap counts.
12. Giving an observation a readout from 0 to 300 never gets a good log refused, if it still fits in
    16 MiB. The bytes of `readout_seconds` count like any others.
13. Logging an observation's own move within a gap that counts as its readout changes no verdict and
    no charge.
14. More bad weather never raises a program's bill.
15. A held booking that isn't `outdated` has a window with room for the overhead and all three phases,
    as its program gives them today.

## Other rules
Coverage
- The phases before and after are the seconds right next to the crossing. An exposure outside the
  three phases is charged, but covers nothing.
- The clear seconds of a partly cloudy exposure count as coverage.
- The seconds that a phase needs are rounded up. Any part of it that's outside the night is uncovered.
- The log says when a crossing starts, and the program says how long it lasts. The service predicts
  nothing, so an outlook is about hours alone, and not about when the next crossing comes.

Readout
- An observation's `readout_seconds` is a whole number from 0 to 300, and 0 when it's left out, or the
  night was saved without it. Anything else refuses the log with 400. A correction is judged by its own.
- A gap from the end of one of an observation's exposures to the start of its next, by time, counts as
  exposure if it's `readout_seconds` or less. None of a longer gap counts, and nothing before the first
  exposure or after the last.
- None of a gap counts if another observation has any exposure or move in it, even a cloudy one, or one
  of the same program.
- A gap is measured between the exposures as they're logged, whatever is in it, and even if they were
  cloudy. Its seconds of bad weather or of a fault go to those, as an exposure's do.
- In a gap that counts, the observation's own move counts as exposure, covers its phases, and isn't in
  `move_seconds`. A calibration there keeps its seconds, even if nobody used it, and the rest still counts.

Verdicts
- Weather is to blame for a useless observation when some phase (before, during or after the crossing)
  fell short, and either the seconds lost to weather would have made up the shortfall, or they left
  too few for anyone to meet the requirement. One such phase is enough, so a program that came late,
  and was then clouded out, is refunded too.
- Where a phase reaches into daylight, only its seconds in the night are left for anyone. But if those
  were too few to begin with, weather is blamed only if it would have left too few of the whole phase.
- An observation that a fault ruined is refunded by the same test, with the seconds of weather and
  faults taken together. Its time goes to faults.
- When weather's blame is tested, a phase has also lost each idle second that's between two of the
  observation's exposures, outside any calibration, and in the `readout_seconds` just before or just
  after bad weather. The code calls these stalls. Faults are treated likewise, and no second counts
  twice in a test. They stay idle, and aren't in the coverage that replies show.
- For that rule, the exposures may be cloudy, and the weather may be in another phase or over an
  exposure. One idle second may be lost to two observations that take turns, as a cloudy one is.
- A program pays for an observation that fell short under a clear sky. If that was the observatory's
  doing, log the time as a fault.
- Weather isn't to blame for the time that it takes to get back on the star. To refund an observation
  that this left short, log the bad weather as lasting until the telescope was ready.

Charges
- No program pays for a second of bad weather or of a fault. A second that has both goes to weather.
- Gaps between entries are idle, unless they're readout. A calibration that nobody used is idle too.
- A program pays one share of a calibration, however many of its observations used it. The share is
  refunded only if all of those are. Odd seconds go to the programs that `used_by` lists first, even
  if the observation that's listed was refunded.
- Weather, or the fault, pays a ruined observation's share of a calibration. The other programs pay
  what they would have paid anyway.
- A calibration's seconds of bad weather go to weather, even if the dome was shut for it, and only the
  rest are divided.
- A program is charged even when it has no hours left, and its balance is then negative.
- Another crossing needs all three phases in full, and the program's `overhead_seconds`. Each planet's
  outlook supposes that all of the free hours go to it. `remaining_hours` is rounded down.

Bookings
- A window begins the program's overhead and its before phase ahead of the crossing, and ends with the
  after phase. It includes its start and not its end. Today's date plays no part.
- Changing a program alters neither a window nor a booked crossing's length, and removes no booking,
  even if its planet goes.
- The first of these that applies refuses a booking, and changes nothing:
  1. 400 `unknown_planet`.
  2. 400 `outside_calendar`: the window reaches outside the years 0 to 9999, so it couldn't be written.
  3. 409 `already_logged`: some of the crossing is in a saved night.
  4. 409 `time_taken`: the window shares a second with any booking's, whatever its program or status.
  5. 409 `not_enough_hours`: the window is longer than the program's `free_seconds`.
  6. 409 `too_many_bookings`: the program has 1,000 or more held.
- A status follows the nights as they're saved now, through corrections and withdrawals. A booking is
  `held` while no saved night has any of its crossing. It's `observed` if such a night has an
  observation of that program and planet whose crossing overlaps the booked one, whatever its verdict.
  Otherwise it's `missed`, which costs nothing.
- `held_seconds` is the sum of a program's held windows, and `free_seconds` is `remaining_seconds` less
  that. A charge, a withdrawal or a cut in hours may make it negative, and the bookings then stay.
- `funded` is false for a held booking when it and its program's earlier held ones, by window, come to
  more than `remaining_seconds`. Otherwise it's true.
- `outdated` is true for a held booking whose planet is no longer in its program, or whose window, if it
  were booked today, would start earlier or end later, even outside the calendar. Otherwise it's false.
  It changes no window, status, hours or charge.
- Only a held booking can be cancelled, and any other gets 409 `already_logged`. An id that isn't the
  program's gets 404. Ids are random UUIDs, so none comes twice or counts anything.

Logs
- Times are whole seconds with a zone. An entry includes its start and not its end.
- A night is 24 hours at most, starts within a day of its date by UTC, and overlaps no other night.
- A log is refused whole if an entry isn't within the night, if exposures, moves or calibrations
  overlap, or if it names an unknown program, planet or observation. Weather and faults may overlap
  anything.
- Some of each crossing has to be during the night, and a log has a program's crossing as one
  observation, even if it was interrupted. Other nights' logs aren't compared, so each night's part of
  a crossing is judged alone, and a clear part is charged even if clouds ruined the other.
- A second log for a date replaces the first, whose log and charges aren't kept. It has to overlap the
  night that it replaces.
- The last upload wins, so one operator can undo another's correction, and so can an upload that was
  thought lost. The same goes for admins and programs.
- Changing a program doesn't judge its past nights again, and a correction keeps the requirements and
  crossing length that the night already had for that program's planet. To judge a night by new ones,
  withdraw it and upload it again.
- A planet that a correction adds to an old night is judged by today's requirements, even if it only
  mends the planet's name, or puts back what an earlier correction left out.
- A new version of the service doesn't judge saved nights again. Uploading a night's log again does.

People and limits
- Anyone may join, and sees nothing until an admin puts them on a program. Another's program gets 404.
- Joining under a name with any character outside ASCII gets 400 `bad_name`, even if it's taken. Members
  who already have such names still log in, and `ADMIN_NAME` may be one.
- An investigator's share of a calibration may show how many programs used it, but not which, or what
  became of them. Their exposure may show that something else was logged in a gap, but not whose it was.
- Refusals, statuses and held hours may tell an investigator that some time is taken or logged.
  Nothing, not even an id, tells them by which program, for what, or how many bookings others have.
- Admins come only from `ADMIN_NAME` and `ADMIN_PASSWORD`, and a name that no member has adds another.
  An admin may demote another, but not themselves. There's no changing a password, so join again
  under a new name.
- Programs and accounts aren't deleted. An address may add 600 accounts an hour, with no limit in all.
- A log may have 16 MiB, 100 observations and 1,000 calibrations. A program may have 1 MiB, 100,000
  hours in hundredths, 1,000 planets and 200 investigators. Each phase is 1 second to 24 hours.
- A log is read back with its exposures as they were sent, and with its empty lists and every
  `readout_seconds` written out. So one that nearly filled the 16 MiB may have to be trimmed before
  it's uploaded again.
