# Notes

## Rules that must always hold
1. Every second of a night is assigned exactly once: to a program, weather, a fault or idle time.
2. An observation is useful only with enough clear coverage before, during and after the crossing.
3. An observation ruined by weather costs its program nothing, even if part of it was clear. An
   observation is one night's attempt at a crossing.
4. A shared calibration is charged once, divided evenly among the programs that used it.
5. Nobody is charged twice for a night, however often its log is uploaded.
6. Nobody can book, or is promised, a crossing that their hours don't cover, after what's spent or held.
7. Only operators change the charges, only admins give out hours, and investigators see only their
   own programs.
8. No second of the telescope is booked twice, even when two people ask at once.
9. A booking never changes a verdict or a charge.
10. Giving an observation a readout from 0 to 300 never gets a good log refused, if it still fits in
    16 MiB with those added bytes.
11. Logging an observation's own move within a gap that counts as its readout changes no verdict and
    no charge.
12. More bad weather never raises a program's bill.
13. A held booking that isn't `outdated` has a window with room for the overhead and all three phases,
    as its program gives them today.

## Other rules
Coverage
- An exposure outside the three phases is charged, but covers nothing. The clear seconds of a partly
  cloudy exposure count as coverage.
- The seconds that a phase needs are rounded up. Any part of it that's outside the night is uncovered.

Readout
- A gap is measured between the exposures as they're logged, in order of time, whatever is in it.
- Another observation's exposure or move stops a gap from counting even if it was cloudy, or is of the
  same program. A calibration takes only its own seconds of a gap, and does so even if nobody used it.
- A `readout_seconds` that isn't a whole number from 0 to 300 refuses the log with 400. A correction is
  judged by its own readouts, and a night that was saved without any has 0.

Verdicts
- Weather is to blame for a useless observation when some phase fell short, and either the seconds lost
  to weather would have made up the shortfall, or they left too few for anyone to meet the requirement.
  One such phase is enough, so a program that came late, and was then clouded out, is refunded too.
- Where a phase reaches into daylight, only its seconds in the night are left for anyone. But if those
  were too few to begin with, weather is blamed only if it would have left too few of the whole phase.
- Where weather isn't to blame, a fault is by the same test, with the seconds of weather and faults taken
  together. A ruined observation's time goes to whichever is blamed.
- The idle seconds that are blamed on nearby weather or a fault are lost to the phase that they're in,
  once each, and replies don't show them. The weather may be in another phase or over an exposure, and the
  exposures on each side may be cloudy. One such second may be lost to two observations that take turns.
- A program pays for an observation that fell short under a clear sky. If that was the observatory's
  doing, log the time as a fault.
- Weather isn't to blame for the time that it takes to get back on the star. To refund an observation
  that this left short, log the bad weather as lasting until the telescope was ready.

Charges
- No program pays for a second of bad weather or of a fault. A second that has both goes to weather.
- Gaps between entries are idle, unless they're readout. A calibration that nobody used is idle too.
- A program pays one share of a calibration, however many of its observations used it. The share goes on
  the first of those in `used_by` that's charged, or else on the first, so it's refunded only if all are.
  Odd seconds go to the programs that `used_by` lists first, even if the one that's listed was refunded.
- Weather, or the fault, pays a ruined observation's share of a calibration. The other programs pay
  what they would have paid anyway.
- A calibration's seconds of bad weather go to weather, even if the dome was shut for it, and only the
  rest are divided.
- A program is charged even when it has no hours left, and its balance is then negative.
- Another crossing needs all three phases in full, and the program's `overhead_seconds`.
  An outlook is about hours alone, since the service doesn't predict when a crossing comes.
- `remaining_hours` is rounded down.

Bookings
- A window includes its start and not its end. Today's date plays no part in a booking.
- Changing a program alters neither a window nor a booked crossing's length, and removes no booking.
  Bookings also stay when a charge, a withdrawal or a cut in hours makes `free_seconds` negative.
- The first of these that applies refuses a booking:
  1. 400 `unknown_planet`.
  2. 400 `outside_calendar`: the window reaches outside the years 0 to 9999, so it couldn't be written.
  3. 409 `already_logged`: some of the crossing is in a saved night.
  4. 409 `time_taken`: the window shares a second with any booking's, whatever its program or status.
  5. 409 `not_enough_hours`: the window is longer than the program's `free_seconds`.
  6. 409 `too_many_bookings`: the program has 1,000 or more held.
- A status follows the nights as they're saved now, through corrections and withdrawals. A booking is
  `observed` if a night with some of its crossing has an observation of that program and planet whose
  crossing overlaps the booked one, whatever its verdict.
- Cancelling a booking that isn't held gets 409 `already_logged`. An id that isn't the program's gets 404.

Logs
- Times are whole seconds with a zone. An entry includes its start and not its end.
- A night is 24 hours at most, starts within a day of its date by UTC, and overlaps no other night.
- A log is refused whole if an entry isn't within the night, if exposures, moves or calibrations
  overlap, or if it names an unknown program, planet or observation. Weather and faults may overlap
  anything.
- Some of each crossing has to be during the night, and a log has a program's crossing as one
  observation, even if it was interrupted.
- A second log for a date replaces the first, whose log and charges aren't kept. It has to overlap the
  night that it replaces.
- The last upload wins, so one operator can undo another's correction, and so can an upload that was
  thought lost. The same goes for admins and programs.
- Changing a program doesn't judge its past nights again, and a correction keeps the requirements and
  crossing length that the night already had for that program's planet. To judge a night by new ones,
  withdraw it and upload it again.
- A planet that a correction adds to an old night is judged by today's requirements, even if it only
  mends the planet's name, or puts back what an earlier correction left out.

People and limits
- Anyone may join, and sees nothing until an admin puts them on a program.
- Joining under a name with any character outside ASCII gets 400 `bad_name`, even if it's taken.
- Nothing tells an investigator which other program used or booked some time, for what, what became of
  it, or how many bookings others have.
- Admins come only from `ADMIN_NAME` and `ADMIN_PASSWORD`, and can't change their own role.
- Programs and accounts aren't deleted. An address may add 600 accounts an hour, with no limit in all.
- A log may have 16 MiB, 100 observations and 1,000 calibrations. A program may have 1 MiB, 100,000
  hours in hundredths, 1,000 planets and 200 investigators. Each phase is 1 second to 24 hours.
- A log is read back with its exposures as they were sent, and with its empty lists and every
  `readout_seconds` written out. So one that nearly filled the 16 MiB may have to be trimmed before
  it's uploaded again.
