# Notes

## Open questions
The spec leaves these open. Each has the answer that the program gives today.

1. **When is weather to blame for a useless observation?** When some phase (before, during or
   after the crossing) fell short, and either the seconds lost to weather would have made up the
   shortfall, or they left too few for anyone to meet the requirement. One such phase is enough,
   since operators rightly abandon an observation once it's lost. So a program that came late, and
   was then clouded out, is refunded too. Where a phase reaches into daylight, only its seconds in
   the night are left for anyone. But if those were too few to begin with, weather is blamed only if
   it would have left too few of the whole phase.
2. **Is an observation that a fault ruined refunded?** Yes, by the same test, with the seconds of
   weather and faults taken together. Its time goes to faults.
3. **Who pays for one that fell short under a clear sky?** Its program. A log doesn't say why an
   observation was cut short, so if that was the observatory's doing, log the time as a fault.
4. **Who pays a ruined observation's share of a calibration?** Weather, or the fault. The other
   programs pay what they would have paid anyway.
5. **Is a calibration in bad weather charged?** No. Its seconds of bad weather go to weather, even
   if the dome was shut for it, and only the rest are divided.
6. **May an investigator learn that a calibration was shared?** Yes, as far as their own share shows
   it, since that depends on how many programs used it. They aren't told which, or what became of them.
7. **Is a crossing that's in two nights' logs one observation?** No. Each night's part is judged
   alone, so neither is useful, and **a clear part is charged even if clouds ruined the other**. That
   falls short of rule 3 if crossings are ever watched that way. Judging the parts together would let
   one night's log change another's charges. Refusing the second would leave real time unrecorded.
8. **Is weather to blame for the time that it takes to get back on the star?** No. If the sky clears
   just before a phase, and the move that follows leaves it short, the observation is charged. To
   refund it, log the bad weather as lasting until the telescope was ready.
9. **Which requirements judge a planet that a correction adds to an old night?** Today's, even if it
   only mends the planet's name, or puts back what an earlier correction left out. So the same log can
   get another verdict. Using those of the night itself would take a history of each program.
10. **Should a correction be refused if the log has changed since the operator read it?** It isn't.
    The last upload wins, so one operator can undo another's, and so can an upload that was thought
    lost. The same goes for admins and programs. Refusing would need a version in each request.

## Rules that must always hold
1. Every second of a night is assigned exactly once: to a program, weather, a fault or idle time.
2. An observation is useful only with enough clear coverage before, during and after the crossing.
3. An observation ruined by weather costs its program nothing, even if part of it was clear.
4. A shared calibration is charged once, divided evenly among the programs that used it.
5. Nobody is charged twice for a night, however often its log is uploaded.
6. Nobody is told that their hours cover another crossing when they don't.
7. Only operators change the charges, only admins give out hours, and investigators see only their
   own programs.

## Other rules
Coverage
- The phases before and after are the seconds right next to the crossing. An exposure outside the
  three phases is charged, but covers nothing.
- The clear seconds of a partly cloudy exposure count as coverage.
- The seconds that a phase needs are rounded up. Any part of it that's outside the night is uncovered.
- The log says when a crossing starts, and the program says how long it lasts. The service predicts
  nothing, so an outlook is about hours alone, and not about when the next crossing comes.

Charges
- No program pays for a second of bad weather or of a fault. A second that has both goes to weather.
- Gaps between entries are idle, so log readout as part of an exposure if it should be charged and
  count as coverage. A calibration that nobody used is idle too.
- A program pays one share of a calibration, however many of its observations used it. The share is
  refunded only if all of those are. Odd seconds go to the programs that `used_by` lists first, even
  if the observation that's listed was refunded.
- A program is charged even when it has no hours left, and its balance is then negative.
- Another crossing needs all three phases in full, and the program's `overhead_seconds`. Each planet's
  outlook supposes that all of the remaining hours go to it. `remaining_hours` is rounded down.

Logs
- Times are whole seconds with a zone. An entry includes its start and not its end.
- A night is 24 hours at most, starts within a day of its date by UTC, and overlaps no other night.
- A log is refused whole if an entry isn't within the night, if exposures, moves or calibrations
  overlap, or if it names an unknown program, planet or observation. Weather and faults may overlap
  anything.
- Some of each crossing has to be during the night, and a log has a program's crossing as one
  observation, even if it was interrupted. Other nights' logs aren't compared (question 7).
- A second log for a date replaces the first, whose log and charges aren't kept. It has to overlap the
  night that it replaces.
- Changing a program doesn't judge its past nights again, and a correction keeps the requirements and
  crossing length that the night already had for that program's planet. To judge a night by new ones,
  withdraw it and upload it again.
- A new version of the service doesn't judge saved nights again. Uploading a night's log again does.

People and limits
- Anyone may join, and sees nothing until an admin puts them on a program. Another's program gets 404.
- Admins come only from `ADMIN_NAME` and `ADMIN_PASSWORD`, and a name that no member has adds another.
  An admin may demote another, but not themselves. There's no changing a password, so join again
  under a new name.
- Programs and accounts aren't deleted. An address may add 600 accounts an hour, with no limit in all.
- A log may have 16 MiB, 100 observations and 1,000 calibrations. A program may have 1 MiB, 100,000
  hours in hundredths, 1,000 planets and 200 investigators. Each phase is 1 second to 24 hours.
- A log is read back with its empty lists written out, so one that nearly filled the 16 MiB may have
  to be trimmed before it's uploaded again.
