# Notes

## Open questions
The spec leaves these open. Each has the answer that the program gives today.

1. **When is weather to blame for a useless observation?** When some phase (before, during or
   after the crossing) fell short, and either the seconds lost to weather would have made up the
   shortfall, or they left too few for anyone to meet the requirement. One such phase is enough,
   since operators rightly abandon an observation once it's lost. So a program that came late, and
   was then clouded out, is refunded too.
2. **Is an observation that a fault ruined refunded?** Yes, by the same test, with the seconds of
   weather and faults taken together. Its time goes to faults.
3. **Who pays for one that fell short under a clear sky?** Its program. A log doesn't say why an
   observation was cut short, so if that was the observatory's doing, log the time as a fault.
4. **Who pays a ruined observation's share of a calibration?** Weather, or the fault. The other
   programs pay what they would have paid anyway.
5. **Is a calibration in bad weather charged?** No. Its seconds of bad weather go to weather, even
   if the dome was shut for it, and only the rest are divided.

## Rules that must always hold
1. Every second of a night is assigned exactly once: to a program, weather, a fault or idle time.
2. An observation is useful only with enough clear coverage before, during and after the crossing.
3. An observation ruined by weather costs its program nothing, even if part of it was clear.
4. A shared calibration is charged once, divided evenly among the programs that used it.
5. Nobody is charged twice for a night, however often its log is uploaded.
6. Nobody is told that their hours cover another crossing when they don't.
7. Only operators change the charges, only admins give out hours, and investigators see only their
   own programs.
