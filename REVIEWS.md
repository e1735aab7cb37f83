# Reviews

## 2027-01-08, at 18783d2: no bug found

### What was tried, on the built server
- A model written for this review, through 12,000 random steps: 4,264 logs with readouts, calibrations,
  weather and faults, among withdrawals, changes to programs, bookings, cancellations and 44 kills.
  Verdicts, coverage, charges, balances, refusals, statuses, pages and logs read back all agreed.
- Odd input: readouts and hours of many forms, repeated, unknown and null fields, the years 0 and 9999,
  a leap second, zones, control characters in names, and made-up cursors or those of another list.
- A stranger, another program's investigator, an operator on admins' routes, one dismissed halfway
  through an upload, and `ADMIN_NAME` set to a member's name. None got more than they should.
- A repeated idempotency key, and 48 racing requests each for the same time, a program's last hours, and
  one night under three dates. Nothing was booked or charged twice.
- Eight kills during uploads lost no acknowledged night. A journal cut in half and a second server on
  the same data are refused at the start. A linked data folder works, and so does data from 59d8392.
- A 15.8 MB log with 100 programs and 1,000 shared calibrations took 0.3 s. With 200 of the largest
  programs, ten years of 100 observations a night and 20,000 bookings, the slowest page took 2.3 s, a
  restart 3.2 s, and the server 840 MB.

### Gaps for the owner to decide
Each was seen, and none breaks NOTES.md. The programs have the settings in README.md's example.

1. **Moving the telescope during a readout can make a whole, clear crossing `incomplete`** (NOTES.md's
   first question). Take the ticket's case 3, which is `useful`, and log a move of that observation in
   each 10-second gap, as a camera that dithers would. It covers 1,350, 8,100 and 1,350, is `incomplete`,
   and still costs 14,390. The ticket says that such a gap counts as exposure, and makes no exception.
2. **A program can pay for readout while the telescope is on another's star** (the same question). In
   seconds from 22:00, `giants` has a readout of 300, exposes 0–60 and 360–420, and moves back 340–360.
   `dwarfs` moves 60–80, and exposes 80–110 and 310–340. The 200 seconds between the exposures of `dwarfs`
   count as exposure for `giants`, which pays 340. Give `dwarfs` a readout of 300, and `giants` pays 140.
3. **A stranger can join under a name that looks like a member's.** With `ann` taken, `аnn` with a
   Cyrillic first letter is let in. An admin picks investigators and operators from `GET /members`, which
   has only ids, names and roles, and so could pick the stranger.
4. **Adding a readout can get a good log refused** (NOTES.md's second question). A log padded to exactly
   16 MiB gets 200, and with `"readout_seconds": 10` added it gets 413. A real log is unlikely to be so close.

These follow from rules that the owner has already accepted, but could still hurt a user:
- A stale upload undoes a correction with no warning: a cost of 0 went back to 14,390. A log with no
  observations erases that night's charges, and the log that it replaced isn't kept.
- Clouds until the before phase starts, and then a 1,000-second move, left an observation of GJ 1214 b
  `incomplete`, at a cost of 7,200.
- A crossing split between two logs cost 4,800 for its clear part, though clouds ruined the rest.
- A planet that one correction leaves out and the next puts back is judged by today's requirements: after
  they were raised, the same log went from `useful` to `incomplete`.
- A saved night with one second of a booked crossing makes it `missed`. It leaves the schedule and can't
  be cancelled, but the rest of its window still gives others `time_taken`.
