# Reviews

## 2027-01-08, at 18783d2: no bug found

### What was tried, on the built server
- A model written for this review, through 12,000 random steps: 4,264 logs with readouts, calibrations,
  weather and faults, among withdrawals, changes to programs, bookings, cancellations and 44 kills.
  Verdicts, coverage, charges, balances, refusals, statuses, pages and logs read back all agreed.
- Odd input: readouts and hours of many forms, repeated, unknown and null fields, the years 0 and 9999,
  a leap second, zones, control characters in names, and made-up cursors or those of another list.
- A stranger, another program's investigator, an operator on admins' routes, one dismissed halfway
  through an upload, and `ADMIN_NAME` set to a member's name. None got more than they should.
- A repeated idempotency key, and 48 racing requests each for the same time, a program's last hours, and
  one night under three dates. Nothing was booked or charged twice.
- Eight kills during uploads lost no acknowledged night. A journal cut in half and a second server on
  the same data are refused at the start. A linked data folder works, and so does data from 59d8392.
- A 15.8 MB log with 100 programs and 1,000 shared calibrations took 0.3 s. With 200 of the largest
  programs, ten years of 100 observations a night and 20,000 bookings, the slowest page took 2.3 s, a
  restart 3.2 s, and the server 840 MB.

### Gaps for the owner to decide
Each was seen, and none breaks NOTES.md. The programs have the settings in README.md's example.

1. **Moving the telescope during a readout can make a whole, clear crossing `incomplete`** (NOTES.md's
   first question). Take the ticket's case 3, which is `useful`, and log a move of that observation in
   each 10-second gap, as a camera that dithers would. It covers 1,350, 8,100 and 1,350, is `incomplete`,
   and still costs 14,390. The ticket says that such a gap counts as exposure, and makes no exception.
2. **A program can pay for readout while the telescope is on another's star** (the same question). In
   seconds from 22:00, `giants` has a readout of 300, exposes 0–60 and 360–420, and moves back 340–360.
   `dwarfs` moves 60–80, and exposes 80–110 and 310–340. The 200 seconds between the exposures of `dwarfs`
   count as exposure for `giants`, which pays 340. Give `dwarfs` a readout of 300, and `giants` pays 140.
3. **A stranger can join under a name that looks like a member's.** With `ann` taken, `аnn` with a
   Cyrillic first letter is let in. An admin picks investigators and operators from `GET /members`, which
   has only ids, names and roles, and so could pick the stranger.
4. **Adding a readout can get a good log refused** (NOTES.md's second question). A log padded to exactly
   16 MiB gets 200, and with `"readout_seconds": 10` added it gets 413. A real log is unlikely to be so close.

These follow from rules that the owner has already accepted, but could still hurt a user:
- A stale upload undoes a correction with no warning: a cost of 0 went back to 14,390. A log with no
  observations erases that night's charges, and the log that it replaced isn't kept.
- Clouds until the before phase starts, and then a 1,000-second move, left an observation of GJ 1214 b
  `incomplete`, at a cost of 7,200.
- A crossing split between two logs cost 4,800 for its clear part, though clouds ruined the rest.
- A planet that one correction leaves out and the next puts back is judged by today's requirements: after
  they were raised, the same log went from `useful` to `incomplete`.
- A saved night with one second of a booked crossing makes it `missed`. It leaves the schedule and can't
  be cancelled, but the rest of its window still gives others `time_taken`.

## 2027-01-08, at 478c768, a second review: no bug found

### What was tried, on the built server, that the first review hadn't
- Rules that meet: readout with passing clouds, and a change to a program between a booking and its night.
- Uploads that are cut off, chunked, two logs in one or not UTF-8, and a night's reply sent as its log.
  Odd dates and ids in paths. Idempotency keys used by another member, on another request, after a
  dismissal, and eight at once. No password or token that was looked for was in the server's log.
- 150 races among a cancellation, a booking and their night's upload. 40,000 readings of a balance while
  a booked night came and went, each of which had it held or charged, and never both or neither. Paging
  with a restart, and the last row removed, after each page.
- Data from 8d780da and 4c73a69 opens unchanged, and those versions refuse data that has a readout.
  Uploads are refused, and no acknowledged night is lost, at a limit on file size or on memory. They're
  refused too once the data folder is removed or swapped, or a file is renamed over the journal.
- A 13 MB log with 100-character names took 0.14 s, and 48 uploads and readings of it, 24 at once, all
  worked. Logs of millions of bad entries were refused in 0.25 s at most. With 27,000 past bookings in
  one program, another took 0.03 s.

### Gaps for the owner to decide
Each was seen, and none breaks NOTES.md's detailed rules. `giants` has the settings in README.md's example
and 10 hours. The night is from 20:00 to 06:00, and GJ 1214 b crosses at 22:00.

1. **Passing clouds can spoil an observation that has a readout, and the program still pays.** With a
   readout of 60, 80 exposures of 30 seconds, one every 90 from 21:30, are `useful`. Log seven clouds of
   30 seconds, one every 270 from 22:01:30, and leave out the seven exposures that they prevented. It's
   now `incomplete`, covers 2,550 of the 2,880 needed during the crossing, and costs 6,090. Each cloud
   took 150 seconds of coverage, with the readouts on both sides, but weather is blamed for only 30.
   That follows from the ticket's "none of a longer gap counts" and the accepted test for blaming
   weather, but sits badly with SPEC.md's promise of a refund. With the cloudy exposures left in, it's
   `useful` and costs 6,930. With the weather logged over each whole gap, it's refunded.
2. **A booking doesn't keep the requirements that it was made under.** Book the crossing, and then raise
   `after_seconds` to 4,000. The booking is still `held` and funded, with a window that ends at 23:30, in
   which no observation can be useful any more. A clear exposure from 21:30 to 23:30 is `incomplete`,
   and costs 7,200.
3. **Mending a planet's name strands its bookings.** Book the crossing, and rename the planet `GJ 1214b`.
   A log with the booking's name is refused whole, with `unknown_planet`. One with the new name is
   `useful` and costs 7,200, but the booking is `missed`.
4. **A journal that's cut short after a kill can open with nights missing.** With five nights saved, a
   kill, and the last 2,000 of its 8,325 written bytes cut off, as by a bad copy, the server started with
   one night. Its log spoke only of 130 incomplete bytes. After a clean stop, a cut is refused. Copying
   an older backup over a running server's files went unnoticed: four more uploads got 201, and the next
   start refused the data as damaged. This is the store's way, but README.md says nothing of backups.

These follow from rules that the owner has already accepted, but could still hurt a user:
- Restarting with a new `ADMIN_PASSWORD` changes nothing, with no warning about that setting. The old
  password, which may have leaked, still works, and the new one gets 401.
- `If-None-Match: *` and `If-Match` are ignored, so a client that relies on them still replaces a night.
- A booking for noon stays `held`, and holds 7,800 seconds, after the nights on both sides are saved.
