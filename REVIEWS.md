# Reviews

## 2027-01-07, at 1e7837d
**I found no bug.** The gaps below go against none of the detailed rules, but could hurt a planner.

### What I tried
All of it was on the built server, which never panicked.
- A model written apart from the project's tests, against four cities of 130 sites, with stuck spells,
  spikes, gaps and marks, posted in periods of each length. Every day's screening agreed. So did 1,320
  estimates or refusals, their errors and the overall accuracy, by both kinds of factor, in both modes
  and with `factor_year`.
- Nearly a year of quarters in each of 598 time zones, and five more years in ten odd ones. Only Lord
  Howe's was refused, as NOTES.md says. Morocco, Cuba and parts of Canada differed from my older zone
  data from the autumn of 2026, so I couldn't check those months.
- Bad and misspelt fields, extreme dates, the present hour, and bodies at each limit and a byte over.
- Strangers, a source's key on other routes and sites, replaced keys, and a removed planner.
- Repeated uploads, and 16 callers on one counter until I killed the server. None of the 13,489
  accepted uploads was lost.
- 300 permanent counters, where the slowest page took 10 seconds. README.md's examples all ran.

### Gaps for the owner to decide
The worst come first. Unless it says otherwise, each is a week from Monday, May 5, 2025, in UTC, with
10 and 11 bicycles in turn each hour. Two permanent counters have that all year, so the truth is 252.

1. **Marking a day can let a dead counter in beside it.** With zeros from Wednesday at 15:00 until
   Thursday at 15:00, both days are `stuck`, and I get 252. Once Thursday is a festival, Wednesday is
   usable at 157, and I get 236. Rule 8 only covers numbers from 1 up.
2. **A stuck spell gets in if it's short, or where it covers part of an hour.** "Limits of the
   screening" in README.md gives neither case, and rule 5 reads as if they couldn't happen.
   - Five hours of 150 give 352, with no day left out.
   - 26 quarters of 40 from Wednesday at 10:15 give 391. That's over six hours, but five whole ones.
   - Quarters of 60 from Wednesday at 23:15 until Thursday at 15:00 leave out just Thursday, and give
     281. The quarters aren't kept, so a planner can't see them later.
3. **A group of one site shows the errors of the wrong group's factors.** I added one permanent
   leisure counter, with weekends tripled and May to August quadrupled, whose average is 799. A week
   of the same traffic from June 30 rightly gets 799, but with a `bias_percent` of 98.1, since its
   trials can only be scaled as commuters. The reply doesn't say so, and a planner who corrects for
   that bias halves a right answer. Should `errors` be null here?
4. **`?minutes=15` in an upload's address is ignored.** The week's 672 quarters are saved as four weeks
   of hours, and give 63. Posting them again properly leaves the other three weeks, and gives 110.
   Only routes under `/years` refuse a stray query name.
5. **One bad hour can't be withdrawn.** An hour of 190 gives 278. Posting null for it gets 200, and the
   estimate stays at 278. A planner has to remove or mark the day.
6. **An hour that's split between uploads is never stored.** The quarters 1, 2 and then null, null, 3, 4
   each get 200 with `incomplete` 1, so a device that only reads the status loses that hour. One null
   quarter each night leaves the week with no estimate. This is NOTES.md's open question.
7. **`posted_by` keeps a name whose counts were all replaced.** After a source replaces all 168 of a
   planner's hours, each day of the estimate still names both.
8. **These give no estimate,** though each says so with a 422:
   - A second direction that's really empty all week makes every day `stuck`.
   - Marking July's four Sundays for the city ends all of that year's estimates, even measured ones.
   - Making the permanent counters `short`, as when they're retired, ends the past years' estimates.
9. **Near New Year, errors come from fewer than the nine weeks that README.md gives.** A count of
   January 1 to 7 has five trials for each site.

The owner has already accepted these. Zeros from 18:00 to 09:00 each night give 95, a dead counter
with one stray count a day gives 1, and six hours near 9,999 give 8,808, all with no day left out. If
all traffic doubles in 2026, `factor_year=2025` gives 504 by monthly factors and 252 by daily ones,
and both show errors of 0.

## 2027-01-07, a second look, at 4503f12
**I found no bug.** I looked where the review above didn't, and its gaps aren't repeated here.

### What I tried
All of it was on the built server, and I saw no panic.
- Upgrades from the data of a169a9d and eeddb31, after a clean stop and after a kill. The replies were
  the same, and old keys worked. 3,000 random hourly uploads had the same outcome on eeddb31 as on
  this build, as rule 14 asks.
- A full disk, where uploads that got 200 were kept and those that got 507 stored nothing. Data behind
  a link works. The server won't start on data that's in use, or on a journal that's missing, empty or
  has a flipped byte. With one cut in half, it starts without the later changes, and warns in its log.
- Uploads racing with a change of time zone or directions, 16 keys issued at once for one source, and
  uploads during 16 slow reports.
- All four lists with 2,718 sites, in pages of 1, 7 and 200. Nothing was skipped or repeated.
- Odd queries, JSON, encodings and planners' names, bodies cut short, a changed password, and an upload
  repeated with its idempotency key after a planner had corrected it.
- A leap year, the running year, and counts and stuck runs across New Year.

### Gaps for the owner to decide
The worst come first, with the same week and permanent counters as above, so the truth is 252 unless
it says otherwise. The wrong estimates of short counts in 1, 2, 3 and 5 all show errors of 0.

1. **A street that's like no group is scaled anyway, with no warning.** The leisure week from June 30,
   whose truth is 799, gets 1,584 where there are only commuter counters. That also happens if the one
   leisure counter is dead from February 1 to 23, even by daily factors, though it worked all summer.
   The estimate doesn't say that a group has gone. The report of groups has the counter as `ungrouped`.
2. **Removing a stuck day lets the rest of its run in.** With 150 an hour from Wednesday at 19:00 until
   Thursday at 15:00, both days are `stuck`, and I get 252. Once Thursday is removed, I get 368, with
   no day left out. Rule 8 guards against this for marks only.
3. **Two stray counts hide a counter that's dead all week.** Zeros, but for a 1 at noon on Wednesday
   and on Saturday, give an estimate of 0 from seven usable days. "Limits of the screening" in
   README.md only warns of a stray count each day.
4. **A source can overwrite all of a site's history, and there's no undo.** Its key covers both modes
   and every year. A source for a site that has a short vehicle count posted a week of about 500 an
   hour to the site's permanent bicycle counter. It got 200, the 168 old hours were gone, and the
   `measured` average became 478.
5. **Zeros at the ends of a count are taken as traffic,** as when a device is on before it's laid or
   after it's lifted. Nine hours of them at the start give 239, and at the end 238, with no day left
   out.
6. **A stray query name can widen a change,** much as in gap 4 above.
   - `DELETE /sites/u/counts/bicycle/2025-05-05?direction=s` gets 204, and removes both directions.
   - `POST /marks?site=u` for July marks the whole city, and that year's estimates then get 422.
7. **A wrong time zone or direction is hard to mend.** Once a counter has counts, changing either, or
   adding a direction, gets 409 until every day is removed, one request at a time.
8. **Hundreds of permanent counters are slow.** With four directions and two years each, a page of
   estimates took 1 second for 60 of them, 11 for 300, and 28.5 for 600. A request is allowed 30.
