# Reviews

## 2027-01-07, at 1e7837d
**I found no bug.** The gaps below go against none of the detailed rules, but could hurt a planner.

### What I tried
All of it was on the built server, which never panicked.
- A model written apart from the project's tests, against four cities of 130 sites, with stuck spells,
  spikes, gaps and marks, posted in periods of each length. Every day's screening agreed. So did 1,320
  estimates or refusals, their errors and the overall accuracy, by both kinds of factor, in both modes
  and with `factor_year`.
- Nearly a year of quarters in each of 598 time zones, and five more years in ten odd ones. Only Lord
  Howe's was refused, as NOTES.md says. Morocco, Cuba and parts of Canada differed from my older zone
  data from the autumn of 2026, so I couldn't check those months.
- Bad and misspelt fields, extreme dates, the present hour, and bodies at each limit and a byte over.
- Strangers, a source's key on other routes and sites, replaced keys, and a removed planner.
- Repeated uploads, and 16 callers on one counter until I killed the server. None of the 13,489
  accepted uploads was lost.
- 300 permanent counters, where the slowest page took 10 seconds. README.md's examples all ran.

### Gaps for the owner to decide
The worst come first. Unless it says otherwise, each is a week from Monday, May 5, 2025, in UTC, with
10 and 11 bicycles in turn each hour. Two permanent counters have that all year, so the truth is 252.

1. **Marking a day can let a dead counter in beside it.** With zeros from Wednesday at 15:00 until
   Thursday at 15:00, both days are `stuck`, and I get 252. Once Thursday is a festival, Wednesday is
   usable at 157, and I get 236. Rule 8 only covers numbers from 1 up.
2. **A stuck spell gets in if it's short, or where it covers part of an hour.** "Limits of the
   screening" in README.md gives neither case, and rule 5 reads as if they couldn't happen.
   - Five hours of 150 give 352, with no day left out.
   - 26 quarters of 40 from Wednesday at 10:15 give 391. That's over six hours, but five whole ones.
   - Quarters of 60 from Wednesday at 23:15 until Thursday at 15:00 leave out just Thursday, and give
     281. The quarters aren't kept, so a planner can't see them later.
3. **A group of one site shows the errors of the wrong group's factors.** I added one permanent
   leisure counter, with weekends tripled and May to August quadrupled, whose average is 799. A week
   of the same traffic from June 30 rightly gets 799, but with a `bias_percent` of 98.1, since its
   trials can only be scaled as commuters. The reply doesn't say so, and a planner who corrects for
   that bias halves a right answer. Should `errors` be null here?
4. **`?minutes=15` in an upload's address is ignored.** The week's 672 quarters are saved as four weeks
   of hours, and give 63. Posting them again properly leaves the other three weeks, and gives 110.
   Only routes under `/years` refuse a stray query name.
5. **One bad hour can't be withdrawn.** An hour of 190 gives 278. Posting null for it gets 200, and the
   estimate stays at 278. A planner has to remove or mark the day.
6. **An hour that's split between uploads is never stored.** The quarters 1, 2 and then null, null, 3, 4
   each get 200 with `incomplete` 1, so a device that only reads the status loses that hour. One null
   quarter each night leaves the week with no estimate. This is NOTES.md's open question.
7. **`posted_by` keeps a name whose counts were all replaced.** After a source replaces all 168 of a
   planner's hours, each day of the estimate still names both.
8. **These give no estimate,** though each says so with a 422:
   - A second direction that's really empty all week makes every day `stuck`.
   - Marking July's four Sundays for the city ends all of that year's estimates, even measured ones.
   - Making the permanent counters `short`, as when they're retired, ends the past years' estimates.
9. **Near New Year, errors come from fewer than the nine weeks that README.md gives.** A count of
   January 1 to 7 has five trials for each site.

The owner has already accepted these. Zeros from 18:00 to 09:00 each night give 95, a dead counter
with one stray count a day gives 1, and six hours near 9,999 give 8,808, all with no day left out. If
all traffic doubles in 2026, `factor_year=2025` gives 504 by monthly factors and 252 by daily ones,
and both show errors of 0.
