# Notes

## Rules that must always hold
1. A missing hour is never treated as an empty street, and nor is a missing part of one.
2. The traffic of a day that a planner marked as a closure or a festival never gets into a factor or
   an average. Its counts matter in just one way: they may show that a counter was stuck at a number
   from 1 up. Adding or removing a mark never changes whether an unmarked day is stuck in that way.
3. A bicycle count is never scaled by car patterns, nor a vehicle count by bicycle patterns.
4. Every estimate names its source counts and factors, and each of its days says truly how it was
   scaled. A planner can work the estimate out again from those, and a daily factor from its lenders.
5. A day that the screening finds to be stuck, spiked or incomplete never gets into an average or a
   factor, as a zero or otherwise, and a spike that it finds never decides whether zeros are real. A
   daily factor comes only from other sites' usable days, on that very date and in that mode. This
   rule covers only what the screening finds, and README.md lists the faults that it misses.
6. An error is measured on sites that had no part in their trials' factors, daily or monthly, and never
   on a site that's alone in its group.
7. A poor fit never shows errors. Whether errors are shown changes no average, group or factor.
8. A count that was accepted is never lost or counted twice. Only a planner or a source that's assigned
   to the site can post one, and a source never changes a count on a day that it had no part in.
9. The same traffic gives the same stored hours and the same estimates, whether it's posted by the
   hour, the half hour or the quarter hour.
10. Unless it's forced, removing a day never makes a stuck day usable.
11. A refused request changes no count or mark.
12. A source's `key_issued_by` is the planner who issued its present key. It's null if there's no key,
    or if the key is from before issuers were stored.

## Other rules
- A day's `posted_by` names those who added or changed one of its counts. Sending an equal count gives
  a source no part in the day.
- An upload is saved whole or not at all. It only gets `not_your_counts` if there's no other reason to
  refuse it.
- Each hour that's sent, even an `incomplete` one, has to start on the site's clock, be in 1970 or
  later, be over, and add up to 100,000 at most. A device's clock may be five minutes fast.
- A `minutes` that's null gets 400, like any value but 15, 30 and 60.
- A day runs from midnight to midnight in the site's time zone, so it may have 23 or 25 hours. On
  those days, times of day are taken as hours since midnight. A day on which the clocks change by
  part of an hour can't be posted.
- A direction is stuck if it repeats a number from 5 up for 6 hours running, or one from 1 to 4 for
  12. Such a run goes on past midnight and across gaps, and spoils each day that it touches.
- A run of zeros is stuck on any street if it has 27 daytime hours (09:00 to 18:00). Those runs and
  the ones above are plainly stuck, and the rules below take them as not counted.
- An hour is a spike if it counts at least 200, and fewer than five of its direction's 72 counted
  hours on each side (up to 144 in all) reach a tenth of its count. Exactly a tenth reaches it.
- All spikes are found first. They're then taken as not counted by every rule about zeros, including
  the one of 27 hours, so the zeros on either side of a spike are one run.
- Zeros that aren't plainly stuck are judged by the direction's 72 counted hours on each side. Such a
  run is stuck from 1 daytime hour if the mean of those hours is at least 100, from 4 if it's 10,
  from 9 if it's 1, and from 27 whatever it is. If nothing else was counted, 1 is enough.
- It's also stuck, by day or by night, if its hours usually carry 100 travelers in all. An hour's
  usual count is the highest that's reached at that time of day on over half of the nearby days, and
  on over half of the nearby weekdays (or weekend days, if it's on one). With no such day, it's 0.
- Runs of a number from 1 up are found as if there were no marks. Everything else skips marked days,
  so a closure's zeros never make its neighbors look stuck.
- Screening looks no more than a week outside the year.
- A removal is judged by the reasons that days are left out for just then.
- A day with no counts at all is listed as neither usable nor left out.
- The weekend is Saturday and Sunday. A public holiday is an ordinary day unless it's marked.
- A mark covers both modes.
- A site has one estimate for each mode and calendar year, from all of its usable days in that year.
  It needs traffic on a weekday at 07:00–09:00 or 11:00–13:00, or else a weekday and a weekend day
  with traffic on either. Other counts, such as a weekend alone, get 422 `pattern_unknown`.
- A share that's exactly 0.2 from its group's may or may not make a poor fit. A trial counts towards
  the errors whether its days fit their group or not, and a group of one may still scale it.
- Estimates aren't stored. They follow the counts and marks as they are now, so keep a copy of a
  reply that you publish.
- With `factor_year`, the errors are that year's too, so they don't include any change in patterns
  between the two years. Their trials' lenders are those of that year's dates.
- With `factor_year`, a permanent counter may be scaled by its own group. It's then `absent` on every
  day, but a day that falls back takes the whole group's monthly factor, which it helped to shape. In
  its errors, it lends to the other sites' trials as usual.
- The route for a date's factors leaves no site out, so for such a counter, take it out of the
  `lenders` to work its factor out again.
- A lender's date is the one in its own time zone.
- A query name with no value is refused like any other stray one. An empty `factors=` gets 400 too.
- Sites and sources can't be removed.
