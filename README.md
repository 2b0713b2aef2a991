# Annual Street Traffic Estimates

A city can afford permanent counters on only a few streets, and counts the others for a week at a
time. This HTTP service turns such a week of bicycles or vehicles into a daily average for the whole
year. It borrows weekday and seasonal patterns from the permanent counters, shows the counts and
factors behind each estimate, and measures its own error. One server is for one city.

Start with [your first estimate](#your-first-estimate), and read the [limits](#limits) before you
publish a figure. The last section says [what's proved and what's tested](#whats-proved-and-whats-tested).
If you're going to change the program, read AGENTS.md and NOTES.md too.

## Your first estimate
Build the server and start it:

    stet build
    ADMIN_NAME=admin ADMIN_PASSWORD='a long password' tmp/main

The two `ADMIN_` settings make the first planner's account, so they're needed only the first time. The
server listens on `HOST` and `PORT` (127.0.0.1:8080), and saves to `DATA` (data/). Once it's deployed,
set `HOSTS` to the names that it's called by.

An estimate needs a year of counts from at least one permanent counter, and a short count from the
street that you're asking about. Run this in another terminal, with curl 7.82 or later. It makes up
both, and asks for the estimate.

```sh
api() { route=$1; shift; curl -sS "127.0.0.1:8080$route" -H "Authorization: Bearer $token" "$@"; echo; }
field() { sed "s/.*\"$1\":\"\([^\"]*\)\".*/\1/"; }
hours() { seq "$1" | awk "{ print $2 }" | paste -sd, -; }

token=$(curl -sS 127.0.0.1:8080/login --json '{"name":"admin","password":"a long password"}' | field token)

# Two permanent counters have 20 or 21 bicycles an hour in winter, and about twice that in summer.
add_counter() {
  api /sites/$1 -X PUT --json '{"name":"A bridge","time_zone":"Europe/Oslo",
    "bicycle":{"kind":"permanent","directions":["north"]}}'
  api /sites/$1/counts/bicycle --json '{"direction":"north","start":"2026-01-01T00:00:00+01:00",
    "counts":['"$(hours 8760 '($1 > 2160 && $1 < 6552 ? '$2' : 20) + $1 % 2')"']}'
}
add_counter old-bridge 40
add_counter new-bridge 44

# Elm Street was counted for a week in May, whose Saturday was a festival.
api /sites/elm -X PUT --json '{"name":"Elm Street","time_zone":"Europe/Oslo",
  "bicycle":{"kind":"short","directions":["east"]}}'
api /sites/elm/counts/bicycle --json '{"direction":"east","start":"2026-05-04T00:00:00+02:00",
  "counts":['"$(hours 168 '10 + $1 % 2')"']}'
api /marks --json '{"reason":"festival","from":"2026-05-09","through":"2026-05-09"}'

api /years/2026/bicycle/estimates/elm
```

The last line prints this reply, which is spread out here, with five of its six days cut:

```json
{"site":"elm","mode":"bicycle","year":2026,"daily_average":187,
 "errors":{"trials":18,"tested_on":["new-bridge","old-bridge"],
           "bias_percent":0.1,"mean_percent":3.1,"p90_percent":3.2},
 "poor_fit":false,"method":"expanded","shape":{"weekend_share":0.5,"morning_share":0.5},
 "group":{"year":2026,"mode":"bicycle","pattern":"commuter",
          "shape":{"weekend_share":0.4988467171715241,"morning_share":0.5},
          "sites":["new-bridge","old-bridge"]},
 "days":[{"date":"2026-05-04","count":252,"factor":0.742187,"posted_by":["planner:admin"]}],
 "left_out":[{"date":"2026-05-09","reason":"festival"}]}
```

- `daily_average` is the estimate. Elm Street carries about 187 bicycles on an ordinary day of 2026.
- `days` shows the working. The street had 252 bicycles a day, but May is busier than most of the year,
  so each `count` is multiplied by a `factor` of 0.74. The estimate is the mean of those products.
- `left_out` lists the counted days that weren't used, and why. Check it for a counter that failed.
- `group` names the permanent counters that the factors came from. The `method` is `expanded` because
  they were borrowed. A permanent counter with a whole year of its own is `measured` instead.
- `errors` says how well the same method did on those counters, whose true averages are known. It was
  3.1% out on average, and within 3.2% nine times in ten. Null means that the error isn't known.
- `poor_fit` is true if the street's week is unlike its group's. The estimate may then be far out.

If there's no estimate to give, the reply is a 422 that says why. Its `error` is `no_usable_days` if
every day was left out or none was counted, and `pattern_unknown` if the count shows too little to
choose a group, as a weekend alone does. It's `no_permanent_counters` if no counter covers the year,
and none covers the running year until about December 7. In that case, borrow another year's factors,
as in `?factor_year=2026`.

## Posting and correcting counts
An upload has one direction's counts, for consecutive hours from its `start`. **Send null for an hour
that wasn't counted,** since a 0 means an empty street. A null erases nothing, and a count that's
posted again replaces the earlier one. The reply says how many hours were `added`, `replaced` and
`unchanged`.

### Devices and contractors
A device or a contractor is called a *source*. A planner assigns it to some sites and issues it a key,
which can only post counts for those sites. This example and the later ones build on the first.

```sh
api /sources/acme -X PUT --json '{"sites":["elm"]}'
key=$(api /sources/acme/key --json '{}' | field key)
(token=$key; api /sites/elm/counts/bicycle --json '{"direction":"east",
  "start":"2026-05-11T06:00:00+02:00","counts":[4,null]}')
# {"added":1,"replaced":0,"unchanged":0}
```

A planner may replace any count. A source may add hours and send equal counts again, but can only
change a count on a day whose `posted_by` already names it. Otherwise the upload gets 409
`not_your_counts` with the first such date, and none of it is saved.

A source's key outlasts the planner who issued it, so devices keep reporting. Each reply that shows
a source has that planner's name as `key_issued_by`, even after they're removed. When a planner
leaves, look for their name in `GET /sources`, and replace those keys. The field is null if there's
no key (`has_key` is false), or if the key was issued before the server stored this, and so could
be from anyone.

### Quarter and half hours
An upload's `minutes` is the length of its periods: 15, 30 or, by default, 60. Its `start` still has
to begin an hour on the site's clock. The service adds up each hour and keeps just the sum, so this
stores 10 at 08:00 and 15 at 09:00:

```sh
api /sites/elm/counts/bicycle --json '{"direction":"east","start":"2026-05-11T08:00:00+02:00",
  "minutes":15,"counts":[1,2,3,4, 10,0,0,5]}'
# {"added":2,"replaced":0,"unchanged":0}
```

**Send all of an hour's periods in one upload.** If some are null, or the upload ends partway through
the hour, their sum would make the street look quieter than it was. So that hour isn't accepted, and
keeps any count that it had. The other hours are saved. The reply always counts hours, and then has
`incomplete`, which is the number of such hours. Parts from separate uploads are never joined.

### Removing a day
Removing one day of a stuck run can leave the rest too short to be found. So a removal gets 409
`would_unstick` if another of the counter's days, in any year, is left out as `stuck` and would become
usable. The message names the first such date. If the day has to go anyway, as when it was posted to
the wrong site, add `?force=true`. The default is `force=false`, and any other value gets 400.

## Routes
There are two modes, so `:mode` is `bicycle` or `vehicle`. Planners may call everything, apart from
adding and removing planners, which is for the administrator. Lists of sites, sources, marks and
estimates take `limit` (up to 200) and `cursor`, which is the `next` of the page before. Every route
but `/healthz` answers 400 to a query name that it doesn't take, and changes nothing.

| Route | What it does |
|-|-|
| `POST /login`, `POST /logout` | Starts a session from `name` and `password`, or ends it |
| `PUT /me/password` | Takes `old_password` and `new_password` |
| `GET`, `POST /planners`, `DELETE /planners/:id` | Lists, adds (`name`, `password`) or removes planners |
| `GET /sites`, `GET`, `PUT /sites/:id` | A site has a `name`, a `time_zone`, and for either mode or both a `kind` (`permanent` or `short`) and 1 to 4 `directions` |
| `GET /sources`, `PUT /sources/:id` | Assigns a source to its `sites` |
| `POST`, `DELETE /sources/:id/key` | Issues a key in place of the old one, or revokes it. Ten minutes after logging in, issuing needs your `password` |
| `POST /sites/:id/counts/:mode` | Takes one `direction`'s `counts` from `start`, for up to 366 days. They're hourly, unless `minutes` is 15 or 30. **Send null for a period that wasn't counted** |
| `GET /sites/:id/counts/:mode?from=&through=` | Shows the hours as they were posted |
| `DELETE /sites/:id/counts/:mode/:date` | Removes a day's counts, in every direction. It takes `force=true` |
| `GET`, `POST /marks`, `DELETE /marks/:id` | A mark has a `reason` (`closure` or `festival`), `from`, `through`, and optionally a `note` and a `site`. Without a site it covers the city |
| `GET /years/:year/:mode/days/:site` | Which counted days are usable, and why the others aren't |
| `GET /years/:year/:mode/groups` | The groups and their monthly factors, by month and then from Monday to Sunday |
| `GET /years/:year/:mode/estimates`, `…/estimates/:site` | Daily averages. Add `factors=daily` to scale by the same dates, and `factor_year=` to borrow another year's factors, as you must until about December 7 |
| `GET /years/:year/:mode/factors/:date` | Each group's daily factor for that date, and its lenders. It takes `factor_year=` too |
| `GET /years/:year/:mode/accuracy` | The errors of one-week counts, overall, by site and by month. It takes `factors=daily` too |
| `GET /healthz` | Whether the server is up |

## The method
1. **Screening.** A day is usable if it isn't marked, every hour of every direction was counted, and
   no direction was stuck or had a spike. NOTES.md says what counts as either. Any other day is left
   out with the first reason that applies: `closure` or `festival`, `stuck`, `spike`, or
   `missing_hours`. Its hours stay stored as they were posted. Marked days stay out of the averages
   as well as the factors, so an average is that of an ordinary day.
2. **Permanent counters.** There are 84 kinds of day, one for each day of the week in each month. A
   counter with usable traffic on all of them has a `measured` average, in which each kind weighs as
   much as it does in the calendar. Any other is scaled like a short count.
3. **Groups.** A site's `weekend_share` compares a weekend day with a weekday, and its
   `morning_share` compares 07:00–09:00 with 11:00–13:00 on weekdays. It's a `leisure` site if the
   first is larger, and otherwise a `commuter` one. A group's monthly factor for a kind of day is 1
   over its members' mean level on those days, where a member's yearly average is 1.
4. **Estimates.** A short count takes the group of its mode that's closest in pattern, and not on
   the map: the one whose two shares are nearest its own, or the commuters if there's a tie. Its
   `daily_average`, for all directions together, is the mean of each day's `count` × `factor`.
5. **Errors.** Each permanent site of that group is left out in turn, and estimated from the same
   days of the week as the count, in the nine weeks around it. `errors` has the mean error
   (`bias_percent`), its mean size (`mean_percent`) and the size that nine in ten stayed within
   (`p90_percent`). It's null if there was nothing to test on. A site that's alone in its group has no
   trials, so that group's estimates have null `errors`. So does the site in the accuracy report's
   `by_site`, and it has no part in `overall` or `by_month`.
6. **Fit.** Even the closest group may be nothing like the street. An `expanded` estimate has
   `poor_fit` true if either of its shares is more than 0.2 from its group's. A share that either
   lacks isn't compared. A poor fit keeps its average, which may be far out, and its `errors` is null.

## Monthly and daily factors
A **monthly** factor is for a kind of day, such as a Tuesday in May. It doesn't know that it rained,
so a wet week makes a street look quiet all year. It's what you get by default, or with
`factors=monthly`.

A **daily** factor, which you get with `factors=daily`, is for one date. It comes from permanent
counters that were in the same rain. The choice of a group, and `measured` estimates, are the same
either way.
- A group's *lenders* on a date are its sites for which that date is usable, even with a count of 0.
  A site never lends to its own estimate.
- A lender's level is its `count` on that date over its unrounded `yearly_average`. The factor is 1
  over the lenders' mean level, rounded to six decimals.
- If there are no lenders, or they counted fewer than 20 travelers in all, the day falls back to the
  monthly factor.

Each day of an `expanded` estimate then has a `basis`, which is `daily` or `monthly`, and lists the
group's sites that weren't lenders as `absent`. `GET …/factors/:date` shows the lenders' figures. If
two with averages of 252 and 492 counted 132 and 252, the factor is 2 / (132/252 + 252/492), or
1.930493.

**The running year.** With `factor_year`, the groups, yearly averages and monthly factors are that
year's, but the lenders' counts are from the count's own dates. So you can use a count as soon as the
permanent counters have reported those days. Growth that the street shares with its lenders cancels
out, so **days with a daily factor give an average at `factor_year`'s level of traffic.** Days with a
monthly factor keep the growth, and an estimate with both kinds of day falls in between.

**Comparing their errors.** Both kinds are tried on the same sites and days, so ask twice, and compare
`mean_percent` and `p90_percent`. That takes a group of two permanent counters or more.

```sh
api '/years/2026/bicycle/accuracy?factors=monthly'       # for the city, see `overall`
api '/years/2026/bicycle/accuracy?factors=daily'
api '/years/2026/bicycle/estimates/elm?factors=monthly'  # for one count, see `errors`
api '/years/2026/bicycle/estimates/elm?factors=daily'
```

A trial is scaled on its own dates, and its held-out site never lends. In an estimate's trials, a day
also falls back if the count's day that it stands for did, so a count that got no help shows the
monthly errors. But a trial's other days use all the lenders that they have.

## Limits
### Faults that the screening misses
Some faults can't be told from real traffic, so they get into the estimates unless a planner marks or
removes those days. The figures here are for a week whose true average is 252.
- A stuck spell of under six whole hours gets in, so five hours of 150 give 352. So does the part of
  a longer spell that shares an hour with real traffic, since quarters and halves aren't kept.
- A counter that's dead on most nights passes for a street that's empty at night.
- A dead counter that makes a stray count each day passes for a quiet street. Even two stray counts
  can hide a counter that's dead all week, which gives 0.
- Zeros at a count's ends may pass for traffic, as when a device is on before it's laid. Nine hours of
  them give 239.
- A burst of six wild hours of a similar size gets in. An hour is a spike only if it counts at least
  200, and fewer than five of the 72 counted hours on each side reach a tenth of it.
- A mark can let in a dead counter's zeros on the day beside it, because the marked day's zeros no
  longer count towards the run. Mark or remove that day too.
- A marked day isn't left out as `stuck`, so the rest of its run can be removed without `force`. It may
  then be usable once the mark is removed.

### Real traffic that gets left out
- A real crowd is taken for a spike if it's as brief and as rare as one, such as a weekday rush of one
  hour on a street that's otherwise nearly empty.
- A listed direction that nobody uses looks like a dead counter, and can make every day `stuck`.

### Mending counts
- There's no undo for a count that's replaced. **A source can overwrite any day that it had a part
  in,** in each direction, even if it only added one hour, or a planner has since corrected its counts.
- One hour can't be withdrawn. You can replace its count, or else mark or remove its whole day.
- A day's `posted_by` keeps a name even after all of that poster's counts were replaced.
- A counter's time zone and directions can't change until all of its days are removed, one at a time.

### Factors and errors
- A mark that takes all of a month's Sundays, say, leaves a permanent counter without a whole year. If
  it covers the city, that year has no factors.
- A counter's `kind` applies to all of its years, so making a permanent one `short` takes it out of the
  earlier years' factors too.
- **A street can fit its group and still have different seasons.** The shares can't show those, and nor
  can `errors`.
- Expect the real error to be larger than `errors` says if there are few sites in `tested_on`, if the
  street is much quieter than they are, or if most of its group was `absent` from its daily factors.
- Near New Year, errors come from fewer than nine weeks, since trials stay inside one year. A count of
  January 1 to 7 is tried on five.

### Size and speed
- An upload covers up to 366 days. Each of its numbers is 0 to 100,000, and so is each hour's sum. Its
  body may be 256 KiB by the hour, 512 KiB by the half hour or 1 MiB by the quarter hour, and a larger
  one gets 413.
- Reports slow down with hundreds of permanent counters, since each request screens them all afresh.
  With four directions and two years each, a page of estimates has taken about 1 second for 60 of them,
  11 for 300, and nearly the 30 that a request is allowed for 600.

## What's proved and what's tested
**These rules are proved,** whatever data is stored.

*Uploads*
- An upload gives an hour a count exactly when it has a number for each of that hour's periods. The
  count is their sum, so it's the same by the hour, the half or the quarter.
- An upload is refused if it's empty, covers over 366 days, or has an hour that adds up to over
  100,000.
- Saving an upload puts each count at its own hour, and changes no other hour of any counter. So a
  null never becomes a 0, and a count that's sent twice isn't doubled.
- The check of who may post passes only a planner, or the key of a source that's assigned to the
  site.

*Requests*
- No route but `/healthz` succeeds until the check of its query's names has passed. Nor does one make
  the call by which counts and marks are saved. Which names that check refuses is only tested.
- A removal that isn't forced never makes a day of that counter usable that was left out as `stuck`,
  in any year. `would_unstick` is only given if it would have. That the message names the first such
  date is only tested.

*Which days are used*
- An estimate, and the report of a site's days, list every stored day of that site, mode and year,
  either as used or as left out with a true reason.
- A day is used exactly when every hour of each direction was counted, no mark covers it, and it
  wasn't found to be stuck or to have a spike. It's used once, and its count is the sum of its hours.
- An unmarked day is left out as `stuck` if it has any hour of a long run of one number in one
  direction. That's 6 counted hours of a number from 5 up, or 12 of a number from 1 to 4.
- A marked day's hours can be part of such a run. Otherwise its counts make no difference to which
  days are used, or to their totals. Counts at another site or in the other mode make none at all.

*Estimates and their factors*
- An estimate's average is the mean of its days' counts times their factors, to the nearest whole
  number.
- It's `measured` exactly when the counter is permanent and has usable traffic on every kind of day.
  Its factors then come from its own usable days and the calendar.
- An `expanded` estimate names the sites that it borrows from, which are all permanent counters of the
  same mode. Its monthly factors follow by the formulas above from their usable days in
  `factor_year`, or else in the estimate's year. So do the factors in the report of groups.
- With `factors=daily`, a day's lenders are just those named sites for which that very date is usable
  in that mode, apart from the estimate's own site. `absent` lists the rest.
- If the lenders counted 20 or more, the `basis` is `daily`, and the factor follows from their counts
  and yearly averages. Otherwise the day takes the monthly factor, and says so. The report of a date's
  factors follows the same rules, and shows just those lenders and their figures.
- With monthly factors, and in a `measured` estimate, no day has a `basis` or `absent`.

*The choice of a group, and errors*
- The step that chooses a count's group takes the nearest one of its mode among those that it's
  offered. A tie goes to the first, and groups are made with commuters first. That the reply then uses
  this group is only tested.
- An estimate has `poor_fit` exactly when it's `expanded` and one of its shares is over 0.2 from its
  group's. It then has no errors.
- A site that's held out to measure an error is in none of the groups that its trials' factors come
  from, monthly or daily. It has no trials unless a site in those groups has its pattern.

These rules hold for any reply that's given. That a good count gets an estimate at all is only tested,
and the proofs don't rule out a panic, which would fail that request. They take the store's and the
time zones' own code on trust. src/on_record.stet has the terms in which they tie a reply to the store.

**These rules are checked on every change to the data,** as the server runs:
- Only planners change sites, sources and marks.
- A source only posts for its own sites, and only changes a count on a day whose `posted_by` already
  named it.
- A source's `key_issued_by` changes only with its key, to the planner who issued that, or to null with
  no key.
- A stored day has all of its counter's directions.
- An hour that was counted stays counted, unless a planner removes its day.
- A counter that has counts keeps its directions and time zone.

**The rest is only tested.**
- Tests check which hours are spikes, and which runs of zeros are stuck. That includes that a plainly
  stuck spell sways neither, that a spike doesn't sway the zeros, and that a working counter isn't
  taken for a stuck one.
- The proofs take a day's number of hours and its `posted_by` from the stored day. That those are right
  for its time zone and its posters is only tested.
- No proof covers a site's two shares, its pattern, the distance between shapes, which counts show too
  little to be compared, the calendar of a year's days, or how a factor is rounded.
- It's only tested that a count is offered every group, that each has all of its sites just once, that
  a date's report has every group, and that the list of estimates skips no site that has counts.
- The choice of trials is only tested, with their group, mode and year. So are the factor that each of
  their days takes, and the arithmetic of errors.
- Tests cover reading a request, handing its site, mode, year and options to the proved code, and
  writing the reply as JSON. That includes which query names and values are refused.
- They also cover signing in, the other reasons to refuse an upload, the numbers in its reply, and that
  an accepted one survives a crash.
- It's only tested that a refused upload or removal changes nothing, which relies on the store to undo
  it, and that whole estimates come out the same for periods of each length.

The tests use a made-up town whose true averages are known, and compare the stuck rules and a noisy
city's replies in each mode with plain models. They also upload at the same time through crashes and
disk faults, call the routes as each kind of caller, and send the largest upload to the built
server. Another script checks that a page of 200 estimates by daily factors takes under 5 seconds,
with 60 permanent counters and 2,000 short ones.
