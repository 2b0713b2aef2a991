# Annual Street Traffic Estimates

An HTTP service that turns a week's bicycle or vehicle count into a daily average for the year. It
borrows weekday and seasonal patterns from a city's permanent counters, shows the counts and
factors behind each estimate, and measures its own error. One server is for one city.

## Running it

    stet build
    ADMIN_NAME=admin ADMIN_PASSWORD='a long password' tmp/main

It listens on `HOST` and `PORT` (127.0.0.1:8080), and saves to `DATA` (data/). Set `HOSTS` to the
names that it's called by once it's deployed. The two `ADMIN_` settings are needed only the first
time.

This adds a permanent counter with a made-up year, has a contractor count another street for a week
in May, and asks for that street's estimate by each kind of factor:

```sh
api() { path=$1; shift; curl -sS "127.0.0.1:8080$path" -H "Authorization: Bearer $token" "$@"; echo; }
field() { sed "s/.*\"$1\":\"\([^\"]*\)\".*/\1/"; }
hours() { seq "$1" | awk "{ print $2 }" | paste -sd, -; }

token=$(curl -sS 127.0.0.1:8080/login --json '{"name":"admin","password":"a long password"}' | field token)
api /sites/bridge -X PUT --json '{"name":"Old Bridge","time_zone":"Europe/Oslo",
  "bicycle":{"kind":"permanent","directions":["north"]}}'
api /sites/elm -X PUT --json '{"name":"Elm Street","time_zone":"Europe/Oslo",
  "bicycle":{"kind":"short","directions":["east"]}}'
api /sites/bridge/counts/bicycle --json '{"direction":"north","start":"2026-01-01T00:00:00+01:00",
  "counts":['"$(hours 8760 '($1 > 2160 && $1 < 6552 ? 40 : 20) + $1 % 2')"']}'
api /marks --json '{"reason":"festival","from":"2026-05-09","through":"2026-05-09"}'

api /sources/acme -X PUT --json '{"sites":["elm"]}'
key=$(api /sources/acme/key --json '{}' | field key)
(token=$key; api /sites/elm/counts/bicycle --json '{"direction":"east",
  "start":"2026-05-04T00:00:00+02:00","counts":['"$(hours 168 '10 + $1 % 2')"']}')

api /years/2026/bicycle/estimates/elm
api '/years/2026/bicycle/estimates/elm?factors=daily'
```

### Quarter and half hours
An upload's `minutes` is the length of its periods: 15, 30 or, by default, 60. Its `start` still has
to begin an hour on the site's clock. The service adds up each hour and keeps just the sum, so this
stores 10 at 08:00 and 15 at 09:00:

```sh
api /sites/elm/counts/bicycle --json '{"direction":"east","start":"2026-05-11T08:00:00+02:00",
  "minutes":15,"counts":[1,2,3,4, 10,0,0,5]}'
# {"added":2,"replaced":0,"unchanged":0}
```

The reply counts hours. Each number is 0 to 100,000, and so is each hour's sum.

**Send all of an hour's periods in one upload.** If some are null, or the upload ends partway through
the hour, their sum would make the street look quieter than it was. So that hour isn't accepted, and
keeps any count that it had. The other hours are saved, and the reply then has `incomplete`, the
number of such hours.

## Routes
There are two modes, so `:mode` is `bicycle` or `vehicle`. Planners may call everything, apart from
adding and removing planners, which is for the administrator. A source is a device or a contractor,
and its key can only post counts for the sites that it's assigned to. Lists of sites, sources, marks
and estimates take `limit` (up to 200) and `cursor`, which is the `next` of the page before. Every
route but `/healthz` answers 400 to a query name that it doesn't take, and changes nothing.

| Route | What it does |
|-|-|
| `POST /login`, `POST /logout` | Starts a session from `name` and `password`, or ends it |
| `PUT /me/password` | Takes `old_password` and `new_password` |
| `GET`, `POST /planners`, `DELETE /planners/:id` | Lists, adds (`name`, `password`) or removes planners |
| `GET /sites`, `GET`, `PUT /sites/:id` | A site has a `name`, a `time_zone`, and for either mode or both a `kind` (`permanent` or `short`) and 1 to 4 `directions` |
| `GET /sources`, `PUT /sources/:id` | Assigns a source to its `sites` |
| `POST`, `DELETE /sources/:id/key` | Issues a key in place of the old one, or revokes it. Ten minutes after logging in, issuing needs your `password` |
| `POST /sites/:id/counts/:mode` | Takes one `direction`'s `counts` from `start`, for up to 366 days. They're hourly, unless `minutes` is 15 or 30. **Send null for a period that wasn't counted** |
| `GET /sites/:id/counts/:mode?from=&through=` | Shows the hours as they were posted |
| `DELETE /sites/:id/counts/:mode/:date` | Removes a day's counts, in every direction. It takes `force=true` (see below) |
| `GET`, `POST /marks`, `DELETE /marks/:id` | A mark has a `reason` (`closure` or `festival`), `from`, `through`, and optionally a `note` and a `site`. Without a site it covers the city |
| `GET /years/:year/:mode/days/:site` | Which counted days are usable, and why the others aren't |
| `GET /years/:year/:mode/groups` | The groups and their monthly factors, by month and then from Monday to Sunday |
| `GET /years/:year/:mode/estimates`, `…/estimates/:site` | Daily averages. Add `factors=daily` to scale by the same dates, and `factor_year=` to borrow another year's factors, as you must until about December 7 |
| `GET /years/:year/:mode/factors/:date` | Each group's daily factor for that date, and its lenders. It takes `factor_year=` too |
| `GET /years/:year/:mode/accuracy` | The errors of one-week counts, overall, by site and by month. It takes `factors=daily` too |
| `GET /healthz` | Whether the server is up |

A count that's posted again replaces the earlier one, and there's no undo. A planner may replace any
count. A source may add hours and send equal counts again, but can only change a count on a day whose
`posted_by` already names it. Otherwise the upload gets 409 `not_your_counts` with the first such
date, and none of it is saved. **A source can still overwrite any day that it had a part in,** in each
direction, even if it only added one hour, or a planner has since corrected its counts.

Removing one day of a stuck run can leave the rest too short to be found. So a removal gets 409
`would_unstick` if another of the counter's days, in any year, is left out as `stuck` and would become
usable. The message names the first such date. If the day has to go anyway, as when it was posted to
the wrong site, add `?force=true`. The default is `force=false`, and any other value gets 400.

A source's key outlasts the planner who issued it, so devices keep reporting. Each reply that shows
a source has that planner's name as `key_issued_by`, even after they're removed. When a planner
leaves, look for their name in `GET /sources`, and replace those keys. The field is null if there's
no key (`has_key` is false), or if the key was issued before the server stored this, and so could
be from anyone.

## The method
1. **Screening.** A day is usable if it isn't marked, every hour of every direction was counted, and
   no direction was stuck or had a spike. NOTES.md says what counts as either. Any other day is left
   out with the first reason that applies: `closure` or `festival`, `stuck`, `spike`, or
   `missing_hours`. Its hours stay stored as they were posted. Marked days stay out of the averages
   as well as the factors, so an average is that of an ordinary day.
2. **Permanent counters.** There are 84 kinds of day, one for each day of the week in each month. A
   counter with usable traffic on all of them has a `measured` average, in which each kind weighs as
   much as it does in the calendar. Any other is scaled like a short count.
3. **Groups.** A site's `weekend_share` compares a weekend day with a weekday, and its
   `morning_share` compares 07:00–09:00 with 11:00–13:00 on weekdays. It's a `leisure` site if the
   first is larger, and otherwise a `commuter` one. A group's monthly factor for a kind of day is 1
   over its members' mean level on those days, where a member's yearly average is 1.
4. **Estimates.** A short count takes the group of its mode that's closest in pattern, and not on
   the map: the one whose two shares are nearest its own. Its `daily_average`, for all directions
   together, is the mean of each day's `count` × `factor`.
5. **Errors.** Each permanent site of that group is left out in turn, and estimated from the same
   days of the week as the count, in the nine weeks around it. `errors` has the mean error
   (`bias_percent`), its mean size (`mean_percent`) and the size that nine in ten stayed within
   (`p90_percent`). It's null if there was nothing to test on. With few sites in `tested_on`, or a
   street that's much quieter than they are, expect the real error to be larger. A site that's alone in
   its group has no trials, so that group's estimates have null `errors`. So does the site in the
   accuracy report's `by_site`, and it has no part in `overall` or `by_month`.
6. **Fit.** Even the closest group may be nothing like the street. An `expanded` estimate has
   `poor_fit` true if either of its shares is more than 0.2 from its group's. A share that either
   lacks isn't compared. A poor fit keeps its average, which may be far out, and its `errors` is null.
   **A street can fit and still have different seasons.** The shares can't show those, and nor can
   `errors`.

## Monthly and daily factors
A **monthly** factor is for a kind of day, such as a Tuesday in May. It doesn't know that it rained,
so a wet week makes a street look quiet all year. It's what you get by default, or with
`factors=monthly`.

A **daily** factor, which you get with `factors=daily`, is for one date. It comes from permanent
counters that were in the same rain. The choice of a group, and `measured` estimates, are the same
either way.
- A group's *lenders* on a date are its sites for which that date is usable, even with a count of 0.
  A site never lends to its own estimate.
- A lender's level is its `count` on that date over its unrounded `yearly_average`. The factor is 1
  over the lenders' mean level, rounded to six decimals.
- If there are no lenders, or they counted fewer than 20 travelers in all, the day falls back to the
  monthly factor.

Each day of an `expanded` estimate then has a `basis`, which is `daily` or `monthly`, and lists the
group's sites that weren't lenders as `absent`. `GET …/factors/:date` shows the lenders' figures. If
two with averages of 252 and 492 counted 132 and 252, the factor is 2 / (132/252 + 252/492), or
1.930493.

**The running year.** With `factor_year`, the groups, yearly averages and monthly factors are that
year's, but the lenders' counts are from the count's own dates. So you can use a count as soon as the
permanent counters have reported those days. Growth that the street shares with its lenders cancels
out, so **days with a daily factor give an average at `factor_year`'s level of traffic.** Days with a
monthly factor keep the growth, and an estimate with both kinds of day falls in between.

**Comparing their errors.** Both kinds are tried on the same sites and days, so ask twice, and compare
`mean_percent` and `p90_percent`. That takes a group of two permanent counters or more.

```sh
api '/years/2026/bicycle/accuracy?factors=monthly'       # for the city, see `overall`
api '/years/2026/bicycle/accuracy?factors=daily'
api '/years/2026/bicycle/estimates/elm?factors=monthly'  # for one count, see `errors`
api '/years/2026/bicycle/estimates/elm?factors=daily'
```

A trial is scaled on its own dates, and its held-out site never lends. In an estimate's trials, a day
also falls back if the count's day that it stands for did, so a count that got no help shows the
monthly errors. But a trial's other days use all the lenders that they have. If most of a count's
group was `absent`, expect the real error to be larger.

## Limits of the screening
Some faults can't be told from real traffic, so they get into the estimates unless a planner marks
or removes those days:
- A counter that's dead on most nights.
- A dead counter that makes a stray count each day.
- A burst that the rule for spikes misses. An hour is a spike only if it counts at least 200, and
  fewer than five of the 72 counted hours on each side reach a tenth of it. So six wild hours of a
  similar size get through.

The same rule leaves out a real crowd that's as brief and as rare, such as a weekday rush of one
hour on a street that's otherwise nearly empty.

## What's proved and what's tested
**Proved,** whatever data is stored:

*Uploads*
- An upload gives an hour a count exactly when it has a number for each of that hour's periods. The
  count is their sum, so it's the same by the hour, the half or the quarter.
- An upload is refused if it's empty, covers over 366 days, or has an hour that adds up to over
  100,000.
- Saving an upload puts each count at its own hour, and changes no other hour of any counter. So a
  null never becomes a 0, and a count that's sent twice isn't doubled.
- The check of who may post passes only a planner, or the key of a source that's assigned to the
  site.

*Requests*
- No route but `/healthz` succeeds until the check of its query's names has passed. Nor does one make
  the call by which counts and marks are saved. Which names that check refuses is only tested.
- A removal that isn't forced never makes a day of that counter usable that was left out as `stuck`,
  in any year. `would_unstick` is only given if it would have. That the message names the first such
  date is only tested.

*Which days are used*
- An estimate, and the report of a site's days, list every stored day of that site, mode and year,
  either as used or as left out with a true reason.
- A day is used exactly when every hour of each direction was counted, no mark covers it, and it
  wasn't found to be stuck or to have a spike. It's used once, and its count is the sum of its hours.
- An unmarked day is left out as `stuck` if it has any hour of a long run of one number in one
  direction. That's 6 counted hours of a number from 5 up, or 12 of a number from 1 to 4.
- A marked day's hours can be part of such a run. Otherwise its counts make no difference to which
  days are used, or to their totals. Counts at another site or in the other mode make none at all.

*Estimates and their factors*
- An estimate's average is the mean of its days' counts times their factors, to the nearest whole
  number.
- It's `measured` exactly when the counter is permanent and has usable traffic on every kind of day.
  Its factors then come from its own usable days and the calendar.
- An `expanded` estimate names the sites that it borrows from, which are all permanent counters of the
  same mode. Its monthly factors follow by the formulas above from their usable days in
  `factor_year`, or else in the estimate's year. So do the factors in the report of groups.
- With `factors=daily`, a day's lenders are just those named sites for which that very date is usable
  in that mode, apart from the estimate's own site. `absent` lists the rest.
- If the lenders counted 20 or more, the `basis` is `daily`, and the factor follows from their counts
  and yearly averages. Otherwise the day takes the monthly factor, and says so. The report of a date's
  factors follows the same rules, and shows just those lenders and their figures.
- With monthly factors, and in a `measured` estimate, no day has a `basis` or `absent`.

*The choice of a group, and errors*
- The step that chooses a count's group takes the nearest one of its mode among those that it's
  offered. A tie goes to the first, and groups are made with commuters first. That the reply then uses
  this group is only tested.
- An estimate has `poor_fit` exactly when it's `expanded` and one of its shares is over 0.2 from its
  group's. It then has no errors.
- A site that's held out to measure an error is in none of the groups that its trials' factors come
  from, monthly or daily. It has no trials unless a site in those groups has its pattern.

These rules hold for any reply that's given. That a good count gets an estimate at all is only tested,
and the proofs don't rule out a panic, which would fail that request. They take the store's and the
time zones' own code on trust. src/on_record.stet has the terms in which they tie a reply to the store.

**Checked on every change to the data,** as the server runs: only planners change sites, sources and
marks; a source only posts for its own sites, and only changes a count on a day whose `posted_by`
already named it; a source's `key_issued_by` changes only with its key, to the planner who issued
that, or to null with no key; a stored day has all of its counter's directions; an hour that was
counted stays counted, unless a planner removes its day; and a counter that has counts keeps its
directions and time zone.

**Only tested:**
- Which hours are spikes, and which runs of zeros are stuck. That includes that a plainly stuck spell
  sways neither, that a spike doesn't sway the zeros, and that a working counter isn't taken for a
  stuck one.
- How many hours a day has in its time zone, and whose names are in its `posted_by`. The proofs take
  both from the stored day.
- A site's two shares, its pattern, the distance between shapes, which counts show too little to be
  compared, the calendar of a year's days, and how a factor is rounded.
- That a count is offered every group, that each has all of its sites just once, that a date's
  report has every group, and that the list of estimates skips no site that has counts.
- The choice of trials, with their group, mode and year, which factor each of their days takes, and
  the arithmetic of errors.
- Reading a request, handing its site, mode, year and options to the proved code, and writing the
  reply as JSON. That includes which query names and values are refused.
- Signing in, the other reasons to refuse an upload, the numbers in its reply, and that an accepted
  one survives a crash.
- That a refused upload or removal changes nothing, which relies on the store to undo it.
- That whole estimates come out the same for periods of each length.

The tests use a made-up town whose true averages are known, and compare the stuck rules and a noisy
city's replies in each mode with plain models. They also upload at the same time through crashes and
disk faults, call the routes as each kind of caller, and send the largest upload to the built
server. Another script checks that a page of 200 estimates by daily factors takes under 5 seconds,
with 60 permanent counters and 2,000 short ones.
