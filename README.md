# Design rainfall for culverts

Culverts are the pipes that carry streams under roads, and they're sized for rare storms. This service
tells a highway agency which of its culverts are too small. It estimates those storms from rain gauge
records, and ranks the culverts by how far the resulting flows exceed their capacity.

Technicians load the gauges' readings. Designers record the culverts, and save the list of undersized
ones as a report, which a reviewer approves. They all use an HTTP API, and the data is kept in Postgres.
SPEC.md is the brief, and NOTES.md has the finer rules. Read [Limits](#limits) before you rely on a result.

## Running it
To try the service, start it from this folder. `stet run` gives it a development database, and the last
line waits until it's ready.

    export ADMIN_TOKEN=$(openssl rand -hex 16)
    stet run &
    curl -s --retry 300 --retry-delay 1 --retry-connrefused 127.0.0.1:8080/healthz

For real use, run `stet build`, and start tmp/main with ADMIN_TOKEN and a DATABASE_URL such as
`postgres://user:password@localhost/culverts`. It needs Postgres 14 or later, and creates its tables in an
empty database. It listens on HOST and PORT, which are 127.0.0.1 and 8080 unless you set them.

This example goes from an empty database to an approved report. It needs curl 7.82 or later, and GNU date.

```sh
api() {
  token=$1 route=$2; shift 2
  curl -s -w '\n' "127.0.0.1:${PORT:-8080}$route" -H "Authorization: Bearer $token" "$@"
}

# The admin gives each person an account and a token.
hire() {
  id=$(api "$ADMIN_TOKEN" /accounts --json "{\"name\": \"$1\", \"role\": \"$2\"}" | tr -dc 0-9)
  api "$ADMIN_TOKEN" "/accounts/$id/token" -X POST | cut -d '"' -f 4
}
tess=$(hire Tess technician); dana=$(hire Dana designer); rex=$(hire Rex reviewer)

# A technician loads two years of daily readings. The years' wettest days had 80 and 120 mm.
api "$tess" /gauges --json '{"name": "Mill Creek", "interval_minutes": 1440}'
{
  echo starts_at,depth_mm
  for day in $(seq 0 730); do
    case $day in 150) depth=80 ;; 500) depth=120 ;; *) depth=0 ;; esac
    echo "$(date -ud "2020-01-01 +$day days" +%FT%TZ),$depth"
  done
} | api "$tess" /gauges/1/readings -H 'Content-Type: text/csv' --data-binary @-

# A designer records a culvert and saves its road's report, and a reviewer approves that.
api "$dana" /roads --json '{"name": "Route 9"}'
api "$dana" /culverts --json '{"road_id": 1, "gauge_id": 1, "name": "km 4", "design": {
  "capacity_m3s": 0.5, "drainage_area_ha": 216, "runoff_fraction": 0.4,
  "concentration_minutes": 1440, "return_period_years": 2}}'
api "$dana" /reports --json '{"road_id": 1}'
api "$rex" /reports/1/review --json '{"decision": "approve"}'

# Any of them can get the list.
api "$dana" /undersized
```

The last reply is below, with line breaks added. The storm that comes every 2 years has 100 mm of rain in
a day. That sends 1 m³/s to a culvert that carries 0.5, so it's undersized. The gauge's rainfall table
follows the list, and refuses the storms that are too rare to estimate from two years.

```json
{"roads": [{"road": {"id": 1, "name": "Route 9"},
  "undersized": [{"rank": 1,
    "culvert": {"id": 1, "road_id": 1, "gauge_id": 1, "name": "km 4", "design": {
      "capacity_m3s": 0.500, "drainage_area_ha": 216.00, "runoff_fraction": 0.400,
      "concentration_minutes": 1440, "return_period_years": 2}},
    "demand": {
      "storm": {"minutes": 1440, "return_period_years": 2, "depth_mm": 100.0, "intensity_mm_per_hour": 4.2},
      "flow_m3s": 1.000, "excess_m3s": 0.500, "percent_of_capacity": 200}}],
  "unassessed": [], "adequate_count": 0}],
 "gauges": [{"gauge": {"id": 1, "name": "Mill Creek", "interval_minutes": 1440},
  "rainfall": {"excluded_years": [], "rows": [{
    "minutes": 1440, "years_of_record": 2, "years_without_window": [],
    "storms": [{"minutes": 1440, "return_period_years": 2, "depth_mm": 100.0, "intensity_mm_per_hour": 4.2}],
    "refused_return_periods": [5, 10, 25, 50, 100]}]}}]}
```

## The method
A gauge has a *reading* for each of its intervals, such as each hour, and a missing reading is a *gap*. A
*storm* has a duration, a depth of rain, and a *return period*, which is the average number of years between
storms that heavy. A duration is a whole number of readings, and a day at most.

1. A year is *usable* unless more than 10% of its readings are missing, in whatever season. The others are
   *excluded*, and listed.
2. For a given duration, each usable year has a *maximum*, or heaviest *burst*. That's its wettest run of
   readings that has no gap, starts in that year and lasts at most that long. But a year only *counts* for
   that duration if it has a *whole window*, which is a run of the full length with no gap. Those that
   don't are listed in `years_without_window`.
3. The n years that count are ranked by their maxima. The one at rank m recurs every (n + 1) / m years
   (Weibull). The depth of the T-year storm is read at rank (n + 1) / T, on a straight line between two
   ranks, and rounded up to 0.1 mm. The service refuses to estimate a storm if T is more than n.
4. A culvert's *own storm* has the return period that it's designed for. It lasts for the culvert's *time
   of concentration*, which is how long water takes to reach it, rounded down to whole readings.
5. The flow in m³/s is runoff fraction × mm/h × hectares / 360 (the rational method), rounded up to 0.001.
   The depth is spread over the full duration, even if it came from shorter runs. A storm *overflows* a
   culvert if that flow exceeds its capacity, so one that's exactly full doesn't overflow.

## A culvert's verdict
A culvert is `undersized`, `adequate`, or `unassessed` with a reason. If its gauge can't give its own storm,
it's tried against a commoner or a longer one, which can fail it but never pass it. The first row that fits
applies.

| The culvert | The storm that's tried | If that overflows it | Otherwise |
|-|-|-|-|
| Its time of concentration is over a day, before rounding | None | | `longer_than_a_day` |
| It's *quick*: that time is under one reading | The one that lasts one reading, at its own return period or n years, whichever is less | Undersized, `at_least` | `gauge_too_coarse` |
| Its return period is more than n years | The n-year storm | Undersized, `at_least` | `record_too_short` |
| A usable year doesn't count for its duration | Its own, which may be too light without that year | Undersized | `gaps_too_frequent` |
| Any other, even if its gauge has excluded years | Its own | Undersized | Adequate |

If n is under 2, there's no storm to try, and the last column applies. An undersized or adequate culvert comes
with a *demand*, which has the storm, its flow and the excess over capacity. All undersized culverts are
ranked together by that excess, and equal excesses share a rank.

**A demand with `"at_least": true` is a floor.** The culvert may deserve a worse rank, and a replacement can't
be sized from it. A quick culvert's true flow may be several times the one shown.

It takes a finer gauge to settle `gauge_too_coarse`, and more years that count to settle `record_too_short`.
For `gaps_too_frequent`, each year in `years_without_window` needs a whole window. The gauge's maxima list
them, so for 690 minutes at an hourly gauge, ask for `GET /gauges/:id/maxima?minutes=660`.

## Reading a rating
A rating tries a culvert against the storm of every whole return period from 2 to n, whichever it was
designed for. This one's capacity is 2.5 m³/s. It carries the 3-year storm, and overflows in the 4-year one:

```json
{"rated": {"minutes": 60, "years_of_record": 6,
  "carries": {"storm": {"minutes": 60, "return_period_years": 3, "depth_mm": 46.7, "intensity_mm_per_hour": 46.7},
    "flow_m3s": 2.335, "excess_m3s": -0.165, "percent_of_capacity": 94},
  "fails_at": {"storm": {"minutes": 60, "return_period_years": 4, "depth_mm": 52.5, "intensity_mm_per_hour": 52.5},
    "flow_m3s": 2.625, "excess_m3s": 0.125, "percent_of_capacity": 105},
  "overflow_years": [2016], "excluded_years": [], "years_without_window": []}}
```

- `minutes` is the culvert's duration, and `years_of_record` is n, the years that count for it.
- `carries` is the rarest of those storms that doesn't overflow it. It's null if they all do, or if
  there are any `years_without_window`, since nothing passes on a part of the record.
- `fails_at` is the commonest that overflows it. It's null if none does, which says nothing about
  storms that are rarer than the record.
- `overflow_years` are the years whose own maximum, spread over the full duration, would have overflowed
  it. Check them against the road's record of floods. The wettest year can be heavier than the n-year
  storm, so there can be one even if `fails_at` is null.
- `excluded_years` and `years_without_window` weren't tried, so a flood in one of those won't be listed.

So this culvert is adequate if it's designed for 2 or 3 years, and undersized for 4 or more. Ratings follow
the readings and designs as they're stored now, and aren't in the list or in reports.

A quick culvert is rated only if a one-reading storm overflows it. That may be rarer than its own, so it
can have a rating while it's still unassessed. Its `minutes` is one reading, its `carries` is null, and its
`fails_at` has `"at_least": true`. It may also fail in commoner storms, and have flooded in more years than
are listed.

A culvert with no rating gets `{"unrated": reason}`. That's `longer_than_a_day` as in a verdict,
`gauge_too_coarse` if it's quick, or else `record_too_short`, since n is under 2.

## Routes
Anyone with a token may read everything. Each write takes exactly one role, and ADMIN_TOKEN signs in as
the first admin.

| Route | Role | What it does |
|-|-|-|
| `POST /accounts` | admin | Adds a `technician`, `designer`, `reviewer` or `admin` |
| `POST`, `DELETE /accounts/:id/token` | admin | Replaces or revokes a token |
| `POST /gauges` | technician | Adds a gauge, whose interval has to divide a day |
| `POST /gauges/:id/readings` | technician | Loads a CSV file. With `?replace=true` it may correct stored readings |
| `GET /gauges/:id/readings/:day` | | One day's readings |
| `GET /gauges/:id/years` | | The usable and the excluded years, and how many readings each lacks |
| `GET /gauges/:id/maxima?minutes=` | | Each year's heaviest burst, ranked, with its `starts_at`, its length as `covered_minutes`, and its return period |
| `GET /gauges/:id/table` | | Depths and intensities for the usual durations, at 2 to 100 years |
| `GET /gauges/:id/storm?minutes=&return_period_years=` | | One estimate, or 422 |
| `POST /roads`, `POST /culverts` | designer | Adds one |
| `PATCH`, `DELETE /culverts/:id` | designer | Changes the fields that are sent, or removes it |
| `GET /culverts/:id`, `/culverts/:id/assessment` | | A culvert, or its storm, flow and verdict |
| `GET /culverts/:id/rating` | | The storms that it carries and fails at, whatever its own return period is |
| `GET /ratings` | | Each `culvert` with its `rating`, with the same `?road_id=`, order and pages as `GET /culverts` |
| `GET /undersized` | | The list by road, with its gauges' tables. `?road_id=` picks one road |
| `POST /reports` | designer | Saves that list, for one `road_id` or, given `{}`, for all |
| `GET /reports/:id` | | What was saved, and whether it `is_current`, which means that the list would still be the same |
| `POST /reports/:id/review` | reviewer | Takes a `decision`, `approve` or `reject`, and an optional `comment` |
| `GET /accounts`, `/gauges`, `/roads`, `/culverts?road_id=`, `/reports?status=` | | Up to 100 `items`. Send `next` back as `?after=` for more |

A file has the columns `starts_at`, an RFC 3339 time at which the reading's interval *starts*, and
`depth_mm`, with one decimal place at most. A dry interval needs a 0, because one that's absent or has
an empty depth is a gap. Other columns are ignored. A cell may be quoted, but **no cell may have a line
break** (LF or CR), even in a note or the header. Such a file gets 400, which names the line where the first
such cell starts. A lone ditto mark (`"`) starts one.

A name that another gauge, road or culvert on that road has gets 409 `name_taken`. Names are compared
without their case or the encoding of their accents. The letters i, I, ı and İ count as one, and any run of
Unicode white space as one space. A name is stored and shown as it was sent.

An error is JSON with an `error`, and often a `code` or a `field`. `GET /healthz` needs no token.

A write that's repeated under the same `Idempotency-Key` header within a day gets its first reply, except
that a token is always new.

Colleagues can keep working while a report is saved or approved. A report has the findings as they stood at
one moment during its request. A change to readings, roads or culverts is either seen by an approval, or
waits until that has ended.

## Limits
**A result can be wrong.**
- Rain that fell in a gap is unknown, so a maximum can be too low. A culvert can pass wrongly if its worst
  storm is in a gap or an excluded year, or if the clock splits a storm of one reading. The same rain gave
  60% of capacity at an hourly gauge, and 120% at a 5-minute one.
- Rounding a time of concentration down can overstate a flow. At an hourly gauge, 119 minutes gave 105% of
  capacity, and 120 gave 53%.
- A quick culvert's verdict assumes that a shorter burst is at least as intense, which its gauge can't show.
  If the rain came at both ends of a reading, the true flow can be less than the `at_least` one.
- Durations that rest on different years can be out of order, with less rain in the longer one.
  `years_without_window` lists the years that each lacks.
- A run may go on into the next year, so rain on January 1 can count in two years.

**Readings have to be checked and prepared first.**
- Nothing flags suspect readings. A blocked gauge's year of zeros counts, a logger's 999.9 is taken as rain,
  and a file that's cut off in its last number is loaded.
- Days and years are in UTC, and a reading has to start a whole number of intervals after midnight UTC. So a
  daily gauge that's read at 09:00 UTC, or an hourly one at +05:30, needs its times shifted.
- A reading has to be 0 to 2000 mm, from 1700 or later, and for an interval that has ended.
- A file may name each time once, have 40 MiB, and span 1,100,000 of its gauge's intervals.

**Large jobs take time and memory.**
- A gauge's loads take turns. A server has about seven under way or waiting for their gauge, and any more
  wait too. A load has four minutes once its file has arrived.
- A report can list about 100,000 undersized or unassessed culverts, or fewer if their names are long. It
  may run out of memory with more, so then save one for each road.
- An approval takes a few seconds for 16,000 gauges. Every load and every change to a road or a culvert waits
  for it, even one for another road. If about 14 are waiting at a server, its other requests wait too. Saving
  a report holds nobody up.
- A review has two minutes, and any other write has longer, so that it outlasts an approval.

**Tokens and names need care.**
- An admin can issue anyone's token, and so has to be trusted.
- ADMIN_TOKEN can't be revoked, except by restarting with another. A token from `POST /accounts/1/token`
  signs in as the same admin, and outlives a change of ADMIN_TOKEN, until it's revoked or replaced.
- Names that look alike can still count as different, such as those with a Latin and a Cyrillic A, or one
  with a zero-width space in it.

## Upgrading
Start the new build on the old database, and it brings the tables up to date. Don't send writes to old and
new builds at the same time, since they may not take the same locks. A load's `Idempotency-Key` doesn't
carry over from a build before 84d8016.

If a database was loaded by a build whose maxima have no `covered_minutes`, the server works its years
out again from the stored readings before it listens. That takes a second or two for each year of
1-minute readings, and under a tenth of that for 5-minute ones. If it's stopped, the next start carries
on. From then on such a build won't start on that database, and one that's still running can't load
readings.

An older build's report keeps the list that it was saved with. If a culvert's verdict has since changed, the
report isn't current, and can't be approved. That happens to a culvert that was adequate and is now
`gaps_too_frequent`, or was `record_too_short` or `gauge_too_coarse` and is now undersized. A report that
was already approved stays approved, so look again at those whose `is_current` is false.

## What's proved, and what's only tested
The calculations are proved: each year's maxima, which years count, a storm's depth, whether a culvert is
adequate or undersized, its rating, and the order of the list. So is the order of some steps, such as that a
report is checked before it's approved. The work around them is only tested: reading files, storing and
finding data, the locks, roles and tokens, and the JSON replies. No proof says that the method suits your
gauges, or that their readings are true.

The details follow, under the numbers of the rules in NOTES.md. *Proved* means that `stet prove` has shown
it for every input, and *tested* that `stet test --scripts` tries some. A proof says that an answer is right,
and not that a request will get one. These are only tested, for every rule:
- Which rows the SQL finds, saves or locks. Below, "read" means read from the database.
- How a route turns its request into a calculation, and the result into JSON, `at_least` included.
- A storm's `intensity_mm_per_hour` and a flow's `percent_of_capacity`, wherever they're shown.

A year's *summary* is its count of readings and its heaviest burst for each duration. It's saved beside
the readings, and all estimates are made from it.

**1. Bursts**
- Proved: The days that are read for a year are laid out with each reading at its own time, and a gap
  at every other. For each duration, the year's summary has a burst just if a whole window starts in
  that year. That burst starts in the year, lasts at most the duration, has no gap and is the exact
  sum of its readings. No other such run holds more, and of those that hold as much it's the longest,
  and then the earliest.
- Checked as it runs: Those days are distinct, and each has a day's worth of intervals.
- Only tested: Reading the file, summarizing a year from its own days, saving the summary and reading
  it back, ranking and showing the years' bursts, and working them out again on an upgrade.

**2. Excluded years**
- Proved: A summary counts just its own year's readings, and a year is usable just if it has at least
  90% of them. A record has each year once, from the first summary that was read to the last, and a year
  with no summary is empty. For any duration, each year is in exactly one list: the excluded years if
  it isn't usable, or else `years_without_window` if it has no burst of that duration, or else the
  maxima.
- Checked as it runs: The summaries are read in order, with no year twice.

**3. Estimates**
- Proved: A T-year storm is estimated just if at least T usable years have a window of that length.
  Its depth is what step 2 of the method gives, rounded up, from one maximum for each of those years.
  It lies between the least and the greatest of them, at most (n + 1) / T of the n years exceeded it,
  and a rarer storm is never lighter. Each row of a table has that storm for each of the table's return
  periods that the record supports, and refuses the others.
- Only tested: Which durations and return periods a table has, and the return period that's shown
  beside a year's maximum.

**4. The list**
- Proved: The list assesses each culvert that's read once, on the record that's read for its own gauge.
  The next two points cover a culvert that isn't quicker than its gauge.
- Proved: If the record gives a culvert's storm, it's undersized just if that storm's unrounded flow
  exceeds its capacity, whichever years the storm rests on. One that carries the flow is adequate if
  every usable year gave the storm a maximum, and `gaps_too_frequent` if not.
- Proved: If its storm is too rare for the record, it's undersized just if a storm that the record does
  give for its duration overflows it, and otherwise unassessed. An undersized one shows the flow of the
  record's rarest storm, marked `at_least`. No other assessment has that mark, except a quick culvert's.
- Proved: A quick culvert is never adequate. It's undersized just if the one-reading storm of its own
  return period overflows it, or the record's rarest if its own is too rare. It then shows that
  storm's flow, marked `at_least`. Otherwise it's `gauge_too_coarse`.
- Assumed: That a shorter burst is at least as intense, which can be false (see [Limits](#limits)).
- Proved: Each road that's read gets one list, which has all of its undersized and unassessed culverts,
  and counts only the rest as adequate. The greatest excess comes first, and a rank is one more than
  the number of culverts with a greater one. Roads are in the order of their worst culverts, and then
  of their names.
- Checked as it runs: Each culvert's road is among those that were read.
- Only tested: That `longer_than_a_day` and `record_too_short` go to the right unassessed culverts, that
  `GET /culverts/:id/assessment` uses the culvert's own gauge, and that the list comes with a table for
  each of its gauges.

**5. Loads**
- Proved: A new reading touches no other in its day. It changes a stored one only if the request asked
  for that. If the request didn't, it's refused just if a different one is stored, and no day is saved
  after a refusal.
- Proved: A load asks for its gauge's lock before it reads or saves days. One that succeeds has saved
  days, and then asked for a new summary of each year with a window that can reach one of them.
- Proved: Only the code that saves a load's days can write readings or summaries as a technician. That
  doesn't cover the upgrade, which writes summaries as the server starts.
- Only tested: That a load starts from the stored days and saves each one that it changed, that the lock
  keeps other loads out, and that a file's days and summaries are saved together or not at all, through
  races, crashes and lost replies. Also that a long load isn't refused because another gauge is being
  loaded, and doesn't hold up reads.
- Only tested: That each line of an accepted file gives a reading, whatever its notes are, and that each
  reading is counted.

**6. Reports**
- Proved: A request to approve is saved only after a check that a report is current has passed. Only
  the review route can write reports as a reviewer, and only `POST /reports` as a designer.
- Proved: An approval asks for the lock that keeps changes out before it checks its report. A load that
  saves days has asked for the one that keeps approvals out.
- Checked as it runs: The database refuses to change or delete a report's findings, or to record a
  second review, the author's or a non-reviewer's.
- Only tested: The check that a report is current, that it's of the report being approved, that the saved
  status is the one that the reviewer chose, and each route's role.
- Only tested: That a report is read at one moment, and is saved whatever colleagues write meanwhile.
- Only tested: That changes to roads and culverts also ask for the lock that keeps approvals out, that the
  locks keep approvals and changes apart, and that neither is refused because of the other.

**7. Longer durations**
- Proved: Whatever a year's readings are, its summary never has a lighter burst for a longer duration.
  Nor is a storm of the same return period lighter, if the same usable years have a window of both
  durations.
- Checked as it runs: A summary that's read back is still in that order. The proof about storms relies
  on that check.

**8. Tokens**
- Checked as it runs: Each write looks its token up again once its body has arrived.
- Only tested: That every route that writes does so.

**9. Ratings**
- Proved: For the same design and record, a culvert is adequate just if its `carries` storm is at least
  as rare as its design's, and undersized just if its `fails_at` storm is no rarer.
- Proved: A culvert is rated just if its time of concentration is a day at most, two years count for its
  duration and, if it's quicker than its gauge, a one-reading storm overflows it. Its rating's fields are
  as "Reading a rating" says, and neither storm is rarer than the record supports. No storm that's
  commoner than `carries` overflows it.
- Only tested: Which reason an unrated culvert gets, that the routes rate each culvert on its own
  gauge's record, and the order and pages of `GET /ratings`.

Two tests compare the whole server with independent models. src/loads.tests draws sequences of loads,
corrections and withdrawals, around New Year and the limit on missing readings, and after each compares
the readings, years, maxima and storms that are served. test/full_size.py runs the built server on the
longest file that it takes, and 1,000 culverts with their ratings.

src/races.tests draws changes, and the moments at which they meet a save or an approval.
test/busy_reports.py races the built server on 16,000 gauges, and needs `psql`. How names are compared, and
the words of a refused storm, are only tested. test/readme_example.py runs the example at the top of this page.
