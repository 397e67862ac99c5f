# Design rainfall for culverts

An HTTP service on Postgres that finds each year's heaviest bursts in rain gauge records, and ranks
culverts by how far the resulting flows exceed their capacity. SPEC.md is the brief.

## Running it
It needs Postgres 14 or later. Build it with `stet build`, and give it an empty database, where it
creates its tables. It listens on HOST and PORT, which are 127.0.0.1 and 8080 unless you set them.

    export ADMIN_TOKEN=$(openssl rand -hex 16)
    DATABASE_URL=postgres://user:password@localhost/culverts tmp/main &

This goes from two years of daily readings to an approved report:

```sh
api() { token=$1 route=$2; shift 2; curl -s -w '\n' "127.0.0.1:8080$route" -H "Authorization: Bearer $token" "$@"; }
hire() {
  id=$(api "$ADMIN_TOKEN" /accounts --json "{\"name\": \"$1\", \"role\": \"$2\"}" | tr -dc 0-9)
  api "$ADMIN_TOKEN" "/accounts/$id/token" -X POST | cut -d '"' -f 4
}
tess=$(hire Tess technician); dana=$(hire Dana designer); rex=$(hire Rex reviewer)

api "$tess" /gauges --json '{"name": "Mill Creek", "interval_minutes": 1440}'
{
  echo starts_at,depth_mm
  for n in $(seq 0 730); do echo "$(date -ud "2020-01-01 +$n days" +%FT%TZ),$((n % 97)).5"; done
} | api "$tess" /gauges/1/readings -H 'Content-Type: text/csv' --data-binary @-
api "$dana" /gauges/1/table
api "$dana" '/gauges/1/storm?minutes=1440&return_period_years=50'  # refused: record_too_short

api "$dana" /roads --json '{"name": "Route 9"}'
api "$dana" /culverts --json '{"road_id": 1, "gauge_id": 1, "name": "km 4", "design": {
  "capacity_m3s": 0.5, "drainage_area_ha": 216, "runoff_fraction": 0.4,
  "concentration_minutes": 1440, "return_period_years": 2}}'
api "$dana" /undersized
api "$dana" /reports --json '{"road_id": 1}'
api "$rex" /reports/1/review --json '{"decision": "approve"}'
```

### Upgrading
If a database was loaded by a build whose maxima have no `covered_minutes`, the server works its years
out again from the stored readings before it listens. That takes a second or two for each year of
1-minute readings, and under a tenth of that for 5-minute ones. If it's stopped, the next start carries
on. From then on such a build won't start on that database, and one that's still running can't load
readings.

## Routes
Anyone with a token may read everything. Each write takes exactly one role.

| Route | Role | What it does |
|-|-|-|
| `POST /accounts` | admin | Adds a `technician`, `designer`, `reviewer` or `admin` |
| `POST`, `DELETE /accounts/:id/token` | admin | Replaces or revokes a token |
| `POST /gauges` | technician | Adds a gauge, whose interval has to divide a day |
| `POST /gauges/:id/readings` | technician | Loads a CSV file. With `?replace=true` it may correct stored readings |
| `GET /gauges/:id/readings/:day` | | One day's readings |
| `GET /gauges/:id/years` | | The usable and the excluded years, and how many readings each lacks |
| `GET /gauges/:id/maxima?minutes=` | | Each year's heaviest burst, ranked, with its `starts_at`, its length as `covered_minutes`, and its return period |
| `GET /gauges/:id/table` | | Depths and intensities for the usual durations, at 2 to 100 years |
| `GET /gauges/:id/storm?minutes=&return_period_years=` | | One estimate, or 422 |
| `POST /roads`, `POST /culverts` | designer | Adds one |
| `PATCH`, `DELETE /culverts/:id` | designer | Changes the fields that are sent, or removes it |
| `GET /culverts/:id`, `/culverts/:id/assessment` | | A culvert, or its storm, flow and verdict |
| `GET /undersized` | | The list by road, with its gauges' tables. `?road_id=` picks one road |
| `POST /reports` | designer | Saves that list, for one `road_id` or, given `{}`, for all |
| `GET /reports/:id` | | What was saved, and whether it `is_current` |
| `POST /reports/:id/review` | reviewer | Takes a `decision`, `approve` or `reject`, and an optional `comment` |
| `GET /accounts`, `/gauges`, `/roads`, `/culverts?road_id=`, `/reports?status=` | | Up to 100 `items`. Send `next` back as `?after=` for more |

A file has the columns `starts_at`, an RFC 3339 time at which the reading's interval *starts*, and
`depth_mm`, with one decimal place at most. A dry interval needs a 0, because one that's absent or has
an empty depth is a gap. An error is JSON with an `error`, and often a `code` or a `field`.
`GET /healthz` needs no token.

## The method
1. For each duration, take each usable year's heaviest run of readings that has no gap, starts in
   that year and lasts at most that long. A year with no whole window of that duration doesn't count.
2. Rank the n years. The one at rank m recurs every (n + 1) / m years (Weibull). The T-year depth is
   read at rank (n + 1) / T, on a straight line between two ranks, and rounded up to 0.1 mm.
3. A culvert's storm lasts for its time of concentration, and has its own return period. The flow in
   m³/s is runoff fraction × mm/h × hectares / 360 (the rational method), rounded up to 0.001. The
   depth is spread over the full duration, even if it came from shorter runs.

It has three limits:
- Rain that fell in a gap is unknown, so a maximum can still be too low.
- Durations that rest on different years can still be out of order, with less rain in the longer one.
  `years_without_window` lists the years that each lacks.
- A run may go on into the next year, so rain on January 1 can count in two years.

NOTES.md has the finer rules.

## What's proved, and what's only tested
The numbers are those of the rules in NOTES.md. The proofs are of calls that return, and don't see
into SQL.

| Rule | Proved | Only tested, or checked as it runs |
|-|-|-|
| 1 | Given a year's readings, the burst that's found starts in that year, lasts at most the duration, has no gap and is the exact sum of its readings. No other such run holds more, and of those that hold as much it's the longest, and then the earliest. One is found just if a whole window starts in the year. | Reading the file, laying out a year's stored days, saving and showing its bursts, and working them out again on an upgrade. |
| 2 | A year is usable just if it has 90% of its readings. Only usable years give maxima, and each other year in the history is listed as excluded. | Counting a year's readings, and adding the empty years to the history. |
| 3 | A T-year storm is estimated just if T usable years have a window of that length. It lies between the least and the greatest of the maxima that it's given, and a rarer storm is never lighter. | That it's given the right maxima, and its exact value. |
| 4 | A culvert that's assessed is undersized just if its storm's unrounded flow exceeds its capacity. Of the culverts given to a road's list, every undersized or unassessed one is on it, and the greatest excess comes first. | Finding a road's culverts and their gauges, the ranks' numbers, and the order of roads. |
| 5 | Putting a reading into a day touches no other, and replaces a stored one only if that was asked for. | That a load and its summaries are saved together, through races, crashes and lost replies. |
| 6 | The review route approves only after the check that the report is current has passed. | That check itself, and each route's role. The database refuses to change or delete a report's findings, or to record a second review, the author's or a non-reviewer's. |
| 7 | Given a year's readings, the burst that's found for a longer duration is never lighter. Nor is a storm of the same return period, if the same usable years have a window of both durations. | That a year's bursts are still in that order is checked each time they're saved or read, and the proof about storms relies on that check. |

test/full_size.py compares the built server with an independent model, on the longest file that it
takes and 1,000 culverts.
