# Reviews

## 2027-01-08, at a6734f6
There are three small bugs. No depth, flow, verdict or rank differed from README.md's method, and no data
was lost.

Unless a case says otherwise, its gauge is hourly, with every reading of 2015 to 2020 at 0, except that
June 1 at 12:00 has 30, 60, 10, 50, 20 and 40 mm in those years. Its culvert has capacity 2.5, 36 hectares,
runoff fraction 0.5, 60 minutes and 4 years, so it's undersized by 0.125.

### What was tried
All of it was against the built server, on Postgres.
- 60 random records from 1700 on, at intervals from 45 minutes to a day, with gaps at the 10% limit, New
  Year storms, parallel loads and corrections. Their maxima, and 1,848 culverts' verdicts, ranks and
  `fails_at` periods, matched a new model in exact fractions.
- About 50 odd files (misnamed columns, an open quote, odd numbers and times), and odd ids, queries, names
  and patches. Each write by each role and by a stranger, and a token revoked in mid-upload.
- Sixteen callers at once with one name, one review or one idempotency key. Reports during edits, culverts
  added during loads, and three kills during a load, followed by a retry.
- 1,100,000 readings at each of 20 gauges at once (37 s), 60 corrections at once to a 1-minute gauge
  (97 s), 327-year records, and reports of 100,000 culverts (under 1 s).

Upgrading an older build's database wasn't tried.

### Bugs, worst first
1. **A report can become approved after the service has shown it as out of date.**
   - Input: Save a report of a road with 2,000 such culverts. Send its approval, and without waiting load
     `2016-06-01T12:00:00Z,90` with `?replace=true`. Once the load has its 200, get the report.
   - Right answer: Either that shows it as already approved, or the approval gets 409 `out_of_date`.
     NOTES.md says that a report is approved "only while it matches the data", and that once it's out of
     date it "can then only be rejected".
   - What happened: It was shown as `pending` with `"is_current": false`, and the approval then got 200.
     That was 10 tries of 10, and 3 of 10 with 200 culverts. With 50,000, a `PATCH` of a culvert also
     finished while the report was pending, and didn't stop it. The change has to come while the approval
     is running, which is about 0.3 s for 50,000. Afterwards `is_current` is rightly false.
2. **A refused storm can misstate how many usable years the gauge has.**
   - Input: Leave out each day's 23:00 reading, and get `/gauges/:id/storm?minutes=1440&return_period_years=2`.
   - Right answer: A 422 that agrees with `/gauges/:id/years`, which lists six usable years. What they lack
     is a whole window, so more years like them wouldn't help.
   - What happened: The 422 says "A 2-year storm takes 2 usable years of record, and this gauge has 0."
3. **Names with a dotless ı can differ only in case.**
   - Input: Add a road named `Kırıkkale`, and then one with that name in capitals, `KIRIKKALE`.
   - Right answer: 409 `name_taken`, as for `İzmir` and `izmir`. NOTES.md says that names are unique
     "whatever their case".
   - What happened: Both got 201. So did two gauges, and two culverts on one road.

### For the owner to decide
Each of these follows the written rules, but could hurt a user.
1. **Should a culvert pass on a storm of just one reading?** Put 60 mm between 11:30 and 12:30 on each
   June 1. An hourly gauge splits it in two, and the culvert is `adequate` at 60% of capacity. A 5-minute
   gauge has it undersized at 120%. README.md's limits don't mention this.
2. **Should a pass warn of rain that may be missing?** Leave out the one reading of 60 mm, and the culvert
   is adequate at 85%. Leave out January and February of 2016 instead, and it's adequate at 90%, though
   the stored 60 mm would overflow it. Neither assessment has a warning.
3. **Should a storm or a failure that leaves out usable years be marked?** With no 23:00 readings in 2016
   and 2018, the 4-year storm is 52.5 mm for an hour and 37.5 mm for a day, and `/storm` names no missing
   years. A culvert with 1440 minutes and 1,728 hectares has an excess of 1.250, with no `at_least`. On the
   whole record it's 2.750.
4. **Is it acceptable that a quick culvert's `at_least` isn't always a floor?** Put 30 mm at 12:00 and 30 mm
   at 12:55 on each June 1. A 50-minute culvert's flow is "at least" 3.000 at an hourly gauge. At a 5-minute
   one it's 1.800, and the culvert is adequate. So the ticket's assumption can be false.
5. **Should a flow be marked if its time was rounded far down?** With 119 minutes the culvert is undersized
   at 105%, and with 120 it's adequate at 53%.
6. **Should a culvert that's just over a day get a rank?** With 8,640 hectares, it's at 1,050% with 1440
   minutes, and unassessed with 1441.
7. **Should one storm count in two years?** Add 100 mm at 10:00 on January 1, 2018, and the 4-year one-day
   storm is 100.0 mm. On January 2 the same rain makes it 70.0. A rating then lists 2017 as an overflow
   year, though its only rain was 10 mm.
8. **Should a report name its adequate culverts?** After one was deleted, and another added with capacity
   0.001 and runoff fraction 0, the report was still approved. Yet one dry reading in 2021 puts a report
   out of date.
9. **Should revoking a token stop its waiting loads?** Twenty corrections to a 1-minute gauge were all saved,
   the last of them 32 s after the revocation. The readings that they replaced aren't kept.
10. **Should an admin be able to sign as a reviewer?** One issued a reviewer's token and approved with it.
    The report names only the reviewer.
11. **Should a last year of only empty depths be listed?** With 2020 like that, the table has no excluded year.
12. **Is a report's limit high enough?** It depends on the names. 100,000 failing culverts fit with names of
    30 letters, and get 500 with 60. So do 60,000 with names of nearly 100 Chinese characters.
