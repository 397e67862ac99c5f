# Reviews
The bugs below have since been fixed, except for the second review's bug 2. The owner has decided that the
questions change no behavior, except for that review's 3 and 7, whose rules are now in README.md.

## 2027-01-08, at a6734f6
There are three small bugs. No depth, flow, verdict or rank differed from README.md's method, and no data
was lost.

Unless a case says otherwise, its gauge is hourly, with every reading of 2015 to 2020 at 0, except that
June 1 at 12:00 has 30, 60, 10, 50, 20 and 40 mm in those years. Its culvert has capacity 2.5, 36 hectares,
runoff fraction 0.5, 60 minutes and 4 years, so it's undersized by 0.125.

### What was tried
All of it was against the built server, on Postgres.
- 60 random records from 1700 on, at intervals from 45 minutes to a day, with gaps at the 10% limit, New
  Year storms, parallel loads and corrections. Their maxima, and 1,848 culverts' verdicts, ranks and
  `fails_at` periods, matched a new model in exact fractions.
- About 50 odd files (misnamed columns, an open quote, odd numbers and times), and odd ids, queries, names
  and patches. Each write by each role and by a stranger, and a token revoked in mid-upload.
- Sixteen callers at once with one name, one review or one idempotency key. Reports during edits, culverts
  added during loads, and three kills during a load, followed by a retry.
- 1,100,000 readings at each of 20 gauges at once (37 s), 60 corrections at once to a 1-minute gauge
  (97 s), 327-year records, and reports of 100,000 culverts (under 1 s).

Upgrading an older build's database wasn't tried.

### Bugs, worst first
1. **A report can become approved after the service has shown it as out of date.**
   - Input: Save a report of a road with 2,000 such culverts. Send its approval, and without waiting load
     `2016-06-01T12:00:00Z,90` with `?replace=true`. Once the load has its 200, get the report.
   - Right answer: Either that shows it as already approved, or the approval gets 409 `out_of_date`.
     NOTES.md says that a report is approved "only while it matches the data", and that once it's out of
     date it "can then only be rejected".
   - What happened: It was shown as `pending` with `"is_current": false`, and the approval then got 200.
     That was 10 tries of 10, and 3 of 10 with 200 culverts. With 50,000, a `PATCH` of a culvert also
     finished while the report was pending, and didn't stop it. The change has to come while the approval
     is running, which is about 0.3 s for 50,000. Afterwards `is_current` is rightly false.
2. **A refused storm can misstate how many usable years the gauge has.**
   - Input: Leave out each day's 23:00 reading, and get `/gauges/:id/storm?minutes=1440&return_period_years=2`.
   - Right answer: A 422 that agrees with `/gauges/:id/years`, which lists six usable years. What they lack
     is a whole window, so more years like them wouldn't help.
   - What happened: The 422 says "A 2-year storm takes 2 usable years of record, and this gauge has 0."
3. **Names with a dotless ı can differ only in case.**
   - Input: Add a road named `Kırıkkale`, and then one with that name in capitals, `KIRIKKALE`.
   - Right answer: 409 `name_taken`, as for `İzmir` and `izmir`. NOTES.md says that names are unique
     "whatever their case".
   - What happened: Both got 201. So did two gauges, and two culverts on one road.

### For the owner to decide
Each of these follows the written rules, but could hurt a user.
1. **Should a culvert pass on a storm of just one reading?** Put 60 mm between 11:30 and 12:30 on each
   June 1. An hourly gauge splits it in two, and the culvert is `adequate` at 60% of capacity. A 5-minute
   gauge has it undersized at 120%. README.md's limits don't mention this.
2. **Should a pass warn of rain that may be missing?** Leave out the one reading of 60 mm, and the culvert
   is adequate at 85%. Leave out January and February of 2016 instead, and it's adequate at 90%, though
   the stored 60 mm would overflow it. Neither assessment has a warning.
3. **Should a storm or a failure that leaves out usable years be marked?** With no 23:00 readings in 2016
   and 2018, the 4-year storm is 52.5 mm for an hour and 37.5 mm for a day, and `/storm` names no missing
   years. A culvert with 1440 minutes and 1,728 hectares has an excess of 1.250, with no `at_least`. On the
   whole record it's 2.750.
4. **Is it acceptable that a quick culvert's `at_least` isn't always a floor?** Put 30 mm at 12:00 and 30 mm
   at 12:55 on each June 1. A 50-minute culvert's flow is "at least" 3.000 at an hourly gauge. At a 5-minute
   one it's 1.800, and the culvert is adequate. So the ticket's assumption can be false.
5. **Should a flow be marked if its time was rounded far down?** With 119 minutes the culvert is undersized
   at 105%, and with 120 it's adequate at 53%.
6. **Should a culvert that's just over a day get a rank?** With 8,640 hectares, it's at 1,050% with 1440
   minutes, and unassessed with 1441.
7. **Should one storm count in two years?** Add 100 mm at 10:00 on January 1, 2018, and the 4-year one-day
   storm is 100.0 mm. On January 2 the same rain makes it 70.0. A rating then lists 2017 as an overflow
   year, though its only rain was 10 mm.
8. **Should a report name its adequate culverts?** After one was deleted, and another added with capacity
   0.001 and runoff fraction 0, the report was still approved. Yet one dry reading in 2021 puts a report
   out of date.
9. **Should revoking a token stop its waiting loads?** Twenty corrections to a 1-minute gauge were all saved,
   the last of them 32 s after the revocation. The readings that they replaced aren't kept.
10. **Should an admin be able to sign as a reviewer?** One issued a reviewer's token and approved with it.
    The report names only the reviewer.
11. **Should a last year of only empty depths be listed?** With 2020 like that, the table has no excluded year.
12. **Is a report's limit high enough?** It depends on the names. 100,000 failing culverts fit with names of
    30 letters, and get 500 with 60. So do 60,000 with names of nearly 100 Chinese characters.

## 2027-01-08, at 8965d43
This looked where the review above didn't, and found two more bugs. The code is the same, so that review's
three are still open. The cases use its gauge and culvert unless they say otherwise.

### What was tried
All of it was against built servers, on Postgres.
- Upgrades from 577a777, 4da409c, 3869995 and 6bffe4e, each with gappy records at four intervals and 60
  pending reports. The first was killed partway, and finished by two servers at once. Years, maxima and
  tables matched a fresh load, but for bug 2. Each report kept its findings, and could be approved just if
  they still matched.
- Two servers on one database: 12,000 culverts from 16 to 100 callers at once, every page of them and of
  their ratings, and racing patches. A server frozen in mid-load, and one whose connections were cut.
- A database with another time zone, date style and default isolation.
- Uploads cut short, files joined or compressed, odd comments and cursors, and one idempotency key on
  different gauges, routes and bodies.
- Up to 1,000 gauges with 30 years of 1-minute readings, and reading and approving reports near the size
  limit. Those gauges' summaries and culverts were inserted by SQL.
- README.md's example, as it's written.

A key's expiry after a day wasn't tried.

### Bugs, worst first
1. **A slow report for all roads can't be saved or approved while others keep writing.**
   - Input: 300 gauges, each with 30 whole years of 1-minute readings, and a road with 20 culverts. (One
     gauge was loaded, and its `gauge_year` rows were copied.) Send `POST /reports` with `{}` while one
     other client does either of these:
     - It patches a culvert's capacity, saves that road's report, has it approved, waits 2 s, and repeats.
     - It adds a culvert each second. Each of those requests, and the report's, has its own `Idempotency-Key`.
   - Right answer: 201 in a few seconds. It takes 2.6 s on a quiet server, and 6,000 culverts are far under
     README.md's limit of about 100,000.
   - What happened: 503 "it can't be done now". With the first client that was 6 tries of 6, each after
     about 26 s. With the second it was 5 of 6, after 10 to 13 s. Approving a current report for all roads
     also got 503 after 25 s, on its one try, while the first client ran without its patches. The other
     client's requests all succeeded. With 100 gauges, where a report takes under 1 s, each was saved.
2. **A load that's retried after an upgrade runs again, and can undo a later correction.**
   - Input: On a build from before 84d8016 (577a777 and 4148b9e were tried), load
     `2016-06-01T12:00:00Z,6` with `?replace=true` and `Idempotency-Key: fix-1`. Correct it back to 60.
     Start today's build on that database, and repeat the first request.
   - Right answer: Its first reply, with 60.0 still stored, as either build gives by itself. README.md says
     that a write that's repeated under the same key within a day "gets its first reply", and its section
     on upgrading makes no exception.
   - What happened: The reply looked the same, but the reading became 6.0, and the culvert went from
     undersized to adequate at 85%. Only the message of 84d8016 says that such keys don't carry over.
     Upgrades from that build or a later one aren't affected.

### For the owner to decide
Each of these follows the written rules, but could hurt a user.
1. **Should a year with no rain at all count?** Load 0 for all of 2021, as a blocked gauge would record. The
   year is usable, a 7-year storm is now given, and the culvert turns adequate, with no warning.
2. **Should a file whose last line has no line break be taken?** Cut the file off after the 6 of 2016's 60,
   and load it with `?replace=true`. It gets 200, stores 6.0, and the culvert turns adequate. A cut just
   after the comma withdraws the reading. An upload that's shorter than it declares is rightly refused.
3. **Should a note be able to swallow a reading?** In an extra column, put a ditto mark (`"`) on the lines
   for 11:00 and 12:00 on June 1, 2016. CSV takes that for one quoted cell, so 52,607 of the 52,608 lines
   are loaded, the 60 mm is a gap, and the culvert is adequate.
4. **Should the limit on a reading depend on its interval?** 999.9, which some loggers write for "missing",
   is taken as an hour's rain. One in 2017 makes the 4-year storm 295.0 mm, up from 52.5.
5. **Should a gauge be able to keep local hours?** A daily gauge that's read at 09:00 UTC, or at midnight at
   -05:00, gets 400. So does an hourly one at +05:30. Their times have to be shifted to load them.
6. **Should changing ADMIN_TOKEN end the first account's other token?** One from `POST /accounts/1/token`
   still added an admin after a restart with a new ADMIN_TOKEN. `GET /accounts` doesn't show who has a token.
7. **Should names that look alike be one name?** `Route 9` can be three roads: with a space, with two, and
   with a no-break space. A lone zero-width space is a name too.
