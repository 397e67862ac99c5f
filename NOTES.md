# Notes

## Rules that must always hold
1. A year's heaviest burst is the exact sum of its readings, in tenths of a millimeter. It never
   bridges a gap, and no run without a gap that starts in that year and lasts at most the duration
   holds more.
2. A year that's missing too many readings is listed as excluded, and never gives an estimate a
   maximum or lengthens its record. Its readings only count in a run that starts on a usable year's
   December 31 and goes on into its January 1.
3. Nobody gets an estimate of a storm that's rarer than the gauge's record can support, and no rating
   or assessment shows one.
4. A culvert whose storm overflows it is always listed as undersized, whichever years that storm
   rests on. So is one whose storm is too rare for the record, if the rarest that the record supports
   overflows it. The greatest known excess comes first. For a culvert that's quicker than its gauge's
   readings, those storms last one reading, and the flow is always marked `at_least`. A culvert is
   adequate only if it isn't that quick, its own storm rests on every usable year of its gauge, and its
   flow doesn't exceed its capacity. Any other is listed as unassessed.
5. A file of readings is saved whole or not at all. If it's accepted, every line after its header that
   isn't blank is counted as added, replaced or unchanged. It never changes a stored reading unless the
   technician asks for that. Estimates always follow the readings as they're stored now.
6. A report has the findings as they stood at one moment during its request, and never mixes data from
   before and after a change. Only a reviewer approves it, never its author, and only while it matches
   the data. So once it has been shown as pending and out of date, it's never approved unless the data
   matches it again. What was approved never changes.
7. A year's maximum never falls as the duration grows. Nor does a storm's depth, for the same return
   period and the same years.
8. No write is let in on a token that has been revoked or replaced, even if its request began before.
9. A rating and an assessment never disagree. A culvert is adequate just if its `carries` storm is at
   least as rare as its design's, and undersized just if its `fails_at` storm is no rarer than that.

## Other rules
- A gauge's record runs from the first year with a reading to the last. The current year's future
  readings count as missing. An empty depth is the same as no reading, so a first or last year with
  only empty depths is outside the record.
- A load that has been let in runs to its end, even if its client leaves or its token is revoked.
- With `?replace=true`, an empty depth withdraws a stored reading. The old value isn't kept.
- Of a year's runs with equal totals, its maximum is the longest, and then the earliest.
- Years with equal maxima get consecutive ranks, with the earlier first.
- If a usable year has no whole window of a refused storm's duration, the refusal says how many of the
  usable years have one.
- Ranks run across all of a list's roads. Roads that tie are in the order of their names by code point,
  so "Z" comes before "a" and "Route 10" before "Route 9".
- Two stored names may count as the same, if an older build let them in. Such a culvert can still be
  changed, and keep its name.
- Gauges and roads can't be changed or removed.
- A report is reviewed once. It's out of date when anything that it shows would now be different,
  and can then only be rejected. One that's already approved stays approved.
- An approval, or a change to a road or a culvert, gets 401 if its token is revoked while it waits for
  the other.
- An account has one role for good.
