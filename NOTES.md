# Notes

## Open questions
SPEC.md leaves these open. Each says what the service does until the owner decides.

- **How many missing readings are too many?** More than 10% of a calendar year's, in any season.
- **How rare a storm can a record support?** A T-year storm takes at least T usable years. No curve
  is fitted, so nothing is extrapolated.
- **Is "how far flows exceed capacity" a difference or a ratio?** Culverts are ranked by the
  difference, in m³/s. The ratio is shown beside it.
- **Whose is a storm that crosses New Year?** A window belongs to the year that it starts in, and may
  run into the next. So no storm is cut in two, but rain on January 1 can count in both years.
- **What does a reviewer approve?** A report: a saved copy of the list, for one road or for all, with
  the rainfall tables of its culverts' gauges.

## Rules that must always hold
1. A year's heaviest burst is the exact sum of its readings, in tenths of a millimeter. It never
   bridges a gap, and no window without a gap holds more.
2. A year that's missing too many readings never feeds an estimate, and is listed as excluded.
3. Nobody gets an estimate of a storm that's rarer than the gauge's record can support.
4. An undersized culvert is never left off the list, and the worst comes first. A culvert that can't
   be assessed is listed as such, and never passes as adequate.
5. A file of readings is saved whole or not at all, and never changes a stored reading unless the
   technician asks for that. Estimates always follow the readings as they're stored now.
6. Only a reviewer approves a report, never its author, and only while it matches the data. What was
   approved never changes.
