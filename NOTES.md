# Notes

## Open questions about the spec
SPEC.md leaves these open. Each has the answer that the program uses today.

1. **What is the test rate?** It's taken as the rated time: how long the maker says that the string
   carries the test's load down to the end voltage, such as 180 minutes for the 3-hour rate. Capacity
   is the time that the string lasted, as a share of that. A rate in amperes would need each
   battery's rating tables, which the form doesn't have.
2. **Which correction, and which thresholds?** The reference is 25 °C, with 0.6% for each degree, and
   the grades change at 90% and 80%. Those are common values for lead-acid, and no maker's table is
   used. A battery engineer should confirm them, above all for rates under an hour.
3. **Which temperature?** The first sample's, since jars follow the room slowly and a load bank warms
   the room during the test.
4. **Where is the sample interval declared?** In the form. Nothing limits it by the rate, and the end
   is a sample, so a long interval can credit a string with up to one interval that it didn't last.
   The history shows each test's interval.
5. **What if no jar ever falls below the end voltage?** The test has no end, so it's refused, even
   if it was stopped after the rated time.
6. **Can a mistaken upload be withdrawn?** No. Uploading the recording again with the right settings
   adds a second test, and both stay in the history.

## Rules that must always hold
1. A test ends at the first sample in which any one jar is below the end voltage, and nothing that
   was recorded later changes its result.
2. A recording with a gap longer than the declared interval before the end is never graded.
3. Corrected capacity is rounded once, down to a tenth of a percent, and the grade follows from that
   number alone. So rounding never gives a string a better grade than it earned.
4. The jars that are named as weakest are the lowest at the end.
5. Every grade is backed by the recording that it came from, byte for byte, and neither is ever
   changed or lost.
6. Only a site's owner and technicians see or add its tests, and only its owner chooses them.
