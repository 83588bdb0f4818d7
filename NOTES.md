# Notes

## Open questions about the spec
SPEC.md leaves these open. Each has the answer that the program uses today.

1. **What is the test rate?** It's taken as the rated time: how long the maker says that the string
   carries the test's load down to the end voltage, such as 180 minutes for the 3-hour rate. Capacity
   is the time that the string lasted, as a share of that. A rate in amperes would need each
   battery's rating tables, which the form doesn't have.
2. **Which correction, and which thresholds?** The reference is 25 °C, with 0.6% for each degree, and
   the grades change at 90% and 80%. Those are common values for lead-acid, and no maker's table is
   used. A battery engineer should confirm them, above all for rates under an hour. Saved tests
   are held to them too, so a change has to say what becomes of the grades that were already given.
3. **Which temperature?** The first sample's, since jars follow the room slowly and a load bank warms
   the room during the test.
5. **What if no jar ever falls below the end voltage?** The test has no end, so it's refused, even
   if it was stopped after the rated time.
6. **Can a mistaken upload be withdrawn?** No. Uploading the recording again with the right settings
   adds a second test, and both stay in the history.
7. **What if a rate in hours gives 200.0% or less?** It's graded. A string that lasts 4 minutes of its
   180 deserves replace at 2.2%, and passes at 133.3% if its rate is typed as 3.
8. **Who may sign up?** Anyone who can reach the server, and any member may create sites. An owner can
   add any member as a technician, without asking them, and a technician can't leave. So a stranger
   can fill a member's list with sites, even under a real site's name, and can fill the disk, since
   each site has its own quota. The alternative is invitations, and a quota for each owner.
10. **Should a last line need its line ending?** Only if its last reading looks cut off, because it has
    fewer decimal places than an earlier one of that jar, or there's no earlier one. That misses a
    cut if all of the earlier ones were as short, as when 1.76 is cut to 1.7 after 2.1 and 1.9. Always
    requiring a line ending would catch that too, but would refuse many more whole files.
12. **Should a re-upload mend a recording that the disk has damaged?** It doesn't. The download fails
    with 503, and the same form gets 200 and the first test. Only a backup brings the file back.

## Rules that must always hold
They apply to a recording's times as they're read, which is to the microsecond.

1. A test ends at the first sample in which any one jar is below the end voltage, and nothing that
   was recorded later changes its result.
2. A recording with a gap longer than the declared interval before the end is never graded.
3. Corrected capacity is rounded once, down to a tenth of a percent, and the grade follows from that
   number alone. So rounding never gives a string a better grade than it earned.
4. The jars that are named as weakest are the lowest at the end.
5. Every grade is backed by the recording that it came from, byte for byte, and neither is ever
   changed or lost.
6. Only a site's owner and technicians see or add its tests. Only its owner adds a technician, or
   removes one other than themself.
7. No new test is over 200.0%, or owes its grade to a last step of over 2% of the rated time. Older
   ones may, and stay as they are.

## Other rules
- A site's owner may upload too, and its technicians see all of its history. Anyone else gets 404.
- The tests of a technician who's removed or leaves stay. An upload of theirs that's under way is
  refused. The owner may add them again.
- Accounts and sites can't be deleted or renamed, and a site keeps its owner.
- A string exists once it has a test. Spaces of any kind around a string's or a jar's name are ignored,
  in `?string=` too. Upper and lower case differ.
- A history is in order of string, then of when each test began, and then of upload.
- The same recording, sent again for the same string with the same settings, gets 200 and the first
  test. A new test gets 201. A refused recording isn't kept. A form is graded before it's looked
  up or counted against a quota, so an older test's form is refused if a new one would be.
- A recording's other refusals come before `implausible_capacity` and `too_coarse`.
- A jar that's exactly at the end voltage doesn't end the test. If one is below it in the first
  sample, the capacity is 0.0%. Capacity can be over 100%, up to the limit.
- Up to the end, a recording is refused if a time isn't later than the one before, a cell is empty or
  isn't a number, or a temperature is outside −40 to 60 °C. Blank lines are skipped. Whatever follows
  the end is kept, but isn't read.
- A leap second is read as the second after it, so a recording that samples both is out of order.
- Every column after `temperature_c` is a jar, and needs a name of its own. `wrong_jar_count` comes
  after the header's other refusals, and before any sample's. A `jars` of only spaces is a bad field.
- `jars` isn't saved, and isn't one of the settings that make a form a repeat. It's checked even so.
- The weakest jars are ranked by their volts at the end, and a tie goes to the earlier column.
  `jars_below_end` counts all that were below the end voltage, which may be more than the three.
- In the sheet, a name that a spreadsheet would run or convert has a ' before it.
- A form may have 256 MiB, and take two hours to send, with no pause of over a minute. A recording
  may have 1,000 jars and 256 KiB in a line with its ending, and a name 100 bytes. The rate is 1 to
  100,000 whole minutes, the end voltage is at most 100 V, and the interval is 1 ms to a day. A field
  that's sent twice is refused.
- A site may have 200 technicians, 20,000 tests and 16 GiB of recordings. A member may have eight
  uploads under way, and own 10,000 sites. Sites where they're a technician don't count. A recording
  that doesn't fit its site's room gets 403, but a repeated form takes no room and still gets its
  first test.
