# Notes

## Open questions about the spec
Each has the answer that the program uses today.

1. **What if a rate in hours gives 200.0% or less?** It's graded. A string that lasts 4 minutes of its
   180 deserves replace at 2.2%, and passes at 133.3% if its rate is typed as 3. The alternative is
   a shortest rate, or a list of rates to choose from.
2. **What if a stranger's name looks like an owner's?** It's allowed. "аnn" with a Cyrillic а can sign
   up beside "ann", and their two Depots then look alike. The alternative is to limit new names to
   one alphabet, or to have a technician accept each site.
3. **Is every leap second to be refused?** It's read as the second after it. So a recording that
   samples both is refused as out of order, but one that only samples the leap second is graded.

## Rules that must always hold
They apply to a recording's times as they're read, which is to the microsecond.

1. A test ends at the first sample in which any one jar is below the end voltage, and nothing that
   was recorded later changes its result.
2. A recording with a gap longer than the declared interval before the end is never graded.
3. Corrected capacity is rounded once, down to a tenth of a percent, and the grade follows from that
   number alone. So rounding never gives a string a better grade than it earned.
4. The jars that are named as weakest are the lowest at the end.
5. Every grade is backed by the recording that it came from, byte for byte, and neither is ever
   changed or lost.
6. Only a site's owner and technicians see or add its tests. Only its owner adds a technician, or
   removes one other than themself.
7. No new test is over 200.0%, or owes its grade to a last step of over 2% of the rated time. Older
   ones may, and stay as they are.

## Other rules
- A site's owner may upload too, and its technicians see all of its history. Anyone else gets 404.
- The tests of a technician who's removed or leaves stay. An upload of theirs that's under way is
  refused. The owner may add them again.
- Any member may create sites, and an owner may add any member as a technician without asking them.
- Accounts and sites can't be deleted or renamed, and a site keeps its owner.
- A string exists once it has a test. Spaces of any kind around a string's or a jar's name are ignored,
  in `?string=` too. Upper and lower case differ.
- A history is in order of string, then of when each test began, and then of upload.
- The same recording, sent again for the same string with the same settings, gets 200 and the first
  test. A new test gets 201. A refused recording isn't kept. A form is graded before it's looked
  up or counted against a quota, so an older test's form is refused if a new one would be.
- A mistaken upload can't be withdrawn. Sending the recording again with the right settings adds a
  second test, and both stay in the history.
- Saved tests are held to the formula and the thresholds, so a change to those has to say what becomes
  of the grades that were already given.
- A recording's other refusals come before `implausible_capacity` and `too_coarse`.
- A jar that's exactly at the end voltage doesn't end the test. If one is below it in the first
  sample, the capacity is 0.0%. Capacity can be over 100%.
- Up to the end, a recording is refused if a time isn't later than the one before, a cell is empty or
  isn't a number, or a temperature is outside −40 to 60 °C. Blank lines are skipped. Whatever follows
  the end is kept, but isn't read.
- A recording in which no jar falls below the end voltage is refused, even if it outlasted its rate.
- A last line with no line ending is refused if its last reading has fewer decimal places than an
  earlier one of that jar, or there's no earlier one. That misses a cut if all of the earlier ones
  were as short, as when 1.76 is cut to 1.7 after 2.1 and 1.9.
- Every column after `temperature_c` is a jar, and needs a name of its own. `wrong_jar_count` comes
  after the header's other refusals, and before any sample's. A `jars` of only spaces is a bad field.
- `jars` isn't saved, and isn't one of the settings that make a form a repeat. It's checked even so.
- The weakest jars are ranked by their volts at the end, and a tie goes to the earlier column.
  `jars_below_end` counts all that were below the end voltage, which may be more than the three.
- In the sheet, a name that a spreadsheet would run or convert has a ' before it.
- A form may have 256 MiB, and take two hours to send, with no pause of over a minute. A recording
  may have 1,000 jars and 256 KiB in a line with its ending, and a name 100 bytes. The rate is 1 to
  100,000 whole minutes, the end voltage is at most 100 V, and the interval is 1 ms to a day. A field
  that's sent twice is refused.
- A site may have 200 technicians, 20,000 tests and 16 GiB of recordings. A member may have eight
  uploads under way, and own 10,000 sites. Sites where they're a technician don't count. A recording
  that doesn't fit its site's room gets 403, but a repeated form takes no room and still gets its
  first test.
