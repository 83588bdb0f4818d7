# Notes

## Open questions about the spec
None.

## Rules that must always hold
They apply to a recording's times as they're read, which is to the microsecond.

1. A test ends at the first sample in which any one jar is below the end voltage, unless it has a load
   and was stopped before that. Nothing that was recorded after the sample that ends or stops it
   changes its result.
2. A recording with a gap longer than the declared interval is never graded, if the gap comes before
   the sample that ends or stops the test. That includes a gap before the start.
3. Corrected capacity is rounded once, down to a tenth of a percent, and the grade follows from that
   number alone. So rounding never gives a string a better grade than it earned.
4. The jars that are named as weakest are the lowest at the end.
5. Every grade is backed by the recording that it came from, byte for byte. Neither is ever changed or
   lost, whether that test or another is withdrawn, or a later rule would refuse it.
6. Only a site's owner and technicians see or add its tests. Only its owner withdraws one of its
   tests, adds a technician, or removes one other than themself.
7. No new test starts with every jar over twice its end voltage, has its first two counted
   temperatures over 10 °C apart, or is over 200.0%. None that ends on a low jar owes its grade to a
   last step of over 2% of the rated time.
8. Given a load, capacity counts only from the first sample at load, and every sample that counts is
   at load, except a last one with a low jar.
9. A stopped test is always a pass, and says that it was stopped wherever it's shown. Any test's load
   and ignored columns are shown with it.
10. A withdrawn test never comes back into a history, even after a restart.
11. No upload is graded with one of its fields left unread.

## Other rules

### Sites and people
- Someone who isn't at a site gets 404 from it. A technician who tries to withdraw a test gets 403 and
  `not_owner`, whatever the id. The owner gets 404 for an id that was never the site's.
- An owner may add any member as a technician without asking them.
- The tests of a technician who's removed or leaves stay. An upload of theirs that's under way is
  refused. The owner may add them again.
- Accounts and sites can't be deleted or renamed, and a site keeps its owner.

### The form
- A field that the form doesn't have is refused as it arrives, even if it's a file or a file input that
  was left empty. So it comes before any bad or missing value. A `recording` that's text is refused even
  if there's a file too, and so is a field that's sent twice.
- Of several bad values, the reply names the first in this order: `string`, `rate_minutes`,
  `end_volts`, `interval_seconds`, `load_amps`, `load_column`, `jars` and `ignore_columns`.
- An optional field of only spaces is a bad field. A column whose name has a comma can't be ignored.
- A string exists once it has a test. Spaces of any kind around a string's or a column's name are
  dropped, and upper and lower case differ. `?string=` drops them too, but only once they've counted
  toward its 100 bytes.

### Repeats
- The load and the ignored columns are among the settings that make a form a repeat. The order of the
  ignored names isn't, and nor is `jars`, which is checked even so, but isn't saved.
- A repeat has to match the string's name as it was saved. So an older test whose name was saved with a
  no-break space after it is in its string's history, but its form makes a second test.
- A form is graded before it's looked up or counted against a quota. A refused recording isn't kept.
- Sending a recording again with the right settings adds a second test, and both stay in the history
  until the owner withdraws one.
- A withdrawn test's form is graded by today's rules and takes room of its own, and later repeats get
  the new test.

### Reading and grading a recording
- Every column after `temperature_c` needs a name of its own, even if it isn't a jar. Then come
  `no_such_column`, `bad_header` if no jar is left, and `wrong_jar_count`, all before any sample's
  refusal. `no_such_column` gives the first name that's missing, starting with the load's.
- Up to the sample that ends or stops the test, a recording is refused if a time isn't later than the
  one before, a reading is empty or isn't a number, or a temperature is outside −40 to 60 °C. Blank
  lines are skipped. Whatever follows is kept, but isn't read.
- A last line with no line ending is refused if its last cell has fewer decimal places than an earlier
  one of that column, or there's no earlier one, unless the column is ignored.
- `no_load` gives the low jar's line, or else the file's last, even if it has only a header.
- A line's own faults, and a gap before it, come before `no_load`, `load_not_held`,
  `implausible_end_volts` and `temperature_jump` on that line. Those come before any later line's
  faults, and `implausible_capacity` and `too_coarse` come last of all.
- A jar that's exactly at the end voltage doesn't end the test. If one is below it in the sample
  that starts the test, the capacity is 0.0%. Capacity can be over 100%.
- Of two jars that tie for weakest, the earlier column comes first. `jars_below_end` counts all that
  were below the end voltage, which may be more than the three.
- Saved tests are held to the formula and the thresholds, so a change to those has to say what becomes
  of the grades that were already given.

### Histories
- A history is in order of string, then of when each test began, and then of upload.
- Withdrawals leave no holes in a list's pages, and a `next` that was given earlier still works. A page
  only ends early if its tests take about 1 MB, as eight with the most ignored names do.
- A withdrawn test's report has no button to withdraw it.
- A long sheet is read a page at a time, so it may or may not have a test that's saved or withdrawn
  meanwhile.
- In README.md's rule for months in the sheet, a digit is 0 to 9, a letter may be of any alphabet, and
  the ignored columns' names are taken together, as one cell.

### Sizes and quotas
- A form may have 256 MiB, and take two hours to send, with no pause of over a minute. A recording
  may have 1,000 columns after `temperature_c`, 100 bytes in a column's name, and 256 KiB in a line
  with its ending.
- A site may have 200 technicians. A member may have eight uploads under way, and own 10,000 sites.
  Sites where they're a technician don't count.
- A recording that doesn't fit its site's room gets 403, but a repeated form takes no room and still
  gets its first test.
