# Reviews

## 2027-01-07, at c5c900e
I found two small bugs. Neither gives a wrong grade, loses data or shows anything to an outsider.
Unless it says otherwise, a form here has rate 180, end voltage 1.75 and interval 60, and its
recording has a sample each minute at 25 °C.

### Bugs, worst first
1. **An older test's form isn't always a repeat, so its history gets the test twice.**
   - Input: with the build of 9ef9ec1, upload a recording that ends at minute 170 for the string `A`
     followed by a no-break space (U+00A0). Start today's build on that data, and send the same form.
   - Right: 200 and the first test. NOTES.md says that spaces of any kind around a name are ignored,
     and that the same recording, string and settings get the first test. A plain `B` does.
   - Seen: 201 and a new id. With `?string=A`, the list and the sheet have both tests. It takes data
     that was saved before 294efdb, and the owner can withdraw the copy.
2. **`?string=` counts the spaces around a name toward its 100 bytes.**
   - Input: upload a test for a string of 100 `x`s and a space. Ask for `/sites/:site/tests?string=`
     with those 100 `x`s and `%20`.
   - Right: 200 and that string's tests, since NOTES.md says that the spaces are ignored "in the form
     and in `?string=` too". The form does ignore this one.
   - Seen: 400, "string: it must be 1 to 100 bytes".

### For the owner to decide
These follow README.md and NOTES.md, but could hurt someone. I saw each one.

**A worn string passes.**
- With a load, an end voltage that's far too low is no longer refused. A 12 V jar that falls to 6 V at
  minute 30, sent with the per-cell 1.75 and logged at load to minute 180, passes with "at least
  100.0%". README.md's limits don't mention this.
- One bad temperature decides the grade, if it's the first. A string that ends at minute 100 is replace
  at 55.5%. With −40 °C in the first sample and 25 °C in all the rest, it passes at 91.0%. README.md's
  limits don't mention this either.
- A string that ends at minute 4 is replace at 2.2%, and passes at 133.3% if its rate is typed as 3.
- Ignoring the jar that fails at minute 30 gives a pass at 94.4%, even though its column reads as volts.

**A sound string is condemned or refused.**
- A file that's cut in its last cell is graded if the column's earlier readings were as short. Both
  `2.1`, `1.9`, `1.7` (cut from 1.76) and `13`, `12`, `1` (cut from 12, with end voltage 10.5) get
  replace at 1.1%.
- Without `jars`, a `load_on` column of 1s turns a pass at 94.4% into replace at 0.0%.
- A string that carries 97 A of its 100 for 40 minutes, and then lasts to minute 180, is replace at 77.7%.
- The note `6" strap` in an ignored column gets `bad_csv`, and sampling through a leap second gets
  `out_of_order`. The technician has to edit the file that's meant to back the grade.

**People and room.**
- A stranger can sign up as "аnn", with a Cyrillic а, create a Depot and add ann's technician. The two
  sites look alike, and the upload to hers gets 201. If he leaves, she can add him again at once.
- Withdrawing frees no room. At 20,000 tests, the owner can withdraw a mistake, but the form that's sent
  next gets 409, and nothing gives that site room again.
- One account filled a site with 20,000 tests of 999 ignored names in 145 s. That took 2.8 GB of memory
  and 4.9 GB of disk, and an account may own 10,000 sites. That site's pages have 8 tests with
  `limit=50`, though the withdrawal ticket says that every page but the last is full.
- Sending a form again gets 200 even if its stored recording is damaged or gone. Withdrawing the test
  first, and then sending the form, does give a whole recording, under a new id.

### What I tried, and found nothing in
- 6,000 generated recordings against a separate model in exact fractions, with loads, stops, ignored
  columns, ties, time zones, and steps and currents at their limits. Every grade, refusal and line agreed.
- Line endings, byte-order marks, UTF-16, junk after the end, extreme years and numbers, the limits on a
  line and on columns, and every prefix of a form and of a recording with fixed decimal places.
- 42 odd names through the list, its cursors, the sheet and the report's link.
- A stranger, a technician and another site's page trying to withdraw, a reused idempotency key, eight
  copies of a form at once, a ninth upload, hang-ups, and removing a technician during an upload.
- Seven callers uploading and withdrawing through 12 kills and stops. No test that got a reply was lost,
  doubled or changed, and no withdrawn one came back.
- A sheet that's interrupted by a removal, a stop or a kill, over HTTP/1.1 and 1.0. curl always reports it.
- A damaged, cut or missing recording (503), a damaged or cut journal (it won't start), a second server
  on the same data (refused), and a data folder behind a link.
- 255 MiB of blank lines (5 s), a 2 GB sheet of 20,000 tests (12 s), a restart on it (9 s), and README.md's
  curl examples.

I didn't fill a disk or a site's 16 GiB, or look at the pages in a browser.

### What's called proved
In a scratch copy, I made a change tell an outsider 403 if the site exists, and made the check for a
repeat disregard ignored columns. Every claim was still proved. Also, a string that lasts its whole time
at 25 °C doesn't always pass, since it may be refused, as when its samples are at minutes 0, 150 and 180.
