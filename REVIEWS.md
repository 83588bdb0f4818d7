# Reviews

## 2027-01-07, at c5c900e
I found two small bugs. Neither gives a wrong grade, loses data or shows anything to an outsider.
Unless it says otherwise, a form here has rate 180, end voltage 1.75 and interval 60, and its
recording has a sample each minute at 25 °C.

### Bugs, worst first
1. **An older test's form isn't always a repeat, so its history gets the test twice.**
   - Input: with the build of 9ef9ec1, upload a recording that ends at minute 170 for the string `A`
     followed by a no-break space (U+00A0). Start today's build on that data, and send the same form.
   - Right: 200 and the first test. NOTES.md says that spaces of any kind around a name are ignored,
     and that the same recording, string and settings get the first test. A plain `B` does.
   - Seen: 201 and a new id. With `?string=A`, the list and the sheet have both tests. It takes data
     that was saved before 294efdb, and the owner can withdraw the copy.
2. **`?string=` counts the spaces around a name toward its 100 bytes.**
   - Input: upload a test for a string of 100 `x`s and a space. Ask for `/sites/:site/tests?string=`
     with those 100 `x`s and `%20`.
   - Right: 200 and that string's tests, since NOTES.md says that the spaces are ignored "in the form
     and in `?string=` too". The form does ignore this one.
   - Seen: 400, "string: it must be 1 to 100 bytes".

### For the owner to decide
These follow README.md and NOTES.md, but could hurt someone. I saw each one.

**A worn string passes.**
- With a load, an end voltage that's far too low is no longer refused. A 12 V jar that falls to 6 V at
  minute 30, sent with the per-cell 1.75 and logged at load to minute 180, passes with "at least
  100.0%". README.md's limits don't mention this.
- One bad temperature decides the grade, if it's the first. A string that ends at minute 100 is replace
  at 55.5%. With −40 °C in the first sample and 25 °C in all the rest, it passes at 91.0%. README.md's
  limits don't mention this either.
- A string that ends at minute 4 is replace at 2.2%, and passes at 133.3% if its rate is typed as 3.
- Ignoring the jar that fails at minute 30 gives a pass at 94.4%, even though its column reads as volts.

**A sound string is condemned or refused.**
- A file that's cut in its last cell is graded if the column's earlier readings were as short. Both
  `2.1`, `1.9`, `1.7` (cut from 1.76) and `13`, `12`, `1` (cut from 12, with end voltage 10.5) get
  replace at 1.1%.
- Without `jars`, a `load_on` column of 1s turns a pass at 94.4% into replace at 0.0%.
- A string that carries 97 A of its 100 for 40 minutes, and then lasts to minute 180, is replace at 77.7%.
- The note `6" strap` in an ignored column gets `bad_csv`, and sampling through a leap second gets
  `out_of_order`. The technician has to edit the file that's meant to back the grade.

**People and room.**
- A stranger can sign up as "аnn", with a Cyrillic а, create a Depot and add ann's technician. The two
  sites look alike, and the upload to hers gets 201. If he leaves, she can add him again at once.
- Withdrawing frees no room. At 20,000 tests, the owner can withdraw a mistake, but the form that's sent
  next gets 409, and nothing gives that site room again.
- One account filled a site with 20,000 tests of 999 ignored names in 145 s. That took 2.8 GB of memory
  and 4.9 GB of disk, and an account may own 10,000 sites. That site's pages have 8 tests with
  `limit=50`, though the withdrawal ticket says that every page but the last is full.
- Sending a form again gets 200 even if its stored recording is damaged or gone. Withdrawing the test
  first, and then sending the form, does give a whole recording, under a new id.

### What I tried, and found nothing in
- 6,000 generated recordings against a separate model in exact fractions, with loads, stops, ignored
  columns, ties, time zones, and steps and currents at their limits. Every grade, refusal and line agreed.
- Line endings, byte-order marks, UTF-16, junk after the end, extreme years and numbers, the limits on a
  line and on columns, and every prefix of a form and of a recording with fixed decimal places.
- 42 odd names through the list, its cursors, the sheet and the report's link.
- A stranger, a technician and another site's page trying to withdraw, a reused idempotency key, eight
  copies of a form at once, a ninth upload, hang-ups, and removing a technician during an upload.
- Seven callers uploading and withdrawing through 12 kills and stops. No test that got a reply was lost,
  doubled or changed, and no withdrawn one came back.
- A sheet that's interrupted by a removal, a stop or a kill, over HTTP/1.1 and 1.0. curl always reports it.
- A damaged, cut or missing recording (503), a damaged or cut journal (it won't start), a second server
  on the same data (refused), and a data folder behind a link.
- 255 MiB of blank lines (5 s), a 2 GB sheet of 20,000 tests (12 s), a restart on it (9 s), and README.md's
  curl examples.

I didn't fill a disk or a site's 16 GiB, or look at the pages in a browser.

### What's called proved
In a scratch copy, I made a change tell an outsider 403 if the site exists, and made the check for a
repeat disregard ignored columns. Every claim was still proved. Also, a string that lasts its whole time
at 25 °C doesn't always pass, since it may be refused, as when its samples are at minutes 0, 150 and 180.

## 2027-01-07, second review, at daf7372
I looked where the review above didn't, and found two bugs. One is in README.md's backup command, and
the other is a small one in the sheet. I found none in grading or access. The code is the same as above,
so that review's two bugs are still open. Forms and recordings have the same defaults as there.

### Bugs, worst first
1. **README.md's backup command can succeed and leave a backup that lacks tests.**
   - Input: upload a recording that ends at minute 170, stop the server and run README.md's `cp -a`.
     Start it, upload one that ends at minute 30, stop it, and run the command again on the same day,
     as one would before an upgrade. Then put the day's copy in the data folder's place, and start.
   - Right: both tests, or a backup that fails. README.md says that a restore only loses what was saved
     since the copy.
   - Seen: `cp` exits with 0 both times, the server starts with no warning, and the history has only
     the pass. The second copy is in a subfolder data/ of the first, where the server doesn't look.
   - Also, if data is a link to a folder elsewhere, which the server accepts, the command exits with 0
     and copies only the link. The backup then has no data at all.
2. **The sheet doesn't mark a name that a spreadsheet takes for a date, if it has a month's name.**
   - Input: upload tests for the strings `MAR12`, `DEC1`, `SEP-2` and `1-Mar`, and one that ignores a
     column `MAR1`. Download history.csv.
   - Right: `'MAR12`, and so on. NOTES.md says that "a name that a spreadsheet would run or convert has
     a ' before it", and `3-4`, `1/2` and `1.10` do.
   - Seen: none of the five has a '. I had no spreadsheet to open it in, but
     `stet doc csv.Writer.for_people` says that an unmarked MAR12 is read as a date.

### For the owner to decide
These don't go against SPEC.md, README.md or NOTES.md, but could hurt someone. I saw each one.

**A misleading grade or history.**
- A charge can pass as a discharge. A file has 170 minutes of charging at 100 A and 2.25 V, and then a
  discharge at −100 A that ends 30 minutes later. With `load_amps=-100` it's replace at 16.6%. Without
  the minus sign it passes, at "at least 93.8%". README.md's limits don't mention this.
- A test that's abandoned at minute 120 gets `load_not_held`. But if the sense leads come off along with
  the load, so that the next sample reads 0 A and 0 V, the sound string is replace at 67.2%.
- A logger's date is never questioned. A test dated 2099 is accepted and stays last in its history. A
  replace from a logger whose clock went back to 2000 comes before an older pass, which then looks like
  the latest. The sheet has no upload time to show otherwise.
- One discharge is listed twice if its file is sent again with one more line after the end, or with CR LF.
- `Süd 1` is four strings that look alike, if it's also sent with a combining ¨, a no-break space or two
  spaces. `?string=` then gives one of the four tests.
- A form's unknown fields are dropped in silence. With `jar=2` and `ignore_column=load_on`, each short
  of its s, a sound string with that column is replace at 0.0%.
- One empty temperature at minute 100 gets the recording refused, though only the first one is used.

**People.**
- No page links to a test's report, and neither does the sheet. Only the uploader is sent there. So to
  withdraw a technician's test in a browser, the owner has to work out its address from `recording_url`.
- A password can't be changed or reset, and a site keeps its owner. If she forgets hers, nobody can
  ever again withdraw a test there or remove a technician.
- A restore lets a technician who was removed since the copy back in. README.md only warns of withdrawals.
- A stranger added a technician to 10,000 sites in 30 s. The next real site that he joined was on page
  201 of his home page, and he can only leave one site at a time, through the API.
- One account can stop every site's uploads. With `STET_MEMORY=256M`, it took 1,274 tests of 999 ignored
  names and 30 s. Another site's upload then got 507, and signing up got 503.
- "ann  lee", with two spaces, can sign up beside "ann lee", and HTML shows the two alike.
- For a wrong password, the page only says `bad_password`. A full site's message is only `over_quota`.

**Running it.** With `HOSTS=grader.lan` and nothing else, the server won't start, since its cookies
wouldn't be encrypted. Its error says to set STET_BEHIND_PROXY, which README.md doesn't mention.

### What I tried, and found nothing in
- A site's real 16 GiB. The last byte fits, one more gets 403, and a repeat gets 200, also after a kill.
- Writes that fail, under a limit on a file's size, in a recording (503) and in the journal (507). It
  recovered, and had just the tests that got 201. With memory full, it still withdraws, logs in and restarts.
- 24 forms of 255 MiB at once. They made one test, within 41 s and 40 MB, and small uploads took under
  a second meanwhile. Also 10 million samples, and 255 MiB of 1,000 jars, in 4 s each.
- Logging in and out, uploading and withdrawing with a browser's headers, on a local name, a LAN name
  and as if behind HTTPS. Posts from other origins get 403, and logging out during an upload saves nothing.
- Data from the build of 3336b20, with odd names and a test at 3000.0%. Every test and recording was kept.
- Mending damaged recordings from a backup's blobs/, as README.md says, and starting with no journal,
  which deletes no recording.
- Forms as other clients write them: odd file names, unquoted fields, 7-byte chunks, two files, and a
  binary tail that resembles the boundary. Also resumed downloads, HEAD, and markup in a refusal.
- 17 odd members' names, 40 strings' names in the sheet, and paging through 10,001 sites.

I had no browser or spreadsheet, and didn't fill a real disk. As the issue asked, I didn't check what
README.md calls proved.
