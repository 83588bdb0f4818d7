# Discharge Test Grader

This HTTP service tells a site's owner whether their standby batteries are still good. A technician
discharges a battery at a fixed load while a logger records it, and uploads the recording. The service
works out how much of its rated capacity the battery delivered, grades it as pass, watch or replace, and
names its three weakest jars. It keeps each recording with its grade, and the owner downloads the
history as a sheet.

It uses the trade's words:
- A **jar** is one lead-acid unit, with a voltage of its own. It may be a single 2 V cell, or several in
  one case, as a 12 V jar is.
- A **string** is a set of jars that are wired in series to make one battery. It's what gets a grade.
- The **rate** is how long the string is rated to carry the test's load. It's given in minutes, so the
  3-hour rate is 180.
- The **end voltage** is the voltage below which a jar is exhausted. A test ends as soon as any one jar
  is below it.

## Grading a first test
Build the server and start it. It listens on http://127.0.0.1:8080 and saves to the folder data/.

    stet build && tmp/main

In another terminal, sign up, create a site, and upload a recording of a string with four jars:

    curl -s -c cookies -o /dev/null 127.0.0.1:8080/join -d 'name=ann&password=a+long+password'
    SITE=$(curl -s -b cookies 127.0.0.1:8080/sites --json '{"name": "Depot"}' | cut -d '"' -f 4)
    cat > recording.csv <<END
    time,temperature_c,J1,J2,J3,J4
    2027-01-05T09:00:00Z,20,2.08,2.07,2.08,2.08
    2027-01-05T09:20:00Z,20,1.97,1.93,1.97,1.95
    2027-01-05T09:40:00Z,21,1.92,1.83,1.91,1.88
    2027-01-05T09:50:00Z,21,1.89,1.76,1.88,1.82
    2027-01-05T09:51:00Z,21,1.88,1.74,1.87,1.81
    END
    curl -s -b cookies 127.0.0.1:8080/sites/$SITE/tests -F recording=@recording.csv \
      -F string=A -F jars=4 -F rate_minutes=60 -F end_volts=1.75 -F interval_seconds=1200

The reply is 201 with the test as JSON. It comes on one line, and has ids and a time in place of each `…`.

    {"id":"…","string":"A","grade":"watch","corrected_percent":87.6,"delivered_percent":85.0,
     "temperature_c":20.000000,
     "started_at":"2027-01-05T09:00:00.000Z","ended_at":"2027-01-05T09:51:00.000Z",
     "rate_minutes":60,"end_volts":1.750000,"interval_seconds":1200.000,
     "jar_count":4,"jars_below_end":1,"weakest_jars":[{"name":"J2","volts":1.740000},
     {"name":"J4","volts":1.810000},{"name":"J3","volts":1.870000}],
     "uploaded_by":"…","uploaded_at":"…",
     "recording":{"url":"/sites/…/tests/…/recording","bytes":251,
     "sha256":"e5f518c4e338f7ce7d7fd5f19d60d14d1b7f98f86973b16835b2148bbda3a9a3","end_line":6},
     "stopped":false,"load_amps":null,"load_column":null,"ignore_columns":[]}

J2 fell below 1.75 V after 51 of the rated 60 minutes, so the string delivered 85.0%. Corrected for the
cool room, that's 87.6%, so its grade is watch. This downloads the string's history as a sheet:

    curl -s -b cookies -o history.csv "127.0.0.1:8080/sites/$SITE/history.csv?string=A"

A member can also log in and upload from a browser, at the server's address. Sites and their technicians
are only set up through the API.

## The upload form
An upload is a multipart form with these fields. An optional one that's empty is left out.

| Field | Required | What it is |
|-|-|-|
| `recording` | Yes | The logger's CSV, as a file |
| `string` | Yes | The string's name, of 1 to 100 bytes |
| `rate_minutes` | Yes | The rate, from 1 to 100,000 whole minutes |
| `end_volts` | Yes | The end voltage for each jar, above 0 and at most 100 |
| `interval_seconds` | Yes | The longest time between two samples, from 0.001 to 86,400 |
| `jars` | Only in a browser | The string's number of jars, from 1 to 1,000 |
| `load_amps` | With `load_column` | The test's load, with the sign that the logger gives a discharge. From −100,000 to 100,000, and not 0 |
| `load_column` | With `load_amps` | The name of the column of current |
| `ignore_columns` | No | Other columns that aren't jars, with commas between. Their cells may hold any text |

A new test gets 201. If the same recording is sent again for the same string with the same settings,
that's a *repeat*, which gets 200 and the first test. A recording that can't be graded gets 422, with a
code in `error`, and the line and the reason in `message`.

A missing or bad field gets 400, and the reply names it. So does the first field that the form doesn't
have, even if it's empty or differs only in case. Such an upload isn't graded, saved or treated as a
repeat.

### The recording
A recording is CSV in UTF-8. Its columns are `time` (RFC 3339), `temperature_c`, and then each jar's
volts under the jar's name. Unless the form gives a load, its first sample must be the moment that the
load was applied. A time's digits after the sixth decimal place are dropped, and every rule applies to
the time that's left. Volts, amps and temperatures that need more than six places are refused.

Columns that aren't jars may be anywhere after `temperature_c`, if the form names them. A name that
isn't in the header gets `no_such_column`. **An ignored column could hide a bad jar,** so a test's JSON,
its row in the sheet and its report page show its load, the load's column and the ignored columns.

A header with more or fewer jar columns than `jars` gets `wrong_jar_count`. **If `jars` is left out,
nothing is checked,** so an extra column that the form doesn't name, such as `load_on`, is read as a jar
and can condemn a sound string.

## How a recording is graded
The test ends at the first sample in which any jar is below `end_volts`. The recording is refused if
two samples up to and including that one are more than `interval_seconds` apart. Without a load, it's
also refused if no jar ever falls that low, even if the string outlasted its rate.

    corrected capacity = (end time − start time) / rate_minutes / (1 + 0.006 × (T − 25))

T is the temperature at the start, in °C. **The exact value is rounded down to a tenth of a percent,**
and nothing is rounded before that. From 90.0% the string passes, from 80.0% to 89.9% it's watched, and
below 80.0% it's replaced. These are common values for lead-acid, and no maker's table is used.

A grade is never changed, so one that the upload can't support is refused with 422, with or without a
load. The first of these that applies is given:
- `implausible_end_volts`, with the start's line, if every jar is then over twice `end_volts`. The end
  voltage is per jar and not per cell, so a 12 V jar's is 10.5 where its data sheet says 1.75.
- `temperature_jump`, with the second one's line and both temperatures, if the first two samples that
  count are over 10 °C apart. A sample before the start doesn't count, and nor does one that stops the
  test.
- `implausible_capacity`, with the end's line, if the corrected capacity is over 200.0%, as when a rate
  is typed in hours.
- `too_coarse`, with the end's line, if the step from the sample before the end is over 2% of the rated
  time, and ending at that sample would have given a lower grade. Readings that are far apart are still
  graded where the grade isn't in doubt.

Tests that were saved before these rules stay as they are, and sending their forms again gets the
refusal.

### With a load
A sample is *at load* if its current is within 2% of `load_amps`, inclusive. The test starts at the
first such sample. Earlier lines are checked like any other, gaps included. If a jar is below the end
voltage before the start, or there's no start, the recording is refused with `no_load`.

After the start, a sample with a low jar ends the test as above, whatever its current. Failing that,
the test is *stopped* when a sample isn't at load, or the file runs out. That sample is checked too,
and nothing later is read. The end is then the last sample at load, and the string might have lasted
longer, so:
- From 90.0% it passes, with `stopped` true, and its page says "at least". `implausible_capacity`
  still applies, and `too_coarse` doesn't.
- Below that it's refused, with `no_end` if the file ran out. Otherwise it gets `load_not_held`, with
  the line and current of the sample that wasn't at load.

If the logger recorded the load's current, its file can be sent as it is:

    cat > logger.csv <<END
    time,temperature_c,amps,J1,J2,note
    2027-01-06T08:45:00Z,24,0.4,2.25,2.25,on float
    2027-01-06T09:00:00Z,25,-100.2,2.08,2.07,
    2027-01-06T09:20:00Z,25,-99.8,1.99,1.97,
    2027-01-06T09:40:00Z,26,-100.1,1.94,1.91,
    2027-01-06T10:00:00Z,26,-99.9,1.88,1.84,
    2027-01-06T10:01:00Z,26,0,2.01,1.99,load off
    END
    curl -s -b cookies 127.0.0.1:8080/sites/$SITE/tests -F recording=@logger.csv \
      -F string=B -F jars=2 -F rate_minutes=60 -F end_volts=1.75 -F interval_seconds=1200 \
      -F load_amps=-100 -F load_column=amps -F ignore_columns=note

That test ran from 09:00 until it was stopped at 10:00, so the string passes with at least 100.0%.

## Sites and their histories
Any member may create a site, and is then its owner. The owner and the technicians whom they add may all
upload tests there, and see its whole history.

| Route | What it does |
|-|-|
| `POST /join`, `/login`, `/logout` | Accounts, with a `name` and a `password`. The session is a cookie |
| `POST /sites` | Creates a site with a `name`, which the caller owns |
| `GET /sites`, `/sites/:site` | The caller's sites, each with its `owner_name`, or one site's people |
| `POST /sites/:site/technicians` | The owner adds a member by `name` |
| `DELETE /sites/:site/technicians/:id` | The owner removes one, or a technician leaves by their own id, which `GET /sites/:site` gives |
| `POST /sites/:site/tests` | Grades the upload form |
| `GET /sites/:site/tests`, `/sites/:site/history.csv` | The history, as JSON or a sheet. `?string=` picks one string |
| `GET /sites/:site/tests/:id`, and `…/recording` | One test, and the file that it was graded from |
| `DELETE /sites/:site/tests/:id` | The owner withdraws a test, and gets 204 |

Two sites may have the same name, so the home page and the upload form show each one's owner too.

A JSON list comes in pages. Pass its `next` as `?from=`, and a `limit` of up to 200 in place of the
usual 50.

In the sheet, a cell under `string`, `load_column` or `ignore_columns` has one `'` before it if a
spreadsheet would take it for a formula, a number that it changes, or a date such as `3-4` or `MAR12`.
A date with a month is a cell that has a digit, and whose only run of letters is a month's English name
or its first three or more letters, in any case. **Other languages' months aren't marked,** so a
spreadsheet in German may turn `OKT3` into a date. The JSON has each name as it was sent.

### Withdrawing a mistaken test
A site's owner, and nobody else, can take any test out of its history:

    TEST=$(curl -s -b cookies "127.0.0.1:8080/sites/$SITE/tests?string=B" | cut -d '"' -f 6)
    curl -s -b cookies -X DELETE 127.0.0.1:8080/sites/$SITE/tests/$TEST

In a browser, the test's page at `/sites/:site/tests/:id/report` has a button for that, and asks the
owner to confirm. The test is then gone from the list and the sheet for good, and withdrawing it again
changes nothing. If its form is sent again, that makes a new test with a new id.

**A withdrawn test isn't erased.** The site's people can still get it and its recording by its id, and
it still counts toward the site's 20,000 tests and 16 GiB. Its page says that it was withdrawn, but its
JSON doesn't.

## Running it for others
The settings HOST, PORT and DATA change where the server listens and saves, and HOSTS lists its public
names. **Anyone who can reach it can sign up,** create sites and fill its disk, so it belongs on a
private network.

### Backing it up
Stop the server, copy the whole data folder to another machine, and start it again. The folder has
the accounts, the grades and the recordings. Don't copy it while the server runs. If DATA is set, put
that folder in place of `data` in these commands.

    COPY=/mnt/backup/grader-$(date +%F-%H%M%S) &&
      mkdir -m 700 "$COPY.part" && cp -aL data/. "$COPY.part" && mv -T "$COPY.part" "$COPY"

That follows links, and makes a whole, separate copy each time, or else fails and leaves earlier copies
as they were. A folder whose name ends in .part is left from a failure, so delete it and never restore
it. Take a copy before an upgrade too, since an earlier version may refuse what a later one has saved.

To restore a copy, stop the server, move the data folder out of the way, and put the copy in its place:

    mkdir -m 700 data && cp -a /mnt/backup/grader-2027-01-07-090000/. data

**A restore loses what was saved since the copy.** So it brings back tests that were withdrawn since,
and **lets back in a technician who was removed since.** Withdraw and remove those again.

**Sending a form again doesn't mend or check the stored recording.** If the disk has damaged one, its
download fails, and the same form still gets 200 and the first test. Only a backup brings that test's
file back. To do that and keep later tests, stop the server and copy the backup's recordings over the
others:

    cp -a /mnt/backup/grader-2027-01-07-090000/blobs/. data/blobs/

With no backup, withdraw that test and send its form again, which saves the file under a new id.

## Limits
### A grade can be wrong
- **Time before the start earns nothing, even at part load.** A string that was drawn on while the load
  was being set has given more than it's credited with, so its grade may be lower than it deserves.
- **A rate in hours is graded if it gives 200.0% or less.** A string that lasts 4 minutes of its 180
  deserves replace at 2.2%, and passes at 133.3% if its rate is typed as 3.
- **An end voltage that's too low is graded if any one jar starts at twice it or less.** A 12 V jar that
  falls to 6 V at minute 30 deserves replace at 16.6%. If it's logged at load to minute 180, it passes
  with an end voltage of 6. So it does with 1.75, if a column that reads 2.00 is taken for another jar.
- **A probe that stays wrong is believed,** even if it's only for the first two samples. A string that
  deserves replace at 77.7% passes at 91.5% if both read 0 °C in a room at 25 °C. A first reading that's
  off by 10 °C or less is believed too, and can move the grade by one step.
- **A long charge is graded if the load's minus sign is left off.** After 170 minutes of charging at
  100 A, a discharge at −100 A that ends in 30 deserves replace at 16.6%. With `load_amps` as 100, the
  charge passes with at least 93.8%.
- **Sense leads that come off with the load condemn a sound string.** A test that's abandoned early is
  refused, but if its next sample reads 0 V, that's a low jar, and the string is graded as it stands.
- **A file that's cut off in its last cell is graded if that column's earlier readings were as short,**
  as when 1.76 is cut to 1.7 after 2.1 and 1.9, or 100 A is cut to 10.

### A good recording can be refused
- **A leap second is read as the second after it.** So a recording that samples both is refused as out
  of order, but one that only samples the leap second is graded.
- **An ignored cell can't break its line's CSV.** It may hold any text, but its line still has to be
  one row of CSV in UTF-8. So a note with a stray quote, a line break or a Latin-1 ° gets `bad_csv`.
- **One empty temperature before the end gets a recording refused,** though the correction only uses the
  first.

### A history can mislead
- **A logger's date isn't questioned.** A test that's dated 2099 stays last in its history, and one from
  a logger whose clock went back comes before older tests. The sheet has no upload time to show that.
- **One discharge in two different files is two tests,** even if only their line endings differ.
- **Two strings' names may look alike,** as when one has two spaces or a no-break space inside it. They
  then have separate histories.
- **An older test isn't seen as a repeat if its name was saved with a no-break space after it.** Sending
  its form again adds a copy, which the owner can withdraw. This is a known bug.
- **`?string=` counts the spaces around a name toward its 100 bytes,** though the form doesn't. This is
  a known bug too.
- **No page links to a test's report,** and only its uploader is sent there. To find it, take the sheet's
  `recording_url` and put `report` in place of `recording`.

### Accounts are trusted
- **A password can't be changed or reset,** and a site keeps its owner. If the owner forgets theirs,
  nobody can withdraw a test there or remove a technician again.
- **A stranger's name may look like an owner's.** "аnn" with a Cyrillic а can sign up beside "ann",
  and their two Depots then look alike.
- **One account can bury a technician's sites among its own,** by adding them to as many as 10,000. They
  can only leave one at a time, through the API, and may be added again.
- **One account can fill the server's memory, which stops all uploads.** Ignored columns' names stay in
  memory, even once their test is withdrawn. A test may have 999 names of 100 bytes, which take about
  150 KB there, so a site's 20,000 tests can take about 3 GB. Nothing limits the total over all sites.

### Running it
- **A public name in HOSTS needs STET_BEHIND_PROXY,** or the server won't start. Set it to `https` behind
  a proxy that handles TLS. To send cookies unencrypted, set it to `http` behind a proxy, or else `none`.
- **A full site stays full,** since withdrawing a test frees no room.

## What's proved and what's only tested
### Proved
These hold for any recording, from the samples that are read out of it:
- A test starts, ends and is marked as stopped just as described above, and no later line is read. No
  time is credited from a sample that isn't at load to the next.
- A recording is refused exactly when a line can't be read, a sample follows a gap or is out of order,
  the header doesn't match `jars`, or one of the rules under "How a recording is graded" refuses it.
- The capacity is the formula's exact value rounded down, and the grade follows from it.
- The weakest jars are the three lowest at the end, in order, and `jars_below_end` counts the low ones.
- Every column after `temperature_c` is a jar unless the form names it, each reading comes from its own
  column, and no row that the CSV parser gives is skipped.
- At 25 °C or more, a pass needs 90% of the rated time, with every jar seen to hold up at 88% or later.
  At 25 °C or less, a string that lasts its whole time passes, unless its recording is refused.
- No time is credited after a jar is seen at under half of what the lowest one started at. The second
  sample's temperature would never turn pass into replace, or the reverse. A rate in hours gives over
  200.0% if the string lasted a twentieth of its true time.

These hold of the service:
- A form is only accepted if each of its text fields was looked up. What's handed over to be saved is
  the result of grading, with the settings that it was graded by.
- A saved test's grade and capacities follow from its saved times, temperature and rate. It has a low
  jar exactly when it wasn't stopped, and a stopped one has a load and passes. No new test is over 200.0%.
- A test is never changed or lost, and only its site's people add or open one. Only the owner withdraws
  one, which takes it out of the saved history for good and changes no other. Only the owner changes a
  site, except that a technician may leave, and no site is removed.
- The check that admits someone to a site refuses an outsider just as if the site didn't exist, and
  looking up one test reveals nothing of the tests at sites that the caller isn't at.
- The fingerprint that spots a repeat differs whenever the site, string, rate, end voltage, interval,
  load or recording's hash does.

The proofs take the sign-in, the store and Stet's other libraries on trust, and most say nothing of a
request that panics. They don't cover how long a reply takes, or the store's indexes, which hold each
test's string, start, settings and hashes outside its protection.

### Only tested
- Reading the form is only tested: its values, its limits, and which field a refusal names.
- So is reading the file's text: where it ends, which lines are accepted, blank or cut off, and the
  values and names in them. So are line numbers, a refusal's code and message, and jars that tie.
- It's only tested that each route checks the caller first, accepts a valid request, acts on just the
  test that it names, and tells an outsider nothing.
- So is which forms are repeats, which tests are in a history and on each of its pages, and what the
  JSON, the sheet and the pages show.
- The quotas are checked as data is saved, and tested. The one for recordings is proved to be set to
  16 GiB, and is tested at a few hundred bytes.
- It's only tested that a test's recording is the one that was graded, that older data still opens, and
  that nothing is lost or doubled by crashes, disk faults, retries or simultaneous requests.
- This page's examples and its commands for backups are tested as they're written here.
