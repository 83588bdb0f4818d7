# Discharge Test Grader

An HTTP service that grades discharge tests of lead-acid battery strings. A technician uploads a
logger's recording. The service finds the test's end, works out the temperature-corrected capacity,
grades the string as pass, watch or replace, and names its three weakest jars. It keeps each
recording with its grade, and a site's owner downloads the history as a sheet.

## Running it

    stet build && tmp/main

It listens on http://127.0.0.1:8080 and saves to data/. HOST, PORT and DATA change those, and HOSTS
lists its public names. **Anyone who can reach it can sign up,** create sites and fill its disk, so it
belongs on a private network.

A technician can log in and upload from a browser. Sites are set up through the API:

    curl -c cookies 127.0.0.1:8080/join -d 'name=ann&password=a+long+password'
    SITE=$(curl -b cookies 127.0.0.1:8080/sites --json '{"name": "Depot"}' | cut -d '"' -f 4)

    cat > recording.csv <<END
    time,temperature_c,J1,J2,J3,J4
    2027-01-05T09:00:00Z,20,2.08,2.07,2.08,2.08
    2027-01-05T09:20:00Z,20,1.97,1.93,1.97,1.95
    2027-01-05T09:40:00Z,21,1.92,1.83,1.91,1.88
    2027-01-05T09:50:00Z,21,1.89,1.76,1.88,1.82
    2027-01-05T09:51:00Z,21,1.88,1.74,1.87,1.81
    END

    curl -b cookies 127.0.0.1:8080/sites/$SITE/tests -F recording=@recording.csv \
      -F string=A -F jars=4 -F rate_minutes=60 -F end_volts=1.75 -F interval_seconds=1200
    curl -b cookies "127.0.0.1:8080/sites/$SITE/history.csv?string=A"

That string delivered 85.0% at 20 °C, which is 87.6% corrected, so its grade is watch.

If the logger recorded the load's current, its file can be sent as it is:

    cat > logger.csv <<END
    time,temperature_c,amps,J1,J2,note
    2027-01-06T08:45:00Z,24,0.4,2.25,2.25,on float
    2027-01-06T09:00:00Z,25,-100.2,2.08,2.07,
    2027-01-06T09:20:00Z,25,-99.8,1.99,1.97,
    2027-01-06T09:40:00Z,26,-100.1,1.94,1.91,
    2027-01-06T10:00:00Z,26,-99.9,1.88,1.84,
    2027-01-06T10:01:00Z,26,0,2.01,1.99,load off
    END

    curl -b cookies 127.0.0.1:8080/sites/$SITE/tests -F recording=@logger.csv \
      -F string=B -F jars=2 -F rate_minutes=60 -F end_volts=1.75 -F interval_seconds=1200 \
      -F load_amps=-100 -F load_column=amps -F ignore_columns=note

That test ran from 09:00 until it was stopped at 10:00, so the string passes with at least 100.0%.

| Route | What it does |
|-|-|
| `POST /join`, `/login`, `/logout` | Accounts, with a `name` and a `password`. The session is a cookie |
| `POST /sites` | Creates a site with a `name`, which the caller owns |
| `GET /sites`, `/sites/:site` | The caller's sites, each with its `owner_name`, or one site's people |
| `POST /sites/:site/technicians` | The owner adds a member by `name` |
| `DELETE /sites/:site/technicians/:id` | The owner removes one, or a technician leaves by their own id, which `GET /sites/:site` gives |
| `POST /sites/:site/tests` | Grades the multipart form above, or gives 422 with the line and the reason |
| `GET /sites/:site/tests`, `/sites/:site/history.csv` | The history, as JSON or a sheet. `?string=` picks one string |
| `GET /sites/:site/tests/:id`, and `…/recording` | One test, and the file that it was graded from |
| `DELETE /sites/:site/tests/:id` | The owner withdraws a test, and gets 204 |

Two sites may have the same name, so the home page and the upload form show each one's owner too.

A JSON list comes in pages. Pass its `next` as `?from=`, and a `limit` of up to 200.

In the sheet, a cell under `string`, `load_column` or `ignore_columns` has one `'` before it if a
spreadsheet would take it for a formula, a number that it changes, or a date such as `3-4` or `MAR12`.
A date with a month is a cell that has a digit, and whose only run of letters is a month's English name
or its first three or more letters, in any case. **Other languages' months aren't marked,** so a
spreadsheet in German may turn `OKT3` into a date. The JSON has each name as it was sent.

## Withdrawing a mistaken test
A site's owner, and nobody else, can take any test out of its history:

    TEST=$(curl -b cookies "127.0.0.1:8080/sites/$SITE/tests?string=B" | cut -d '"' -f 6)
    curl -b cookies -X DELETE 127.0.0.1:8080/sites/$SITE/tests/$TEST

In a browser, the test's page at `/sites/:site/tests/:id/report` has a button for that, and asks the
owner to confirm. The test is then gone from the list and the sheet for good, and withdrawing it again
changes nothing. If its form is sent again, that makes a new test with a new id.

**A withdrawn test isn't erased.** The site's people can still get it and its recording by its id, and
it still counts toward the site's 20,000 tests and 16 GiB. Its page says that it was withdrawn, but its
JSON doesn't.

## Backing it up
Stop the server, copy the whole data folder to another machine, and start it again. The folder has
the accounts, the grades and the recordings. Don't copy it while the server runs. If DATA is set, put
that folder in place of `data` in these commands.

    COPY=/mnt/backup/grader-$(date +%F-%H%M%S) &&
      mkdir -m 700 "$COPY.part" && cp -aL data/. "$COPY.part" && mv -T "$COPY.part" "$COPY"

That follows links, and makes a whole, separate copy each time, or else fails and leaves earlier copies
as they were. A folder whose name ends in .part is left from a failure, so delete it and never restore
it. Take a copy before an upgrade too, since an earlier version may refuse what a later one has saved.

To restore a copy, stop the server, move the data folder out of the way, and put the copy in its place:

    mkdir -m 700 data && cp -a /mnt/backup/grader-2027-01-07-090000/. data

**A restore loses what was saved since the copy.** So it brings back tests that were withdrawn since,
and **lets back in a technician who was removed since.** Withdraw and remove those again.

**Sending a form again doesn't mend or check the stored recording.** If the disk has damaged one, its
download fails, and the same form still gets 200 and the first test. Only a backup brings the file
back. To do that and keep later tests, stop the server and copy the backup's recordings over the others:

    cp -a /mnt/backup/grader-2027-01-07-090000/blobs/. data/blobs/

## How a recording is graded
A recording is CSV in UTF-8. Its columns are `time` (RFC 3339), `temperature_c`, and then each jar's
volts under the jar's name. Unless the form gives a load, its first sample must be the moment that the
load was applied. A time's digits after the sixth decimal place are dropped, and every rule applies to
the time that's left. Volts, amps and temperatures that need more than six places are refused.

Columns that aren't jars may be anywhere after `temperature_c`, if the form names them. These fields
are optional, and one that's empty is left out:

| Field | What it is |
|-|-|
| `load_amps` | The test's load, with the sign that the logger gives a discharge. From −100,000 to 100,000, and not 0 |
| `load_column` | The column of current. It and `load_amps` come together |
| `ignore_columns` | Other columns that aren't jars, with commas between. Their cells may hold any text |

A name that isn't in the header gets 422 and `no_such_column`. **An ignored column could hide a bad
jar,** so a test's JSON, its row in the sheet and its report page show all three fields.

`jars` is the string's number of jars, from 1 to 1,000. A header with more or fewer jar columns gets
422 and `wrong_jar_count`. The browser's form requires it. **If it's left out or empty, nothing is
checked,** so an extra column that the form doesn't name, such as `load_on`, is read as a jar and can
condemn a sound string.

An upload with any field that the form doesn't have, even an empty one, gets 400, and the reply names
the first such field. Upper and lower case differ. It isn't graded, saved or treated as a repeat.

The test ends at the first sample in which any jar is below `end_volts`. The recording is refused if
two samples up to and including that one are more than `interval_seconds` apart.

    corrected capacity = (end time − start time) / rate_minutes / (1 + 0.006 × (T − 25))

`rate_minutes` is how long the string is rated to carry the test's load, such as 180 for the 3-hour
rate. T is the temperature at the start, in °C. **The exact value is rounded down to a tenth of a
percent,** and nothing is rounded before that. From 90.0% the string passes, from 80.0% to 89.9% it's
watched, and below 80.0% it's replaced. These are common values for lead-acid, and no maker's table is
used.

A grade is never changed, so one that the upload can't support is refused with 422, with or without a
load. The first of these that applies is given:
- `implausible_end_volts`, with the start's line, if every jar is then over twice `end_volts`. The end
  voltage is per jar and not per cell, so a 12 V jar's is 10.5 where its data sheet says 1.75.
- `temperature_jump`, with the second one's line and both temperatures, if the first two samples that
  count are over 10 °C apart. A sample before the start doesn't count, and nor does one that stops the
  test.
- `implausible_capacity`, with the end's line, if the corrected capacity is over 200.0%, as when a rate
  is typed in hours.
- `too_coarse`, with the end's line, if the step from the sample before the end is over 2% of the rated
  time, and ending at that sample would have given a lower grade. Readings that are far apart are still
  graded where the grade isn't in doubt.

Tests that were saved before these rules stay as they are, and sending their forms again gets the
refusal.

### With a load
A sample is *at load* if its current is within 2% of `load_amps`, inclusive. The test starts at the
first such sample. Earlier lines are checked like any other, gaps included. If a jar is below the end
voltage before the start, or there's no start, the recording is refused with `no_load`.

After the start, a sample with a low jar ends the test as above, whatever its current. Failing that,
the test is *stopped* when a sample isn't at load, or the file runs out. That sample is checked too,
and nothing later is read. The end is then the last sample at load, and the string might have lasted
longer, so:
- From 90.0% it passes, with `stopped` true, and its page says "at least". `implausible_capacity`
  still applies, and `too_coarse` doesn't.
- Below that it's refused, with `no_end` if the file ran out. Otherwise it gets `load_not_held`, with
  the line and current of the sample that wasn't at load.

## Limits
- **Time before the start earns nothing, even at part load.** A string that was drawn on while the load
  was being set has given more than it's credited with, so its grade may be lower than it deserves.
- **A rate in hours is graded if it gives 200.0% or less.** A string that lasts 4 minutes of its 180
  deserves replace at 2.2%, and passes at 133.3% if its rate is typed as 3.
- **An end voltage that's too low is graded if any one jar starts at twice it or less.** A 12 V jar that
  falls to 6 V at minute 30 deserves replace at 16.6%. If it's logged at load to minute 180, it passes
  with an end voltage of 6. So it does with 1.75, if a column that reads 2.00 is taken for another jar.
- **A probe that stays wrong is believed,** even if it's only for the first two samples. A string that
  deserves replace at 77.7% passes at 91.5% if both read 0 °C in a room at 25 °C. A first reading that's
  off by 10 °C or less is believed too, and can move the grade by one step.
- **A long charge is graded if the load's minus sign is left off.** After 170 minutes of charging at
  100 A, a discharge at −100 A that ends in 30 deserves replace at 16.6%. With `load_amps` as 100, the
  charge passes with at least 93.8%.
- **A stranger's name may look like an owner's.** "аnn" with a Cyrillic а can sign up beside "ann",
  and their two Depots then look alike.
- **A leap second is read as the second after it.** So a recording that samples both is refused as out
  of order, but one that only samples the leap second is graded.
- **An ignored cell can't break its line's CSV.** It may hold any text, but its line still has to be
  one row of CSV in UTF-8. So a note with a stray quote, a line break or a Latin-1 ° gets `bad_csv`.
- **Ignored columns' names stay in the server's memory,** even once their test is withdrawn. A test may
  have 999 names of 100 bytes, which take about 150 KB there, so a site's 20,000 tests can take about
  3 GB. Nothing limits the total over all sites but the server's memory.

## What's proved, checked and tested
**Proved of grading,** for any recording, from the samples that are read out of it:
- The test starts at the first sample at load, which is the very first if there's no load. It ends at
  the first sample with a jar below the end voltage, unless a sample that isn't at load or the file's
  end stops it sooner. No later line is read.
- Every sample that counts is at load, except a last one with a low jar. No time is credited from a
  sample that isn't at load to the next.
- A test is marked as stopped exactly when it ends with no low jar.
- A recording is refused exactly when one of these holds, and a refusal ends the grading:
  - A line can't be read, or a sample follows a gap or isn't later than the one before.
  - The form gives a number of jars, and the header has another.
  - It has no start, or a jar is low before the start.
  - Every jar is over twice the end voltage at the start.
  - The first two samples that count are over 10 °C apart.
  - Its corrected capacity is over 200.0%.
  - It ends on a low jar, and owes its grade to a last step of over 2% of the rate.
  - It ends with no low jar, and has no load or is under 90.0%.
- At 25 °C or more, a string only passes if all of its jars were seen at or above the end voltage at
  88% of its rated time, or later.
- Whatever the end voltage, no time is credited after a jar is seen at under half of what the lowest
  one started at.
- Correcting from the second sample's temperature would never turn a pass into replace, or replace
  into a pass.
- A rate that's typed in hours gives over 200.0% if the string lasted at least a twentieth of its
  true time.
- Capacity is the formula's exact value rounded down, and the grade follows from it by the thresholds.
  At 25 °C or more, a string that lasts under 90% of its time never passes. At 25 °C or less, one
  that lasts for all of it passes, unless its recording is refused.
- The weakest jars are the three lowest in the last sample that counts, in order, and
  `jars_below_end` is the count of that sample's jars that are below the end voltage.
- Every column after `temperature_c` is a jar unless the form names it, and a header is refused if it
  lacks such a name or has no jar left. The ignored columns are reported in the header's order.
- Each of a sample's readings comes from its own column, and no row that the CSV parser gives is
  skipped.
- What an upload hands over to be saved is the result of grading, and the settings that it was graded by.
- A form is only accepted if each of its text fields was looked up.

Taking those settings from the fields is only tested, as are refusing a file that isn't the recording,
and which field a refusal names. So is reading the file's text: which lines are accepted, skipped as
blank or taken to be cut off, and the values, times and column names in them. Line numbers, a refusal's
reason and message, and the order of jars that tie are only tested too.

**Proved of saved data,** for every route:
- A test's grade follows from its corrected capacity. Both capacities follow from the times,
  temperature and rate that are saved with it. Its weakest jar is below its end voltage exactly when
  it wasn't stopped, and a stopped test has a load and is a pass. This is also checked as each test is
  read from disk.
- No new test is over 200.0%.
- A test is never changed or lost, even if it's withdrawn, and only its site's owner and technicians
  add one. Only its owner changes a site, except that a technician may take themself off it, and no
  site is removed. These are also checked on every change.
- Only a site's owner withdraws its tests, and a withdrawn test never returns to the site's saved
  history. These are also checked on every change.
- Withdrawing a test takes it out of that history, and changes no other test. That a request withdraws
  just the test that it names is only tested.
- A repeated form is spotted by a fingerprint, which differs whenever the site, string, rate, end
  voltage, interval, load or recording's hash does. That it also tells ignored columns apart, and that
  a repeat and nothing else gets the first test, is only tested.

**Proved of privacy:**
- A saved test is only opened for its site's owner or technicians. The store's indexes hold its
  string, start, settings and hashes outside that protection.
- The check that admits someone to a site refuses every outsider. If they ask to see the site, it
  refuses them just as if the site didn't exist.
- Looking up one test gives the same answer whatever tests there are at sites that the caller isn't at,
  and whether or not they were withdrawn.

It's only tested that each route makes that check first, and that an outsider learns nothing from a
list or a sheet, or by trying to upload, withdraw a test or change a site's technicians. Nothing covers
how long a reply takes.

The proofs take the sign-in, the store and Stet's other libraries on trust. Most say nothing of a
request that panics.

**Checked at run time:** the quotas of sites, technicians and tests, on every change, and a site's
quota of recordings, as each is saved. That quota is proved to be set to 16 GiB, and is tested at a
few hundred bytes.

**Only tested:** reading the form, its limits, that a valid request is accepted, such as one to leave a
site or withdraw a test, which tests are in a string's history and on each of its pages, and what the
JSON, the sheet and the pages show, such as a site's owner, a test's load, that it was stopped, or the
button that withdraws it. So is that a withdrawn test's form is no longer a repeat, that older tests
still open, that a test's recording is the one that was graded, and that tests, recordings and
withdrawals are kept through crashes, disk faults, retries and simultaneous requests. The commands above
that back up, restore and mend the data are tested as they're written here.
