# Discharge Test Grader

An HTTP service that grades discharge tests of lead-acid battery strings. A technician uploads a
logger's recording. The service finds the test's end, works out the temperature-corrected capacity,
grades the string as pass, watch or replace, and names its three weakest jars. It keeps each
recording with its grade, and a site's owner downloads the history as a sheet.

## Running it

    stet build && tmp/main

It listens on http://127.0.0.1:8080 and saves to data/. HOST, PORT and DATA change those, and HOSTS
lists its public names. **Anyone who can reach it can sign up,** create sites and fill its disk, so it
belongs on a private network.

A technician can log in and upload from a browser. Sites are set up through the API:

    curl -c cookies 127.0.0.1:8080/join -d 'name=ann&password=a+long+password'
    SITE=$(curl -b cookies 127.0.0.1:8080/sites --json '{"name": "Depot"}' | cut -d '"' -f 4)

    cat > recording.csv <<END
    time,temperature_c,J1,J2,J3,J4
    2027-01-05T09:00:00Z,20,2.08,2.07,2.08,2.08
    2027-01-05T09:20:00Z,20,1.97,1.93,1.97,1.95
    2027-01-05T09:40:00Z,21,1.92,1.83,1.91,1.88
    2027-01-05T09:50:00Z,21,1.89,1.76,1.88,1.82
    2027-01-05T09:51:00Z,21,1.88,1.74,1.87,1.81
    END

    curl -b cookies 127.0.0.1:8080/sites/$SITE/tests -F recording=@recording.csv \
      -F string=A -F jars=4 -F rate_minutes=60 -F end_volts=1.75 -F interval_seconds=1200
    curl -b cookies "127.0.0.1:8080/sites/$SITE/history.csv?string=A"

That string delivered 85.0% at 20 °C, which is 87.6% corrected, so its grade is watch.

| Route | What it does |
|-|-|
| `POST /join`, `/login`, `/logout` | Accounts, with a `name` and a `password`. The session is a cookie |
| `POST /sites` | Creates a site with a `name`, which the caller owns |
| `GET /sites`, `/sites/:site` | The caller's sites, each with its `owner_name`, or one site's people |
| `POST /sites/:site/technicians` | The owner adds a member by `name` |
| `DELETE /sites/:site/technicians/:id` | The owner removes one, or a technician leaves by their own id, which `GET /sites/:site` gives |
| `POST /sites/:site/tests` | Grades the multipart form above, or gives 422 with the line and the reason |
| `GET /sites/:site/tests`, `/sites/:site/history.csv` | The history, as JSON or a sheet. `?string=` picks one string |
| `GET /sites/:site/tests/:id`, and `…/recording` | One test, and the file that it was graded from |

Two sites may have the same name, so the home page and the upload form show each one's owner too.

A JSON list comes in pages. Pass its `next` as `?from=`, and a `limit` of up to 200.

## Backing it up
Stop the server, copy the whole data folder to another machine, and start it again. The folder has
the accounts, the grades and the recordings. Don't copy it while the server runs.

    cp -a data /mnt/backup/grader-$(date +%F)

To restore it, stop the server and put the copy in the folder's place, which loses what was saved since.

**Sending a form again doesn't mend or check the stored recording.** If the disk has damaged one, its
download fails, and the same form still gets 200 and the first test. Only a backup brings the file
back. To do that and keep later tests, stop the server and copy the backup's blobs/ over data/blobs/.

## How a recording is graded
A recording is CSV in UTF-8. Its columns are `time` (RFC 3339), `temperature_c`, and then each jar's
volts under the jar's name. Its first sample must be the moment that the load was applied.
A time's digits after the sixth decimal place are dropped, and every rule applies to the time that's
left. Volts and temperatures that need more than six places are refused.

`jars` is the string's number of jars, from 1 to 1,000. A header with more or fewer jar columns gets
422 and `wrong_jar_count`. The browser's form requires it. **If it's left out or empty, nothing is
checked,** so an extra column, such as `load_on`, is read as a jar and can condemn a sound string.

The test ends at the first sample in which any jar is below `end_volts`. The recording is refused if
two samples up to and including that one are more than `interval_seconds` apart.

    corrected capacity = (end time − start time) / rate_minutes / (1 + 0.006 × (T − 25))

`rate_minutes` is how long the string is rated to carry the test's load, such as 180 for the 3-hour
rate. T is the first sample's temperature in °C. **The exact value is rounded down to a tenth of a
percent,** and nothing is rounded before that. From 90.0% the string passes, from 80.0% to 89.9% it's
watched, and below 80.0% it's replaced. These are common values for lead-acid, and no maker's table is
used.

A grade is permanent, so one that the upload can't support is refused, with 422 and the end's line:
- `implausible_capacity`, if the corrected capacity is over 200.0%, as when a rate is typed in hours.
- Failing that, `too_coarse`, if the step from the sample before the end is over 2% of the rated time,
  and ending at that sample would have given a lower grade. Readings that are far apart are still
  graded where the grade isn't in doubt.

Tests that were saved before these two rules stay as they are, and sending their forms again gets the
refusal.

## Limits
- **A rate in hours is graded if it gives 200.0% or less.** A string that lasts 4 minutes of its 180
  deserves replace at 2.2%, and passes at 133.3% if its rate is typed as 3.
- **A stranger's name may look like an owner's.** "аnn" with a Cyrillic а can sign up beside "ann",
  and their two Depots then look alike.
- **A leap second is read as the second after it.** So a recording that samples both is refused as out
  of order, but one that only samples the leap second is graded.

## What's proved, checked and tested
**Proved of grading,** for any recording, from the samples that are read out of it:
- The test ends at the first sample with a jar below the end voltage, and no later line is read.
- A recording is refused exactly when one of these holds, and a refusal ends the grading:
  - Up to its end, the reader refuses or runs out of lines, or a sample follows a gap or isn't later
    than the one before.
  - Grading is given a number of jars, and the header has another.
  - Its corrected capacity is over 200.0%, or it owes its grade to a last step of over 2% of the rate.
- At 25 °C or more, a string only passes if all of its jars were seen at or above the end voltage at
  88% of its rated time, or later.
- A rate that's typed in hours gives over 200.0% if the string lasted a twentieth of its true time.
- Capacity is the formula's exact value rounded down, and the grade follows from it by the thresholds.
  At 25 °C or more, a string that lasts under 90% of its time never passes. At 25 °C or less, one
  that lasts for all of it always does.
- The weakest jars are the three lowest in the sample that ended the test, in order, and
  `jars_below_end` is the count of that sample's jars that are below the end voltage.
- Each of a sample's readings comes from its own column, and no row that the CSV parser gives is
  skipped.
- What an upload passes on to be saved is the report that grading gave, with the settings that it was
  graded by. Grading is given the number of jars that was read from the form.

Those proofs stop at the reader. Which text it accepts, skips as blank or takes to be cut off, the
values, times and jar names that it reads from that text, line numbers, a refusal's reason and message,
and the order of jars that tie are only tested, mostly against a plain model.

**Proved of saved data,** for every route:
- A test's grade follows from its corrected capacity. Both capacities follow from the times,
  temperature and rate that are saved with it, and its weakest jar is below its end voltage. This is
  also checked as each test is read from disk.
- No new test is over 200.0%.
- A test is never changed or removed, and only its site's owner and technicians add one. Only its
  owner changes a site, except that a technician may take themself off it, and no site is removed.
  These are also checked on every change.
- Two uploads have the same key for spotting a repeated form exactly when their site, string,
  settings and recording's hash all match. Finding the first test by that key is only tested.

**Proved of privacy:**
- A saved test is only opened for its site's owner or technicians. The store's indexes hold its
  string, start, settings and hash outside that protection.
- The check that admits someone to a site refuses an outsider just as if the site didn't exist.
- Looking up one test gives the same answer whatever tests there are at sites that the caller isn't at.

That each route makes that check first, and that lists, sheets and uploads tell an outsider nothing,
is only tested, by running the server with and without a secret. Nothing covers how long a reply takes.

The proofs take the sign-in, the store and Stet's other libraries on trust. Most say nothing of a
request that panics.

**Checked at run time:** the quotas of sites, technicians and tests, on every change, and a site's
quota of recordings, as each is saved. That quota is proved to be set to 16 GiB, and is tested at a
few hundred bytes.

**Only tested:** reading the form, its limits, that a valid request is accepted, such as one to leave a
site, which tests are in a string's history, and what the JSON, the sheet and the pages show, such as
a site's owner. So is that older tests still open, that a test's recording is the one that was graded,
and that both are kept through crashes, disk faults, retries and simultaneous uploads. Backing up and
restoring were only tried by hand.
