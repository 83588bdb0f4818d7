#!/bin/sh
# Runs nearly the largest recording through the built server: 1,000 jars and 268 MB, with the end in
# the last line. Then it kills the server, and checks that the grade and the recording are kept.
. "$(dirname "$0")/common.sh"

form='string=A rate_minutes=1000 interval_seconds=1'
start
sign_up

# The end is 53,300 s into a rate of 60,000 s.
awk 'BEGIN {
  printf "time,temperature_c"
  for (jar = 1; jar <= 1000; jar++) printf ",J%d", jar
  print ""
  for (jar = 1; jar < 1000; jar++) others = others ",2.01"
  for (t = 0; t <= 53300; t++)
    printf "2027-01-05T%02d:%02d:%02dZ,25%s,%s\n", t / 3600, t / 60 % 60, t % 60, others,
      t < 53300 ? "1.90" : "1.74"
}' >recording.csv

upload 201 recording.csv $form jars=1000
mv reply.json graded.json
expect graded.json '"grade":"watch","corrected_percent":88.8,'
expect graded.json '"weakest_jars":[{"name":"J1000",'

crash
start
id=$(ids_in graded.json)
call "$site/tests/$id" | cmp - graded.json
expect_recording "$id" recording.csv
call "$site/history.csv?string=A" -o history.csv
expect history.csv '"watch","88.8"'

# With one column as the load and the low one ignored, it's stopped where the file runs out. A rate
# of 60,000 s makes that too soon, but only once every line has been read.
upload 422 recording.csv $form jars=998 load_amps=2 load_column=J1 ignore_columns=J1000
expect reply.json '"error":"no_end","message":"line 53302: '

# Once it's withdrawn, the sheet has only its headings, and the recording is still kept.
call -X DELETE "$site/tests/$id"
test "$(call "$site/history.csv" | wc -l)" -eq 1
expect_recording "$id" recording.csv

head -c 1000000 /dev/zero >>recording.csv
upload 413 recording.csv $form
stop
