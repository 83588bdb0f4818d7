#!/bin/sh
# Runs nearly the largest recording through the built server: 1,000 jars and 268 MB, with the end in
# the last line. Then it kills the server, and checks that the grade and the recording are kept.
set -e

start() {
  "$PROGRAM" >>server.log 2>&1 &
  server=$!
  curl -fsS -o /dev/null --retry 30 --retry-delay 1 --retry-connrefused "$URL/healthz" 2>/dev/null
}

call() { curl -sS -b cookies -c cookies "$@"; }
id_in() { sed 's/^{"id":"\([^"]*\)".*/\1/' "$1"; }
expect() { grep -qF "$2" "$1" || { echo "expected $2 in:"; cat "$1" server.log; exit 1; }; }

upload() {
  call "$site/tests" -F recording=@recording.csv \
    -F string=A -F rate_minutes=1000 -F end_volts=1.75 -F interval_seconds=1 "$@"
}

trap 'kill $server 2>/dev/null || true' EXIT
start
call -f "$URL/join" -d 'name=ann&password=a+long+password' -o /dev/null
call -f "$URL/sites" -H 'content-type: application/json' -d '{"name":"Depot"}' -o site.json
site="$URL/sites/$(id_in site.json)"

# The end is 53,300 s into a rate of 60,000 s.
awk 'BEGIN {
  printf "time,temperature_c"
  for (jar = 1; jar <= 1000; jar++) printf ",J%d", jar
  print ""
  for (jar = 1; jar < 1000; jar++) others = others ",2.01"
  for (t = 0; t <= 53300; t++)
    printf "2027-01-05T%02d:%02d:%02dZ,25%s,%s\n", t / 3600, t / 60 % 60, t % 60, others,
      t < 53300 ? "1.90" : "1.74"
}' >recording.csv

upload -F jars=1000 -o graded.json
expect graded.json '"grade":"watch","corrected_percent":88.8,'
expect graded.json '"weakest_jars":[{"name":"J1000",'

kill -9 $server
wait $server || true
start
test_url="$site/tests/$(id_in graded.json)"
call -f "$test_url" | cmp - graded.json
call -f "$test_url/recording" | cmp - recording.csv
call -f "$site/history.csv?string=A" -o history.csv
expect history.csv '"watch","88.8"'

# With one column as the load and the low one ignored, it's stopped where the file runs out. A rate
# of 60,000 s makes that too soon, but only once every line has been read.
upload -F jars=998 -F load_amps=2 -F load_column=J1 -F ignore_columns=J1000 -o stopped.json
expect stopped.json '"error":"no_end","message":"line 53302: '

# Once it's withdrawn, the sheet has only its headings, and the recording is still kept.
call -f -X DELETE "$test_url"
test "$(call -f "$site/history.csv" | wc -l)" -eq 1
call -f "$test_url/recording" | cmp - recording.csv

head -c 1000000 /dev/zero >>recording.csv
upload -o /dev/null -w '%{http_code}' >status
expect status 413

kill $server
wait $server
