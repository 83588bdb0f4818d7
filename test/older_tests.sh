#!/bin/sh
# Tests that were saved before `implausible_capacity` and `too_coarse` stay as they are. The archive
# has the data folder of such a server, with a test of each kind, and the history that it sent.
set -e

start() {
  "$PROGRAM" >>server.log 2>&1 &
  server=$!
  curl -fsS -o /dev/null --retry 30 --retry-delay 1 --retry-connrefused "$URL/healthz" 2>/dev/null
}

call() { curl -sS -b cookies -c cookies "$@"; }
expect() { grep -qF "$2" "$1" || { echo "expected $2 in:"; cat "$1" server.log; exit 1; }; }

resend() {
  call "$site/tests" -F recording=@recording.csv \
    -F string=A -F rate_minutes="$1" -F end_volts=1.75 -F interval_seconds=10800 -o reply.json
}

tar -xzf "$(dirname "$0")/older_tests.tar.gz"
trap 'kill $server 2>/dev/null || true' EXIT
start

call -f "$URL/login" -d 'name=ann&password=a+long+password' -o /dev/null
site="$URL/sites/$(call -f "$URL/sites" | cut -d '"' -f 6)"

resend 3
expect reply.json '"error":"implausible_capacity"'
resend 180
expect reply.json '"error":"too_coarse"'

# Each has gained the fields that were added since, and nothing else has changed.
added='"stopped":false,"load_amps":null,"load_column":null,"ignore_columns":[]'
sed "s/\(\"end_line\":[0-9]*}\)/\1,$added/g" tests.json >expected.json
call -f "$site/tests" | cmp - expected.json
expect tests.json '"grade":"pass","corrected_percent":6000.0,'
expect tests.json '"grade":"pass","corrected_percent":100.0,'
ids=$(grep -o '"id":"[^"]*' tests.json | cut -d '"' -f 4)
for id in $ids; do
  call -f "$site/tests/$id/recording" | cmp - recording.csv
done

# They may be withdrawn, though they'd be refused today, and their recordings are still kept.
for id in $ids; do call -f -X DELETE "$site/tests/$id"; done
kill -9 $server
wait $server || true
start
call -f "$site/tests" -o left.json
expect left.json '{"tests":[],"next":null}'
for id in $ids; do
  call -f "$site/tests/$id/recording" | cmp - recording.csv
done

kill $server
wait $server
