#!/bin/sh
# Tests that were saved before `implausible_end_volts` and `temperature_jump` stay as they are. The
# archive has the data folder of such a server, with a pass of each kind, their recordings, and the
# history that it sent.
set -e

call() { curl -sS -b cookies -c cookies "$@"; }
expect() { grep -qF "$2" "$1" || { echo "expected $2 in:"; cat "$1" server.log; exit 1; }; }

resend() {
  call "$site/tests" -F recording=@"$1" -F string=A -F jars=2 -F rate_minutes=180 \
    -F end_volts=1.75 -F interval_seconds=60 -F load_amps=100 -F load_column=amps -o reply.json
}

tar -xzf "$(dirname "$0")/false_passes.tar.gz"
"$PROGRAM" >server.log 2>&1 &
server=$!
trap 'kill $server 2>/dev/null || true' EXIT
curl -fsS -o /dev/null --retry 30 --retry-delay 1 --retry-connrefused "$URL/healthz" 2>/dev/null

call -f "$URL/login" -d 'name=ann&password=a+long+password' -o /dev/null
site="$URL/sites/$(call -f "$URL/sites" | cut -d '"' -f 6)"

resend per_cell.csv
expect reply.json '"error":"implausible_end_volts","message":"line 2: '
resend cold_start.csv
expect reply.json '"error":"temperature_jump","message":"line 3: '

call -f "$site/tests" | cmp - tests.json
expect tests.json '"grade":"pass","corrected_percent":100.0,'
expect tests.json '"grade":"pass","corrected_percent":91.5,'
set -- $(grep -o '"id":"[^"]*' tests.json | cut -d '"' -f 4)
call -f "$site/tests/$1/recording" | cmp - per_cell.csv
call -f "$site/tests/$2/recording" | cmp - cold_start.csv

kill $server
wait $server
