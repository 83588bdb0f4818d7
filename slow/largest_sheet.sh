#!/bin/sh
# Downloads a sheet that's over a request's 256 MiB of memory, since each of its 2,700 tests ignores
# 999 columns with the longest names. It takes over a minute, so the gate leaves it out. Run it in
# an empty folder, with PROGRAM, PORT and URL set as they are for the scripts in test/.
set -e

call() { curl -fsS -b cookies -c cookies "$@"; }

"$PROGRAM" >server.log 2>&1 &
server=$!
trap 'kill $server 2>/dev/null || true' EXIT
curl -fsS -o /dev/null --retry 30 --retry-delay 1 --retry-connrefused "$URL/healthz" 2>/dev/null

call "$URL/join" -d 'name=ann&password=a+long+password' -o /dev/null
site="$URL/sites/$(call "$URL/sites" -H 'content-type: application/json' -d '{"name":"Depot"}' |
  cut -d '"' -f 4)"

seq -f '%0100g' -s , 999 >names
printf 'time,temperature_c,J1,%s\n2027-01-05T09:00:00Z,25,1.7,%s\n' \
  "$(cat names)" "$(tr -cd , <names)" >recording.csv

for string in $(seq 2700); do
  call "$site/tests" -F recording=@recording.csv -F 'ignore_columns=<names' \
    -F string="$string" -F rate_minutes=180 -F end_volts=1.75 -F interval_seconds=60 -o /dev/null
done

call "$site/history.csv" -o history.csv
test "$(wc -l <history.csv)" -eq 2701
test "$(wc -c <history.csv)" -gt 268435456

kill $server
wait $server
