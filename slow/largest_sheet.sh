#!/bin/sh
# Downloads a sheet that's over a request's 256 MiB of memory, since each of its 2,700 tests ignores
# 999 columns with the longest names. It takes over a minute, so the gate leaves it out. Run it in
# an empty folder, with PROGRAM, PORT and URL set as they are for the scripts in test/.
. "$(dirname "$0")/../test/common.sh"

start
sign_up

seq -f '%0100g' -s , 999 >names
printf 'time,temperature_c,J1,%s\n2027-01-05T09:00:00Z,25,1.7,%s\n' \
  "$(cat names)" "$(tr -cd , <names)" >recording.csv

for string in $(seq 2700); do
  upload 201 recording.csv string="$string" rate_minutes=180 interval_seconds=60 \
    'ignore_columns=<names'
done

call "$site/history.csv" -o history.csv
test "$(wc -l <history.csv)" -eq 2701
test "$(wc -c <history.csv)" -gt 268435456
stop
