#!/bin/sh
# Backs the server's data up with README.md's own command, and restores the copies.
set -e

readme=$(cd "$(dirname "$0")/.." && pwd)/README.md

start() {
  DATA=data "$PROGRAM" >>server.log 2>&1 &
  server=$!
  curl -fsS -o /dev/null --retry 30 --retry-delay 1 --retry-connrefused "$URL/healthz" 2>/dev/null
}

stop() { kill $server; wait $server; }
call() { curl -fsS -b cookies -c cookies "$@"; }
fail() { echo "$layout: $1"; exit 1; }

# Prints the nth command in README.md's section on backups, with backups/ as the other disk.
from_readme() {
  awk -v RS= -v n="$1" '/^## / { on = /^## Backing it up/ } on && /^    / && ++seen == n' "$readme" |
    sed 's|/mnt/backup|backups|g'
}

# Runs the backup command at this time of one day.
back_up_at() (
  now="2027-01-07 $1"
  date() { command date -d "$now" "$@"; }
  eval "$(from_readme 1)"
)

upload() {
  printf 'time,temperature_c,J1\n2027-01-05T09:00:00Z,25,1.7\nstring %s\n' "$1" >"$1.csv"
  call "$site/tests" -F recording=@"$1.csv" \
    -F string="$1" -F rate_minutes=180 -F end_volts=1.75 -F interval_seconds=60 -o "$1.json"
}

# Restores a copy, and expects just these strings' tests, with their recordings.
expect_restored() {
  copy=$1
  shift
  rm -rf data
  cp -a "$copy" data || fail "$copy can't be restored"

  start
  found=$(call "$site/tests" | grep -o '"string":"[^"]*' | cut -d '"' -f 4 | paste -s -d ' ')
  test "$found" = "$*" || fail "$copy has the tests \"$found\", and not \"$*\""
  for string; do
    call "$site/tests/$(cut -d '"' -f 4 "$string.json")/recording" | cmp - "$string.csv"
  done
  stop
}

trap 'kill $server 2>/dev/null || true' EXIT
for layout in folder link; do
  mkdir "$layout" "$layout/backups" "$layout/elsewhere"
  cd "$layout"
  if [ "$layout" = link ]; then ln -s "$PWD/elsewhere" data; fi

  start
  call "$URL/join" -d 'name=ann&password=a+long+password' -o /dev/null
  site="$URL/sites/$(call "$URL/sites" -H 'content-type: application/json' -d '{"name":"Depot"}' |
    cut -d '"' -f 4)"

  upload A
  stop
  back_up_at 09:00:00
  first=$(ls -d backups/*)

  start
  upload B
  stop
  back_up_at 15:00:00
  second=$(ls -d backups/* | tail -n 1)

  rm -rf elsewhere
  expect_restored "$second" A B
  expect_restored "$first" A
  cd ..
done
