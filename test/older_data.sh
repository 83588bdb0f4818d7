#!/bin/sh
# Tests that an older build saved stay as they are. Each archive in older_data/ has such a server's
# data folder, the recordings that it was sent, and what it answered. tests.json is its history.
. "$(dirname "$0")/common.sh"

# Starts the server on an archive's data, and runs the function of the same name.
try_archive() {
  mkdir "$1"
  cd "$1"
  tar -xzf "$project/test/older_data/$1.tar.gz"
  start
  log_in
  "$1"
  stop
  cd ..
}

# It has one pass that's now `implausible_capacity`, and one that's `too_coarse`.
before_capacity_checks() {
  upload 422 recording.csv string=A rate_minutes=3 interval_seconds=10800
  expect reply.json '"error":"implausible_capacity"'
  upload 422 recording.csv string=A rate_minutes=180 interval_seconds=10800
  expect reply.json '"error":"too_coarse"'

  # Each has gained the fields that were added since, and nothing else has changed.
  added='"stopped":false,"load_amps":null,"load_column":null,"ignore_columns":[]'
  sed "s/\(\"end_line\":[0-9]*}\)/\1,$added/g" tests.json >expected.json
  call "$site/tests" | cmp - expected.json
  expect tests.json '"grade":"pass","corrected_percent":6000.0,'
  expect tests.json '"grade":"pass","corrected_percent":100.0,'
  ids=$(ids_in tests.json)
  for id in $ids; do expect_recording "$id" recording.csv; done

  # They may be withdrawn, though they'd be refused today, and their recordings are still kept.
  for id in $ids; do call -X DELETE "$site/tests/$id"; done
  crash
  start
  call "$site/tests" -o left.json
  expect left.json '{"tests":[],"next":null}'
  for id in $ids; do expect_recording "$id" recording.csv; done
}

# It has one pass that's now `implausible_end_volts`, and one that's `temperature_jump`.
before_start_checks() {
  form='string=A jars=2 rate_minutes=180 interval_seconds=60 load_amps=100 load_column=amps'
  upload 422 per_cell.csv $form
  expect reply.json '"error":"implausible_end_volts","message":"line 2: '
  upload 422 cold_start.csv $form
  expect reply.json '"error":"temperature_jump","message":"line 3: '

  call "$site/tests" | cmp - tests.json
  expect tests.json '"grade":"pass","corrected_percent":100.0,'
  expect tests.json '"grade":"pass","corrected_percent":91.5,'
  set -- $(ids_in tests.json)
  expect_recording "$1" per_cell.csv
  expect_recording "$2" cold_start.csv
}

# Expects a test's JSON and report page to be NAME.json and NAME.html, and its recording to be FILE.
expect_as_before() {
  id=$(ids_in "$1.json")
  call "$site/tests/$id" | cmp - "$1.json"
  call "$site/tests/$id/report" | cmp - "$1.html"
  expect_recording "$id" "$2"
}

# It has a stopped test with an ignored note, one with no load, and one that was withdrawn.
before_tidying() {
  call "$site/tests" | cmp - tests.json
  call "$site/history.csv" | cmp - history.csv
  expect stopped.json '"grade":"pass","corrected_percent":90.0,'
  expect stopped.json '"stopped":true'
  expect_as_before stopped stopped.csv
  expect_as_before no_load sound.csv
  expect_as_before withdrawn sound.csv

  form='jars=2 rate_minutes=180 interval_seconds=60'
  upload 200 stopped.csv string=A $form load_amps=100 load_column=amps ignore_columns=note
  cmp reply.json stopped.json
  upload 200 sound.csv string=A $form ignore_columns=amps
  cmp reply.json no_load.json
  upload 201 sound.csv string=B $form load_amps=100 load_column=amps
}

try_archive before_capacity_checks
try_archive before_start_checks
try_archive before_tidying
