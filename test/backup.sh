#!/bin/sh
# Backs the server's data up with README.md's own command, and restores the copies.
. "$(dirname "$0")/common.sh"

fail() { echo "$layout: $1"; exit 1; }

# Prints the nth command in README.md's section on backups, with backups/ as the other disk.
from_readme() { readme_block 'Backing it up' "$1" | sed 's|/mnt/backup|backups|g'; }

contents() { for copy; do find "$copy" -type f -exec sha256sum {} + -o -print; done | sort; }

# Runs the backup command at this time of one day, after any command that sets up a fault. Whatever
# happens, earlier copies stay as they were. It then has to have made one whole copy that shares
# nothing, which is left in $made, or else have failed and left nothing that looks like one.
back_up_at() {
  earlier=$(find backups -mindepth 1 -maxdepth 1)
  before=$(contents $earlier)
  status=0
  sh -c "date() { command date -d '2027-01-07 $1' \"\$@\"; }
    $2
    $(from_readme 1)" 2>>backup.log || status=$?

  test "$(contents $earlier)" = "$before" || fail "the backup at $1 changed an earlier copy"
  made=$(find backups -mindepth 1 -maxdepth 1 ! -name '*.part' | grep -vxF "$earlier" || true)
  if [ $status -ne 0 ]; then
    test -z "$made" || fail "the backup at $1 failed, but left $made"
  else
    diff -r data/ "$made" || fail "the backup at $1 isn't whole"
    test -z "$(find "$made" -type l -o -type f -links +1)" || fail "$made isn't separate"
    test -z "$(find "$made" -perm /077)" || fail "other users can read $made"
  fi
}

add_test() {
  printf 'time,temperature_c,J1\n2027-01-05T09:00:00Z,25,1.7\nstring %s\n' "$1" >"$1.csv"
  upload 201 "$1.csv" string="$1" rate_minutes=180 interval_seconds=60
  mv reply.json "$1.json"
}

# These run README.md's other two commands on a copy.
restore() { from_readme 2 | sed "s|backups/grader-[0-9-]*|$1|" | sh; }
mend() { from_readme 3 | sed "s|backups/grader-[0-9-]*|$1|" | sh; }

# Expects just these strings' tests, with their recordings.
expect_tests() {
  start
  found=$(call "$site/tests" | grep -o '"string":"[^"]*' | cut -d '"' -f 4 | paste -s -d ' ')
  test "$found" = "$*" || fail "it has the tests \"$found\", and not \"$*\""
  for string; do expect_recording "$(ids_in "$string.json")" "$string.csv"; done
  stop
}

export MORE_DATA
for layout in folder link linked_blobs; do
  mkdir -m 700 "$layout" "$layout/backups" "$layout/elsewhere"
  cd "$layout"
  MORE_DATA=
  case $layout in
    link) ln -s "$PWD/elsewhere" data ;;
    linked_blobs) MORE_DATA=$PWD/elsewhere && mkdir -m 700 data && ln -s "$MORE_DATA" data/blobs ;;
  esac

  start
  sign_up
  add_test A
  stop
  back_up_at 09:00:00
  first=$made

  start
  add_test B
  stop
  back_up_at 09:00:00  # The clock was put back.
  back_up_at 10:00:00 'trap "" XFSZ; ulimit -f 8'  # The disk fills up.
  back_up_at 10:00:00
  back_up_at 11:00:00 'mkdir wrong && ln -s ../backups wrong && cd wrong'  # There's no data here.
  back_up_at 15:00:00
  second=$made

  echo damaged >"$(grep -Rl 'string A' data/blobs/)"
  mend "$first"
  if restore "$first" 2>>backup.log; then fail "a copy was restored over other data"; fi
  expect_tests A B

  rm -rf data elsewhere
  MORE_DATA=
  restore "$second"
  expect_tests A B

  rm -rf data
  restore "$first"
  expect_tests A
  cd ..
done
