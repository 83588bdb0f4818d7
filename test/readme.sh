#!/bin/sh
# Runs README.md's examples as they're written there, and compares what comes back.
. "$(dirname "$0")/common.sh"

run() { eval "$(readme_block "$@" | sed "s|127.0.0.1:8080|$URL|g")"; }

start
run 'Grading a first test' 2 >reply.json
sed -E 's/("id":"|"uploaded_(by|at)":")[^"]*/\1…/g; s#/(sites|tests)/[^/]*#/\1/…#g' reply.json >seen
readme_block 'Grading a first test' 3 | tr -d ' \n' | diff - seen

run 'Grading a first test' 4
expect history.csv '"watch","87.6","85.0"'

run 'With a load' 1 >reply.json
expect reply.json '"grade":"pass","corrected_percent":100.0,'
expect reply.json '"stopped":true'

run 'Withdrawing a mistaken test' 1
call "$URL/sites/$SITE/tests?string=B" -o left.json
expect left.json '{"tests":[],"next":null}'
stop
