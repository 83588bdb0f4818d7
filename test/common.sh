# What the scripts in test/ and slow/ share. It has no #! line, so it isn't run as a test itself.
# Each function works in the current folder, which has the server's data, its log and the cookies.
set -e

project=$(cd "$(dirname "$0")/.." && pwd)
trap 'kill $server 2>/dev/null || true' EXIT

start() {
  DATA=data "$PROGRAM" >>server.log 2>&1 &
  server=$!
  curl -fsS -o /dev/null --retry 30 --retry-delay 1 --retry-connrefused "$URL/healthz" 2>/dev/null
}

stop() { kill $server; wait $server; }
crash() { kill -9 $server; wait $server || true; }

# Both take curl's arguments. `call` fails if the server refuses the request.
send() { curl -sS -b cookies -c cookies "$@"; }
call() { send -f "$@"; }

# expect FILE TEXT
expect() { grep -qF "$2" "$1" || { echo "expected $2 in:"; cat "$1" server.log; exit 1; }; }

# Prints each id in some JSON, which is read from a file or from standard input.
ids_in() { grep -o '"id":"[^"]*' "$@" | cut -d '"' -f 4; }

# Both sign Ann in, and set $site to the address of her one site. The first makes it, in new data.
sign_up() {
  call "$URL/join" -d 'name=ann&password=a+long+password' -o /dev/null
  site=$URL/sites/$(call "$URL/sites" -H 'content-type: application/json' -d '{"name":"Depot"}' |
    ids_in)
}

log_in() {
  call "$URL/login" -d 'name=ann&password=a+long+password' -o /dev/null
  site=$URL/sites/$(call "$URL/sites" | ids_in)
}

# upload STATUS RECORDING FIELD=VALUE...
# Sends a form with an end voltage of 1.75, expects that status, and leaves the reply in reply.json.
upload() {
  expected_status=$1 recording=$2
  shift 2
  for field; do shift; set -- "$@" -F "$field"; done
  got=$(send "$site/tests" -F recording=@"$recording" -F end_volts=1.75 "$@" \
    -o reply.json -w '%{http_code}')
  test "$got" = "$expected_status" ||
    { echo "expected $expected_status, and got $got:"; cat reply.json server.log; exit 1; }
}

# expect_recording ID FILE
expect_recording() { call "$site/tests/$1/recording" | cmp - "$2"; }

# readme_block HEADING N
# Prints the nth indented block that follows this heading in README.md, without its indent.
readme_block() {
  awk -v RS= -v heading="# $1" -v n="$2" \
    '/^#/ && index($0, heading) { on = 1 } on && /^    / && ++seen == n' "$project/README.md" |
    sed 's/^    //'
}
