#!/bin/sh
# Tests the built program, $PROGRAM, with real processes and signals. It runs in an empty folder.
set -eu

export GAPFILL_SOCKET=daemon.sock
now=$(date +%s)
ago() { date -u -d "@$((now - $1 * 60))" +%FT%TZ; }

# wait_for TEST...: waits up to twenty seconds for the test to pass.
wait_for() {
  for _ in $(seq 200); do
    if "$@"; then return; fi
    sleep 0.1
  done
  echo "still not true: $*"
  cat log
  exit 1
}

# shows STATION OUTLINE
shows() {
  test "$("$PROGRAM" show "$1" --to "$(ago 0)" | awk '{ printf "%s %s, ", $3, $4 }')" = "$2, "
}

is_free() { "$PROGRAM" status "$1" | grep -q ' -$'; }
last_failed_by() { "$PROGRAM" check "$1" --within 3d | grep -q "  $2\$"; }
is_gone() { ! grep -qs '^State:[[:space:]]*[^Z[:space:]]' "/proc/$1/status"; }

start_daemon() {
  : > log
  "$PROGRAM" serve --state state --fetch ./fetch 2>> log &
  daemon=$!
  wait_for grep -q listening log
}

# Adds a live station that's missing the half hour from 50 to 20 minutes ago.
outage() {
  "$PROGRAM" add "$1" --keeps 3d --since "$(ago 60)"
  printf 'live %s %s %s\n' "$1" "$(ago 60)" "$(ago 50)" "$1" "$(ago 20)" "$(ago 0)" | "$PROGRAM" intake
}

cat > fetch <<END
#!/bin/sh
case \$1 in
  WHOLE) echo "\$2 \$3" ;;
  NONE) echo "none \$2 \$3"; kill -KILL \$\$ ;;
  PART) echo "$(ago 50) $(ago 40)"; echo "link dropped" >&2; exit 1 ;;
  CALLS) "$PROGRAM" late "\$@" ;;
  LEAVES) sleep 60 & echo "$(ago 50) $(ago 45)" ;;
  DIES) echo "$(ago 50) $(ago 45)"; kill -KILL \$\$ ;;
  SLOW)
    trap 'echo "$(ago 50) $(ago 45)"; exit 1' TERM
    sleep 60 &
    echo \$! > helper
    wait ;;
esac
END
chmod +x fetch

trap 'kill $daemon 2> /dev/null || true' EXIT
start_daemon
test "$(stat -c %a daemon.sock)" = 660

for station in WHOLE NONE PART CALLS LEAVES DIES SLOW; do outage $station; done
wait_for shows WHOLE "1h0m0s present"
wait_for shows NONE "10m0s present, 30m0s lost, 20m0s present"
wait_for shows CALLS "1h0m0s present"
wait_for shows PART "20m0s present, 20m0s pending, 20m0s present"
wait_for grep -q "link dropped" log

# A station is freed even if its command is killed, or leaves a process that holds its output open.
for station in LEAVES DIES; do
  wait_for shows $station "15m0s present, 25m0s pending, 20m0s present"
  wait_for is_free $station
done

# Their second tries fill nothing.
wait_for last_failed_by PART "exit 1"
wait_for last_failed_by DIES "signal 9"

# At SIGTERM, a retrieval gets to report what it has so far.
wait_for test -s helper
kill -TERM $daemon
wait $daemon
is_gone "$(cat helper)"
rm helper
start_daemon
shows SLOW "15m0s present, 25m0s pending, 20m0s present"

# Even SIGKILL leaves no process running, and loses nothing that was acknowledged.
"$PROGRAM" live SLOW "$(ago 1)" "$(ago 0)"
wait_for test -s helper
"$PROGRAM" late PART "$(ago 40)" "$(ago 20)"
kill -KILL $daemon
wait_for is_gone "$(cat helper)"
start_daemon
shows PART "1h0m0s present"
shows NONE "10m0s present, 30m0s lost, 20m0s present"

# Data still counts after the station has said that it has none.
"$PROGRAM" late NONE "$(ago 50)" "$(ago 40)"
shows NONE "20m0s present, 20m0s lost, 20m0s present"

rm fetch
outage NO-PROGRAM
wait_for last_failed_by NO-PROGRAM unstarted
