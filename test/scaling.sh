#!/bin/sh
# Checks that the built program, $PROGRAM, takes time about in step with a run's events. Each kind
# of fleet meets each kind of trouble, with few fatal groups and then with ten times as many.
set -eu

# The processor time that this script's commands have used, in milliseconds, goes in $used.
measure() {
  times > times
  used=$(awk -F '[ms ]' 'NR == 2 { printf "%d", (($1 + $4) * 60 + $2 + $5) * 1000 }' times)
}

# Runs the settings in $1 with $2 groups, and sets $events and $spent.
simulate() {
  { echo "$1" | tr ';' '\n'; seq "$2" | sed 's/.*/group g& m!/'; } > script
  measure
  before=$used
  events=$({ timeout 120 "$PROGRAM" --trace script; echo $? > code; } | wc -l)
  measure
  spent=$((used - before))
  [ "$(cat code)" = 0 ] || { echo "$1: $2 groups failed, or took over 120s"; exit 1; }
}

for fleet in \
  'blame 3' \
  'restart 2s;restart 2m w2 w3' \
  'workers w1 w2 w3 w4;blame 3;restart 1s w1;restart 1h w3 w4'
do
  for trouble in \
    '' \
    'at 0s crash w3' \
    'at 1m cut w2 for 30d' \
    'retries 1h;at 2h crash broker for 1h;at 0s drop 10% broker for 1d'
  do
    simulate "$fleet;$trouble" 1000
    few_events=$events
    few_spent=$spent
    simulate "$fleet;$trouble" 10000

    # An event may cost three times as much, and the times are only good to 20ms.
    if [ $((spent * few_events)) -gt $((3 * (few_spent + 20) * events)) ]; then
      echo "$fleet;$trouble: $few_events events took ${few_spent}ms, but $events took ${spent}ms"
      exit 1
    fi
  done
done
