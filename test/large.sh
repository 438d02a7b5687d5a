#!/bin/sh
# Runs large scripts through the built program, $PROGRAM.
set -eu

# Runs the script on standard input for up to $1 seconds, and checks that the report has each of the
# other arguments as a line.
expect_within() {
  timeout "$1" "$PROGRAM" > out || { echo "it failed or took over $1s, for '$2'"; exit 1; }
  shift
  for line in "$@"; do
    grep -qxF -- "$line" out || { echo "expected '$line', but got:"; grep -v '^ ' out; exit 1; }
  done
}

expect_lines() { expect_within 120 "$@"; }

# Prints $1 groups that each have the messages in $2.
groups() {
  awk -v count="$1" -v messages="$2" 'BEGIN { for (g = 0; g < count; g++) print "group g" g, messages }'
}

# A million messages on a bad network, where the 61st of every hundred in 1,000 groups is fatal.
healthy=$(seq -s ' ' 1 100)
{
  echo "workers $(seq -s ' ' 1 100)"
  echo 'batch 16'
  echo 'blame 3'
  echo 'at 0s drop 10% broker for 1d'
  echo 'at 0s duplicate 10% broker for 1d'
  echo 'at 0s delay 500ms broker for 1d'
  groups 9000 "$healthy"
  groups 1000 "$(echo "$healthy" | sed 's/ 61 / 61! /')" | sed 's/^group g/group bad/'
} | expect_lines 'Completed: 960,000' 'Set aside: 1,000' 'Waiting behind a set-aside message: 39,000'

# Every message is fatal, and has to crash every worker.
{ echo 'blame 3'; groups 100000 'm!'; } | expect_lines 'Completed: 0' 'Set aside: 100,000'

# The same, but there's only one worker left, which is a witness against everything in line.
{ echo 'workers a b'; echo 'at 0s crash b'; groups 10000 'm!'; } |
  expect_lines 'Set aside: 0' 'Unfinished: 10,000'

# Two workers have crashed on every message, and the third is dead or away for a month.
{ echo 'blame 3'; echo 'at 0s crash w3'; groups 100000 'm!'; } |
  expect_within 60 '100,000 messages in 100,000 groups, stuck for good with work still to do.'
{ echo 'blame 3'; echo 'at 0s crash w3 for 30d'; groups 100000 'm!'; } |
  expect_within 20 'Set aside: 100,000'

# One fast worker gets through the whole line long before the slow ones do.
{ echo 'restart 2s'; echo 'restart 2m w2 w3'; groups 20000 'm!'; } |
  expect_within 20 'Set aside: 20,000'

# Each release comes after a quiet hour, and wakes one worker of a thousand. Only if its group is
# tried at once is the next message set aside in time for its own release.
{
  echo "workers $(seq -s ' ' 1 1000)"
  echo 'blame 1'
  groups 5000 'a! b! c'
  awk 'BEGIN { for (g = 0; g < 5000; g++) print "at " g + 1 "h release g" g " a\nat " g + 1 "h30s release g" g " b" }'
} | expect_lines 'Completed: 5,000' 'Released by the operator: 10,000'

# Thousands of messages are held back at once.
{ echo "workers $(seq -s ' ' 1 10000)"; echo 'restart 10m'; groups 3000 'a b x! c'; } |
  expect_lines 'Completed: 6,000' 'Set aside: 3,000'

# Every message uses up its standing retries, and the first of each waits for the broker.
{ echo 'retries 100d 0s 1h'; echo 'at 50d crash broker for 100d'; groups 100000 'm!'; } |
  expect_lines 'Set aside: 100,000' 'Retried by the operator: 100,000' '  g99999 m: 3 retries, set aside'

# Every message is repaired and retried by the script, which cancels its standing retry.
{
  echo 'retries 1y'
  groups 100000 'a m! z'
  awk 'BEGIN { for (g = 0; g < 100000; g++) print "at 100d repair g" g " m\nat 100d retry g" g " m" }'
} | expect_lines 'Completed: 300,000' 'Retried by the operator: 100,000' '  g99999 m: 1 retry, completed'

# One message has a very long list.
{ echo "retries $(seq -s ' ' -f '%gus' 1 100000)"; echo 'group g x!'; } |
  expect_lines '  g x: 100,000 retries, set aside'

# Thousands of messages are held back at once, by workers that each have their own restart time.
{
  echo "workers $(seq -s ' ' 1 10000)"
  awk 'BEGIN { for (w = 1; w <= 10000; w++) print "restart " w * 7919 % 600000 "ms " w }'
  groups 3000 'a b x! c'
} | expect_lines 'Completed: 6,000' 'Set aside: 3,000'

# A very large fleet is named on one line, and has a very large number of groups.
fleet=$(seq -s ' ' 1 100000)
{ echo "workers $fleet"; echo "restart 1s $fleet"; groups 100000 'm!'; } |
  expect_lines 'Completed: 0' 'Set aside: 100,000'

# The shortest and the longest restart times meet.
{ echo 'blame 3'; echo 'restart 1000y w1 w2'; echo 'restart 0s w3'; echo 'group g a x! b'; } |
  expect_lines 'Completed: 1' 'Set aside: 1'
