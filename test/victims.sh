#!/bin/sh
# The victims really are stuck on what their complaints say, and finish once that's gone.
set -eu

# Starts a helper with this job, and waits until it's ready. Its process ID is left in $started.
start_helper() {
  : > said
  echo "$1" | "$PROGRAM" --helper > said 3>&- &
  started=$!
  for _ in $(seq 200); do
    if grep -q ready said; then return; fi
    sleep 0.1
  done
  echo "the helper for $1 never got ready"
  exit 1
}

# The victim has to be waiting until the culprit is killed, and then to finish by itself.
expect_cure() {
  sleep 1
  grep -q '^State:.[SR]' "/proc/$victim/status" || { echo "the $1 wasn't stuck"; exit 1; }
  kill -KILL "$culprit"
  wait "$victim"
}

culprit='' victim=''
trap 'kill -KILL $culprit $victim 2> /dev/null || true' EXIT

mkfifo report.pipe
exec 3<> report.pipe
start_helper '{"suspect":{"signs":["pipes"]}}'
culprit=$started
start_helper '"report"'
victim=$started
exec 3>&-
expect_cure report

: > ledger
start_helper '{"suspect":{"signs":["locks","state"]}}'
culprit=$started
kill -STOP "$culprit"
start_helper '"payroll"'
victim=$started
expect_cure payroll
culprit='' victim=''
