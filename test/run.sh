#!/bin/sh
# Runs the built program, $PROGRAM, on the demo, with real files, a real clock and a real signal.
set -eu

cp -r "$(dirname "$0")/../demo/." .
export TZ="NOON$(($(date -u +%-H) - 12))"  # The date mustn't change during the test.
options="--library library --archive archive --rack rack --slots 3 --records records"

wait_for() {
  for _ in $(seq 300); do
    if grep -qF "$1" messages; then return; fi
    sleep 0.1
  done
  echo "never said: $1"
  cat messages
  exit 1
}

mv rack/2 spare
echo stale > rack/1/0001-old.txt
: > messages
"$PROGRAM" $options --pickup 23:00 > printed 2> messages &
loader=$!
trap 'kill $loader 2> /dev/null || true' EXIT

wait_for "C101 is ready to mail, with label 1"
mv rack/1 mailed
mv spare rack/1
wait_for "C102 is ready to mail, with label 2"

kill -TERM $loader
status=0
wait $loader || status=$?
trap - EXIT
test $status = 143

test "$(echo $(ls mailed))" = "0001-kidnapped.txt 0002-catriona.txt cartridge.json"
cmp mailed/0002-catriona.txt archive/catriona.txt
test "$(echo $(ls rack/1))" = "0001-catriona.txt 0002-emma.txt cartridge.json"
grep -qF "2. Catriona, volume 2 [B2]" records/labels/1.txt
grep -qF "Cy Park [R3]: Through the Looking-Glass, volume 2 [B4] has to wait for Alice" printed

# This run ends by itself at pickup, and has nothing more to send.
"$PROGRAM" $options --pickup "$(date -d '3 seconds' +%T)" --margin 0s > printed 2> messages
test "$(head -n 1 printed)" = "Still waiting on $(date +%F): 1 reader"
