#!/bin/sh
# A build stays in its folder when a link to it is pointed elsewhere, or another takes its name.
. "$(dirname "$0")/helpers.sh"

for switch in 'ln -sfn birch current' 'mv alder archived && mv birch alder'; do
  rm -rf alder birch archived
  mkdir alder birch
  cp "$example" alder/
  echo 'Birch' > birch/case.json
  ln -sfn alder current
  "$PROGRAM" build current --deadline 1m --attempt-limit 4s > out 2> err &
  sleep 2
  eval "$switch"
  wait $!
  test "$(ls current)" = case.json
  diff out */draft/filing-list.txt
done
