#!/bin/sh
# Takes the example through the built program, $PROGRAM. It runs in an empty folder.
. "$(dirname "$0")/helpers.sh"

mkdir case
cp "$example" case/

# The decision can't be converted this quickly.
expect_exit 1 build case --deadline 200ms
expect_text out 'decision is essential'
test ! -e case/draft/bundle.txt
expect_exit 1 send case

# The GP's letter hangs, so this takes until just before the deadline.
echo mine > case/draft/notes.txt
expect_exit 0 build case --deadline 6s
expect_text case/set-aside-1/notes.txt mine
expect_text out 'READY: 13 pages, 1 gap.'
diff out case/draft/filing-list.txt
expect_text case/draft/bundle.txt 'see the gap at page 11'
expect_exit 0 send case

# With an attempt limit, it doesn't wait for the deadline.
expect_exit 0 build case --deadline 1h --attempt-limit 200ms
expect_text out 'stopped at the attempt limit'

sed 's/"hangs"/"converts"/' "$example" > case/case.json
expect_exit 0 build case --deadline 1m
expect_text out '11A-11B  Letter from Dr Okafor'
expect_exit 0 send case
expect_text case/sent-2/bundle.txt '(page 11B)'

# A sent folder is found under a name that isn't UTF-8, and among links that lead nowhere useful.
ln -s .. case/outside
ln -s loop case/loop
posted="case/post$(printf '\351')"
mv case/sent-2 "$posted"
rm case/last-sent.json
expect_exit 2 build case --deadline 1m
expect_text err 'has to be named sent-2 again'
mv "$posted" case/sent-2
expect_exit 0 build case --deadline 1m

# A build stays in its folder when a link to it is pointed elsewhere, or another takes its name.
for switch in 'ln -sfn birch current' 'mv alder archived && mv birch alder'; do
  rm -rf alder birch archived
  mkdir alder birch
  cp "$example" alder/
  echo 'Birch' > birch/case.json
  ln -sfn alder current
  "$PROGRAM" build current --deadline 1m --attempt-limit 4s > out 2> err &
  sleep 2
  eval "$switch"
  wait $!
  test "$(ls current)" = case.json
  diff out */draft/filing-list.txt
done

expect_exit 2 build missing --deadline 1s
expect_text err 'no such file or folder'

expect_exit 0 --help
expect_text out usage
