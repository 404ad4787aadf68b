#!/bin/sh
# Runs the built program while nobody reads what it prints, as in a terminal that's paused.
. "$(dirname "$0")/helpers.sh"

# Runs the program with both outputs in a full pipe, which isn't read until the command $1 succeeds.
# Then it saves what was printed in the file out, and checks that the exit code is 0.
run_paused_until() {
  condition=$1
  shift
  rm -f held_up
  {
    head -c 2000000 /dev/zero &
    sleep 0.2
    code=0
    "$PROGRAM" "$@" 2>&1 || code=$?
    echo $code > code
    wait
  } | {
    timeout 20 sh -c "until $condition; do sleep 0.1; done" > /dev/null 2>&1 || touch held_up
    tr -d '\000' > out
  }

  [ ! -e held_up ] || fail "$*: '$condition' had to wait until the output was read"
  [ "$(cat code)" = 0 ] || fail "$*: the exit code was $(cat code)"
}

mkdir case
cp "$example" case/
run_paused_until 'test -e case/draft/bundle.txt' build case --deadline 3s
expect_text out 'READY: 13 pages, 1 gap.'
expect_text out 'claim-form: 3 pages'

# A run that's waiting to print doesn't keep the folder from the next one.
rm -r case/draft
run_paused_until 'test -e case/draft && "$PROGRAM" send case' \
  build case --deadline 1m --attempt-limit 1s
run_paused_until 'sleep 1 && "$PROGRAM" build case --deadline 1m --attempt-limit 1ms' send case
expect_text out 'Edition 1 is fixed.'

# A build has more to say of a damaged draft, a caseworker's file and a send that was stopped. And
# Stet's runtime would speak up if it followed a link out of the folder.
ln -s .. case/outside
echo damaged > case/draft/kept-pages.json
echo mine > case/draft/notes.txt
run_paused_until 'grep -q by_id case/draft/kept-pages.json' \
  build case --deadline 1m --attempt-limit 1ms
expect_text out 'not using the last draft'
expect_text out 'moved draft/notes.txt'

rm -r case/draft
mv case/sent-1 case/draft
run_paused_until 'test -e case/draft/nothing-to-file.txt' \
  build case --deadline 1m --attempt-limit 1ms
expect_text out 'an earlier send fixed edition 1'

mkdir many
awk 'BEGIN {
  printf "{\"title\":\"Many\",\"argument\":[\"Facts.\"],\"documents\":["
  for (i = 0; i < 2000; i++) {
    printf "%s{\"id\":\"medical-record-from-the-surgery-%d\",", (i ? "," : ""), i
    printf "\"title\":\"Record\",\"kind\":\"form\",\"essential\":false,\"text\":[\"Seen.\"]}"
  }
  print "]}"
}' > many/case.json
run_paused_until 'test -e many/draft/bundle.txt' build many --deadline 10s
expect_text out ' pages, 0 gaps.'
test "$(grep -c '^medical-record-.*: 1 page$' out)" = 2000
