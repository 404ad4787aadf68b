#!/bin/sh
# Takes the example through two editions, whose filing lists have to be those in README.md.
. "$(dirname "$0")/helpers.sh"

expect_in_readme() {
  shown=$(sed 's/^    //' "$project/README.md")
  case $shown in
    *"$(cat out)"*) ;;
    *) fail "README.md doesn't show this" ;;
  esac
}

mkdir case
cp "$example" case/

# The decision can't be converted this quickly.
expect_exit 1 build case --deadline 200ms
expect_text out 'decision is essential'
test ! -e case/draft/bundle.txt
expect_exit 1 send case

# The GP's letter hangs, so this takes until just before the deadline.
echo mine > case/draft/notes.txt
expect_exit 0 build case --deadline 6s
expect_text case/set-aside-1/notes.txt mine
expect_text out 'READY: 13 pages, 1 gap.'
expect_in_readme
diff out case/draft/filing-list.txt
expect_text case/draft/bundle.txt 'see the gap at page 11'
expect_exit 0 send case

# With an attempt limit, it doesn't wait for the deadline.
expect_exit 0 build case --deadline 1h --attempt-limit 200ms
expect_text out 'stopped at the attempt limit'

sed 's/"hangs"/"converts"/' "$example" > case/case.json
expect_exit 0 build case --deadline 1m
expect_text out '11A-11B  Letter from Dr Okafor'
expect_in_readme
expect_exit 0 send case
expect_text case/sent-2/bundle.txt '(page 11B)'
