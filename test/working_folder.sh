#!/bin/sh
# Runs builds from each place where a shell might be. From draft/ or below it, a build is refused at
# once. From anywhere else, it works.
. "$(dirname "$0")/helpers.sh"

# From the folder $1, builds the appeal at $2 with the options after $3, and expects the exit code $3.
build_from() (
  what="from $1"
  cd "$1"
  appeal=$2 exit_code=$3
  shift 3
  expect_exit "$exit_code" build "$appeal" --deadline 1h "$@"
)

# The GP's letter hangs, so a build that began converting would have to be stopped.
expect_refused() {
  what="build $2, from $1"
  expect_unchanged alder build_from "$1" "$2" 2
  [ "$(cat out err)" = "bundle: a build replaces draft/, so run it from outside draft/" ] ||
    fail "it didn't say just that"
}

expect_built() {
  build_from "$1" "$2" 0 --attempt-limit 1ms
}

mkdir alder
sed 's/"seconds": 0\.[0-9]/"seconds": 0/' "$example" > alder/case.json
expect_built . alder

ln -s alder current
ln -s alder/draft shortcut
mkdir -p 'alder/draft/my letters/old'

for from in alder/draft 'alder/draft/my letters/old' current/draft shortcut; do
  for appeal in "$top/alder" "$top/current/"; do
    expect_refused "$from" "$appeal"
  done
done

expect_refused alder/draft ..
expect_refused 'alder/draft/my letters' ../..

for from in alder alder/draft-copy alder/set-aside-1 alder/old/draft birch/draft draft /; do
  mkdir -p $from
  expect_built $from "$top/current"
done

expect_built alder .

# A shell that was in draft/ during someone else's build is in a folder that no longer exists.
what='a build from a removed folder'
(
  cd alder/draft
  expect_built "$top" alder
  expect_exit 0 build "$top/alder" --deadline 1h --attempt-limit 1ms
)

# Not even a send that was stopped is finished by a build that's refused. Another send can do that.
cp alder/draft/edition.json alder/last-sent.json
expect_refused alder/draft ..
what='a send from alder/draft'
(cd alder/draft && expect_exit 0 send ..)
expect_built alder/sent-1 ..
