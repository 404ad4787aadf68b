#!/bin/sh
# Runs builds from each place where a shell might be. From draft/ or below it, a build is refused at
# once. From anywhere else, it works.
set -eu

top=$PWD

fail() {
  echo "$what: $1: $(cat "$top/out" "$top/err")"
  exit 1
}

# From the folder $1, builds the appeal at $2 with the options after $3, and expects the exit code $3.
build_from() {
  what="build $2, from $1"
  from=$1 appeal=$2 expected_code=$3
  shift 3
  code=0
  (cd "$from" && timeout 20 "$PROGRAM" build "$appeal" --deadline 1h "$@") > out 2> err || code=$?
  [ "$code" = "$expected_code" ] || fail "expected exit code $expected_code, but got $code"
}

# The GP's letter hangs, so a build that began converting would have to be stopped.
expect_refused() {
  names=$(ls -AiR alder)
  build_from "$1" "$2" 2
  [ "$(cat out err)" = "bundle: a build replaces draft/, so run it from outside draft/" ] ||
    fail "it didn't say just that"
  [ "$(ls -AiR alder)" = "$names" ] || fail 'it changed the folder'
}

expect_built() {
  build_from "$1" "$2" 0 --attempt-limit 1ms
}

mkdir alder
sed 's/"seconds": 0\.[0-9]/"seconds": 0/' "$(dirname "$0")/../example/case.json" > alder/case.json
expect_built . alder

ln -s alder current
ln -s alder/draft shortcut
mkdir -p 'alder/draft/my letters/old'

for from in alder/draft 'alder/draft/my letters/old' current/draft shortcut; do
  for appeal in "$top/alder" "$top/current/"; do
    expect_refused "$from" "$appeal"
  done
done

expect_refused alder/draft ..
expect_refused 'alder/draft/my letters' ../..

for from in alder alder/draft-copy alder/set-aside-1 alder/old/draft birch/draft draft /; do
  mkdir -p $from
  expect_built $from "$top/current"
done

expect_built alder .

# A shell that was in draft/ during someone else's build is in a folder that no longer exists.
what='a build from a removed folder'
(
  cd alder/draft
  (cd "$top" && expect_built . alder)
  "$PROGRAM" build "$top/alder" --deadline 1h --attempt-limit 1ms
) > out 2> err || fail "it didn't build"

# Not even a send that was stopped is finished by a build that's refused. Another send can do that.
cp alder/draft/edition.json alder/last-sent.json
expect_refused alder/draft ..
(cd alder/draft && "$PROGRAM" send ..) > out 2> err || fail "send didn't work there"
expect_built alder/sent-1 ..
