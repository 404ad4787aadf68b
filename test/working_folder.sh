#!/bin/sh
# Runs builds from inside draft/, which a build can't replace while the shell is there.
set -eu

top=$PWD

fail() {
  echo "$what: $1: $(cat "$top/out" "$top/err")"
  exit 1
}

# From the folder $1, builds the appeal at $2 with the options after $3, and expects the exit code $3.
build_from() {
  what="build $2, from $1"
  from=$1 appeal=$2 expected_code=$3
  shift 3
  code=0
  (cd "$from" && timeout 20 "$PROGRAM" build "$appeal" --deadline 1h "$@") > out 2> err || code=$?
  [ "$code" = "$expected_code" ] || fail "expected exit code $expected_code, but got $code"
}

# The GP's letter hangs, so a build that began converting would have to be stopped.
expect_refused() {
  names=$(ls -AiR alder)
  build_from "$1" "$2" 2
  [ "$(cat out err)" = "bundle: a build replaces draft/, so run it from outside draft/" ] ||
    fail "it didn't say just that"
  [ "$(ls -AiR alder)" = "$names" ] || fail 'it changed the folder'
}

expect_built() {
  build_from "$1" "$2" 0 --attempt-limit 1ms
}

mkdir alder
sed 's/"seconds": 0\.[0-9]/"seconds": 0/' "$(dirname "$0")/../example/case.json" > alder/case.json
expect_built . alder

expect_refused alder/draft "$top/alder"
