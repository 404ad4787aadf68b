#!/bin/sh
# Puts named pipes in place of the program's own files. Nothing ever writes to them.
set -eu

fail() {
  echo "$what: $1: $(cat out err)"
  exit 1
}

# Runs build or send on case/, and checks its exit code. That's 124 if it had to be stopped.
expect_exit() {
  code=0
  if [ "$2" = build ]; then options='--deadline 10s'; else options=; fi
  timeout 20 "$PROGRAM" "$2" case $options > out 2> err || code=$?
  [ "$code" = "$1" ] || fail "expected $2 to exit with $1, but got $code"
}

# Lists a document for each argument.
write_case() {
  documents=
  for id; do
    documents="$documents${documents:+,}{\"id\":\"$id\",\"title\":\"$id\",\"kind\":\"form\","
    documents="$documents\"essential\":true,\"text\":[\"Words.\"]}"
  done
  echo "{\"title\":\"Appeal\",\"argument\":[\"Facts.\"],\"documents\":[$documents]}" > case/case.json
}

# Makes case/ a copy of the folder $1, with a pipe as its file $2.
start_from() {
  what="a pipe as $2, in $1"
  rm -rf case
  cp -R "$1" case
  rm -f "case/$2"
  mkfifo "case/$2"
}

expect_set_aside() {
  expect_exit 0 build
  [ -e "case/set-aside-1/${1#draft/}" ] || fail "it wasn't set aside"
  expect_exit 0 send
}

expect_named() {
  expect_exit 2 "$1"
  grep -qF "$2" err || fail "$1 didn't name it"
}

# The second edition is ready to send.
what='setting up'
mkdir case
write_case a
expect_exit 0 build
expect_exit 0 send
write_case a b
expect_exit 0 build
mv case drafted

for file in draft/kept-pages.json draft/edition.json; do
  start_from drafted $file
  expect_set_aside $file
done

start_from drafted draft/bundle.txt
expect_named send draft/bundle.txt

start_from drafted last-sent.json
expect_named build last-sent.json
expect_named send last-sent.json
