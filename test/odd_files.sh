#!/bin/sh
# Puts a folder, a link or a named pipe that nothing writes to in place of each of a case's files.
. "$(dirname "$0")/helpers.sh"

build='build case --deadline 10s'
send='send case'

# Lists a document for each argument.
write_case() {
  documents=
  for id; do
    documents="$documents${documents:+,}{\"id\":\"$id\",\"title\":\"$id\",\"kind\":\"form\","
    documents="$documents\"essential\":true,\"text\":[\"Words.\"]}"
  done
  echo "{\"title\":\"Appeal\",\"argument\":[\"Facts.\"],\"documents\":[$documents]}" > case/case.json
}

# Makes case/ a copy of the folder $1, with a $kind in place of its file $2.
start_from() {
  what="a $kind as $2, in $1"
  rm -rf case
  cp -R "$1" case
  rm -f "case/$2"
  case $kind in
    pipe) mkfifo "case/$2" ;;
    folder) mkdir "case/$2" ;;
    link) mkfifo case/pipe && ln -s "$PWD/case/pipe" "case/$2" ;;
  esac
}

# The build has to reuse the last draft's conversion of b, unless this is where that was kept.
expect_set_aside() {
  expect_exit 0 $build
  [ -e "case/set-aside-1/${1#draft/}" ] || fail "it wasn't set aside"
  [ "$1" = draft/edition.json ] || ! grep -q '^b: ' err || fail 'b was converted again'
}

# The command line $1 has to stop, name the file $2 and change nothing.
expect_named() {
  expect_unchanged case expect_exit 2 $1
  expect_text err "$2"
}

what='setting up'
mkdir case
write_case a
expect_exit 0 $build
expect_exit 0 $send
cp -R case sent

# The second edition is ready to send.
write_case a b
expect_exit 0 $build
mv case drafted

# Its send was stopped before it had marked the draft.
cp -R drafted stopped
cp stopped/draft/edition.json stopped/last-sent.json

# Only edition-status.txt shows that the first edition was fixed.
cp -R sent renamed
mv renamed/sent-1 renamed/posted
rm renamed/last-sent.json

for kind in pipe folder link; do
  for file in $(cd drafted && echo *.json */*) draft/kept-pages.json draft/nothing-to-file.txt; do
    start_from drafted $file
    case $file in
      draft/*) expect_set_aside $file; expect_exit 0 $send ;;
      case.json | last-sent.json | sent-1/edition.json) expect_named "$build" $file ;;
      *) expect_exit 0 $build ;;
    esac

    start_from drafted $file
    case $file in
      draft/kept-pages.json | draft/nothing-to-file.txt) expect_exit 0 $send ;;
      draft/* | case.json | last-sent.json | sent-1/edition.json) expect_named "$send" $file ;;
      *) expect_exit 0 $send ;;
    esac
  done

  start_from sent sent-1/bundle.txt
  expect_named "$send" sent-1/bundle.txt

  start_from stopped draft/edition-status.txt
  expect_named "$send" draft/edition-status.txt
  expect_set_aside draft/edition-status.txt
  grep -q 'Edition 2 is fixed' case/sent-2/edition-status.txt || fail "the send wasn't finished"

  start_from renamed posted/edition-status.txt
  expect_named "$build" posted/edition-status.txt
done
