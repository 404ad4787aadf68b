#!/bin/sh
# A sent folder is found under a name that isn't UTF-8, and among links that lead nowhere useful.
. "$(dirname "$0")/helpers.sh"

mkdir case
cp "$example" case/
expect_exit 0 build case --deadline 1m --attempt-limit 2s
expect_exit 0 send case
sed 's/"hangs"/"converts"/' "$example" > case/case.json
expect_exit 0 build case --deadline 1m
expect_exit 0 send case

ln -s .. case/outside
ln -s loop case/loop
posted="case/post$(printf '\351')"
mv case/sent-2 "$posted"
rm case/last-sent.json
expect_exit 2 build case --deadline 1m
expect_text err 'has to be named sent-2 again'
mv "$posted" case/sent-2
expect_exit 0 build case --deadline 1m
