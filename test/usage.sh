#!/bin/sh
# Asks the built program for help, and for a folder that isn't there.
. "$(dirname "$0")/helpers.sh"

expect_exit 2 build missing --deadline 1s
expect_text err 'no such file or folder'

expect_exit 0 --help
expect_text out usage
