# What the scripts share. Each starts in an empty folder, with the built program's path in $PROGRAM.
set -eu

top=$PWD
project=$(cd "$(dirname "$0")/.." && pwd)
example="$project/example/case.json"

# A script may set this to say what it's trying.
what=

# Stops the script, and shows what the last run printed.
fail() {
  echo "${what:+$what: }$1"
  cat "$top/out" "$top/err" 2> /dev/null || true
  exit 1
}

# expect_exit CODE ARGUMENT...
# Runs the program, saves what it prints in the files out and err, and checks its exit code. That's
# 124 if it had to be stopped.
expect_exit() {
  expected_code=$1
  shift
  code=0
  timeout 20 "$PROGRAM" "$@" > "$top/out" 2> "$top/err" || code=$?
  [ "$code" = "$expected_code" ] || fail "$*: expected exit code $expected_code, but got $code"
}

# expect_text FILE TEXT
expect_text() {
  grep -qF -- "$2" "$1" || fail "expected '$2' in $1, but got: $(cat "$1")"
}

# expect_unchanged FOLDER COMMAND...
# The command has to leave all the names in the folder as they were.
expect_unchanged() {
  watched=$1
  shift
  names=$(ls -AiR "$watched")
  "$@"
  [ "$(ls -AiR "$watched")" = "$names" ] || fail "it changed $watched/"
}
