# What the scripts here share. Each keeps the program's latest output in the file `out`.

fail() { echo "$1"; cat out; exit 1; }
expect_text() { grep -qF -- "$1" out || fail "expected '$1' in:"; }
expect_count() { [ "$(grep -c -- "$2" out)" = "$1" ] || fail "expected $1 of '$2' in:"; }
expect_file() { [ "$(cat "$1")" = "$2" ] || fail "expected '$2' in $1"; }

# Runs the program with all the arguments but the first, which is the code that it should exit with.
expect_exit() {
  wanted=$1
  shift
  code=0
  "$PROGRAM" "$@" > out 2>&1 || code=$?
  [ "$code" = "$wanted" ] || fail "$* exited with $code"
}
