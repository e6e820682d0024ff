# Shared by the scripts in this folder.

die() { echo "$*"; exit 1; }

# Runs a command, saves what it prints in the files out and err, and checks its exit code.
expect_exit() {
  expected_code=$1
  shift
  code=0
  "$@" > out 2> err || code=$?
  [ "$code" = "$expected_code" ] || die "$*: expected exit code $expected_code, but got $code: $(cat err)"
}

expect_text() { grep -qF -- "$2" "$1" || die "expected '$2' in $1, but got: $(cat "$1")"; }

# Checks a folder's names that aren't hidden, which are given with spaces between them.
expect_names() {
  names=$(ls "$1" | LC_ALL=C sort | paste -sd ' ')
  [ "$names" = "$2" ] || die "expected '$2' in $1, but got '$names'"
}

# Checks that a saved folder has exactly the files in work/.
expect_work() { diff -r -x .homeward.json work "$1"; }

# Checks the same of a working folder.
expect_opened() { diff -r -x .homeward-opened.json work "$1"; }

homeward() { "$PROGRAM" -p film -f usb -f local "$@"; }
