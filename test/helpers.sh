# Checks that the scripts in this folder share. With no #! line, it isn't run as a test itself.

fail() {
  echo "$*" >&2
  exit 1
}

# Runs a command and checks its exit code. Its standard error is saved in the file err.
expect_exit() {
  expected_code=$1
  shift
  code=0
  "$@" 2> err || code=$?
  [ "$code" = "$expected_code" ] ||
    fail "$*: expected exit code $expected_code, but got $code: $(cat err)"
}

expect_text() {
  grep -qF -- "$2" "$1" || fail "expected '$2' in $1, but got: $(tail "$1")"
}

expect_last_line() {
  [ "$(tail -n 1 "$1")" = "$2" ] || fail "expected $1 to end with '$2', but got: $(tail -n 1 "$1")"
}
