# What the scripts in this folder share. It isn't run itself, since it doesn't begin with #!.

# Prints the line $1 until there are $2 of them.
repeat() { yes "$1" | head -n "$2"; }

# Runs a command, saves what it prints in the files out and err, and checks its exit code.
expect_exit() {
  expected_code=$1
  shift
  code=0
  "$@" > out 2> err || code=$?
  if [ "$code" != "$expected_code" ]; then
    echo "$*: expected exit code $expected_code, but got $code: $(cat err)"
    exit 1
  fi
}

# Fixes the file `in`, which has to become the same as `expected`, with the exit code $1 and the
# report $2.
expect_fix() {
  expect_exit "$1" timeout 60 "$PROGRAM" --fix in
  [ "$(cat out)" = "$2" ]
  cmp in expected
}

# Checks the file `in`, and leaves what that prints in `report`. Then it has to be fixed to
# `expected`, and to be clean.
expect_full_fix() {
  expect_exit 1 "$PROGRAM" in
  mv out report
  expect_fix 0 'in: fixed'
  expect_fix 0 ''
}
