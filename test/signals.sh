#!/bin/sh
# Interrupts the built program while it has drafts.
set -eu

# Starts a fix of `tree`, sends the signal $1 once the folder $3 has a draft or the file $4 is fixed,
# and expects the exit code $2. The report is longer than a pipe holds, and isn't read until then, so
# the run can't end too soon.
interrupt() {
  rm -f pipe
  mkfifo pipe
  env --default-signal "$PROGRAM" --fix tree > pipe 2> errors &
  program=$!
  exec 3< pipe
  until ls -A "$3" | grep -q '^\.' || [ "$(head -n 1 "$4")" = a ]; do kill -0 "$program"; done
  kill -s "$1" "$program"
  timeout 10 cat <&3 > report
  code=0
  wait "$program" || code=$?
  [ "$code" = "$2" ] || { echo "$1: expected exit code $2, but got $code"; exit 1; }
  [ ! -s errors ] || { echo "$1: expected no error, but got: $(cat errors)"; exit 1; }
  drafts=$(find tree -name '.*' | wc -l)
  [ "$drafts" = 0 ] || { echo "$1: $drafts drafts were left"; exit 1; }
}

make_tree() {
  rm -rf tree
  for folder in $(seq 100 299); do
    mkdir -p "tree/$folder"
    for name in $(seq 100 199); do printf 'a \n' > "tree/$folder/$name"; done
  done
}

# Each file is old or fixed.
expect_whole_files() { [ "$(cat tree/*/* | grep -cx 'a \?')" = 20000 ]; }

for signal in 'INT 130' 'TERM 143' 'HUP 129'; do
  make_tree
  interrupt $signal tree/110 tree/110/100
  expect_whole_files
done

# A large file's draft is removed while it's being written or synced.
make_tree
mkdir tree/000
{ echo 'a '; yes 'b' | head -n 50000000; } > tree/000/large
interrupt INT 130 tree/000 tree/000/large
[ "$(tail -n +2 tree/000/large | wc -c)" = 100000000 ]
