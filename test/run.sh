#!/bin/sh
# Tests the output and exit codes of the built program, $PROGRAM. It runs in an empty folder.
set -eu
. "$(dirname "$0")/helpers.sh"

expect_text() {
  grep -qF -- "$2" "$1" || { echo "expected '$2' in $1, but got: $(cat "$1")"; exit 1; }
}

printf 'a \r\nb\nc\n' > in
printf 'a\nb\nc\n' > expected
chmod 751 in
expect_exit 1 "$PROGRAM" in
expect_text out 'in:1: trailing blanks'
expect_exit 0 "$PROGRAM" --fix in
cmp expected in
[ "$(stat -c %a in)" = 751 ]

# A clean file isn't written again.
inode=$(stat -c %i in)
expect_exit 0 "$PROGRAM" --fix in
[ "$(stat -c %i in)" = "$inode" ]

# A walk follows no link, opens no pipe, and copes with any name. A link that's named is followed.
mkdir tree outside
printf 'a \n' > outside/file
ln -s ../outside/file tree/link
ln -s ../outside tree/folder_link
mkfifo tree/pipe
odd_name=$(printf 'tree/\377\n\033')
mkdir "$odd_name"
printf 'a \n' > "$odd_name/file"
printf '[*]\nend_of_line = crlf\n' > outside/shared_settings
ln -s "$PWD/outside/shared_settings" "$odd_name/.editorconfig"
expect_exit 0 "$PROGRAM" --fix tree
[ "$(wc -l < out)" = 1 ]
printf 'a\r\n' | cmp - "$odd_name/file"
printf 'a \n' | cmp - outside/file
expect_exit 0 "$PROGRAM" --fix tree/link
[ -L tree/link ]
printf 'a\n' | cmp - outside/file
printf 'a \n' > outside/file
expect_exit 0 "$PROGRAM" --fix ./tree/./link
printf 'a\n' | cmp - outside/file
expect_exit 2 "$PROGRAM" tree/pipe

# Many files may be named one by one, as by `git ls-files`.
mkdir named
for name in $(seq 100 299); do printf 'a \n' > "named/$name"; done
expect_exit 0 "$PROGRAM" --fix named/*
[ "$(cat named/* | wc -c)" = 400 ]
[ ! -s err ] || { echo "expected no error, but got: $(cat err)"; exit 1; }

expect_exit 2 "$PROGRAM" missing
expect_text err 'no such file or folder'

expect_exit 0 "$PROGRAM" --help
expect_text out usage
