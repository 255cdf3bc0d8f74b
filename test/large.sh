#!/bin/sh
# Runs the built program on large files of awkward shapes, and on a tree of many files.
set -eu
. "$(dirname "$0")/helpers.sh"

# 20 MB of code, with a departure of each kind in every block.
repeat "$(printf 'if (a) {\n    b(); \n\tc();\r\n    d();\n}')" 3000000 > in
repeat "$(printf 'if (a) {\n    b();\n    c();\n    d();\n}')" 3000000 > expected
expect_full_fix

# Nothing but line ends.
{ repeat '' 3000000; repeat "$(printf '\r')" 1000000; } > in
repeat '' 4000000 > expected
expect_full_fix
[ "$(cat report)" = 'in:3000001: ends in CRLF, expected LF (1000000 lines)' ]

# One line, with 5 MB each of indent, ink and trailing blanks.
run_of() { head -c 5000000 /dev/zero | tr '\0' "$1"; }
{ run_of '\t'; run_of x; run_of ' '; } > in
{ run_of '\t'; run_of x; } > expected
expect_full_fix

# 500,000 blocks with comments, after a line of 5 MB whose quotes and brackets never close.
scripts_indented_by() {
  printf "'"; repeat "(\\'a/*" 800000 | tr -d '\n'; echo ', #a'
  repeat "$(printf 'if a:  # b,\n%ba()\n# c \\\n%bb()' "$1" "$2")" 2000000
  printf 'if a:\n\tb()\n'
}
scripts_indented_by '\t' '    ' > in
scripts_indented_by '\t' '\t' > expected
expect_full_fix

# 100,000 muddled lines below a comment that never closes. A round for each would take minutes.
muddled_with() { printf '\ta:\n\t     /* b\n'; repeat "$(printf '\t\tc\n\t%bd' "$1")" 200000; }
muddled_with '    ' > in
muddled_with '\t' > expected
timeout 60 "$PROGRAM" --fix in > report
cmp in expected

# 200,000 verbatim regions.
repeat "$(printf 'wsfix:off \nwsfix:on ')" 400000 > in
repeat "$(printf 'wsfix:off \nwsfix:on')" 400000 > expected
expect_full_fix

# 500,000 blocks with blanks after a backslash, above one verbatim statement that has spaces.
blocks_ending_in() {
  repeat "$(printf 'if a:%b\n    b \\ \n        c' "$1")" 1500000
  printf '    # wsfix:off\n    d\n'
}
blocks_ending_in ' ' > split.py
blocks_ending_in '' > expected
printf '[split.py]\nindent_style = tab\n' > .editorconfig
expect_exit 1 "$PROGRAM" --fix split.py
cmp split.py expected
grep -qx 'split.py: indentation left alone: a verbatim line is indented with spaces' out
[ "$(grep -c ': note: blanks after a backslash$' out)" = 500000 ]

# 15 MB whose commonest ending only shows near its end, and a last line of 5 MB that has none.
printf '[in]\ninsert_final_newline = true\n' > .editorconfig
{ repeat a 3000000; repeat "$(printf 'a\r')" 3000001; run_of x; } > in
{ repeat "$(printf 'a\r')" 6000001; run_of x; printf '\r\n'; } > expected
expect_full_fix
[ "$(tail -n 1 report)" = 'in:6000002: no final newline' ]

# A last line of 5 MB that's trimmed away needs none.
{ echo a; run_of ' '; } > in
echo a > expected
expect_full_fix
[ "$(cat report)" = 'in:2: trailing blanks' ]

# More files than fit in one batch, which are reported in order.
mkdir tree
for name in $(seq 1000 1999); do printf 'a \n' > "tree/$name"; done
seq -f 'tree/%g: fixed' 1000 1999 > expected
"$PROGRAM" --fix tree > report
cmp report expected
[ "$(cat tree/* | wc -c)" = 2000 ]

# Enough files to share their syncs, in a tree that two runs fix at once. A run may find that the
# other has changed a file under it, which is an error.
make_trees() {
  rm -rf tree
  for folder in $(seq 10 39); do
    mkdir -p "tree/$folder"
    for name in $(seq 100 199); do printf 'a \n' > "tree/$folder/$name"; done
  done
}
expect_fixed_trees() {
  [ "$(ls -A tree/* | grep -c '^[1.]')" = 3000 ]
  [ "$(cat tree/*/* | wc -c)" = 6000 ]
}
make_trees
"$PROGRAM" --fix tree > one 2> errors_one &
"$PROGRAM" --fix tree > two 2> errors_two || true
wait
expect_fixed_trees
[ "$(cat one two | sort | uniq -u | grep -c ': fixed$')" = 3000 ]
[ "$(cat errors_one errors_two | grep -vc changed)" = 0 ]

# The same, with few files allowed open.
make_trees
(ulimit -n 40; "$PROGRAM" --fix tree > report)
expect_fixed_trees
sort -c report
