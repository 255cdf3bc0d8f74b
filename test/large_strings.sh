#!/bin/sh
# Runs the built program on large files with many strings, and with very long ones.
set -eu
. "$(dirname "$0")/helpers.sh"

# 500,000 blocks with a docstring each, and then a string of 20 MB that a wrapped line follows.
# It's only the blocks below those that give tabs the most votes.
docstrings_indented_by() {
  echo '#!/usr/bin/python3'
  repeat "$(printf 'if a:\n%b"""b \n  c:\n\t d """%b\n%be' "$1" "$2" "$1")" 2500000
  echo 'f("""'; repeat '  g ' 4000000; printf '""",\n    h)\n'
}
{ docstrings_indented_by '    ' ' '; repeat "$(printf 'if a:\n\tb')" 2000002; } > in
{ docstrings_indented_by '\t' ''; repeat "$(printf 'if a:\n\tb')" 2000002; } > expected
expect_full_fix

# A line of 5 MB whose arithmetic never closes, 500,000 here-documents, and one of 20 MB.
documents_ending_in() {
  echo '#!/bin/sh'
  repeat '((a) ' 1000000 | tr -d '\n'; repeat '<<A ' 500000 | tr -d '\n'; echo "<<B$1"
  repeat "$(printf ' a \nA')" 1000000
  repeat "it's " 4000000; printf 'B\nc%s\n' "$1"
}
documents_ending_in ' ' > in
documents_ending_in '' > expected
expect_full_fix

# The same with no end to the last, whose `<<` is far from the end of the file.
documents_ending_in ' ' | grep -vx B > in
cp in expected
expect_fix 1 'in:2: left alone: a string never closes'
