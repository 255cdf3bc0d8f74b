#!/bin/sh
# Runs the built program on large scripts, and on large comments.
set -eu
. "$(dirname "$0")/helpers.sh"

# 1,000,000 statements below a wrapped line at the margin, and then one that has 5,000,000 brackets.
printf 'root = true\n[in]\nindent_style = tab\nindent_size = 4\n' > .editorconfig
statements_indented_by() {
  printf '#!/usr/bin/python3\nif a:\n'
  repeat "$(printf '%bb = f(1,\n2),' "$1")" 2000000
  repeat '(' 2500000; repeat '),' 2500000
  printf 'if a:\n%bb()\n' "$1"
}
statements_indented_by '    ' > in
statements_indented_by '\t' > expected
expect_fix 0 'in: fixed'

# A comment of 20 MB, and then a `/*` that nothing closes, above 1,000,000 lines of code.
code_indented_by() {
  echo 'int a; /*'; repeat "$(printf 'Usage:\n    b')" 3000000; echo '*/ rm /*'
  repeat "$(printf '%bc();' "$1")" 1000000
}
code_indented_by '    ' > in
code_indented_by '\t' > expected
expect_fix 0 'in: fixed'

# 200,000 blocks that each have another indent, and only then one that tabs of 8 can't stand for.
printf 'tab_width = 8\n' >> .editorconfig
{
  echo '#!/usr/bin/python3'
  awk 'BEGIN {
    for (n = 0; n < 200000; n++) {
      indent = ""
      for (bits = n + 262144; bits > 0; bits = int(bits / 2)) indent = indent (bits % 2 ? "\t" : " ")
      print "if a:\n" indent "b()"
    }
  }'
  printf 'if a:\n    if b:\n        c()\n'
} > in
cp in expected
expect_fix 1 "in: indentation left alone: a block's indent isn't a whole number of tabs of 8"

# 1,000,000 blocks that get a new step, and only then turn out to be no use for tabs.
blocks_indented_by() {
  echo '#!/usr/bin/python3'
  repeat "$(printf 'if a:\n%sif b:\n%s%sc()' "$1" "$1" "$1")" 1500000
}
blocks_indented_by '  ' > in
blocks_indented_by '    ' > expected
expect_fix 1 "in: fixed
in: indentation partly fixed: a block's indent isn't a whole number of tabs of 8"
