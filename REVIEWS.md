# Reviews

## 2027-01-07, at 264d14a

### Bugs
In each, `wsfix --fix a.py` prints only `a.py: fixed` and exits with 0, and a check then finds nothing.
The settings are under `[*]` in an .editorconfig with `root = true`. Texts are written as for printf.

**1. A fix leaves a statement behind, below a wrapped line that's less indented than its own
statement. That can move it out of its block unnoticed.** With `indent_style = space` and
`indent_size = 4`:

    given  def f(x):\n  if x:\n    t = max(1,\n2),\n    print("deleted")\nf(False)\n
    got    def f(x):\n    if x:\n        t = max(1,\n2),\n    print("deleted")\nf(False)\n

The script printed nothing, and now prints `deleted`. The `print` should have 8 spaces, as it gets
without the comma after `2)`, or else the file should be reported and left alone. README.md said that a
reindented script keeps its blocks, but for a guessed tab width and strings that aren't found. Neither
is the case here. With `indent_style = tab` and `indent_size = 4`, these two end in an
IndentationError, and the second has no such comma:

    given  def f():\n    print("a" +\n"b"),\n    print("c")\n
    got    def f():\n\tprint("a" +\n"b"),\n    print("c")\n

    given  def f(a):\n\tif a:\n\t    x = [\n\t\t1,\n\t]\n\t    print(x)\n
    got    def f(a):\n\tif a:\n\t\tx = [\n\t\t1,\n\t]\n\t    print(x)\n

It also happens with no settings, in a file where most lines have tabs.

**2. A tab that's wider than `indent_size` breaks nearly any Python file.** With `indent_style = tab`,
`indent_size = 4` and `tab_width = 8`, as a C project in the style of Emacs may set for all its files:

    given  def f(x):\n    if x:\n        return 1\n    return 2\n
    got    def f(x):\n    if x:\n\treturn 1\n    return 2\n

Python 3 refuses that with a TabError. Of 11,650 real Python files, 7,846 were rewritten, and 7,312 of
those no longer parsed to the same tree. README.md says that a file is reported and left alone if it
"should have tabs, and its blocks aren't a whole number of them", and that's the right answer here.
NOTES.md lets "dictated steps" through, and C may well want that, so the two pages disagree.

**3. A block that isn't a whole number of tabs is converted anyway, if its header is wrapped.** With
`indent_style = tab` and `indent_size = 4`, and after `def g():\n    pass\ndef h():\n    pass\n`:

    given  def f(a, b):\n    if a:\n      if (a and\n          b):\n        print(1)\n
    got    def f(a, b):\n\tif a:\n\t  if (a and\n\t\t  b):\n\t\tprint(1)\n

That's a TabError too. By the same sentence of README.md, it should be left alone with `a block's
indent isn't a whole number of tabs of 4` and exit code 1, as it is with `if (a and b):` on one line.

None of the real Python files met bug 1 or 3. They were found with generated scripts.

### For the owner to decide
These follow the rules as written. Each was seen, and none gives a warning.
- **A Makefile's trailing blanks are trimmed, and they can be its values.** After a fix of
  `sp := $(e) `, make prints `ab` for `a$(sp)b`, where it printed `a b`. The same goes for a line of a
  YAML `|` block, and for a CSV's last field.
- **Only Python, Go and shell strings are known.** In a .js file, `` `a \n\tb` `` became `` `a\n    b` ``
  with `indent_style = space`.
- **Quotes inside `"$(…)"` are misread.** `v="$(echo "a \nb")"` loses its blank. Of 817 real shell
  scripts, one was refused for a string that "never closes", though it does.
- **A CR in a string is rewritten.** A here-document that sends `GET / HTTP/1.0\r\n` then sends an LF,
  and `sed "s/\r//"` with a raw CR is cut in two. A file that ends its lines in CR CR LF is double spaced.
- **A guessed tab width can move a statement.** With no settings, the `z()` of Python 2's
  `def f(a):\n    if a:\n        x()\n        if b:\n            y()\n\tz()\n` leaves `if a:`.
- **A comment that's read as code can split a block.** Below `#if x \` at the margin of a Python file,
  the next statement keeps its spaces while the rest get tabs.
- **The built-in protections go by exact names.** `R.MD` and `a.mdx` lose their hard breaks, `D.TSV`
  loses its empty last field, and with `indent_style = space` the recipes of `local.am` lose their tabs.
- **A final newline after a backslash changes a script:** `echo a\` printed `a\`, and then `a`. This is
  already an open question in NOTES.md.
- **A check can pass without having looked.** A .gitignore with `*` in any folder above, such as a home
  folder, hides all of a project that has no .git of its own. A mere mention of the marker that begins a
  verbatim region hides the rest of its file.
- **A fix reaches files that aren't the project's:** those that only .git/info/exclude ignores, and a
  submodule's, which get the outer project's settings if they have none.

### Tried, with no other bug
- The 11,650 Python files under 11 other settings, some one after another, kept their syntax trees. Of
  the 817 shell scripts under 3 settings, bash printed all the same but for two indents, inside
  backticks and inside a pattern that spans lines.
- 160,000 generated Python scripts with odd wrapping, comments, strings and regions. The smallest
  failures were read, and not all of them.
- 54,000 random texts, each also as a large file with a piece's end inside it: the same reports and
  fixes, and a second run changed nothing. 38,000 repeating texts all settled at once.
- The edges of the final newline, section headings, and 600 random trees of .gitignore files against
  git, which differed in 7, all with a pattern like `a**/b`.
- Odd and long names, links, hard links, pipes, few open files, a file that grows during its fix, SIGTERM
  and SIGKILL. Three fixes at once fixed each of 6,000 files once, though each exited with 2 for a few
  that had "changed since it was read".
- Hostile files of 20 MB each took under a second. A 20 MB line above a 200 MB here-document took 8 s to
  check and 17 s to fix.
