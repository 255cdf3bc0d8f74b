# Reviews

Bugs 1 to 7 have since been fixed. So have the split block below `#if x \` and the final newline after a
backslash. The rest is still so.

## 2027-01-07, at 264d14a

### Bugs
In each, `wsfix --fix a.py` prints only `a.py: fixed` and exits with 0, and a check then finds nothing.
The settings are under `[*]` in an .editorconfig with `root = true`. Texts are written as for printf.

**1. A fix leaves a statement behind, below a wrapped line that's less indented than its own
statement. That can move it out of its block unnoticed.** With `indent_style = space` and
`indent_size = 4`:

    given  def f(x):\n  if x:\n    t = max(1,\n2),\n    print("deleted")\nf(False)\n
    got    def f(x):\n    if x:\n        t = max(1,\n2),\n    print("deleted")\nf(False)\n

The script printed nothing, and now prints `deleted`. The `print` should have 8 spaces, as it gets
without the comma after `2)`, or else the file should be reported and left alone. README.md said that a
reindented script keeps its blocks, but for a guessed tab width and strings that aren't found. Neither
is the case here. With `indent_style = tab` and `indent_size = 4`, these two end in an
IndentationError, and the second has no such comma:

    given  def f():\n    print("a" +\n"b"),\n    print("c")\n
    got    def f():\n\tprint("a" +\n"b"),\n    print("c")\n

    given  def f(a):\n\tif a:\n\t    x = [\n\t\t1,\n\t]\n\t    print(x)\n
    got    def f(a):\n\tif a:\n\t\tx = [\n\t\t1,\n\t]\n\t    print(x)\n

It also happens with no settings, in a file where most lines have tabs.

**2. A tab that's wider than `indent_size` breaks nearly any Python file.** With `indent_style = tab`,
`indent_size = 4` and `tab_width = 8`, as a C project in the style of Emacs may set for all its files:

    given  def f(x):\n    if x:\n        return 1\n    return 2\n
    got    def f(x):\n    if x:\n\treturn 1\n    return 2\n

Python 3 refuses that with a TabError. Of 11,650 real Python files, 7,846 were rewritten, and 7,312 of
those no longer parsed to the same tree. README.md says that a file is reported and left alone if it
"should have tabs, and its blocks aren't a whole number of them", and that's the right answer here.
NOTES.md lets "dictated steps" through, and C may well want that, so the two pages disagree.

**3. A block that isn't a whole number of tabs is converted anyway, if its header is wrapped.** With
`indent_style = tab` and `indent_size = 4`, and after `def g():\n    pass\ndef h():\n    pass\n`:

    given  def f(a, b):\n    if a:\n      if (a and\n          b):\n        print(1)\n
    got    def f(a, b):\n\tif a:\n\t  if (a and\n\t\t  b):\n\t\tprint(1)\n

That's a TabError too. By the same sentence of README.md, it should be left alone with `a block's
indent isn't a whole number of tabs of 4` and exit code 1, as it is with `if (a and b):` on one line.

None of the real Python files met bug 1 or 3. They were found with generated scripts.

### For the owner to decide
These follow the rules as written. Each was seen, and none gives a warning.
- **A Makefile's trailing blanks are trimmed, and they can be its values.** After a fix of
  `sp := $(e) `, make prints `ab` for `a$(sp)b`, where it printed `a b`. The same goes for a line of a
  YAML `|` block, and for a CSV's last field.
- **Only Python, Go and shell strings are known.** In a .js file, `` `a \n\tb` `` became `` `a\n    b` ``
  with `indent_style = space`.
- **Quotes inside `"$(…)"` are misread.** `v="$(echo "a \nb")"` loses its blank. Of 817 real shell
  scripts, one was refused for a string that "never closes", though it does.
- **A CR in a string is rewritten.** A here-document that sends `GET / HTTP/1.0\r\n` then sends an LF,
  and `sed "s/\r//"` with a raw CR is cut in two. A file that ends its lines in CR CR LF is double spaced.
- **A guessed tab width can move a statement.** With no settings, the `z()` of Python 2's
  `def f(a):\n    if a:\n        x()\n        if b:\n            y()\n\tz()\n` leaves `if a:`.
- **A comment that's read as code can split a block.** Below `#if x \` at the margin of a Python file,
  the next statement keeps its spaces while the rest get tabs.
- **The built-in protections go by exact names.** `R.MD` and `a.mdx` lose their hard breaks, `D.TSV`
  loses its empty last field, and with `indent_style = space` the recipes of `local.am` lose their tabs.
- **A final newline after a backslash changes a script:** `echo a\` printed `a\`, and then `a`. This is
  already an open question in NOTES.md.
- **A check can pass without having looked.** A .gitignore with `*` in any folder above, such as a home
  folder, hides all of a project that has no .git of its own. A mere mention of the marker that begins a
  verbatim region hides the rest of its file.
- **A fix reaches files that aren't the project's:** those that only .git/info/exclude ignores, and a
  submodule's, which get the outer project's settings if they have none.

### Tried, with no other bug
- The 11,650 Python files under 11 other settings, some one after another, kept their syntax trees. Of
  the 817 shell scripts under 3 settings, bash printed all the same but for two indents, inside
  backticks and inside a pattern that spans lines.
- 160,000 generated Python scripts with odd wrapping, comments, strings and regions. The smallest
  failures were read, and not all of them.
- 54,000 random texts, each also as a large file with a piece's end inside it: the same reports and
  fixes, and a second run changed nothing. 38,000 repeating texts all settled at once.
- The edges of the final newline, section headings, and 600 random trees of .gitignore files against
  git, which differed in 7, all with a pattern like `a**/b`.
- Odd and long names, links, hard links, pipes, few open files, a file that grows during its fix, SIGTERM
  and SIGKILL. Three fixes at once fixed each of 6,000 files once, though each exited with 2 for a few
  that had "changed since it was read".
- Hostile files of 20 MB each took under a second. A 20 MB line above a 200 MB here-document took 8 s to
  check and 17 s to fix.

## 2027-01-07, at 71b4d07

A second look at the same code, where the review above didn't look. Its three bugs are still open, so
the numbers go on from there. Texts and settings are written in the same way.

### Bugs
**4. A save that comes near the end of a fix is lost.** Make `f.txt` of `first \n` and 11,000,000 lines
of `some line of text\n`, and run `wsfix --fix f.txt`. Meanwhile, save it as an editor does, by writing
`saved\n` to another file and renaming that to `f.txt`.

NOTES.md says that "a file that changes while it's being fixed is an error, and keeps that change". But
the program printed `f.txt: fixed` and exited with 0, and the file had the old text, trimmed. The save
was gone. That happened in 10 of 10 runs if the save came just after the program opened `f.txt` for the
second time. With a change at 40 even moments of a fix, so many of them were lost:

| The change | 200 MB, fixed in 0.74 s | 5 MB, in 0.02 s |
|-|-|-|
| a save by a rename | 3 | 1 |
| a write over the first bytes | 1 | 2 |
| a removal, after which the file came back | 3 | 0 |

**5. A Python block is broken if its indent has a tab after spaces, or a form feed is above it.** With
`indent_style = tab` and `indent_size = 4`, each of these printed `1`. The fix prints only `a.py: fixed`
and exits with 0, and each then ends in a TabError:

    given  def g():\n    pass\ndef f(a):\n    if a:\n      if a:\n      \tprint(1)\nf(1)\n
    got    def g():\n\tpass\ndef f(a):\n\tif a:\n\t  if a:\n\t\tprint(1)\nf(1)\n

    given  def f(a):\n\tif a:\n\t    if a:\n\f\n\t        print(1)\nf(1)\n
    got    def f(a):\n\tif a:\n\t\tif a:\n\f\n\t        print(1)\nf(1)\n

The first has a block that isn't a whole number of tabs, so by README.md it should be reported and left
alone, as it is with four spaces in place of its tab. In the second, the `print` should get three tabs,
or else the file should be left alone. No line is wrapped and the tab's width isn't guessed, so neither
is among the causes that README.md knows. Both came from generated scripts.

**6. The inside of a `/* comment */` outvotes the code, which is then converted.** With no settings:

    given  /*\nUsage:\n\n    demo -a\n    demo -b\n*/\npackage main\n\nfunc main() {\n\tprintln(1)\n}\n

It reports `a.go:10: tabs in the indent, expected spaces`, and the fix gives the only indented line of
code four spaces. There should be no report, since README.md says that the inside of a comment doesn't
count. With one space before `Usage:`, there's none. It's the same if a comment opens after code, as in
`int a; /* one\n          two\n          three */\nint main() {\n\treturn 0;\n}\n`.

Go's comments are usually written at the margin. In Go 1.26's own source, a fix with no settings took
the tabs from the code of crypto/internal/sysrand/internal/seccomp/seccomp_linux.go. That's one of 12
files that gofmt accepted before the fix and not after.

**7. A fix says "indentation left alone" of a file whose indents it has just rewritten.** With
`indent_style = space`:

    given  if (a) {\n\tif (b)\n\t  c();\n}\n
    got    if (a) {\n    if (b)\n      c();\n}\n

A check reports only tabs in the indent. The fix prints `a.c: fixed` and `a.c: indentation left alone:
steps of 2 and 4 spaces are tied`, and exits with 1, as does every later check. By SPEC.md and rule 4,
a file that's reported as tied keeps its indents. So it should either keep them, or not be told that it
did. With no settings, this happened to 3 of 7,912 files of system headers, and Tk's ttkDecls.h had 62
lines changed. Generated texts also got the other tie, and "isn't a whole number of tabs", in this way.

**8. A folder that git ignores is fixed if its pattern isn't UTF-8.** With `caf\xe9/\n` in .gitignore and
`a \n` in `caf\xe9/x`, git lists the folder as ignored. README.md says that it's passed over, but a fix of
the folder above rewrites `x`.

### For the owner to decide
Each was seen, and none gives a warning.
- **A program that has a file open loses all that it writes after the fix.** A log had `one \n`, was
  fixed, and never got the `two\n` that its writer then appended.
- **A `chmod` during a fix is undone.** A file that was set to 600 went back to 644 in 28 of the 40 runs.
- **A heading with a comment that has an `=` is taken for some other tool's key.** Below `[*]`, the lines
  `[vendor/**] # upstream uses ts=4` and `wsfix = off` turn off the whole project, and its check passes.
  Without the `=`, that heading is an error.
- **A binary file with no byte below 9 is corrupted.** A 32 by 32 PGM picture with no black in it went
  from 1,037 bytes to 1,030. Marking a file as `binary` in .gitattributes doesn't protect it.
- **A fix goes into a bare repository,** and rewrote `x.git/packed-refs`. Git could still read that.
- **A fix drops a set-group-ID bit too.** NOTES.md names only set-user-ID.

### Tried, with no other bug
- 7,711 real Go files kept their tokens under 3 settings. Go's, Perl's and Vim's files and the system's
  headers, 22,500 in all, were fixed under 4 settings, and a second run changed none.
- 2,320,000 short random texts under random settings: no panic, and a fix reported just what a check
  then found.
- 908,000 generated Python scripts that avoid bugs 1 to 3. About 6,100 no longer parsed, and each of
  those had a form feed or a space before a tab. None silently changed its syntax tree.
- Owners, ACLs and extended attributes are kept. Chains of links, `link/..`, folders whose names aren't
  UTF-8, paths that are too long, names that look like drafts, a closed or full output, a report that's
  written into the tree being fixed, and `nohup`.
- A .gitignore with a BOM, CRLFs, escapes or classes agrees with git. A check of 50,000 files took 0.1 s
  under 10,000 ignore rules, and 1.7 s under 200 sections like `[**/gen1/**/*.ts]`. A fix of 11,100 named
  files took 0.9 s.
