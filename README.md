# wsfix

A project that's edited on many machines collects mixed line endings, trailing blanks and a muddle of
tabs and spaces. wsfix is a command that cleans those up. It works out which line ending and which
indentation each file mostly uses, and then reports or rewrites the lines that depart from them. It
needs no settings, but it follows your .editorconfig files if you have any.

## Check and fix a project
Build the program with `stet release -o out/wsfix`. Then give it files or folders. By itself, it only
reports what it finds:

    $ mkdir demo
    $ printf 'if (a) {\n    b(); \n\tc();\r\n    d();\n}\n' > demo/a.c
    $ out/wsfix demo
    demo/a.c:2: trailing blanks
    demo/a.c:3: tabs in the indent, expected spaces
    demo/a.c:3: ends in CRLF, expected LF

With `--fix`, it rewrites those lines, and a second check then prints nothing:

    $ out/wsfix --fix demo
    demo/a.c: fixed
    $ out/wsfix demo

To choose a style instead of having it inferred, put that in an .editorconfig:

    $ printf 'root = true\n[*.c]\nindent_style = tab\nindent_size = 4\n' > demo/.editorconfig
    $ out/wsfix demo
    demo/a.c:2: spaces in the indent, expected tabs (3 lines)

To keep a part of a file just as it is, put `wsfix:off` before it and `wsfix:on` after it. Such a part is
called a *verbatim region*.

The exit code is 0 if nothing departs, or nothing is left to report after `--fix`. It's 1 if something
does, and 2 after an error. A line that says `note:` doesn't affect it.

In a folder, wsfix passes over links, .git, .hg, .svn and whatever a .gitignore ignores. It doesn't touch
a binary file. That's one with a byte below 9, such as NUL, or one of at most 512 bytes that isn't valid
UTF-8. So a Latin-1 file is text only if it's larger than that.

## What is proved, and what is only tested
**It isn't proved that a fixed program means the same.** Where whitespace has a meaning, a fix can
change it without a warning, so look over the changes. The known cases are under "Known limits".

The compiler proves the rules below for every input, when you run `stet prove --thorough`. The tests try
examples and generated inputs, when you run `stet test --thorough --scripts`.

A fix is written to a *draft*, which then takes the file's name. It works in *rounds*, until nothing is
left to mend. A *small* file has up to 128 KB, and a *large* one is read in pieces. A *tie* is an equal
vote for two styles of indent. A line is *lined up* if its indent only aligns it with the line that it
continues, as with wrapped arguments.

### Proved for a file of any size
These assume that the file holds still while it's read, and that the disk gives back what was written.
- **Only whitespace changes.** A draft differs from the whole of its file only in spaces, tabs, CRs and
  LFs. Before each rename, the file's size and CRC-64 are checked to see that it hasn't changed.
- **Nothing is written without `--fix`,** and then only by way of a draft.
- **Verbatim regions come through whole,** byte for byte and at the same place among the other text.
- **A second run with the same settings changes nothing.** The first mends all that a check finds to
  mend, unless there's an error.
- **If a tie is found, it's reported, and every indent is kept.** That later rounds still find it is
  checked on every call. If they didn't, the fix would stop with a panic or an error.
- **A fix that's recorded as changing only line ends kept every indent.** It's only tested that the
  report then says `left alone`, and otherwise `partly fixed`.
- **If a string is found never to close, the file isn't changed,** and that's its only report.
- **A file of at most 512 bytes that isn't UTF-8 isn't changed.**

Reporting a tie or an unclosed string is proved to give a failing status. It's only tested that every
file's report gets printed, and that its status reaches the exit code.

### Proved for a small file, and for each piece of a large one
- **Scanning and editing can't panic or hang.** The totals across a large file's pieces are checked at
  run time.
- **No edit takes away a blank that directly follows a backslash.**
- **No edit adds or changes a space or tab in a here-document, or a string that spans lines, once that
  has been found.** Finding them is only tested, and their line endings do change.
- **The fast SIMD scan finds what a plain loop over bytes would.** That covers the regions, the endings,
  the trailing blanks, each line's indent and comment, whether it's lined up, and the votes for tabs,
  spaces and each step. Lines are read from a copy with here-documents and strings that span lines taken
  out. That copy is proved to have the file's own indents, and the rest of it is only tested. So is
  finding which `/*` never closes.
- **A line that's found to begin a script's statement is never taken for a wrapped one,** if it's outside
  the verbatim regions. Finding those lines is only tested.
- **Once a file's style is chosen, a round's edits are those of a plain pass over those lines.** That
  pass is `plain_mend` in src/mending.stet.
- **Wrapping goes on through a verbatim region only if all of its code is lined up too.**
- **How a `#` comment ends doesn't change how its line is read,** and no such comment makes a later line
  look wrapped. The first leaves out the comment's first character, and quotes. Both only cover what the
  rule under "Comments" takes for a comment. It's only tested that the whole report stays the same.

The plain loop and the plain pass use the program's own rules for whether a line is lined up, and for its
new indent. So the proofs show that those rules are followed, and not that they're right.

### Proved for a small file, and only tested for a large one
- **A tie in the votes is found,** unless the settings decide it, or a string never closes.
- **No indent is converted if verbatim code was found to have the other kind.** Finding that code is
  only tested.
- **No indent is changed if that was found to change a script's blocks.** Finding that is only tested.
- **With `insert_final_newline = true`, a fixed text is empty or ends in a line ending,** unless it's
  only a byte order mark, it ends in a verbatim region or a backslash, or a string was found never to
  close. It's only tested that none is added to such a mark, after a backslash or inside a string.
- **A fix ends,** because it gives up with a panic after about as many rounds as the file has bytes.
  It's only tested that it settles before then. Its only other panic is the check of a tie.

### Only tested
- The whole fix equals that of a plain line-by-line version, on generated texts and settings. That
  version is src/plain.tests, and shares no code with the program. Nothing else covers the rules for one
  line, the guess of a tab's width, when a file gets a new step, or which blocks tabs can't stand for.
  The same goes for two shortcuts: a small file with no space in any indent, and a large one in which no
  indent seems to depart, aren't judged line by line.
- A large file gets the same report and fix as it would if it were read whole, even where a comment, a
  directive, a backslash, a bracket, a string or a here-document carries over from one piece to the next.
- Strings are found as src/plain_strings.tests finds them. After a fix, it finds the same ones at the
  same places, but for their line endings.
- A `triple_quotes` script that Python 3 loads still loads after a fix, with the same blocks. Generated
  ones do, with any wrapping, comments, indents and settings. The limits are those for strings and for a
  guessed tab width. **Other scripts whose indents have a meaning may not,** since their statements are
  only told by punctuation.
- The inside of a `/* comment */` has no say in tabs or spaces, or in the step.
- A change at any moment of a fix is kept, within the limit under "Changes during a fix".
- A kill, a power cut or a failing disk leaves a file old or fixed, and two runs at once are safe.
- Ctrl-C, SIGTERM or SIGHUP stops a fix within a few seconds, and leaves no draft.
- Settings are read, folders are walked, and reports are numbered and worded as this page says.

## Known limits
Most of these give no warning. To keep a fix away from a file, set `wsfix = off` for it.
- Trailing blanks are trimmed even where they're a value, as in a Makefile, a YAML block or a CSV's last
  field.
- Only the strings of Python, Go and shell scripts are known, so JavaScript's template strings are
  treated as code. Quotes inside a shell's `"$(…)"` can be misread.
- A lone CR is a line ending, so a raw one in a string is rewritten. A file whose lines end in CR CR LF
  comes out double spaced.
- If `tab_width` isn't set, it's guessed, and a wrong guess can move a statement to another block.
- The built-in protections go by exact names, so `R.MD` and `local.am` lack them.
- A .gitignore pattern that isn't UTF-8 ignores nothing, and .git/info/exclude isn't read. Submodules
  and bare repositories are walked like any other folder.
- A check can pass without having looked. A `*` in a .gitignore above a project that has no .git hides
  all of it, and a mere mention of `wsfix:off` hides the rest of its file.
- An .editorconfig can't have a comment after a value or a heading. That's usually an error, but a
  comment with an `=` hides its heading, so the keys below it go to the section above.
- A binary file of over 512 bytes with no byte below 9 is taken for text.
- A fix drops a set-user-ID or set-group-ID bit, and may undo a `chmod` made while it runs. A program
  that has the file open loses whatever it writes after the fix.

## What it infers
- **The ending** is the commonest of LF, CRLF and CR.
- **Tabs or spaces** goes by which indents more lines. Lines that are only lined up, such as wrapped
  arguments or the inside of a `/* comment */`, don't count.
- **The step** is the commonest amount, from 2 to 8 spaces, by which a line goes deeper. A line that's
  off the step gets a note, which doesn't affect the exit code, and isn't moved.
- **A tab's width** is the one that best fits the places where tabs meet spaces. A converted line
  keeps its column at that width. That's a guess, and a wrong one can put a line in the wrong block.
  Setting `tab_width` avoids it.

Trailing blanks after a backslash only get a note, since trimming them could join two lines.

If tabs and spaces are tied, or two steps are, it says so, exits with 1 and leaves that file's
indentation alone. Endings and trailing blanks are still fixed. It does the same if a file should have
tabs, and its blocks aren't a whole number of them. If such a reason only shows once a fix has changed
some indents, that run says `indentation partly fixed:` in place of `indentation left alone:`.

## Strings
Blanks inside a string or a here-document are kept, and aren't reported. Its line endings are still
fixed. For indentation, a string is part of the line where it opens, so what follows its closing quote
decides whether the next line is wrapped. A here-document's lines are passed over like empty ones.

The setting `wsfix_strings` says how a file's strings are written:

| Value | By default for | Or a `#!` first line with the word |
|-|-|-|
| `triple_quotes` | .py, .pyi | `python` |
| `backticks` | .go | |
| `shell` | .sh, .bash | `sh`, `bash` or `dash` |
| `none` | the rest | |

A word there is a run of letters, so `python3` counts. A file is read from the top, and nothing opens
inside a string or one of these comments:
- **`triple_quotes`:** `#` begins a comment. `"""` or `'''` runs to the next same three. A plain `"` or
  `'` runs to the next same one, or else stops before the line's trailing blanks. In all four, a
  backslash escapes the next character or line ending.
- **`backticks`:** `//` and `/* */` are comments. Plain quotes are as above. A backtick runs to the
  next, with no escapes.
- **`shell`:** `#` begins a comment at a line's start or after a blank. `'` runs to the next `'`, and
  `"` to the next `"`, across lines. A backslash escapes the next character, except within `'`. `<<<`
  is skipped, and so is all from `((` to the next `))` if that's on its line. `<<` or `<<-`, any blanks
  and a word announce a here-document. The word runs to a blank, the line's end or one of `;&|<>()`,
  less its quotes and backslashes. The document starts after the next line ending outside a string,
  and includes the first line that is just the word, after any tabs for `<<-`. Several follow in turn.

**These rules are the limit.** They can misread a shell's `$'it\'s'`, or quotes or a here-document
inside `"$(…)"`, and then take code for a string or a string for code. Mark such a string as verbatim,
or set `wsfix = off`. With `none`, a string that spans lines is reindented and trimmed like code.

If a string or here-document is still open at the end of the file, other than a plain quote, the file
isn't changed at all. Its only report is `NAME:LINE: left alone: a string never closes`, and the exit
code is 1.

## Scripts
A `triple_quotes` file is read as Python reads a script. A line of code begins a statement unless a
bracket is open or a backslash ends the line above. **A statement is never taken for a wrapped line,**
so it moves with its block. For the sake of other languages, a line isn't a statement if it's deeper
than the last one and no `:` ends that. Nor is any from the first that would begin with `/*`.

If new indents would move a statement to another block, or Python 3 would refuse them, the script's
indentation is reported and left alone, as in a tie. That's so of most scripts if `tab_width` is more
than `indent_size`, where other files get a mix of tabs and spaces. The reason is `a block's indent
isn't a whole number of tabs of 8`, or if the script wasn't to have tabs, `a statement wouldn't stay in
its block`. Blanks after a form feed are never changed.

## Comments
Whether a line is wrapped or opens a block goes by its code, and not by its `#` comment. It can't know
every language, so it follows one rule: **a `#` begins a comment if it starts the line, follows a `:`
or has a blank beside it.** These aren't comments:
- `$#`, or a `#` inside a `/* */` or inside quotes that open and close on its line.
- A C directive that ends in `\` or has a `/*`, and the lines that continue it. The directives are
  `#define`, `# define`, `#if`, `#elif`, `#pragma`, `#error` and `#warning`. With a blank after the
  `#`, those last five count only if the line has `defined`, `&&` or `||`.

That rule is the limit. A comment that it misses, such as `# define x \` or one that begins with `//`
or `--`, is read as code. If that ends in `,`, `\`, `&` or `+`, a deeper line below it is taken to be
wrapped, and may not move with its block. Code that looks like a comment, such as the end of
`if f(a, #list) then` or `#[derive(A,`, is read as one. Where that matters, set `wsfix = keep_indent`.
A comment that could be code, as `#name` could, is trusted less, as NOTES.md says.

The inside of a `/* comment */` doesn't count, however it's indented. There's one rule for that too:
**a `/*` opens a comment if it starts the line or follows a blank or one of `;,({`, and that runs to
the next `*/`.** So `dir/*` opens none. Nor does a `/*` that nothing closes, one in a `shell` file, one
inside quotes that open and close on its line, or one after a `//` or in a `#` comment. A script's
statement opens none, and ends any that's open.

That rule is the limit. The inside of a comment that it misses counts like code, as after `f()/*` or
`#endif /*`. If it takes something else for a comment, such as the path in `rm /*` or part of a string
that it doesn't know, the lines down to the next `*/` are only lined up, and may keep their spaces.

## Settings and verbatim regions
[EditorConfig](https://editorconfig.org) files overrule what's inferred. It reads `root`,
`end_of_line`, `indent_style`, `indent_size`, `tab_width`, `trim_trailing_whitespace` and
`insert_final_newline`, and two keys of its own: `wsfix_strings`, and `wsfix`, which is `on`,
`keep_indent` or `off`:

    [*.py]
    indent_style = space
    indent_size = 4

    [vendor/**]
    wsfix = off

A file that keeps another step than `indent_size` throughout is reindented. Unless you set those keys
otherwise, Makefiles, Markdown and YAML keep their indents, Markdown keeps its trailing blanks, and
.diff, .patch, .pdf, .tsv and .gitignore files are off. Only `wsfix = on` turns those on, and
`keep_indent` doesn't.

With `insert_final_newline = true`, a last line with no ending is reported as
`NAME:LINE: no final newline`, and `--fix` gives it the ending that the file should have. An empty file
needs none, even if it has a UTF-8 byte order mark, and nor does a last line that trimming leaves empty.
None is added or reported where it would be part of a verbatim region, or if the file's last byte is a
backslash. If the key is `false` or isn't set, none is added or taken away.

Everything from `wsfix:off` to the next `wsfix:on`, or to the end of the file, is left as it is. Put
the markers in any kind of comment, or in a string. If code in a region has spaces where the file
should have tabs, or the other way around, no indent is converted, since that could split a block.
That's reported as a tie is.

## Changes during a fix
If a file is saved, written to or removed while it's being fixed, it keeps that change, and the fix ends
with an error. **One instant can't be covered, whatever the file's size:** the one between a last look
at the file and the rename that replaces it, which are a few system calls apart. Whatever is written
after that through a handle that was already open is lost too.

That last look goes by the file's identity, size and times, and covers its last reading. It misses a
write that moves none of them: one in the same tick of the disk's clock as the write before it (a few
milliseconds, or 2 s on FAT), or one through a memory mapping.

## Speed
On four cores, with the files in the system's cache, it checks a tree of 200,000 files and 3 GB in
1.4 s and 27 MB. With a tenth of them to rewrite, `--fix` takes about 3 s and 41 MB.

Each file is handled by one core, and one of over 128 KB is read in pieces: 1 GB of code takes about
1 s to check and 5 s to fix, in about 10 MB. Following its strings about doubles those times, and a
script takes about 3 s to check. The tree above was timed without either. Memory grows with the number
of files, the number of findings, the longest line and the number of different indents in a script.
Lines that strings join count as one, but the strings themselves may be of any size. Each round of a fix
reads the whole file, and a muddled one can need a few. A `/*` that never closes takes one more reading.

## A map of the code
This is the way from a path to its report or its draft. Each name is a .stet file in src/.
1. **Find the files.** `main` reads the command line. `project` walks the folders, and asks `rules` and
   `editorconfig` what's ignored and what's `dictated`. `workers` shares the files among the cores.
2. **Read one.** `examine` passes a small file whole to `fixer`, which takes a text through the next
   four steps. `piecewise` passes on a large one in `pieces`.
3. **Scan it.** `scan` finds the `endings`, the `verbatim` regions, the strings (`literals`) and a
   script's `statements`, and `line_columns` measures the lines.
4. **Outline it.** `outline` makes the lines into `rows`, by the rule in `roles` for which are only lined
   up. That rule goes by a line's shape (`shapes`), and by `hints` such as which `/*` are `strays`.
5. **Choose its style.** `survey` counts the votes, and `convention` and `indentation` decide. A script's
   `structure` or a region's `interior` can still have the indents left alone.
6. **Judge its lines.** `departures` finds those that depart. In a fix, `mending` edits them, and only
   through a `patch`.
7. **Report or save.** `report` words the findings, and `board` keeps them in order. `drafts` writes a
   fix and gives it the file's name, in batches that `saves` queues.

The files in src/specs/ and src/proofs/ only serve claims. The first say plainly what the code should
do, and the second help to prove that it does.

A module's own tests are beside it, in a .tests file of the same name. Those of a whole subject, such as
strings or saving, are in src/tests/, and what they share is in src/tests/helpers/. The scripts in test/
try the built program.
