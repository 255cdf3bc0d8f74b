# wsfix

Infers each file's line ending and indentation, and reports or rewrites the lines that depart from
them: other endings, trailing blanks, and tabs among spaces or spaces among tabs.

Build it with `stet release -o out/wsfix`. Give it files or folders:

    $ printf 'if (a) {\n    b(); \n\tc();\r\n    d();\n}\n' > demo.c
    $ out/wsfix demo.c
    demo.c:2: trailing blanks
    demo.c:3: tabs in the indent, expected spaces
    demo.c:3: ends in CRLF, expected LF
    $ out/wsfix --fix demo.c
    demo.c: fixed

It exits with 0 if nothing departs (or is left after `--fix`), 1 if something does, and 2 on an
error. In a folder it passes over links, .git, .hg, .svn and whatever a .gitignore ignores. Binary
files are never touched.

## What it infers
- **The ending** is the commonest of LF, CRLF and CR.
- **Tabs or spaces** goes by which indents more lines. Lines that are only lined up, such as wrapped
  arguments or the inside of a `/* comment */`, don't count.
- **The step** is the commonest amount, from 2 to 8 spaces, by which a line goes deeper. A line that's
  off the step gets a note, which doesn't affect the exit code, and isn't moved.
- **A tab's width** is the one that best fits the places where tabs meet spaces. A converted line
  keeps its column at that width.

If tabs and spaces are tied, or two steps are, it says so, exits with 1 and leaves that file's
indentation alone. Endings and trailing blanks are still fixed.

## Comments
Whether a line is wrapped or opens a block goes by its code, and not by its `#` comment. It can't know
every language, so it follows one rule: **a `#` begins a comment if it starts the line, follows a `:`
or has a blank beside it.** These aren't comments:
- `$#`, or a `#` inside a `/* */` or inside quotes that open and close on its line.
- A C directive that ends in `\` or has a `/*`, and the lines that continue it. The directives are
  `#define`, `# define`, `#if`, `#elif`, `#pragma`, `#error` and `#warning`. With a blank after the
  `#`, those last five count only if the line has `defined`, `&&` or `||`.

That rule is the limit. A comment that it misses, such as `# define x \` or one that begins with `//`
or `--`, is read as code. If that ends in `,`, `\`, `&` or `+`, a deeper line below it is taken to be
wrapped, and may not move with its block. Code that looks like a comment, such as the end of
`if f(a, #list) then` or `#[derive(A,`, is read as one. Where that matters, set `wsfix = keep_indent`.
A comment that could be code, as `#name` could, is trusted less, as NOTES.md says.

## Settings and verbatim regions
[EditorConfig](https://editorconfig.org) files overrule what's inferred. It reads `root`,
`end_of_line`, `indent_style`, `indent_size`, `tab_width` and `trim_trailing_whitespace`, and a key of
its own, `wsfix`, which is `on`, `keep_indent` or `off`:

    [*.py]
    indent_style = space
    indent_size = 4

    [vendor/**]
    wsfix = off

A file that keeps another step than `indent_size` throughout is reindented. Unless you set those keys
otherwise, Makefiles, Markdown and YAML keep their indents, Markdown keeps its trailing blanks, and
.diff, .patch, .pdf, .tsv and .gitignore files are off.

Everything from `wsfix:off` to the next `wsfix:on`, or to the end of the file, is left as it is. Put
the markers in any kind of comment. It doesn't know any language's strings, so mark one whose
whitespace matters.

## How sure it is
Proved:
- Mending a text, or a piece of a large one, changes only spaces, tabs, CRs and LFs. That holds
  because each edit is checked as it's made, and a bad one would stop the program before the save.
  Reading the pieces and saving the result are only tested.
- For a file of up to 128 KB, fixing the fixed text again, with the same settings, changes nothing. A
  fix repeats until it has nothing to change, and that it gets there without a panic is only tested.
- If the counts for tabs and spaces, or for the commonest steps, are tied and no setting settles it,
  the verdict is one that allows no change to an indent. The counting, the report and the code that
  applies the verdict are only tested.
- No file is written without `--fix`.

Only tested:
- The SIMD scan finds the same lines as a loop over bytes, and the edits equal those of the plain
  line-by-line version in src/plain.tests, on generated texts and settings.
- A larger file, which is handled in pieces, gets the same report and fix as it would in memory.
- Within the limit under Comments, a comment's last character changes neither the report nor the fix,
  and a reindented script keeps its blocks. Both are tested on generated scripts.
- Verbatim regions come through whole.
- A kill, a power cut or a failing disk leaves a file old or fixed, and two runs at once are safe.
- Settings, walking folders and the wording of reports.

## Speed
On four cores, with the files in the system's cache, it checks a tree of 200,000 files and 3 GB in
1.4 s and 27 MB. With a tenth of them to rewrite, `--fix` takes about 3 s and 41 MB.

Each file is handled by one core, and one of over 128 KB is read in pieces: 1 GB of Python takes 1.1 s
to check and 4.5 s to fix, in 8 MB. Memory grows with the number of files, the number of findings and
the longest line.
