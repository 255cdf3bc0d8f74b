# Notes

## Rules that must always hold
1. Only whitespace ever changes.
2. A second run changes nothing.
3. What I marked as verbatim stays as it is, byte for byte.
4. When the evidence for two indent styles is tied, I'm told, and my indentation is left alone.
5. The edits equal those of a plain line-by-line version.
6. No file is written unless I ask for that, and a crash leaves each one either old or fixed.
7. Within the limit that README.md gives, a comment's last character never causes one block's
   statements to end up with different indents.
8. A fix never converts some statements of a block while a verbatim region holds others in the old
   kind of indent.
9. Trimming never leaves a backslash at the end of a line that had a blank after it.
10. A fix never changes the blanks inside a string or here-document, or where one opens or closes,
    within the limit that README.md gives.
11. Within README.md's limits for strings and a guessed tab width, a working `triple_quotes` script
    still loads after a fix, with the same blocks.
12. If a run says that a file's indentation was left alone, it kept every indent.

## Other rules
- A line that's off the indent step only gets a note, since a move could put it in another block. A
  step is rewritten only where the settings dictate one and the whole file can move in proportion.
- Trailing blanks that directly follow a backslash are all kept, in any file. They get a note just
  where they would otherwise have been trimmed, and the line's ending is still fixed.
- A lone CR is a line ending, as in EditorConfig. So a raw CR inside a string is rewritten unless it's
  marked as verbatim. CR CR LF is two endings, so a fix of such a file doubles its lines.
- In a tie between endings, LF wins, and then CRLF.
- The project's settings are its .editorconfig files. A key that's `unset` is as if it had never been
  set, so the built-in settings for Markdown and the like apply again.
- A Makefile is a file named Makefile, makefile, GNUmakefile, BSDmakefile, Kbuild, `Makefile.*`, `*.mk`,
  `*.mak` or `*.make`, or `rules` directly in a folder named debian.
- A verbatim region runs from `wsfix:off` to `wsfix:on`.
- With `insert_final_newline = true`, a last line with no ending is reported, after that line's other
  reports, and gets the ending that the file should have. An empty file needs none, and nor does a last
  line that trimming leaves empty. A UTF-8 byte order mark at the file's start doesn't count.
- A final newline is neither added nor reported where it would be part of a verbatim region, or where
  the file's last byte is a backslash.
- A file is binary if it has a byte below 9, so UTF-16 is too. So is one that has at most 512 bytes
  before the fix, and isn't valid UTF-8. Nothing is printed for either.
- Blanks inside a string or here-document are kept, and get no report or note, under `keep_indent`
  too. Its line endings are still counted, reported and fixed.
- For indentation, a string is part of the line where it opens, and that line is verbatim just if it
  begins in a region. No `#` before such a string begins a comment. A here-document's lines are passed
  over like empty ones. Markers work inside both.
- A file in which a string or here-document never closes isn't changed, and that's its only report,
  even if it has a tie or no final newline. A plain quote or a `/*` that never closes doesn't count, and
  a `<<` on the last line does.
- After `cat <<EOF \`, the here-document begins at the next line ending, escaped or not. So the line
  that continues it keeps its blanks too, though a shell would begin the document below that.
- In a shell script, a `#` after an escaped blank begins a comment. A `<<` with no word announces
  nothing, and `<<''` runs to an empty line.
- With `wsfix_strings = none`, a string that spans lines is reindented and trimmed like code.
- A region begins and ends at the markers themselves. So the indent before `wsfix:off` and the line
  end after `wsfix:on` are fixed. A marker that's followed by a letter isn't one.
- Verbatim lines give no evidence, and a file with a region isn't given a new step. Wrapping goes on
  through a region only if all of its code is lined up too.
- If an indent would be converted, and a verbatim line of code has the other kind anywhere in its
  indent, the file's indentation is reported and left alone, as in a tie. Lines that are only lined
  up, even with another verbatim line, are only a `#` comment, or begin inside a string or
  here-document don't count. Any other reason for leaving the indentation alone comes first.
- Verbatim lines that are lined up count after all if some line may only look deeper than its level.
  That's so of any line that continues one with a space before a tab. It's also so of a verbatim line
  that only its spaces after tabs line up, if its level has at least as many spaces as it has blanks.
- An indent of one space is no evidence for spaces.
- A line is "only lined up" if it's deeper than the line that it continues, and follows code that ends
  in `,`, `\`, `&` or `+`. So is a deeper line with spaces after tabs, unless those indent a block after
  a `{` or `:`, and any line that begins inside a `/*` comment. Such a line is given tabs only if the
  line that it continues is. A line with more tabs counts as deeper, and one with fewer doesn't.
- A line inside a `/*` comment that's less indented than the comment's first isn't given a new step. One
  with a space before a tab is converted like any other.
- A script's statement is never only lined up. If it looks so, it counts for tabs or spaces, but not for
  a step.
- A line that's only a `#` comment is passed over in deciding what's lined up. Its own indent is
  counted and fixed like any other.
- A comment could be code if a name touches its `#`, as in `#ifdef` or `color: #fff`, or if it has a
  triple quote. Its line's end is then no evidence of a tab's width or of a block that's off the step.
  Wrapping goes on past it only if that line is lined up itself, or leaves a bracket open before the `#`.
- A guessed tab width is used however slight or mixed its evidence, so one wrapped line or some prose
  can decide it. With no evidence, it's the file's step, or else 4.
- If a file should have tabs, but has a level of spaces that's narrower than a tab (and than any
  dictated step), its indentation is reported and left alone, as in a tie. So is one in which a line
  ends in `:` or `{`, has a deeper line below it, and isn't a whole number of tabs or dictated steps.
- A script is working if Python 3 accepts its indents. One that isn't has the blocks that a tab's width
  gives it, so a fix may repair it. It's still left alone if tabs would add a TabError of their own.
- A script gets a new step even if it then can't be given tabs. So with steps of 4 and tabs of 8, a
  script in steps of 2 gets steps of 4, still loads, and is reported as partly fixed.
- A script in which no indent would change gets no report about its blocks.
- Only the first of several lines in a row that are off the step gets a note.
- Consecutive lines with the same departure are reported once, with a count.
- A report lists the first round of fixes. `--fix` may go on to another, as when a file needs a new
  step and then tabs. It then reports what's left. It stops with a panic, and leaves that file as it
  was, after about as many rounds as the file has bytes. No text is known to need more than a few.
- A malformed line in an .editorconfig, or a bad value for a key that's read, is an error, and no file
  below it is examined. A width is from 1 to 255.
- If a .gitignore can't be read, that's an error, and the walk passes over what's below it.
- A file or a link that's named on the command line is examined even if git ignores it. Its settings
  are those of where it really is.
- A fix replaces the file and keeps its owner and permissions, even if it's read-only, but not a
  set-user-ID bit. Other hard links keep the old contents.
- A file that changes while it's being fixed is an error, and keeps that change. A change is told by
  the file's size and CRC-64, and during its last reading, by its identity and times. So a `touch` or
  a `chmod` just then is an error too.
- A file of over 128 KB that changes while it's being checked is read again, unless it only grew.
  After three readings that's an error.
- A fix is first written to a hidden draft beside its file. On SIGINT, SIGTERM or SIGHUP, a run stops,
  removes its drafts and ends by that signal. Its report stops short, so it may not name every file
  that was fixed.
- SIGKILL, a second Ctrl-C or a run that's still stuck 5 s after a signal can leave up to about 1,500
  drafts. The next fix of each file removes its draft.
- A run that finds another's draft for a file waits for that, and then examines the file afresh.
- A file is reported as fixed only once that's durable. A run that fixes more than 16 files in
  folders may sync their whole disk, and so wait for other programs' writes too.
- Very large files are examined and fixed first, but files are reported in the order of their paths.
