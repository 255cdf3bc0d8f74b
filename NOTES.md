# Notes

## Rules that must always hold
1. Only whitespace ever changes.
2. A second run changes nothing.
3. What I marked as verbatim stays as it is, byte for byte.
4. When the evidence for two indent styles is tied, I'm told, and my indentation is left alone. Whatever
   the reason, a run that says it left a file's indentation alone kept every indent.
5. The edits equal those of a plain line-by-line version.
6. No file is written unless I ask for that, and a crash leaves each one either old or fixed.
7. A fix doesn't split a block in any of these ways:
   - It never converts some of a block's statements while a verbatim region holds others in the old kind
     of indent.
   - Within README.md's limit for comments, a comment's last character never gives one block's
     statements different indents.
   - Within its limits for strings and a guessed tab width, a working `triple_quotes` script still
     loads, with the same blocks.
8. Trimming never leaves a backslash at the end of a line that had a blank after it.
9. A fix never changes the blanks inside a string or here-document, or where one opens or closes, within
   the limit that README.md gives.

## Other rules
These are the ones that neither SPEC.md nor README.md gives.

### Files and settings
- A file or a link that's named on the command line is examined even if git ignores it. Its settings
  are those of where it really is.
- Nothing is printed for a binary file, and UTF-16 is binary. The 512 bytes are counted before the fix.
- If a .gitignore can't be read, that's an error, and the walk passes over what's below it.
- A malformed line in an .editorconfig, or a bad value for a key that's read, is an error, and no file
  below it is examined. A width is from 1 to 255.
- A key that's `unset` is as if it had never been set, so the built-in settings apply again.
- A Makefile is a file named Makefile, makefile, GNUmakefile, BSDmakefile, Kbuild, `Makefile.*`, `*.mk`,
  `*.mak` or `*.make`, or `rules` directly in a folder named debian.

### Line ends
- In a tie between endings, LF wins, and then CRLF.
- Blanks after a backslash get their note just where they would otherwise have been trimmed. The line's
  ending is still fixed.
- A byte order mark at a file's start has no say in whether it needs a final newline.

### Indents
- An indent of one space is no evidence for spaces.
- A line is only lined up if it's deeper than the line that it continues, and follows code that ends in
  `,`, `\`, `&` or `+`. So is a deeper line with spaces after tabs, unless those indent a block after a
  `{` or `:`, and any line that begins inside a `/*` comment. Such a line is given tabs only if the line
  that it continues is. A line with more tabs counts as deeper, and one with fewer doesn't.
- A guessed tab width is used however slight or mixed its evidence, so one wrapped line or some prose
  can decide it. With no evidence, it's the file's step, or else 4.
- A file gets a new step only if all of it can move in proportion, so not if it has a verbatim region.
- If a file should have tabs, but has a level of spaces that's narrower than a tab (and than any
  dictated step), its indentation is reported and left alone, as in a tie. So is one in which a line
  ends in `:` or `{`, has a deeper line below it, and isn't a whole number of tabs or dictated steps.

### Comments
- A line that's only a `#` comment is passed over in deciding what's lined up. Its own indent is
  counted and fixed like any other.
- A comment could be code if a name touches its `#`, as in `#ifdef` or `color: #fff`, or if it has a
  triple quote. Its line's end is then no evidence of a tab's width or of a block that's off the step.
  Wrapping goes on past it only if that line is lined up itself, or leaves a bracket open before the `#`.
- A line inside a `/*` comment that's less indented than the comment's first isn't given a new step. One
  with a space before a tab is converted like any other.

### Strings
- Blanks inside a string or here-document get no note either, and are kept under `keep_indent` too. Its
  line endings count toward the file's, and are reported.
- The line where a string that spans lines opens is verbatim just if it begins in a region. No `#`
  before such a string begins a comment. Markers work inside here-documents too.
- A `/*` that never closes is no unclosed string, but a `<<` on the last line is.
- After `cat <<EOF \`, the here-document begins at the next line ending, escaped or not. So the line
  that continues it keeps its blanks too, though a shell would begin the document below that.
- In a shell script, a `#` after an escaped blank begins a comment. A `<<` with no word announces
  nothing, and `<<''` runs to an empty line.

### Scripts
- A statement that looks lined up counts for tabs or spaces, but not for a step.
- A script is working if Python 3 accepts its indents. One that isn't has the blocks that a tab's width
  gives it, so a fix may repair it. It's still left alone if tabs would add a TabError of their own.
- A script gets a new step even if it then can't be given tabs. So with steps of 4 and tabs of 8, a
  script in steps of 2 gets steps of 4, still loads, and is reported as partly fixed.
- A script in which no indent would change gets no report about its blocks.

### Verbatim regions
- A region begins and ends at the markers themselves. So the indent before `wsfix:off` and the line
  end after `wsfix:on` are fixed. A marker that's followed by a letter isn't one.
- Verbatim lines give no evidence.
- Verbatim code stops a conversion if it has the other kind anywhere in its indent. That's reported only
  if an indent would be converted, and there's no other reason to leave the indentation alone. Lines that
  are only lined up, even with another verbatim line, are only a `#` comment, or begin inside a string or
  here-document don't count as code.
- Verbatim lines that are lined up count after all if some line may only look deeper than its level.
  That's so of any line that continues one with a space before a tab. It's also so of a verbatim line
  that only its spaces after tabs line up, if its level has at least as many spaces as it has blanks.

### Reports
- Files are reported in the order of their paths, though very large ones are examined and fixed first.
- Consecutive lines with the same departure are reported once, with a count. Of several in a row that
  are off the step, only the first gets a note. A missing final newline comes after its line's other
  reports.
- A check lists the first round of fixes. `--fix` may go on to another, as when a file needs a new step
  and then tabs, and reports what's left. A fix that gives up leaves that file as it was.

### Saving
- A fix replaces the file, even if it's read-only, and keeps its owner and permissions, within
  README.md's limits. Other hard links keep the old contents.
- A `touch` or a `chmod` during a fix's last reading of a file counts as a change, and is an error.
- A file of over 128 KB that changes while it's being checked is read again, unless it only grew.
  After three tries that's an error.
- A draft is a hidden file beside the one that it's for. A run that finds another's draft waits for
  that, and then examines the file afresh.
- After SIGINT, SIGTERM or SIGHUP, a run ends by that signal. Its report stops short, so it may not name
  every file that was fixed.
- SIGKILL, a second Ctrl-C or a run that's still stuck 5 s after a signal can leave up to about 1,500
  drafts. The next fix of each file removes its draft.
- A file is reported as fixed only once that's durable. A run that fixes more than 16 files in
  folders may sync their whole disk, and so wait for other programs' writes too.
