// The plain line-by-line version, which the tests compare with the real one. It shares no code with
// it, and has to stay that way.

import ./dictated { Settings }
import ./plain_strings { Quoted, strings_of, syntax_of, unclosed_line, without_strings }

data Row {
  content: Text,
  ending: Text,
  starts_verbatim: Bool,
  ends_verbatim: Bool,
  has_marker: Bool,
  starts_in_string: Bool,
  whole_line: Text,      // the content, on past each string that spans lines, with an x for that
  ends_in_string: Bool,  // whether its last byte is in a string or a here-document
  is_statement: Bool,
  may_open_comment: Bool = false,
}

fn has_word_at(content: [u8], at: Int, word: Str) -> Bool {
  content[at..].starts_with(word) and not (content.get(at + word.size)?.is_letter() else false)
}

fn whole_line_from(text: Str, start: Int, strings: [Quoted]) -> Text {
  end = start + (text[start..].bytes.find_where(byte => byte is '\r' | '\n') else text.size - start)
  string = strings.first_where(
    quoted => not quoted.is_document and start <= quoted.from < end < (quoted.to else text.size)
  ) else return text[start..end]
  text[start..string.from].replace("#", "x")
    + "x"
    + whole_line_from(text, string.to else text.size, strings)
}

// The columns at which Python takes a statement to begin, with tabs of 8 and of 1.
fn depth_of(line: [u8]) -> (Int, Int) {
  var wide = 0, narrow = 0
  for byte in line {
    if byte is not ' ' | '\t' | 12 { break }
    (wide, narrow) = if byte == 12 { (0, 0) } else { (wide + 1, narrow + 1) }
    while byte == '\t' and wide % 8 != 0 { wide += 1 }
  }

  is_lone_backslash = line.trim_start_chars(spacing) is ['\\', '\r' | '\n', ..]
  (wide, if is_lone_backslash { wide } else { narrow })
}

const spacing = ascii_set(" \t\u{c}")

// Returns the offsets of the lines that begin a script's statements, and whether any other line
// would if it weren't too deep.
fn statements_of(text: Str, settings: Settings) -> (List<Int>, Bool) {
  if (settings.strings else syntax_of(text)) != :triple_quotes { return ([], false) }

  code = without_strings(text)
  var found = List<Int>(), next = 0, brackets = 0, is_continued = false, is_header = false
  var has_too_deep_line = false
  while next < code.size {
    start = next
    line = code[start..].split_where(byte => byte is '\r' | '\n')[0]
    next += line.size + if code[start + line.size..].starts_with("\r\n") { 2 } else { 1 }
    ink = line.trim_start_chars(spacing)
    is_new = brackets == 0 and not is_continued
    if is_new and ink.starts_with("/*") { break }
    if is_new and ink is "\\" and depth_of(line).0 == 0 and next <= code.size { continue }
    if is_new and ink.first() is some(byte) and byte != '#' {
      depths = found.map(at => depth_of(code[at..]))
      above = depths.get(block_of(depths, Int.max_value())) else (0, 0)
      depth = depth_of(code[start..])
      if is_header or depth.0 <= above.0 or depth.1 <= above.1 {
        found.push(start)
        is_header = false
      } else {
        has_too_deep_line = true
      }
    }

    for at, byte in line {
      if byte is '(' | '[' | '{' { brackets += 1 }
      if byte is ')' | ']' | '}' { brackets -= 1 }
      if byte == ':' and brackets <= 0 {
        is_header |= line[at + 1..].trim_start_chars(spacing).first() is none | some('#' | '\\')
      }
    }

    is_continued = line.ends_with("\\")
    if not is_continued { brackets = max(brackets, 0) }
  }

  (found, has_too_deep_line)
}

// Returns the position of the first statement of the innermost open block that's no deeper than
// `column`, with tabs of 8. It's -1 for the margin.
fn block_of(above: [(Int, Int)], column: Int) -> Int {
  var found = -1
  for at, (wide, _) in above {
    is_open = above[at..].all(later => later.0 >= wide)
    if is_open and (above.get(found)?.0 else 0) < wide <= column { found = at }
  }

  found
}

// Returns whether a change of indents moves a statement to another block, or gives it a TabError.
fn breaks_script(text: Str, changed: [Row], settings: Settings) -> Bool {
  (starts, has_too_deep_line) = statements_of(text, settings)
  before = starts.map(start => depth_of(text.bytes[start..]))
  after = changed.filter(row => row.is_statement).map(row => depth_of(row.content + row.ending))
  var is_muddled = has_too_deep_line, moves = false
  for at, depth in before {
    other = block_of(before[..at], depth.0)
    (old_signs, new_signs) = (signs(before, at, other), signs(after, at, other))
    is_dedent = depth.0 < (before.get(at - 1)?.0 else 0)
    is_muddled |= old_signs.0 != old_signs.1 or (is_dedent and old_signs.0 > 0)
    if old_signs.0 != old_signs.1 { continue }
    if new_signs.0 != new_signs.1 { return true }
    moves |= new_signs != old_signs
  }

  moves and not is_muddled
}

fn signs(depths: [(Int, Int)], at: Int, other: Int) -> (Int, Int) {
  (wide, narrow) = depths.get(other) else (0, 0)
  ((depths[at].0 - wide).sign(), (depths[at].1 - narrow).sign())
}

fn rows_of(text: Str, strings: [Quoted], statements: [Int]) -> List<Row> {
  var rows = List<Row>(), rest = text, is_verbatim = false
  while not rest.is_empty() {
    size = rest.bytes.find_where(byte => byte is '\r' | '\n') else rest.size
    ending = ["\r\n", "\n", "\r"].first_where(ending => rest[size..].starts_with(ending)) else ""
    starts_verbatim = is_verbatim
    var has_marker = false
    for at in 0..size {
      if has_word_at(rest[..size], at, "wsfix:off") { (is_verbatim, has_marker) = (true, true) }
      if has_word_at(rest[..size], at, "wsfix:on") { is_verbatim = false }
    }

    (start, end) = (text.size - rest.size, text.size - rest.size + size)
    rows.push(Row {
      content: rest[..size],
      ending,
      starts_verbatim,
      ends_verbatim: is_verbatim,
      has_marker,
      starts_in_string: strings.any(
        quoted => quoted.from + Int(not quoted.is_document) <= start <= (quoted.to else text.size)
      ),
      whole_line: whole_line_from(text, start, strings),
      ends_in_string: strings.any(quoted => quoted.from < end <= (quoted.to else text.size)),
      is_statement: statements.has(start),
    })

    rest = rest[size + ending.size..]
  }

  rows
}

fn commonest_ending(rows: [Row]) -> Text {
  var best: Str = "\n"
  for ending in ["\r\n", "\r"] {
    if rows.count(row => row.ending == ending) > rows.count(row => row.ending == best) {
      best = ending
    }
  }

  best
}

const blank = ascii_set(" \t")

// A line with ink, whose indent isn't verbatim.
data Entry {
  row: Int,
  indent: Text,
  ink: Text,
  tabs: Int,
  spaces: Int,
  level_tabs: Int = 0,  // These two are of the line itself, or of the one that it continues.
  level_spaces: Int = 0,
  level_is_jumbled: Bool = false,
  continues: Bool = false,
  looks_lined_up: Bool = false,
  may_be_level: Bool = false,  // It continues, but may only look deeper.
  code: Text = "",             // the ink before any # comment
  is_doubtful: Bool = false,   // whether that comment could be code
}

fn Entry.code_ends_in(self, bytes: Str) -> Bool {
  bytes.bytes.any(byte => @code.bytes.last() == byte)
}

fn Entry.ends_in(self, bytes: Str) -> Bool { not @is_doubtful and @code_ends_in(bytes) }

fn Entry.column(self, tab_width: Int) -> Int {
  var column = 0
  for byte in @indent.bytes {
    column += 1
    while byte == '\t' and column % tab_width != 0 { column += 1 }
  }

  column
}

// Returns the ink with an x for each byte of its escapes, and then of its strings and C comments.
// One of those that isn't closed has 0xff instead.
fn masked(ink: Str) -> List<u8> {
  var bytes = copy ink.bytes
  for at in 1..bytes.size {
    if bytes[at - 1] == '\\' { (bytes[at - 1], bytes[at]) = ('x', 'x') }
  }

  for at in 0..bytes.size {
    if bytes[at..].starts_with("/*") and (at == 0 or " \t;,(\{".bytes.has(ink[at - 1])) {
      end = ink[at..].find_bytes("*/").map(length => at + length + 2)
      for edit byte in bytes[at..(end else ink.size)] {
        byte = if end is none { 0xff } else { 'x' }
      }
    }

    quote = [`"""`, "'''", `"`, "'", "`"].first_where(quote => bytes[at..].starts_with(quote))
      else continue
    inside = bytes[at + quote.size..].find_bytes(quote)
    size = inside.map(length => length + 2 * quote.size) else quote.size
    for edit byte in bytes[at..at + size] { byte = 'x' }
  }

  bytes
}

fn opens_c_comment(ink: Str) -> Bool {
  (code, comment) = masked(ink).cut(0xff)
  comment is not none and not code.contains("//")
}

fn comment_start(ink: Str) -> Int {
  (padded, hidden) = (" {ink}x", masked(ink))
  for at in 0..ink.size {
    (before, after) = (padded[at], padded[at + 2])
    is_apart = blank.has(before) or blank.has(after) or before == ':'
    if hidden[at] == '#' and is_apart and before != '$' { return at }
  }

  ink.size
}

fn first_name(text: Str) -> Str {
  end = text.bytes.find_where(byte => not (byte.is_letter() or byte.is_digit() or byte == '_'))
  text[..(end else text.size)]
}

fn is_directive(ink: Str) -> Bool {
  rest = ink.strip_prefix("#") else return false
  names = "if elif pragma error warning".words().list()
  name = first_name(rest.trim_chars(blank))
  looks_like_c = rest.contains("defined") or rest.contains("&&") or rest.contains("||")
  (rest.ends_with("\\") or rest.contains("/*"))
    and (name == "define" or names.has(first_name(rest)) or (names.has(name) and looks_like_c))
}

fn has_open_bracket(code: Str) -> Bool {
  var open = List<u8>()
  for byte in masked(code) {
    if byte is '(' | '[' | '{' { open.push(byte) }
    if byte is ')' | ']' | '}' { _ = open.pop() }
  }

  not open.is_empty()
}

// The first entry stands for the top of the file.
fn entries_of(rows: [Row]) -> List<Entry> {
  var entries: List<Entry> = [Entry { row: -1, indent: "", ink: "", tabs: 0, spaces: 0 }]
  var is_in_comment = false, is_in_directive = false

  // Verbatim lines are here too, but have the level of the code above them.
  var lines = copy entries
  for number, row in rows {
    ink = row.whole_line.trim_chars(blank)
    if ink == "" or row.starts_in_string { continue }

    indent = row.content[..row.content.bytes.skip(0, blank)]
    var entry = Entry {
      row: number,
      indent,
      ink,
      tabs: indent.count("\t"),
      spaces: indent.count(" "),
    }

    code_at = lines.find_last_where(earlier => earlier.code != "") else 0
    above = lines[code_at]
    may_have_ended = lines[code_at..].any(
      since => since.is_doubtful and not since.continues and not has_open_bracket(since.code)
    )
    is_deeper = (entry.tabs, entry.spaces) > (above.level_tabs, above.level_spaces)
    hangs = above.code_ends_in(",\\&+") and not may_have_ended
    aligns = entry.tabs > 0
      and entry.spaces > 0
      and not above.code_ends_in("\{:")
      and (above.level_tabs == 0 or above.level_spaces == 0)
    entry.looks_lined_up = is_deeper and (hangs or aligns) and not indent.contains(" \t")
    entry.continues = (entry.looks_lined_up or is_in_comment) and not row.is_statement

    entry.may_be_level = entry.continues
      and (above.level_is_jumbled
        or (not hangs and not is_in_comment and entry.column(1) <= above.level_spaces))
    entry.level_is_jumbled = if entry.continues {
      above.level_is_jumbled
    } else {
      indent.contains(" \t")
    }

    is_c = is_in_directive or (entry.continues and is_in_comment)
    begins_directive = not is_c and is_directive(ink)
    is_in_directive = (begins_directive or is_in_directive) and ink.ends_with("\\")
    start = if is_c or begins_directive { ink.size } else { comment_start(ink) }
    words = ink[start..].trim_prefix("#")
    entry.code = if start < ink.size { ink[..start].trim() } else { ink }
    entry.is_doubtful = first_name(words) != "" or words.contains(`"""`) or words.contains("'''")

    if entry.continues {
      (entry.level_tabs, entry.level_spaces) = (above.level_tabs, above.level_spaces)
    } else {
      entry.level_tabs = entry.tabs
      entry.level_spaces = if indent.contains(" \t") { 0 } else { entry.spaces }
    }

    if ink.contains("*/") or row.is_statement { is_in_comment = false }
    if row.may_open_comment and start == ink.size and opens_c_comment(ink) { is_in_comment = true }

    if not row.starts_verbatim {
      entries.push(entry)
    } else if not entry.continues and entry.code != "" {
      // As after a colon, the next line isn't lined up.
      entry = Entry { ..above, code: ":" }
      is_in_directive = false
    }

    lines.push(entry)
  }

  entries
}

pub fn indents_of(text: Str) -> List<Text> {
  entries_of(rows_of(text, [], [])).map(entry => entry.indent)
}

fn commonest_steps(entries: [Entry]) -> List<Int> {
  var steps = List<Int>()
  for at in 1..entries.size {
    step = entries[at].spaces - entries[at - 1].level_spaces
    has_tabs = entries[at].tabs > 0 or entries[at - 1].level_tabs > 0
    is_lined_up = entries[at].continues or entries[at].looks_lined_up
    if not has_tabs and not is_lined_up and 2 <= step <= 8 { steps.push(step) }
  }

  most = steps.map(step => steps.count(other => other == step)).max()
  Set.of(steps.filter(step => steps.count(other => other == step) == most)).keys()
}

fn misfits(entries: [Entry], tab_width: Int) -> Int {
  var count = 0
  for at in 1..entries.size {
    (above, entry) = (entries[at - 1], entries[at])
    meet = (above.tabs > 0 and entry.tabs == 0 and entry.spaces >= 2)
      or (entry.tabs > 0 and above.tabs == 0 and above.spaces >= 2)
    (from, to) = (above.column(tab_width), entry.column(tab_width))
    if above.continues { continue }
    closes = "}])".has(entry.ink[0])
    is_wrapped = above.ends_in(",\\&+") and above.tabs == 0 and entry.tabs > 0 and not closes
    if is_wrapped and to != from and above.code.get(to - from - 1) != '(' { count += 1 }
    if not meet { continue }

    if above.ends_in("\{:([") and (if closes { to != from } else { to <= from }) { count += 1 }
    if above.ends_in(";}") and (if closes { to >= from } else { to > from }) { count += 1 }
  }

  count
}

// The levels of the blocks' headers, and where spaces follow tabs, of those blocks too.
fn nested_levels(entries: [Entry]) -> List<Int> {
  lines = entries.filter(entry => entry.code != "")
  var levels = List<Int>()
  for at in 1..lines.size {
    (header, entry) = (lines[at - 1], lines[at])
    if header.code_ends_in("\{:")
        and not entry.continues
        and (header.level_tabs > 0) == (entry.tabs > 0)
        and 0 < header.level_spaces < entry.level_spaces {
      levels.push(header.level_spaces)
      if entry.tabs > 0 { levels.push(entry.level_spaces) }
    }
  }

  levels
}

// The indents of the verbatim lines that would be code and not lined up, were their region not one.
// If some line may only look deeper than its level, those that are lined up count too.
fn verbatim_indents(all_rows: [Row]) -> List<Text> {
  rows = all_rows.filter(row => not row.starts_in_string)
  var verbatim = List<Entry>()
  for from, first in rows {
    if not first.starts_verbatim or rows[from - 1].starts_verbatim { continue }

    size = rows[from..].find_where(row => not row.starts_verbatim) else rows.size - from
    opened = rows[from..from + size].map(row => Row { ..row, starts_verbatim: false })
    for entry in entries_of(rows[..from] + opened) {
      if entry.row >= from and entry.code != "" { verbatim.push(entry) }
    }
  }

  is_unsure = verbatim.any(entry => entry.may_be_level)
    or entries_of(rows).any(entry => entry.continues and entry.level_is_jumbled)
  verbatim.filter(entry => is_unsure or not entry.continues).map(entry => entry.indent)
}

fn fix_indents(edit rows: List<Row>, settings: Settings) {
  entries = entries_of(rows)
  levels =
    entries.filter(entry => entry.tabs == 0 and not entry.continues).map(entry => entry.spaces)
  tab_votes = entries.count(entry => entry.tabs > 0 and not entry.continues)
  space_votes = levels.count(spaces => spaces >= 2)
  steps = commonest_steps(entries)
  if settings.kind is none and tab_votes == space_votes { return }
  if settings.step is none and steps.size > 1 { return }

  if settings.step is some(to)
      and steps.min() is some(from)
      and from != to
      and levels.all(spaces => spaces % from == 0)
      and entries.all(entry => entry.tabs == 0)
      and not rows.any(row => row.has_marker) {
    for entry in entries[1..] {
      if entry.spaces < entry.level_spaces { continue }
      indent = " ".repeat(entry.spaces + entry.level_spaces / from * (to - from))
      rows[entry.row].content = indent + rows[entry.row].content[entry.indent.size..]
    }

    return
  }

  uses_tabs = settings.kind == :tabs or (settings.kind is none and tab_votes > space_votes)
  widths: List<Int> = if settings.tab_width is some(given) { [given] } else { steps + [4, 8, 2, 3] }
  fitting =
    widths.filter(width => widths.all(other => misfits(entries, width) <= misfits(entries, other)))
  usable = fitting.filter(
    width => not uses_tabs
      or not levels.any(spaces => 2 <= spaces < min(width, settings.step else width))
  )
  width = usable.first() else return
  units = [width, settings.step else width]
  nested = nested_levels(entries)
  if uses_tabs and not units.any(unit => nested.all(spaces => spaces % unit == 0)) { return }
  if verbatim_indents(rows).any(indent => indent.has(if uses_tabs { ' ' } else { '\t' })) { return }

  for entry in entries[1..] {
    column = entry.column(width)
    gets_tabs = entry.indent.contains(" \t")
      or (entry.spaces >= width
        and entry.level_spaces >= width
        and (entry.level_tabs == 0 or entry.level_spaces % width == 0))
    indent = if not uses_tabs {
      " ".repeat(column)
    } else if gets_tabs {
      "\t".repeat(column / width) + " ".repeat(column % width)
    } else {
      entry.indent
    }

    rows[entry.row].content = indent + rows[entry.row].content[entry.indent.size..]
  }
}

fn fix_once(text: Str, settings: Settings) -> Text {
  var given = rows_of(text, strings_of(text, settings.strings), statements_of(text, settings).0)
  last_close = given.find_last_where(
    row => row.is_statement or (not row.starts_in_string and row.whole_line.contains("*/"))
  )
  if (settings.strings else syntax_of(text)) != :shell {
    for edit row in given[..(last_close else 0)] { row.may_open_comment = not row.is_statement }
  }

  var rows = copy given
  if settings.extent == :on { fix_indents(edit rows, settings) }
  if breaks_script(text, rows, settings) { rows = given }
  ending: Text = match settings.ending {
    some(:lf) => "\n"
    some(:crlf) => "\r\n"
    some(:cr) => "\r"
    none => commonest_ending(rows.filter(row => not row.ends_verbatim))
  }

  adds_newline = settings.wants_final_newline and not text.ends_with("\\")
  for number, edit row in rows {
    if row.ends_verbatim { continue }
    trimmed: Text = row.content.trim_end_chars(blank)
    if settings.trims and not row.ends_in_string and not trimmed.ends_with("\\") {
      row.content = trimmed
    }

    is_empty = row.content == "" or (number == 0 and row.content == "\u{feff}")
    if row.ending != "" or (adds_newline and not is_empty) { row.ending = ending }
  }

  rows.map(row => row.content + row.ending).join("")
}

pub fn fix(text: Str, settings: Settings) -> Text {
  if unclosed_line(text, settings.strings) is not none { return text }

  fixed = fix_once(text, settings)
  if fixed == text { fixed } else { fix(fixed, settings) }
}
