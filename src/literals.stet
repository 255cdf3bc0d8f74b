// Finds a text's here-documents, and its strings that span lines. README.md gives the rules. A long
// text is read in pieces, each of which is some whole lines.
import ./dictated { Syntax }
import ./endings { blanks_before, count_endings, end_of_line, past }
import ./specs/plain_bytes { byte_at, is_blank, is_break, is_ink }
import ./statements { Script }
import ./whitespace { blank_bytes, break_bytes }

// The rest of a string is what a piece has of one that opened in an earlier piece.
pub type Kind = string | rest_of_string | document

// The bytes `from..to` of a piece, quotes and all. A document's are whole lines. If it `is_open`,
// it goes on in the next piece.
pub data Literal { kind: Kind, from: Size, to: Size, is_open: Bool = false }

// It's cut where the edits can rely on it. So a line's trailing blanks are all in it, or none is.
pub spec fn Literal.is_in(self, text: [u8]) -> Bool {
  ends_line = @to == text.size or is_break(byte_at(text, @to))
  @from <= @to <= text.size
    and (ends_line or not is_blank(byte_at(text, @to - 1)))
    and match @kind {
      :string => @from < @to and is_ink(text[@from])
      :rest_of_string => @from == 0
      :document => (@from == 0 or is_break(text[@from - 1])) and ends_line
    }
}

// They're in order, and none goes past `to`.
pub spec fn are_literals_of(literals: [Literal], text: [u8], to: Int) -> Bool {
  (every literal in literals { literal.is_in(text) and literal.to <= to })
    and every j in 0..literals.size {
      every i in 0..j { literals[i].to <= literals[j].from }
    }
}

pub spec fn is_inside(literals: [Literal], at: Int) -> Bool {
  any literal in literals { literal.from <= at < literal.to }
}

// Returns whether the byte at `at` is in one of a piece's literals.
pub fn is_in_literal(literals: [Literal], _text: [u8], at: Int) -> Bool {
  proved require are_literals_of(literals, _text, _text.size)
  claim result == is_inside(literals, at)

  literals.get(literals.partition_point(literal => literal.to <= at)) is some(next)
    and next.from <= at
}

table Enclosure | opener: Str | closer: Str | has_escapes: Bool {
  plain_double  | `"`         | `"`         | true
  plain_single  | "'"         | "'"         | true
  triple_double | `"""`       | `"""`       | true
  triple_single | "'''"       | "'''"       | true
  backtick      | "`"         | "`"         | false
  shell_double  | `"`         | `"`         | true
  shell_single  | "'"         | "'"         | false
  comment       | "/*"        | "*/"        | false
}

fn Enclosure.is_plain(self) -> Bool { self is :plain_double | :plain_single }

// Returns what the code opens with its first bytes, if anything.
inline fn opened_by(code: [u8], syntax: Syntax) -> Enclosure? {
  match code {
    ['"', '"', '"', ..] if syntax == :triple_quotes => :triple_double
    ['\'', '\'', '\'', ..] if syntax == :triple_quotes => :triple_single
    ['"', ..] => if syntax == :shell { :shell_double } else { :plain_double }
    ['\'', ..] => if syntax == :shell { :shell_single } else { :plain_single }
    ['`', ..] if syntax == :backticks => :backtick
    ['/', '*', ..] if syntax == :backticks => :comment
    else => none
  }
}

// A here-document that has been announced, and hasn't ended.
data Document { word: List<u8>, skips_tabs: Bool, line: Size }

// What a piece needs to know of those before it.
pub type Lexer {
  syntax: Syntax? = none,
  open: Enclosure? = none,
  opened_on: Size = 0,
  documents: Deque<Document> = Deque(),
  pub readonly script: Script = Script(),
}

pub fn Lexer.new() -> Lexer { Lexer {} }

pub fn Lexer.is_shell(self) -> Bool { @syntax == :shell }

// Returns the line of the first quote or `<<` that has yet to be closed.
pub fn Lexer.unclosed(self) -> Size? {
  if @documents.first() is some(document) { return document.line }

  open = try @open
  if open.is_plain() or open == :comment { none } else { @opened_on }
}

fn syntax_by_first_line(text: [u8]) -> Syntax {
  if not text.starts_with("#!") { return :no_strings }

  var syntax = Syntax.no_strings
  for word in text[..end_of_line(text, 0)].split_where(byte => not byte.is_letter()) {
    if word is "python" { return :triple_quotes }
    if word is "sh" | "bash" | "dash" { syntax = :shell }
  }

  syntax
}

// Gives the numbers of a piece's lines, from the top down.
data LineCounter { line: Size, counted: Size = 0 }

spec fn LineCounter.is_before(self, at: Int) -> Bool {
  @counted <= at and @line <= (1 << 55) + @counted
}

fn LineCounter.line_at(edit self, text: [u8], at: Size) -> Size {
  proved require @is_before(at), at <= text.size
  claim @is_before(at)

  @line += count_endings(text, @counted, at)
  @counted = at
  @line
}

// Returns the literals of the next piece, whose first line has the number `first_line`.
pub fn Lexer.read(edit self, text: [u8], dictated: Syntax?, first_line: Size) -> List<Literal> {
  require first_line <= 1 << 55, @script.has_room()
  claim never panics
  claim terminates
  claim are_literals_of(result, text, text.size)
  claim if (old @syntax else dictated) == :no_strings { result.is_empty() }

  syntax = @syntax else dictated else syntax_by_first_line(text)
  @syntax = syntax
  if syntax == :no_strings { return [] }
  if syntax == :triple_quotes { @script.begin_piece(text) }

  var found = List<Literal>()
  var counter = LineCounter { line: first_line }
  var at = 0
  var lone_parens_end = 0
  if @open is some(open) { at = @pass(text, open, :rest_of_string, 0, edit found) }
  while at < text.size {
    invariant 0 <= at <= text.size and are_literals_of(found, text, at) and counter.is_before(at)
    decreases text.size - at

    if not @documents.is_empty() and (at == 0 or break_bytes.has(text[at - 1])) {
      at = @pass_document(text, at, edit found)
      continue
    }

    start = @next_sign(text, at, syntax)
    if start == text.size { break }

    if opened_by(text[start..], syntax) is some(open) {
      at = @pass(text, open, :string, start, edit found)
      if @open is not none { @opened_on = counter.line_at(text, start) }
    } else if begins_comment(text, start, syntax) {
      at = end_of_line(text, start)
    } else if syntax == :shell {
      at = @pass_shell_sign(text, start, edit counter, edit lone_parens_end)
    } else {
      at = start + 1
    }
  }

  found
}

// No other byte of code matters.
const backticks_signs = ascii_set("\"'`/")
const shell_signs = ascii_set("\"'#\\<(\r\n")

inline fn Lexer.next_sign(edit self, text: [u8], from: Size, syntax: Syntax) -> Size {
  match syntax {
    :triple_quotes => @script.pass_code(text, from)
    :backticks => from + text[from..].find_in_or_end(backticks_signs)
    :shell => from + text[from..].find_in_or_end(shell_signs)
    :no_strings => text.size
  }
}

inline fn begins_comment(text: [u8], at: Size, syntax: Syntax) -> Bool {
  match syntax {
    :triple_quotes => text[at] == '#'
    :backticks => text[at..].starts_with("//")
    :shell => text[at] == '#' and text.get(at - 1) is none | some(' ' | '\t' | '\r' | '\n')
    :no_strings => false
  }
}

const enclosed_signs = ascii_set("\"'`*\\\r\n")

// Goes through a string or a comment that begins at `from`, and returns where to go on.
inline fn Lexer.pass(
  edit self,
  text: [u8],
  open: Enclosure,
  kind: Kind,
  from: Size,
  edit found: List<Literal>,
) -> Size {
  proved require from <= text.size, are_literals_of(found, text, from)
  proved require if kind == :string {
    appears_at(text, open.opener, from)
  } else {
    kind == :rest_of_string and from == 0
  }

  claim from + Int(kind == :string) <= result <= text.size and are_literals_of(found, text, result)

  var at = if kind == :string { from + open.opener.size } else { from }
  var spans_lines = kind == :rest_of_string, to = text.size
  @open = open
  while text[at..].find_in(enclosed_signs) is some(distance) {
    invariant from + Int(kind == :string) <= at <= text.size and to == text.size
    decreases text.size - at

    at += distance
    if text[at..].starts_with(open.closer) {
      (to, @open) = (at + open.closer.size, none)
      break
    }

    if open.is_plain() and break_bytes.has(text[at]) {
      (to, @open) = (at, none)
      break
    }

    if text[at] == '\\' and open.has_escapes { at += 1 }

    spans_lines |= text.get(at) is some('\r' | '\n')
    at = past(text, at)
  }

  if spans_lines and open != :comment {
    end = if open.is_plain() { blanks_before(text, to) } else { to }
    found.push(Literal { kind, from, to: end, is_open: @open is not none })
  }

  to
}

// Goes through the first of the documents, from a line's start. Returns the start of the line
// below.
fn Lexer.pass_document(edit self, text: [u8], from: Size, edit found: List<Literal>) -> Size {
  proved require @documents.size > 0, from < text.size, from == 0 or is_break(text[from - 1])
  proved require are_literals_of(found, text, from)
  claim from < result <= text.size and are_literals_of(found, text, result)

  document = @documents[0]
  var at = from
  while at < text.size {
    decreases text.size - at

    end = end_of_line(text, at)
    line = if document.skips_tabs { text[at..end].trim_start_chars("\t") } else { text[at..end] }
    if line == document.word {
      found.push(Literal { kind: :document, from, to: end })
      @documents.pop_front()
      return past(text, end)
    }

    at = past(text, end)
  }

  found.push(Literal { kind: :document, from, to: text.size, is_open: true })
  text.size
}

const word_ends = ascii_set(" \t\r\n;&|<>()")

// Goes through a shell's escape, arithmetic, announcement or single byte, and returns its end. No
// `((` before `lone_parens_end` is closed on its line, which saves a long line from a search for
// each.
fn Lexer.pass_shell_sign(
  edit self,
  text: [u8],
  at: Size,
  edit counter: LineCounter,
  edit lone_parens_end: Int,
) -> Size {
  proved require at < text.size, counter.is_before(at)
  claim at < result <= text.size and counter.is_before(result)

  match text[at..] {
    ['<', '<', '<', ..] => at + 3
    ['<', '<', ..] => {
      skips_tabs = text.get(at + 2) == '-'
      start = text.skip(at + 2 + Int(skips_tabs), blank_bytes)
      end = start + text[start..].find_in_or_end(word_ends)
      if start < end {
        word = text[start..end].filter(byte => byte is not '"' | '\'' | '\\')
        @documents.push_back(Document { word, skips_tabs, line: counter.line_at(text, at) })
      }

      end
    }
    ['(', '(', ..] if at >= lone_parens_end => {
      end = parens_end(text, at + 2)
      if text[end..].starts_with("))") { return end + 2 }
      lone_parens_end = end
      at + 2
    }
    ['\\', ..] => past(text, at + 1)
    else => past(text, at)
  }
}

// Returns where the next `))` is, or else the end of the line.
fn parens_end(text: [u8], from: Size) -> Size {
  proved require from <= text.size
  claim from <= result <= text.size

  var at = from
  while at < text.size and not break_bytes.has(text[at]) and not text[at..].starts_with("))") {
    at += 1
  }

  at
}
