// Helps the tests that check and fix a text in memory.
import ../../dictated { Settings }
import ../../fixer { Checker, Findings, Fixed, check, fix, most_readings }
import ../../plain
import ../../plain_strings

pub const tabs_of_4 = Settings { kind: :tabs, step: 4, tab_width: 4 }
pub const newline_wanted = Settings { wants_final_newline: true }

pub fn fixed(text: Str, settings: Settings = Settings {}) -> Text {
  (fix(text, settings).text else return text).into_text() else panic("not UTF-8")
}

const blank = ascii_set(" \t")

pub fn indent_of(line: Str) -> Text { line[..line.bytes.skip(0, blank)] }

// Cuts a text after every `lines`th line.
fn each_piece(text: [u8], lines: Int, visit: fn([u8])) {
  var from = 0, count = 0
  for at, byte in text {
    if byte == '\n' or (byte == '\r' and text.get(at + 1) != '\n') { count += 1 }
    if count == lines {
      visit(text[from..at + 1])
      (from, count) = (at + 1, 0)
    }
  }

  visit(text[from..])
}

fn check_pieces(text: [u8], settings: Settings, lines: Int) -> Findings {
  var checker = Checker(settings), wanted = text.size
  for _ in 0..most_readings {
    each_piece(text[..wanted], lines, piece => checker.add(piece))
    wanted = checker.rewind()
    if wanted == 0 { break }
  }

  expect wanted == 0
  checker.finish().findings
}

// Expects what holds of every text: the fix is the plain version's, a second one changes nothing,
// the report is true of it, and a check in pieces finds the same.
pub fn expect_the_rules(text: Str, settings: Settings = Settings {}) {
  once = fixed(text, settings)
  expect once == plain.fix(text, settings)
  expect fix(once, settings).text is none
  Fixed { findings: left, change, .. } = fix(text, settings)
  expect left == check(once, settings)
  expect left.doubt is none
    or (change != :any_whitespace) == (plain.indents_of(once) == plain.indents_of(text))

  findings = check(text, settings)
  expect findings.unclosed_string == plain_strings.unclosed_line(text, settings.strings)
  for lines in [1, 3] { expect findings == check_pieces(text, settings, lines) }

  if findings.doubt is not none { expect plain.indents_of(once) == plain.indents_of(text) }
  expect findings.lines.all(
    finding => finding.departure is :off_step(_, _) | :blanks_after_backslash
  ) == (once == text)
}
