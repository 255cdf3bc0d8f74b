import ./blocks { is_binary }
import ./endings { Ending, Ends }

fn scanned(text: [u8]) -> List<Line> {
  var lines = List<Line>()
  each_line(text, 0, text.has('\t'), line => lines.push(line))
  lines
}

// In a line with no ink, all the blanks are trailing ones. Only the last line can lack an ending.
data PlainLine { line: Line, end: Size, ending: Ending? }

// Finds the same lines a byte at a time.
fn plain_lines(text: [u8]) -> List<PlainLine> {
  var lines = List<PlainLine>(), start = 0
  while start < text.size {
    var end = start
    while end < text.size and text[end] is not '\n' | '\r' { end += 1 }
    var ink_end = end
    while ink_end > start and text[ink_end - 1] is ' ' | '\t' { ink_end -= 1 }
    var ink_start = start
    while ink_start < ink_end and text[ink_start] is ' ' | '\t' { ink_start += 1 }

    ending: Ending? = match text[end..] {
      [] => none
      ['\r', '\n', ..] => :crlf
      ['\r', ..] => :cr
      else => :lf
    }

    blanks = text[start..ink_start]
    indent = Indent {
      tabs: blanks.count(byte => byte == '\t'),
      spaces: blanks.count(byte => byte == ' '),
    }

    line = Line { start, ink_start, ink_end, indent, is_jumbled: blanks.contains(" \t") }
    lines.push(PlainLine { line, end, ending })
    start = end + (ending?.bytes else "").size
  }

  lines
}

fn PlainLine.has_trailing_blanks(self) -> Bool { @line.ink_end < @end }

// Compares all that the masks find with the plain lines.
fn expect_plain_lines(text: [u8]) {
  plain = plain_lines(text)
  expect scanned(text) == plain.map(one => one.line).filter(line => line.ink_start < line.ink_end)

  census = endings.take_census(text)
  expect census.ends.has_trailing_blanks == plain.any(one => one.has_trailing_blanks())
  expect census.has_tabs == text.has('\t')
  expect census.may_indent_with_spaces or plain.all(one => one.line.indent.spaces == 0)
  for wanted in Ending.all {
    expect census.ends.counts[Int(wanted)] == plain.count(one => one.ending == wanted)
    for trims in [false, true] {
      var ends = List<Size>()
      endings.find_odd_ends(text, 0, wanted, trims, edit ends)
      expect ends
        == plain
          .filter(
            one => (one.ending else wanted) != wanted or (trims and one.has_trailing_blanks())
          )
          .map(one => one.end)
    }
  }

  for number, one in plain.last_items(4) {
    expect endings.count_endings(text, 0, one.end) == max(plain.size - 4, 0) + number
    expect endings.ending_at(text, one.end) == one.ending
    expect endings.blanks_before(text, one.end) == one.line.ink_end
  }
}

test "a line's parts" {
  expect scanned("") == []
  indent = Indent { tabs: 1, spaces: 1 }
  expect scanned("\t a b \r\n \t")
    == [Line { start: 0, ink_start: 2, ink_end: 5, indent, is_jumbled: false }]
  expect endings.take_census("\t a b \r\n \t").ends
    == Ends { counts: [0, 1, 0], has_trailing_blanks: true }
}

test "a marker is noticed wherever it falls in a block" {
  expect endings.take_census(" ".repeat(each(0..=block_size)) + "wsfix:").may_have_marker
}

table Symbol | text: Str {
  ink        | "x"
  space      | " "
  tab        | "\t"
  lf         | "\n"
  cr         | "\r"
}

test "any bytes give the plain lines" (text: List<u8>) { expect_plain_lines(text) }

test "runs that span blocks give the plain lines" (runs: List<(Symbol, u8, Bool)>) {
  var text = ""
  for (symbol, count, is_long) in runs {
    text.add(symbol.text.repeat(if is_long { count } else { 1 }))
  }

  expect_plain_lines(text)
}

test "every four symbols, on each side of the end of a block or a batch" {
  set_time_limit(120s)
  for edge in [block_size, batch_size] {
    for lead in edge - 4..=edge {
      for number in 0..625 {
        var text = "x".repeat(lead - 2) + "\n "
        for place in [1, 5, 25, 125] { text.add(Symbol.all[number / place % 5].text) }
        expect_plain_lines(text)
        text.add("x")
        expect_plain_lines(text)
      }
    }
  }
}

test "one low control code anywhere makes a file binary" {
  var bytes = List.filled(batch_size + 100, u8('\t'))
  expect not is_binary(bytes) and not is_binary("")
  bytes[each(0, 70, batch_size - 1, batch_size, batch_size + 99)] = each(0, 8)
  expect is_binary(bytes)
}
