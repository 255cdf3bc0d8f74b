import ./blocks { is_binary }
import ./endings { Ending, Ends }

// A jumbled indent counts as having no spaces.
data Found { start: Int, ink_end: Int, tabs: Int, spaces: Int }

// Returns the lines with ink, and the starts of the unusual ones.
fn scanned(text: [u8]) -> (List<Found>, List<Int>) {
  var lines = Lines {}
  lines.add(
    text,
    Span { from: 0, to: text.size },
    text.count(byte => byte is '\r' | '\n'),
    text.has('\t'),
  )
  var unusual_starts = List<Int>()
  for at, byte in lines.last_bytes {
    if byte >= unusual { unusual_starts.push(lines.starts[at]) }
    expect byte >= unusual or byte == text[lines.ink_ends[at] - 1]
  }

  all = List.filled_by(lines.count(), at => Found {
    start: lines.starts[at],
    ink_end: lines.ink_ends[at],
    tabs: lines.tabs[at],
    spaces: lines.spaces[at],
  })

  (all, unusual_starts)
}

// In a line with no ink, all the blanks are trailing ones. Only the last line can lack an ending.
data PlainLine { line: Found, is_jumbled: Bool, end: Size, ending: Ending? }

// Finds the same lines a byte at a time.
fn plain_lines(text: [u8]) -> List<PlainLine> {
  var lines = List<PlainLine>(), start = 0
  while start < text.size {
    var end = start
    while end < text.size and text[end] is not '\n' | '\r' { end += 1 }
    var ink_end = end
    while ink_end > start and text[ink_end - 1] is ' ' | '\t' { ink_end -= 1 }
    var ink_start = start
    while ink_start < ink_end and text[ink_start] is ' ' | '\t' { ink_start += 1 }

    ending: Ending? = match text[end..] {
      [] => none
      ['\r', '\n', ..] => :crlf
      ['\r', ..] => :cr
      else => :lf
    }

    blanks = text[start..ink_start]
    is_jumbled = blanks.contains(" \t")
    tabs = blanks.count(byte => byte == '\t')
    line = Found { start, ink_end, tabs, spaces: if is_jumbled { 0 } else { blanks.size - tabs } }
    lines.push(PlainLine { line, is_jumbled, end, ending })
    start = end + (ending?.bytes else "").size
  }

  lines
}

fn PlainLine.has_trailing_blanks(self) -> Bool { @line.ink_end < @end }

// Compares all that the masks find with the plain lines.
fn expect_plain_lines(text: [u8]) {
  plain = plain_lines(text)
  (lines, unusual_starts) = scanned(text)
  expect lines == plain.map(one => one.line).filter(line => line.start < line.ink_end)
  for one in plain {
    ink = text[one.line.start..one.line.ink_end]
    if one.is_jumbled or ["#", "/*", "*/"].any(sign => ink.contains(sign)) {
      expect unusual_starts.has(one.line.start)
    }
  }

  census = endings.take_census(text)
  expect census.ends.has_trailing_blanks == plain.any(one => one.has_trailing_blanks())
  expect census.has_tabs == text.has('\t')
  expect census.may_indent_with_spaces
    or plain.all(one => one.line.spaces == 0 and not one.is_jumbled)
  for wanted in Ending.all {
    expect census.ends.counts[Int(wanted)] == plain.count(one => one.ending == wanted)
    for trims in [false, true] {
      var ends = List<Size>()
      endings.find_odd_ends(text, 0, wanted, trims, edit ends)
      expect ends
        == plain
          .filter(
            one => (one.ending else wanted) != wanted or (trims and one.has_trailing_blanks())
          )
          .map(one => one.end)
    }
  }

  for number, one in plain.last_items(4) {
    expect endings.count_endings(text, 0, one.end) == max(plain.size - 4, 0) + number
    expect endings.ending_at(text, one.end) == one.ending
    expect endings.blanks_before(text, one.end) == one.line.ink_end
  }
}

test "a line's parts" {
  expect scanned("").0 == []
  expect scanned("\t a b \r\n \t").0 == [Found { start: 0, ink_end: 5, tabs: 1, spaces: 1 }]
  expect endings.take_census("\t a b \r\n \t").ends
    == Ends { counts: [0, 1, 0], has_trailing_blanks: true }
}

test "a marker is noticed wherever it falls in a block" {
  expect endings.take_census(" ".repeat(each(0..=block_size)) + "wsfix:").may_have_marker
}

table Symbol | text: Str {
  ink        | "x"
  space      | " "
  tab        | "\t"
  lf         | "\n"
  cr         | "\r"
  hash       | "#"
  slash      | "/"
  star       | "*"
}

test "any bytes give the plain lines" (text: List<u8>) { expect_plain_lines(text) }

test "runs that span blocks give the plain lines" (runs: List<(Symbol, u8, Bool)>) {
  var text = ""
  for (symbol, count, is_long) in runs {
    text.add(symbol.text.repeat(if is_long { count } else { 1 }))
  }

  expect_plain_lines(text)
}

test "every four symbols, on each side of the end of a block" {
  set_time_limit(120s)
  for edge in [block_size, 2 * block_size] {
    for lead in edge - 4..=edge {
      for number in 0..625 {
        var text = "x".repeat(lead - 2) + "\n "
        for place in [1, 5, 25, 125] { text.add(Symbol.all[number / place % 5].text) }
        expect_plain_lines(text)
        text.add("x")
        expect_plain_lines(text)

        // Only a line that's far from the end takes the quick way.
        text.add("\n" + "x".repeat(2 * block_size))
        expect_plain_lines(text)
      }
    }
  }
}

test "one low control code anywhere makes a file binary" {
  var bytes = List.filled(2148, u8('\t'))
  expect not is_binary(bytes) and not is_binary("")
  bytes[each(0, 70, 2047, 2048, 2147)] = each(0, 8)
  expect is_binary(bytes)
}
