fn scanned(text: [u8]) -> List<Line> {
  var lines = List<Line>()
  each_line(text, line => lines.push(line))
  lines
}

// Finds the same lines a byte at a time.
fn plain_lines(text: [u8]) -> List<Line> {
  var lines = List<Line>(), start = 0
  while start < text.size {
    var end = start
    while end < text.size and text[end] is not '\n' | '\r' { end += 1 }
    var ink_end = end
    while ink_end > start and text[ink_end - 1] is ' ' | '\t' { ink_end -= 1 }
    var ink_start = start
    while ink_start < ink_end and text[ink_start] is ' ' | '\t' { ink_start += 1 }

    ending: Ending? = match text[end..] {
      [] => none
      ['\r', '\n', ..] => :crlf
      ['\r', ..] => :cr
      else => :lf
    }

    indent = text[start..ink_start]
    tabs = indent.count(byte => byte == '\t')
    is_jumbled = indent.contains(" \t")
    lines.push(Line { start, ink_start, ink_end, end, tabs, is_jumbled, ending })
    start = end + (ending?.bytes else "").size
  }

  lines
}

test "a line's parts" {
  expect scanned("") == []
  expect scanned("\t a b \r\n \t") == [
    Line { start: 0, ink_start: 2, ink_end: 5, end: 6, tabs: 1, is_jumbled: false, ending: :crlf },
    Line { start: 8, ink_start: 8, ink_end: 8, end: 10, tabs: 0, is_jumbled: false, ending: none },
  ]
}

table Symbol | text: Str {
  ink        | "x"
  space      | " "
  tab        | "\t"
  lf         | "\n"
  cr         | "\r"
}

test "any bytes give the plain lines" (text: List<u8>) { expect scanned(text) == plain_lines(text) }

test "runs that span blocks give the plain lines" (runs: List<(Symbol, u8, Bool)>) {
  var text = ""
  for (symbol, count, is_long) in runs {
    text.add(symbol.text.repeat(if is_long { count } else { 1 }))
  }

  expect scanned(text) == plain_lines(text)
}

test "every four symbols, on each side of the end of a block or a batch" {
  set_time_limit(120s)
  for edge in [block_size, batch_size] {
    for lead in edge - 4..=edge {
      for number in 0..625 {
        var text = "x".repeat(lead - 2) + "\n "
        for place in [1, 5, 25, 125] { text.add(Symbol.all[number / place % 5].text) }
        expect scanned(text) == plain_lines(text)
        text.add("x")
        expect scanned(text) == plain_lines(text)
      }
    }
  }
}

test "one low control code anywhere makes a file binary" {
  var bytes = List.filled(batch_size + 100, u8('\t'))
  expect not is_binary(bytes) and not is_binary("")
  bytes[each(0, 70, batch_size - 1, batch_size, batch_size + 99)] = each(0, 8)
  expect is_binary(bytes)
}
