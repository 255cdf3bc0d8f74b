// The plain line-by-line version, which the tests compare with the real one. It shares no code with
// it, and has to stay that way.

data Row { content: Text, ending: Text }

fn rows_of(text: Str) -> List<Row> {
  var rows = List<Row>(), rest = text
  while not rest.is_empty() {
    size = rest.bytes.find_where(byte => byte is '\r' | '\n') else rest.size
    ending = ["\r\n", "\n", "\r"].first_where(ending => rest[size..].starts_with(ending)) else ""
    rows.push(Row { content: rest[..size], ending })
    rest = rest[size + ending.size..]
  }

  rows
}

fn commonest_ending(rows: [Row]) -> Text {
  var best: Str = "\n"
  for ending in ["\r\n", "\r"] {
    if rows.count(row => row.ending == ending) > rows.count(row => row.ending == best) {
      best = ending
    }
  }

  best
}

pub fn fix(text: Str) -> Text {
  var rows = rows_of(text)
  ending = commonest_ending(rows)
  for edit row in rows {
    row.content = row.content.trim_end_chars(ascii_set(" \t"))
    if row.ending != "" { row.ending = ending }
  }

  rows.map(row => row.content + row.ending).join("")
}
