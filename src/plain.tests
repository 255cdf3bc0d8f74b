// The plain line-by-line version, which the tests compare with the real one. It shares no code with
// it, and has to stay that way.

data Row { content: Text, ending: Text, starts_verbatim: Bool, ends_verbatim: Bool }

fn has_word_at(content: [u8], at: Int, word: Str) -> Bool {
  content[at..].starts_with(word) and not (content.get(at + word.size)?.is_letter() else false)
}

fn rows_of(text: Str) -> List<Row> {
  var rows = List<Row>(), rest = text, is_verbatim = false
  while not rest.is_empty() {
    size = rest.bytes.find_where(byte => byte is '\r' | '\n') else rest.size
    ending = ["\r\n", "\n", "\r"].first_where(ending => rest[size..].starts_with(ending)) else ""
    starts_verbatim = is_verbatim
    for at in 0..size {
      if has_word_at(rest[..size], at, "wsfix:off") { is_verbatim = true }
      if has_word_at(rest[..size], at, "wsfix:on") { is_verbatim = false }
    }

    rows.push(Row { content: rest[..size], ending, starts_verbatim, ends_verbatim: is_verbatim })
    rest = rest[size + ending.size..]
  }

  rows
}

fn commonest_ending(rows: [Row]) -> Text {
  var best: Str = "\n"
  for ending in ["\r\n", "\r"] {
    if rows.count(row => row.ending == ending) > rows.count(row => row.ending == best) {
      best = ending
    }
  }

  best
}

pub fn fix(text: Str) -> Text {
  var rows = rows_of(text)
  ending = commonest_ending(rows.filter(row => not row.ends_verbatim))
  for edit row in rows {
    if row.ends_verbatim { continue }
    row.content = row.content.trim_end_chars(ascii_set(" \t"))
    if row.ending != "" { row.ending = ending }
  }

  rows.map(row => row.content + row.ending).join("")
}
