// How the plain version finds strings, a byte at a time. It shares no code with the real one, and
// has to stay that way.
import ./dictated { Syntax }

// `to` is none if it never closes. A document that's announced at `opener` may begin at the end.
pub data Quoted { opener: Int, from: Int, to: Int?, is_document: Bool = false }

fn is_one_of(text: [u8], at: Int, bytes: Str) -> Bool {
  bytes.bytes.any(byte => text.get(at) == byte)
}

fn end_of_row(text: [u8], from: Int) -> Int {
  var at = from
  while at < text.size and not is_one_of(text, at, "\r\n") { at += 1 }
  at
}

fn next(text: [u8], at: Int) -> Int {
  min(at + if text[at..].starts_with("\r\n") { 2 } else { 1 }, text.size)
}

pub fn syntax_of(text: Str) -> Syntax {
  line = text.bytes[..end_of_row(text, 0)]
  words = line.map(byte => if byte.is_letter() { byte } else { ' ' }).utf8_lossy()
  has = Set.of(words.words().map(word => copy word))
  if not line.starts_with("#!") { return :no_strings }
  if has.has("python") { return :triple_quotes }
  if has.has("sh") or has.has("bash") or has.has("dash") { :shell } else { :no_strings }
}

fn string_end(text: [u8], from: Int, quote: Str, syntax: Syntax) -> Int? {
  is_plain = syntax != :shell and (quote == "'" or quote == `"`)
  has_escapes = quote != "`" and (syntax != :shell or quote != "'")
  var at = from + quote.size
  while at < text.size and not (is_plain and is_one_of(text, at, "\r\n")) {
    if text[at..].starts_with(quote) { return at + quote.size }
    at = next(text, if has_escapes and text[at] == '\\' { at + 1 } else { at })
  }

  if not is_plain { return none }
  while is_one_of(text, at - 1, " \t") { at -= 1 }
  at
}

data Announcement { at: Int, word: List<u8>, has_dash: Bool }

fn document_end(text: [u8], from: Int, announced: Announcement) -> Int? {
  if from == text.size { return none }

  var start = from
  while announced.has_dash and text.get(start) == '\t' { start += 1 }
  end = end_of_row(text, from)
  if text[start..end] == announced.word {
    end
  } else {
    document_end(text, next(text, end), announced)
  }
}

// Returns every string and here-document, in the order of their openers.
pub fn strings_of(whole: Str, dictated: Syntax?) -> List<Quoted> {
  (text, syntax) = (whole.bytes, dictated else syntax_of(whole))
  quotes: List<Str> = match syntax {
    :triple_quotes => [`"""`, "'''", `"`, "'"]
    :backticks => ["`", `"`, "'"]
    :shell => [`"`, "'"]
    :no_strings => return []
  }

  var found = List<Quoted>(), waiting = List<Announcement>(), at = 0
  while at < text.size {
    (rest, row_end, is_shell) = (text[at..], end_of_row(text, at), syntax == :shell)
    is_apart = at == 0 or is_one_of(text, at - 1, " \t\r\n")
    if quotes.first_where(quote => rest.starts_with(quote)) is some(quote) {
      to = string_end(text, at, quote, syntax)
      found.push(Quoted { opener: at, from: at, to })
      at = to else text.size
    } else if rest.starts_with(if syntax == :backticks { "//" } else { "#" })
        and (is_apart or not is_shell) {
      at = row_end
    } else if syntax == :backticks and rest.starts_with("/*") {
      at += rest[2..].find_bytes("*/").map(size => size + 4) else rest.size
    } else if is_shell and rest.starts_with("\\") and at + 1 < row_end {
      at += 2
    } else if is_shell and rest.starts_with("<<<") {
      at += 3
    } else if is_shell
        and rest.starts_with("((")
        and text[at..row_end].find_bytes("))") is some(size) {
      at += size + 2
    } else if is_shell and rest.starts_with("<<") {
      var start = at + if rest.starts_with("<<-") { 3 } else { 2 }
      while is_one_of(text, start, " \t") { start += 1 }
      var end = start
      while end < row_end and not is_one_of(text, end, " \t;&|<>()") { end += 1 }
      word = text[start..end].replace("'", "").replace(`"`, "").replace("\\", "")
      if end > start {
        waiting.push(Announcement { at, word, has_dash: rest.starts_with("<<-") })
      }

      at = end
    } else if at == row_end {
      at = next(text, at)
      for announced in replace(edit waiting, []) {
        to = document_end(text, at, announced)
        found.push(Quoted { opener: announced.at, from: at, to, is_document: true })
        at = next(text, to else text.size)
      }
    } else {
      at += 1
    }
  }

  for announced in waiting {
    found.push(Quoted { opener: announced.at, from: text.size, to: none, is_document: true })
  }

  found.sorted_by(quoted => quoted.opener)
}

// Returns the line of the first quote or `<<` that never closes.
pub fn unclosed_line(text: Str, dictated: Syntax?) -> Int? {
  first = try strings_of(text, dictated).first_where(quoted => quoted.to is none)
  above = text[..first.opener].replace("\r\n", "\n")
  1 + above.count("\n") + above.count("\r")
}

// Returns a script with a quote for each byte of its strings, and a # for each of its comments.
pub fn without_strings(whole: Str) -> List<u8> {
  var text = copy whole.bytes
  for quoted in strings_of(whole, :triple_quotes) {
    for edit byte in text[quoted.from..(quoted.to else whole.size)] { byte = '"' }
  }

  for at in 1..text.size {
    if text[at - 1] == '#' and not is_one_of(text, at, "\r\n") { text[at] = '#' }
  }

  text
}
