import ./plain

fn fixed(text: Str) -> Text {
  (fix(text) else return text).into_text() else panic("not UTF-8")
}

// Endings and trailing blanks
expect fix("") is none and fix("a\r\nb\r\n") is none and fix("a\nb") is none
expect fixed("a\r\nb\nc\r\n") == "a\r\nb\r\nc\r\n"
expect fixed("a\rb\rc\n") == "a\rb\rc\r"
expect fixed("a\r\nb\n") == "a\nb\n"
expect fixed("a\rb\r\n") == "a\r\nb\r\n"
expect fixed("a \t\n  \nb  ") == "a\n\nb"
expect fixed("a\r \nb\n") == "a\n\nb\n"  // Trimming mustn't join a CR and an LF.

// Verbatim regions
expect fixed("a \n# wsfix:off \r\nb \r\n \r\n# wsfix:on \r\nc\n")
  == "a\n# wsfix:off \r\nb \r\n \r\n# wsfix:on\nc\n"

expect fixed("a \nwsfix:off\nb \r\nc ") == "a\nwsfix:off\nb \r\nc "
expect fixed("wsfix:off wsfix:on \n") == "wsfix:off wsfix:on\n"

test "consecutive lines that depart in the same way are one finding" {
  expect check("a \r\nb \r\nc\nd \ne\n") == [
    Finding { line: 1, count: 2, departure: :trailing_blanks },
    Finding { line: 1, count: 2, departure: :ending(:crlf, :lf) },
    Finding { line: 4, departure: :trailing_blanks },
  ]
}

fn expect_the_rules(text: Str) {
  once = fixed(text)
  expect once == plain.fix(text)
  expect fix(once) is none
  expect check(text).is_empty() == (once == text)
}

test "any text keeps the rules" (text: Text) { expect_the_rules(text) }

test "every text of up to six symbols keeps the rules" {
  set_time_limit(120s)
  symbols = ["", "x", " ", "\t", "\r", "\n"]
  for number in 0..6.pow(6) {
    expect_the_rules(List.filled_by(6, place => symbols[number / 6.pow(place) % 6]).join(""))
  }
}

table Piece | text: Str {
  word      | "x"
  space     | " "
  tab       | "\t"
  lf        | "\n"
  cr        | "\r"
  crlf      | "\r\n"
  off       | "wsfix:off"
  on        | "wsfix:on"
}

fn text_of(pieces: [Piece]) -> Text { pieces.map(piece => piece.text).join("") }

test "texts with markers keep the rules" (pieces: List<Piece>) { expect_the_rules(text_of(pieces)) }

test "a verbatim region comes through whole" (
  before: List<Piece>,
  inside: List<Piece>,
  after: List<Piece>,
) {
  region = "wsfix:off<{text_of(inside.filter(piece => piece != :on))}>wsfix:on;"
  expect fixed(text_of(before) + region + text_of(after)).contains(region)
}
