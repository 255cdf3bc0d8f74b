// The rules that every text keeps. The tests about one subject are in tests/.
import ./tests/helpers/samples { Symbol, random_program, random_settings, text_of }
import ./tests/helpers/texts { expect_the_rules }

test "consecutive lines that depart in the same way are one finding" {
  expect check("a \r\nb \r\nc\nd \ne\n").lines == [
    Finding { line: 1, count: 2, departure: :trailing_blanks },
    Finding { line: 1, count: 2, departure: :ending(:crlf, :lf) },
    Finding { line: 4, departure: :trailing_blanks },
  ]
}

// A large file may be changed after it's judged, which is only noticed once it has been mended.
test "a piece that doesn't fit its judgment is passed over" {
  settings = Settings { step: 2, tab_width: 2 }
  judgment = check_whole("a\n    b\n", settings).judgment
  var scanner = Scanner()
  expect mend_piece("    f(a,\n\tb)\n c\n", edit scanner, settings, judgment)
    == "  f(a,\n\tb)\n c\n".bytes.list()
}

test "any text keeps the rules" (text: Text) { expect_the_rules(text) }

test "every text of up to six symbols keeps the rules" {
  set_time_limit(120s)
  symbols = ["", "x", " ", "\t", "\r", "\n"]
  for number in 0..6.pow(6) {
    expect_the_rules(List.filled_by(6, place => symbols[number / 6.pow(place) % 6]).join(""))
  }
}

test "texts with markers keep the rules" (symbols: List<Symbol>, settings: Settings) {
  expect_the_rules(text_of(symbols), settings)
}

test "programs keep the rules" (size: u8) {
  for _ in 0..10 {
    text = random_program(size % 40)
    settings = random_settings()
    trace((text, settings))
    expect_the_rules(text)
    expect_the_rules(text, settings)
  }
}

test "long programs keep the rules" (_seed: u8) {
  text = random_program(300)
  trace(text)
  expect_the_rules(text, random_settings())
}
