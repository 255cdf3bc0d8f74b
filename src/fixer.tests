// The rules that every text keeps. The tests about one subject are in tests/.
import sim
import ./dictated { Extent, Syntax }
import ./plain_strings
import ./tests/helpers/loose_scripts { muddled_source_of, random_loose_script }
import ./tests/helpers/samples {
  Symbol, random_program, random_program_with_strings, random_quoting, random_settings, text_of,
}
import ./tests/helpers/texts { expect_the_rules, fixed, newline_wanted, tabs_of_4 }

test "consecutive lines that depart in the same way are one finding" {
  expect check("a \r\nb \r\nc\nd \ne\n").lines == [
    Finding { line: 1, count: 2, departure: :trailing_blanks },
    Finding { line: 1, count: 2, departure: :ending(:crlf, :lf) },
    Finding { line: 4, departure: :trailing_blanks },
  ]
}

// A large file may be changed after it's judged, which is only noticed once it has been mended.
test "a piece that doesn't fit its judgment is passed over" {
  settings = Settings { step: 2, tab_width: 2 }
  judgment = check_whole("a\n    b\n", settings).judgment
  var scanner = Scanner()
  expect mend_piece("    f(a,\n\tb)\n c\n", edit scanner, settings, judgment)
    == "  f(a,\n\tb)\n c\n".bytes.list()
}

test "any text keeps the rules" (text: Text) { expect_the_rules(text) }

test "every text of up to six symbols keeps the rules" {
  set_time_limit(120s)
  symbols = ["", "x", " ", "\t", "\r", "\n"]
  for number in 0..6.pow(6) {
    expect_the_rules(List.filled_by(6, place => symbols[number / 6.pow(place) % 6]).join(""))
  }
}

test "texts with markers keep the rules" (symbols: List<Symbol>, settings: Settings) {
  expect_the_rules(text_of(symbols), settings)
}

test "programs keep the rules" (size: u8) {
  for _ in 0..10 {
    text = random_program(size % 40)
    settings = random_settings()
    trace((text, settings))
    expect_the_rules(text)
    expect_the_rules(text, settings)
  }
}

test "long programs keep the rules" (_seed: u8) {
  text = random_program(300)
  trace(text)
  expect_the_rules(text, random_settings())
}

test "a string that never closes is the only finding, even beside a tie" {
  (strings, opener) =
    each<(Syntax, Str)>((:triple_quotes, "'''"), (:backticks, "`"), (:shell, "<<A"))
  text = "a \r\n\tb\n    c\nd {opener}\ne \n"
  settings = Settings { strings, extent: each(:on, :keep_indent) }
  expect fix(text, settings) == Fixed { text: none, findings: Findings { unclosed_string: 4 } }
  expect_the_rules(text, settings)
}

const python = Settings { strings: :triple_quotes }
const shell = Settings { strings: :shell }

expect fixed("a = ''' \n\t\nb \r\n''' \nc \n", python) == "a = ''' \n\t\nb \n'''\nc\n"
expect fixed("'a\\\n b \n", python) == "'a\\\n b\n"
expect fixed("<<-'' \na \n\t\n\t\n", shell) == "<<-''\na \n\t\n\n"

expect fixed("'''\n'''", Settings { ..python, wants_final_newline: true }) == "'''\n'''\n"
expect fixed("<<-''\na\n\t", Settings { ..shell, wants_final_newline: true }) == "<<-''\na\n\t\n"
expect fix("a '''", Settings { ..python, wants_final_newline: true }).text is none

test "a final newline isn't added after a backslash, in a string or not" {
  settings = Settings { ..newline_wanted, strings: each(:triple_quotes, :backticks) }
  text = each("\"'\\", "a = 'b\\\n  c\\\\\\", "'a\\\\", "'a' \\", "'a\\'b\n\\")
  expect fix(text, settings) == Fixed { text: none, findings: Findings {} }
  for other in ["'a", "'a\\ ", "'a\\\nb"] { expect fixed(other, settings) == other + "\n" }
}

test "blanks after a backslash get no note inside a string" {
  expect check("'''a\\ \n'''\\ \n", python).lines
    == [Finding { line: 2, departure: :blanks_after_backslash }]
}

test "texts with strings keep the rules" (strings: Syntax?, size: u8) {
  for _ in 0..20 {
    text = random_quoting(size % 30)
    settings = Settings {
      ..random_settings(),
      strings,
      extent: sim.one_of([Extent.on, :on, :keep_indent]),
    }

    trace((text, settings))
    expect_the_rules(text, settings)
  }
}

// Only its first line is code, so the others give no evidence and stop no conversion or new step.
test "a string's lines have no say in the indentation" {
  (strings, string) = each<(Syntax, Str)>(
    (:triple_quotes, "'''\n\ta:\n\t  b\n\t   c\n   d'''"),
    (:triple_quotes, "'\\\n\ta\\\n\tb\\\n\tc'"),
    (:backticks, "`\n  a\n\tb\n\tc\n\td,\\`"),
    (:shell, "<<A\n\ta\n\tb\n\tc\n  d,\nA"),
  )

  text = "a:\n    {string}\n    b\n"
  expect check(text, Settings { strings }) == Findings {}
  expect fixed(text, Settings { ..tabs_of_4, strings }) == "a:\n\t{string}\n\tb\n"
  expect fixed(text, Settings { step: 2, tab_width: 2, strings }) == "a:\n  {string}\n  b\n"
}

test "what follows a string's closing quote decides whether the next line is wrapped" {
  start = each("f('\n'", "a# '\n # b' \"\n/*\"", "$\{a## } '\n'", "f(a, '\n\\'")
  settings = Settings { ..tabs_of_4, strings: :shell }
  expect fix(start + each(",", ", # c", ", <<A,\nb\nA,") + "\n    b\n", settings).text is none
  end = each("", ":", " # c,", " <<A\nb,\nA")
  expect fixed("{start}{end}\n    b\n", settings) == "{start}{end}\n\tb\n"
}

test "programs with strings keep the rules" (size: u8) {
  for _ in 0..10 {
    (text, settings) = random_program_with_strings(size % 24)
    trace((text, settings))
    expect_the_rules(text, settings)
  }
}

// Returns each string with LF for its endings, and how much ink comes before it.
fn strings_in(text: Str, settings: Settings) -> List<(Int, Text)> {
  plain_strings.strings_of(text, settings.strings).map(
    quoted => (
      text.bytes[..quoted.from].count(byte => byte is not ' ' | '\t' | '\r' | '\n'),
      text[quoted.from..(quoted.to else text.size)].replace("\r\n", "\n").replace("\r", "\n"),
    )
  )
}

// The harm here would be a program that prints something else, or no longer parses.
test "a fix changes no string, and moves none" (strings: Syntax?, size: u8) {
  for _ in 0..10 {
    muddle = (random_quoting(size % 30), Settings { ..random_settings(), strings })
    for (text, settings) in [muddle, random_program_with_strings(size % 24)] {
      trace((text, settings))
      expect strings_in(fixed(text, settings), settings) == strings_in(text, settings)
    }
  }
}

test "whatever its strings hold, each statement gets the indent of its depth" (size: u8) {
  (settings, unit) =
    each((tabs_of_4, "\t"), (Settings { kind: :spaces, step: 4, tab_width: 4 }, "    "))
  insides = "\n|a,\n|\n   b:\n     c|\n\t d \\\n  |\n/* e\n| # f\n#define G \\\n".split('|').list()
  var script = random_loose_script(size % 16)
  for edit line in script {
    if line.ink.starts_with("if a") or line.ink.starts_with("a =") {
      line.ink = line.ink.replace_first("a", "'''{sim.one_of(insides)}'''")
    }
  }

  text = muddled_source_of(script, ["\t", "    "])
  trace(text)
  var rest: Str = fixed(text, Settings { ..settings, strings: :triple_quotes })
  for line in script {
    if line.is_statement { expect rest.starts_with(unit.repeat(line.depth) + line.ink) }
    rest = rest.trim_start()[line.ink.size + 1..]
  }
}
