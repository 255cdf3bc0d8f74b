// Line endings, trailing blanks and blanks after a backslash.
import server/scenarios { CommandResult, read_file, run_command, write_file }
import ../dictated { Settings }
import ../fixer { Finding, Findings, check, fix }
import ../main { with_tool }
import ./helpers/command { write_project }
import ./helpers/samples { Symbol, text_of }
import ./helpers/texts { fixed }

expect fix("").text is none and fix("a\r\nb\r\n").text is none and fix("a\nb").text is none
expect fixed("a\r\nb\nc\r\n") == "a\r\nb\r\nc\r\n"
expect fixed("a\rb\rc\n") == "a\rb\rc\r"
expect fixed("a\r\nb\n") == "a\nb\n"
expect fixed("a\rb\r\n") == "a\r\nb\r\n"
expect fixed("a \t\n  \nb  ") == "a\n\nb"
expect fixed("a\r \nb\n") == "a\n\nb\n"  // Trimming mustn't join a CR and an LF.

expect fixed("a\nb\n", Settings { ending: :crlf }) == "a\r\nb\r\n"
expect fixed("a \r\n  \nb\n", Settings { trims: false }) == "a \n  \nb\n"
expect fixed("a\n\tb\n", Settings { kind: :spaces, step: 2, tab_width: 2 }) == "a\n  b\n"
expect fixed("a\n  b\n    c\n", Settings { kind: :tabs }) == "a\n\tb\n\t\tc\n"

test "in a tie between endings, LF wins, and then CRLF" with scenarios {
  with_tool(() => {
    write_project("", [("u", "a\r\nb\nc\r"), ("v", "a\rb\r\n")])
    expect run_command("u v") == CommandResult {
      exit_code: 1,
      stdout: "u:1: ends in CRLF, expected LF\nu:3: ends in CR, expected LF\n"
        + "v:1: ends in CR, expected CRLF\n",
    }
  })
}

expect fixed("a\\ \t\r\nb\\ c \nd\\\\\t\n\\ ") == "a\\ \t\nb\\ c\nd\\\\\t\n\\ "

test "blanks after a backslash get a note just where they would have been trimmed" {
  text = "a\\ \nb\\\t\nc \nwsfix:off\nd\\ \n"
  expect check(text, Settings { trims: false }) == Findings {}
  expect check(text).lines == [
    Finding { line: 1, count: 2, departure: :blanks_after_backslash },
    Finding { line: 3, departure: :trailing_blanks },
  ]
}

test "a blank after a backslash is kept, with a note" with scenarios {
  with_tool(() => {
    write_file("a.sh", "echo a\\ \r\necho b \necho c\n")
    note = "a.sh:1: note: blanks after a backslash\n"
    expect run_command("a.sh") == CommandResult {
      exit_code: 1,
      stdout: note + "a.sh:1: ends in CRLF, expected LF\na.sh:2: trailing blanks\n",
    }

    expect run_command("--fix a.sh") == CommandResult { stdout: "a.sh: fixed\n" + note }
    expect read_file("a.sh") == "echo a\\ \necho b\necho c\n"
    expect run_command(each("a.sh", "--fix a.sh")) == CommandResult { stdout: note }
  })
}

// The harm here would be a line that's joined to the next, or parted from it.
test "each backslash ends its line, or the file, just if it did before" (
  symbols: List<Symbol>,
  settings: Settings,
) {
  text = text_of(symbols)
  (before, after) =
    (text.split('\\').list(), fixed(text, settings).split('\\').map(part => copy part))
  for at in 1..before.size {
    expect (after[at].get(0) is some('\r' | '\n')) == (before[at].get(0) is some('\r' | '\n'))
    expect (after[at] == "") == (before[at] == "")
  }
}
