// When a last line with no ending is reported, and given one.
import server/scenarios { CommandResult, read_file, run_command }
import ../dictated { Settings }
import ../fixer { Findings, Fixed, check, fix }
import ../main { with_tool }
import ./helpers/command { write_project }
import ./helpers/texts { expect_the_rules, fixed, newline_wanted }

const newline_config: Str = "insert_final_newline = true\n"

expect fixed("a", newline_wanted) == "a\n"
expect fixed("a\r\nb\r\nc\nd ", newline_wanted) == "a\r\nb\r\nc\r\nd\r\n"
expect fixed("a\nb", Settings { ..newline_wanted, ending: :cr }) == "a\rb\r"
expect fixed("a\n  ", newline_wanted) == "a\n" and fixed(" \t", newline_wanted) == ""
expect fixed("a\r  ", Settings { ..newline_wanted, trims: false }) == "a\r  \r"
expect fixed("a\\ ", newline_wanted) == "a\\ \n"
expect fixed("wsfix:off\r\na\r\nwsfix:on", newline_wanted) == "wsfix:off\r\na\r\nwsfix:on\n"

test "any ending is a final newline, and an empty file needs none" {
  expect check(each("", "\n", "a\n\n\n", "a\r", "a\r\n"), newline_wanted) == Findings {}
}

test "a file that ends in a verbatim region gets no final newline, and no report" {
  text = "a\nwsfix:off" + each("", " ", "\nb", "\nwsfix:only")
  expect fix(text, newline_wanted) == Fixed { text: none, findings: Findings {} }
}

test "every text of up to five symbols keeps the rules, and gets a final newline if it's wanted" {
  symbols = ["", "x", "\\", " ", "\r", "\n"]
  settings = Settings { ..newline_wanted, trims: each(true, false) }
  for number in 0..6.pow(5) {
    text = List.filled_by(5, place => symbols[number / 6.pow(place) % 6]).join("")
    expect_the_rules(text, settings)
    expect (fixed(text, settings).bytes.last() is none | some('\r' | '\n')) != text.ends_with("\\")
  }
}

test "a byte order mark has no say in how a text's lines end" {
  symbols = ["", "x", "\u{feff}", " ", "\r", "\n"]
  settings = Settings { ..newline_wanted, trims: each(true, false) }
  for number in 0..6.pow(4) {
    text = List.filled_by(4, place => symbols[number / 6.pow(place) % 6]).join("")
    expect_the_rules(text, settings)
    if not text.starts_with("\u{feff}") {
      expect fixed("\u{feff}" + text, settings) == "\u{feff}" + fixed(text, settings)
    }
  }
}

test "a last line with no ending is reported" with scenarios {
  with_tool(() => {
    write_project(newline_config, [
      ("a.c", "a;\nb;"),
      ("b.c", "a;\n\n\n"),
      ("c.c", ""),
      ("d.c", "a;\rb;\r"),
      ("e.c", "a;\nb;\r"),
    ])
    expect run_command("a.c b.c c.c d.c e.c") == CommandResult {
      exit_code: 1,
      stdout: "a.c:2: no final newline\ne.c:2: ends in CR, expected LF\n",
    }
  })
}

test "a final newline is of the kind that the file should have" with scenarios {
  with_tool(() => {
    write_project("{newline_config}[*.bat]\nend_of_line = crlf\n", [
      ("c.txt", "a\r\nb\r\nc"),
      ("d.bat", "a"),
      ("e.txt", "a"),
    ])
    expect run_command("--fix c.txt d.bat e.txt")
      == CommandResult { stdout: "c.txt: fixed\nd.bat: fixed\ne.txt: fixed\n" }
    expect read_file("c.txt") == "a\r\nb\r\nc\r\n"
    expect read_file("d.bat") == "a\r\n" and read_file("e.txt") == "a\n"
    expect run_command("c.txt d.bat e.txt") == CommandResult {}
  })
}

test "a missing final newline is reported last, and not if its line is trimmed away"
    with scenarios {
  with_tool(() => {
    write_project(newline_config, [("f", "a\n\tb\n\tc\n    d "), ("g", "a\n  "), ("h.md", "a\n  ")])
    expect run_command("f g h.md") == CommandResult {
      exit_code: 1,
      stdout: "f:4: spaces in the indent, expected tabs\nf:4: trailing blanks\n"
        + "f:4: no final newline\ng:2: trailing blanks\nh.md:2: no final newline\n",
    }
  })
}

test "a final newline is added where the indents are left alone" with scenarios {
  with_tool(() => {
    write_project(newline_config, [("Makefile", "a:\n\tb"), ("t", "a\n\tb\n    c"), ("u", "a\n  ")])
    tie = "t: indentation left alone: tabs and spaces are tied, at 1 line each\n"
    expect run_command("--fix Makefile t u")
      == CommandResult { exit_code: 1, stdout: "Makefile: fixed\nt: fixed\n{tie}u: fixed\n" }
    expect read_file("Makefile") == "a:\n\tb\n"
    expect read_file("t") == "a\n\tb\n    c\n" and read_file("u") == "a\n"
  })
}

test "a final newline is neither added nor taken away if the key is false or unset" with scenarios {
  with_tool(() => {
    write_project(
      "{newline_config}[*.json]\ninsert_final_newline = false\n[*.svg]\ninsert_final_newline = unset\n",
      [("i.json", "\{}"), ("j.json", "\{}\n"), ("k.svg", "<svg/>"), ("l.txt", "a")],
    )
    expect run_command("--fix i.json j.json k.svg l.txt")
      == CommandResult { stdout: "l.txt: fixed\n" }
  })
}

test "no final newline follows a backslash, or only a byte order mark" with scenarios {
  with_tool(() => {
    write_project(newline_config, [
      ("a.sh", "echo a\\"),
      ("b.txt", "\u{feff}"),
      ("c.txt", "\u{feff}a"),
      ("d.txt", "a\\ "),
      ("e.txt", "\u{feff}  "),
    ])
    expect run_command("a.sh b.txt c.txt d.txt e.txt") == CommandResult {
      exit_code: 1,
      stdout: "c.txt:1: no final newline\nd.txt:1: note: blanks after a backslash\n"
        + "d.txt:1: no final newline\ne.txt:1: trailing blanks\n",
    }

    expect run_command("--fix a.sh b.txt c.txt e.txt")
      == CommandResult { stdout: "c.txt: fixed\ne.txt: fixed\n" }
    expect read_file("c.txt") == "\u{feff}a\n" and read_file("e.txt") == "\u{feff}"
  })
}
