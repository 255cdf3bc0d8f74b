// Strings that span lines, and here-documents.
import sim
import server/scenarios { CommandResult, read_file, run_command, write_file }
import ../dictated { Extent, Settings, Syntax }
import ../fixer { Finding, Findings, Fixed, check, fix }
import ../main { with_tool }
import ../plain_strings
import ./helpers/command { spaces_of_4_config, tabs_of_4_config, write_files, write_project }
import ./helpers/loose_scripts { muddled_source_of, random_loose_script }
import ./helpers/samples { random_program_with_strings, random_quoting, random_settings }
import ./helpers/texts { expect_the_rules, fixed, newline_wanted, tabs_of_4 }

const python = Settings { strings: :triple_quotes }
const shell = Settings { strings: :shell }

expect fixed("a = ''' \n\t\nb \r\n''' \nc \n", python) == "a = ''' \n\t\nb \n'''\nc\n"
expect fixed("'a\\\n b \n", python) == "'a\\\n b\n"
expect fixed("<<-'' \na \n\t\n\t\n", shell) == "<<-''\na \n\t\n\n"

expect fixed("'''\n'''", Settings { ..python, wants_final_newline: true }) == "'''\n'''\n"
expect fixed("<<-''\na\n\t", Settings { ..shell, wants_final_newline: true }) == "<<-''\na\n\t\n"
expect fix("a '''", Settings { ..python, wants_final_newline: true }).text is none

test "a final newline isn't added after a backslash, in a string or not" {
  settings = Settings { ..newline_wanted, strings: each(:triple_quotes, :backticks) }
  text = each("\"'\\", "a = 'b\\\n  c\\\\\\", "'a\\\\", "'a' \\", "'a\\'b\n\\")
  expect fix(text, settings) == Fixed { text: none, findings: Findings {} }
  for other in ["'a", "'a\\ ", "'a\\\nb"] { expect fixed(other, settings) == other + "\n" }
}

test "blanks after a backslash get no note inside a string" {
  expect check("'''a\\ \n'''\\ \n", python).lines
    == [Finding { line: 2, departure: :blanks_after_backslash }]
}

// Only its first line is code, so the others give no evidence and stop no conversion or new step.
test "a string's lines have no say in the indentation" {
  (strings, string) = each<(Syntax, Str)>(
    (:triple_quotes, "'''\n\ta:\n\t  b\n\t   c\n   d'''"),
    (:triple_quotes, "'\\\n\ta\\\n\tb\\\n\tc'"),
    (:backticks, "`\n  a\n\tb\n\tc\n\td,\\`"),
    (:shell, "<<A\n\ta\n\tb\n\tc\n  d,\nA"),
  )

  text = "a:\n    {string}\n    b\n"
  expect check(text, Settings { strings }) == Findings {}
  expect fixed(text, Settings { ..tabs_of_4, strings }) == "a:\n\t{string}\n\tb\n"
  expect fixed(text, Settings { step: 2, tab_width: 2, strings }) == "a:\n  {string}\n  b\n"
}

test "what follows a string's closing quote decides whether the next line is wrapped" {
  start = each("f('\n'", "a# '\n # b' \"\n/*\"", "$\{a## } '\n'", "f(a, '\n\\'")
  settings = Settings { ..tabs_of_4, strings: :shell }
  expect fix(start + each(",", ", # c", ", <<A,\nb\nA,") + "\n    b\n", settings).text is none
  end = each("", ":", " # c,", " <<A\nb,\nA")
  expect fixed("{start}{end}\n    b\n", settings) == "{start}{end}\n\tb\n"
}

test "strings go by the settings, or else by a file's name or first line" with scenarios {
  with_tool(() => {
    write_project(
      "[h.py]\nwsfix_strings = none\n[*.toml]\nwsfix_strings = triple_quotes\n"
        + "wsfix = keep_indent\n"
    )
    write_file("h.py", "s = \"\"\"a \n\"\"\"\n")
    write_file("i.toml", "s = \"\"\"a \n\"\"\" \n")
    write_file("j.txt", "s = \"\"\"a \n")
    write_file("tool", "#!/usr/bin/env python3\ns = \"\"\"a \n\"\"\"\n")
    expect run_command("h.py i.toml j.txt tool") == CommandResult {
      exit_code: 1,
      stdout: "h.py:1: trailing blanks\ni.toml:2: trailing blanks\nj.txt:1: trailing blanks\n",
    }
  })
}

test "a docstring keeps its blanks, and the lines around it are fixed" with scenarios {
  inside = "\"\"\"Doc. \n  \n      if x:\\ \n          y \\\"\"\"\n    \"\"\""
  with_tool(() => {
    write_project(tabs_of_4_config, [
      ("a.py", "def f():\n    {inside} \n    # it's \"\"\"\n    return '\"\"\"'\n"),
    ])
    expect run_command("a.py") == CommandResult {
      exit_code: 1,
      stdout: "a.py:2: spaces in the indent, expected tabs\na.py:6: trailing blanks\n"
        + "a.py:7: spaces in the indent, expected tabs (2 lines)\n",
    }

    expect run_command("--fix a.py") == CommandResult { stdout: "a.py: fixed\n" }
    expect read_file("a.py") == "def f():\n\t{inside}\n\t# it's \"\"\"\n\treturn '\"\"\"'\n"
  })
}

test "a raw string in Go gives no evidence" with scenarios {
  with_tool(() => {
    write_file(
      "b.go",
      "func f() \{\n\t// a ` here\n\ts := `\n    a \n    b\n    c\\` \n\tc := '`'\n    g()\n}\n",
    )
    expect run_command("b.go") == CommandResult {
      exit_code: 1,
      stdout: "b.go:6: trailing blanks\nb.go:8: spaces in the indent, expected tabs\n",
    }
  })
}

test "a script's here-documents and quotes aren't reported" with scenarios {
  with_tool(() => {
    write_project(spaces_of_4_config)
    write_file(
      "run",
      "#!/bin/sh\nif x; then\n\tcat <<-EOF 3<<'B' \n\tit's \n\tEOF\n\tB\nB\n"
        + "\techo $((1<<n)) <<<a # don't\n\techo \"a \n\tb\"\nfi\n",
    )
    expect run_command("run") == CommandResult {
      exit_code: 1,
      stdout: "run:3: tabs in the indent, expected spaces\nrun:3: trailing blanks\n"
        + "run:8: tabs in the indent, expected spaces (2 lines)\n",
    }
  })
}

test "endings and markers count inside a string, and wrapping goes by its end" with scenarios {
  with_tool(() => {
    write_project(tabs_of_4_config, [
      ("c.py", "s = \"\"\"a \r\nb\"\"\"\nt = 1\n"),
      ("d.py", "f(\"\"\"\na\n\"\"\",\n  b)\nif \"\"\"\n\"\"\":\n    c()\n"),
    ])
    write_file(
      "r.py",
      "def f():\n    s = \"\"\"wsfix:off\n    a\n    \"\"\"  # wsfix:on\n    g()\n",
    )
    spaces = "spaces in the indent, expected tabs\n"
    expect run_command("c.py d.py r.py") == CommandResult {
      exit_code: 1,
      stdout: "c.py:1: ends in CRLF, expected LF\nd.py:7: {spaces}r.py:2: {spaces}r.py:5: {spaces}",
    }
  })
}

test "a string that never closes is the only finding, even beside a tie" {
  (strings, opener) =
    each<(Syntax, Str)>((:triple_quotes, "'''"), (:backticks, "`"), (:shell, "<<A"))
  text = "a \r\n\tb\n    c\nd {opener}\ne \n"
  settings = Settings { strings, extent: each(:on, :keep_indent) }
  expect fix(text, settings) == Fixed { text: none, findings: Findings { unclosed_string: 4 } }
  expect_the_rules(text, settings)
}

test "a file whose string never closes is left alone, unless that's a plain quote" with scenarios {
  with_tool(() => {
    files = [("e.sh", "a \ncat <<EOF\nb\nEOF \n"), ("f.py", "a \r\n\nb = '''\n")]
    write_files(files)
    write_file("g.py", "a = 'b \nc = 'd")
    report =
      "e.sh:2: left alone: a string never closes\nf.py:3: left alone: a string never closes\n"
    expect run_command("e.sh f.py") == CommandResult { exit_code: 1, stdout: report }
    expect run_command("--fix e.sh f.py g.py")
      == CommandResult { exit_code: 1, stdout: report + "g.py: fixed\n" }
    for (name, text) in files { expect read_file(name) == text }
    expect read_file("g.py") == "a = 'b\nc = 'd"
  })
}

test "texts with strings keep the rules" (strings: Syntax?, size: u8) {
  for _ in 0..20 {
    text = random_quoting(size % 30)
    settings = Settings {
      ..random_settings(),
      strings,
      extent: sim.one_of([Extent.on, :on, :keep_indent]),
    }

    trace((text, settings))
    expect_the_rules(text, settings)
  }
}

test "programs with strings keep the rules" (size: u8) {
  for _ in 0..10 {
    (text, settings) = random_program_with_strings(size % 24)
    trace((text, settings))
    expect_the_rules(text, settings)
  }
}

// Returns each string with LF for its endings, and how much ink comes before it.
fn strings_in(text: Str, settings: Settings) -> List<(Int, Text)> {
  plain_strings.strings_of(text, settings.strings).map(
    quoted => (
      text.bytes[..quoted.from].count(byte => byte is not ' ' | '\t' | '\r' | '\n'),
      text[quoted.from..(quoted.to else text.size)].replace("\r\n", "\n").replace("\r", "\n"),
    )
  )
}

// The harm here would be a program that prints something else, or no longer parses.
test "a fix changes no string, and moves none" (strings: Syntax?, size: u8) {
  for _ in 0..10 {
    muddle = (random_quoting(size % 30), Settings { ..random_settings(), strings })
    for (text, settings) in [muddle, random_program_with_strings(size % 24)] {
      trace((text, settings))
      expect strings_in(fixed(text, settings), settings) == strings_in(text, settings)
    }
  }
}

test "whatever its strings hold, each statement gets the indent of its depth" (size: u8) {
  (settings, unit) =
    each((tabs_of_4, "\t"), (Settings { kind: :spaces, step: 4, tab_width: 4 }, "    "))
  insides = "\n|a,\n|\n   b:\n     c|\n\t d \\\n  |\n/* e\n| # f\n#define G \\\n".split('|').list()
  var script = random_loose_script(size % 16)
  for edit line in script {
    if line.ink.starts_with("if a") or line.ink.starts_with("a =") {
      line.ink = line.ink.replace_first("a", "'''{sim.one_of(insides)}'''")
    }
  }

  text = muddled_source_of(script, ["\t", "    "])
  trace(text)
  var rest: Str = fixed(text, Settings { ..settings, strings: :triple_quotes })
  for line in script {
    if line.is_statement { expect rest.starts_with(unit.repeat(line.depth) + line.ink) }
    rest = rest.trim_start()[line.ink.size + 1..]
  }
}
