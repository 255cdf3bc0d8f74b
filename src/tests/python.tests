// Files with `triple_quotes`, whose statements have to stay in their blocks.
import sim
import server/scenarios { CommandResult, read_file, run_command, write_file }
import ../dictated { Kind, Settings }
import ../fixer { Findings, Fixed, check, fix }
import ../indentation { Doubt }
import ../main { with_tool }
import ./helpers/command {
  expect_reindented, spaces_of_4_config, tabs_of_4_config, tabs_of_8_config, write_project,
}
import ./helpers/python_scripts { depths_of, expect_python_keeps_blocks, random_python_script }
import ./helpers/samples { random_settings }

test "however a script is wrapped, each statement gets the indent of its depth" (size: u8) {
  units: List<Text> = each(["    "], ["\t"], ["\t", "    "])
  (kind, unit) = each((Kind.tabs, "\t"), (Kind.spaces, "    "))
  script = random_python_script(size % 16, units)
  for at, line in expect_python_keeps_blocks(script, Settings { kind, step: 4, tab_width: 4 }) {
    if script[at].depth is some(depth) { expect line == unit.repeat(depth) + line.trim_start() }
  }
}

test "however a script is wrapped, a new step keeps its blocks" (size: u8) {
  (from, to) = each((2, 4), (4, 2), (3, 8))
  script = random_python_script(size % 16, [" ".repeat(from)])
  _ = expect_python_keeps_blocks(script, Settings { step: to, tab_width: to })
}

test "whatever its indents and its settings are, a working script keeps its blocks" (size: u8) {
  set_time_limit(120s)
  all_units: List<Text> = ["    ", "    ", "\t", "\t", "  ", "        ", "   ", " ", "  \t"]
  for _ in 0..20 {
    var script = random_python_script(size % 12, List.filled_by(2, _ => sim.one_of(all_units)))
    for edit line in script {
      if line.depth is not none and Sim.below(30) == 1 { line.text = respelled(line.text) }
    }

    if depths_of(script, script.map(line => line.text)) == script.filter_map(line => line.depth) {
      _ = expect_python_keeps_blocks(script, random_settings())
    }
  }
}

// Returns the line with another indent, which Python may well take for the same.
fn respelled(line: Str) -> Text {
  ink = line.trim_start()
  indent = line[..line.size - ink.size]
  match Sim.below(4) {
    0 => "\u{c}{line}"
    1 => "  \u{c}{line}"
    2 => indent.replace("\t ", " \t") + ink
    else => indent.replace(" ".repeat(8), "\t") + ink
  }
}

test "a statement's step isn't measured from a line that it only looks lined up with" {
  text = "if a:\n  if b:\n" + "    c = (1,\n2),\n".repeat(4)
  expect fix(text, Settings { step: 4, tab_width: 4, strings: :triple_quotes }).text
    == text.replace("  ", "    ").bytes.list()
}

test "a line that Python couldn't take for a statement is still lined up" {
  text = each("a = b +\n    c\n", "/**\n    a:\n    b\n */\n")
  expect check(text, Settings { kind: :tabs, strings: :triple_quotes }).has_only_notes()
}

const tabs_of_8 = Settings { kind: :tabs, step: 4, tab_width: 8, strings: :triple_quotes }

test "a script that tabs would do no harm is still given them" {
  (text, right) = each(
    ("if a:\n    b = \{\n        1: 2,\n    }\n", "if a:\n    b = \{\n\t1: 2,\n    }\n"),
    ("if a:\n    b\nif c:\n        d\n", "if a:\n    b\nif c:\n\td\n"),
    ("if a:\n    b\n    b\nif c:\n\\\n        d\n", "if a:\n    b\n    b\nif c:\n\\\n\td\n"),
  )

  expect fix(text, tabs_of_8).text == right.bytes.list()
}

test "a script with no indent to convert gets no report" {
  text = each("if a:\n    b\n", "if a:\n    if b:\n\tc\n", "if a:\n    b\n\u{c}    c\n")
  expect check(text, tabs_of_8) == Findings {}
}

test "a script is left alone if a statement wouldn't stay in its block" {
  (text, settings, doubt) = each<(Str, Settings, Doubt)>(
    ("if a:\n  b\n\u{c}  c\n", Settings { step: 4, tab_width: 4 }, :moved_statement),
    ("if a:\n\tif b:\n         c\n", Settings { kind: :spaces, tab_width: 9 }, :moved_statement),
    ("if a:\n    \\\nb\n    c\n", Settings { kind: :tabs }, :uneven_blocks(4)),
    ("if a:\n    if b:\n\tc\n    if d:\n        e\n", tabs_of_8, :uneven_blocks(8)),
  )

  expect fix(text, Settings { ..settings, strings: :triple_quotes })
    == Fixed { text: none, findings: Findings { doubt } }
}

// Expects the same of a script.
fn expect_script_reindented(settings: Str, text: Str, report: Str, right: Str) {
  expect_reindented(settings + "wsfix_strings = triple_quotes\n", text, report, right)
}

test "a statement gets a new step below a wrapped line that's at the margin" with scenarios {
  steps = "indented in steps of 2, expected 4"
  with_tool(
    () => expect_script_reindented(
      spaces_of_4_config,
      "def f(x):\n  if x:\n    t = max(1,\n2),\n    print(\"deleted\")\nf(False)\n",
      "a:2: {steps} (2 lines)\na:5: {steps}\n",
      "def f(x):\n    if x:\n        t = max(1,\n2),\n        print(\"deleted\")\nf(False)\n",
    )
  )
}

test "a statement gets tabs below any line that's less indented" with scenarios {
  (text, first, second, right) = each<(Str, Int, Int, Str)>(
    (
      "def f():\n    print(\"a\" +\n\"b\"),\n    print(\"c\")\n",
      2,
      4,
      "def f():\n\tprint(\"a\" +\n\"b\"),\n\tprint(\"c\")\n",
    ),
    (
      "def f(a):\n\tif a:\n\t    x = [\n\t\t1,\n\t]\n\t    print(x)\n",
      3,
      6,
      "def f(a):\n\tif a:\n\t\tx = [\n\t\t1,\n\t]\n\t\tprint(x)\n",
    ),
    (
      "def f(a):\n\tif a:\n\t    if a:\n\u{c}\n\t        print(1)\n",
      3,
      5,
      "def f(a):\n\tif a:\n\t\tif a:\n\u{c}\n\t\t\tprint(1)\n",
    ),
    ("if a:\n    b()\n#if x \\\n    c()\n", 2, 4, "if a:\n\tb()\n#if x \\\n\tc()\n"),
  )

  spaces = "spaces in the indent, expected tabs\n"
  with_tool(
    () => expect_script_reindented(
      tabs_of_4_config,
      text,
      "a:{first}: {spaces}a:{second}: {spaces}",
      right,
    )
  )
}

test "a script isn't given a mix of tabs and spaces, though other files are" with scenarios {
  with_tool(() => {
    write_project(tabs_of_8_config)
    script = "def f(x):\n    if x:\n        return 1\n    return 2\n"
    write_file("a.py", script)
    write_file("b.c", "f() \{\n    if (x) \{\n        y();\n    }\n}\n")
    write_file("c.py", "def f(x):\n\tif x:\n\t\treturn 1\n\treturn 2\n")
    doubt = "a.py: indentation left alone: a block's indent isn't a whole number of tabs of 8\n"
    expect run_command("a.py c.py") == CommandResult { exit_code: 1, stdout: doubt }
    expect run_command("--fix a.py b.c c.py")
      == CommandResult { exit_code: 1, stdout: doubt + "b.c: fixed\n" }
    expect read_file("a.py") == script
    expect read_file("b.c") == "f() \{\n    if (x) \{\n\ty();\n    }\n}\n"
  })
}

test "a script's uneven block is left alone, however it's written" with scenarios {
  text = "def g():\n    pass\ndef h():\n    pass\ndef f(a, b):\n    if a:\n"
    + each("      if (a and\n          b):\n        print(1)\n", "      if a:\n      \tprint(1)\n")

  with_tool(() => {
    write_project(tabs_of_4_config, [("a.py", text)])
    doubt = "a.py: indentation left alone: a block's indent isn't a whole number of tabs of 4\n"
    expect run_command("--fix a.py") == CommandResult { exit_code: 1, stdout: doubt }
    expect read_file("a.py") == text
  })
}

test "a statement that would move, or a level that's less than a tab, is reported" with scenarios {
  files = [("m.py", "if a:\n  b\n\u{c}  c\n"), ("n.c", "a\n  b\n\tc\n")]
  with_tool(() => {
    write_project("[m.py]\nindent_size = 4\n[n.c]\n{tabs_of_4_config}", files)
    expect run_command("--fix m.py n.c") == CommandResult {
      exit_code: 1,
      stdout: "m.py: indentation left alone: a statement wouldn't stay in its block\n"
        + "n.c: indentation left alone: a level of 2 spaces is less than a tab of 4\n",
    }

    for (path, text) in files { expect read_file(path) == text }
  })
}

test "a script gets its new step even if it then can't be given tabs" with scenarios {
  with_tool(() => {
    write_project(tabs_of_8_config, [("s.py", "if a:\n  if b:\n    c\n")])
    expect run_command("--fix s.py") == CommandResult {
      exit_code: 1,
      stdout: "s.py: fixed\n"
        + "s.py: indentation partly fixed: a block's indent isn't a whole number of tabs of 8\n",
    }

    expect read_file("s.py") == "if a:\n    if b:\n        c\n"
  })
}
