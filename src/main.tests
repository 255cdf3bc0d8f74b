// These tests run the real main on a simulated machine. Those about one subject are in tests/.
import server/scenarios { CommandResult, read_file, read_file_bytes, run_command, write_file }
import ./tests/helpers/command {
  expect_reindented, messy, spaces_of_4_config, tabs_of_4_config, tabs_of_8_config, write_project,
}

pub fn with_tool(scene: fn()) {
  scenarios.run(main, autostart: false, files: [("messy", messy), ("clean", "a\r\nb\r\n")], scene)
}

test "without --fix, departures are reported and nothing is written" with scenarios {
  with_tool(() => {
    expect run_command("clean") == CommandResult {}
    expect run_command("messy clean") == CommandResult {
      exit_code: 1,
      stdout: "messy:1: trailing blanks\nmessy:1: ends in CRLF, expected LF\n",
    }

    expect read_file("messy") == messy
  })
}

test "--fix rewrites a file once" with scenarios {
  with_tool(() => {
    expect run_command("--fix clean messy") == CommandResult { stdout: "messy: fixed\n" }
    expect read_file("messy") == "a\nb\nc\n"
    expect run_command("--fix clean messy") == CommandResult {}
  })
}

test "a binary file is left alone" with scenarios {
  with_tool(() => {
    write_file("picture", "a \r\n\0 \n")
    expect run_command("--fix picture") == CommandResult {}
    expect read_file("picture") == "a \r\n\0 \n"
  })
}

test "a raw key is left alone" with scenarios {
  with_tool(() => {
    key: List<u8> = [0x9f, 0xff, 0x20, 0x0a]
    write_file("key", key)
    expect run_command(each("key", "--fix key")) == CommandResult {}
    expect read_file_bytes("key") == key
  })
}

test "a file that can't be read doesn't stop the others" with scenarios {
  with_tool(() => {
    expect run_command("--fix gone messy") == CommandResult {
      exit_code: 2,
      stdout: "messy: fixed\n",
      stderr: "wsfix: \"gone\": no such file or folder\n",
    }

    expect run_command("").exit_code == 2
  })
}

// Expects the same of a script.
fn expect_script_reindented(settings: Str, text: Str, report: Str, right: Str) {
  expect_reindented(settings + "wsfix_strings = triple_quotes\n", text, report, right)
}

test "a statement gets a new step below a wrapped line that's at the margin" with scenarios {
  steps = "indented in steps of 2, expected 4"
  with_tool(
    () => expect_script_reindented(
      spaces_of_4_config,
      "def f(x):\n  if x:\n    t = max(1,\n2),\n    print(\"deleted\")\nf(False)\n",
      "a:2: {steps} (2 lines)\na:5: {steps}\n",
      "def f(x):\n    if x:\n        t = max(1,\n2),\n        print(\"deleted\")\nf(False)\n",
    )
  )
}

test "a statement gets tabs below any line that's less indented" with scenarios {
  (text, first, second, right) = each<(Str, Int, Int, Str)>(
    (
      "def f():\n    print(\"a\" +\n\"b\"),\n    print(\"c\")\n",
      2,
      4,
      "def f():\n\tprint(\"a\" +\n\"b\"),\n\tprint(\"c\")\n",
    ),
    (
      "def f(a):\n\tif a:\n\t    x = [\n\t\t1,\n\t]\n\t    print(x)\n",
      3,
      6,
      "def f(a):\n\tif a:\n\t\tx = [\n\t\t1,\n\t]\n\t\tprint(x)\n",
    ),
    (
      "def f(a):\n\tif a:\n\t    if a:\n\u{c}\n\t        print(1)\n",
      3,
      5,
      "def f(a):\n\tif a:\n\t\tif a:\n\u{c}\n\t\t\tprint(1)\n",
    ),
    ("if a:\n    b()\n#if x \\\n    c()\n", 2, 4, "if a:\n\tb()\n#if x \\\n\tc()\n"),
  )

  spaces = "spaces in the indent, expected tabs\n"
  with_tool(
    () => expect_script_reindented(
      tabs_of_4_config,
      text,
      "a:{first}: {spaces}a:{second}: {spaces}",
      right,
    )
  )
}

test "a script isn't given a mix of tabs and spaces, though other files are" with scenarios {
  with_tool(() => {
    write_project(tabs_of_8_config)
    script = "def f(x):\n    if x:\n        return 1\n    return 2\n"
    write_file("a.py", script)
    write_file("b.c", "f() \{\n    if (x) \{\n        y();\n    }\n}\n")
    write_file("c.py", "def f(x):\n\tif x:\n\t\treturn 1\n\treturn 2\n")
    doubt = "a.py: indentation left alone: a block's indent isn't a whole number of tabs of 8\n"
    expect run_command("a.py c.py") == CommandResult { exit_code: 1, stdout: doubt }
    expect run_command("--fix a.py b.c c.py")
      == CommandResult { exit_code: 1, stdout: doubt + "b.c: fixed\n" }
    expect read_file("a.py") == script
    expect read_file("b.c") == "f() \{\n    if (x) \{\n\ty();\n    }\n}\n"
  })
}

test "a script's uneven block is left alone, however it's written" with scenarios {
  text = "def g():\n    pass\ndef h():\n    pass\ndef f(a, b):\n    if a:\n"
    + each("      if (a and\n          b):\n        print(1)\n", "      if a:\n      \tprint(1)\n")

  with_tool(() => {
    write_project(tabs_of_4_config, [("a.py", text)])
    doubt = "a.py: indentation left alone: a block's indent isn't a whole number of tabs of 4\n"
    expect run_command("--fix a.py") == CommandResult { exit_code: 1, stdout: doubt }
    expect read_file("a.py") == text
  })
}

test "a statement that would move, or a level that's less than a tab, is reported" with scenarios {
  files = [("m.py", "if a:\n  b\n\u{c}  c\n"), ("n.c", "a\n  b\n\tc\n")]
  with_tool(() => {
    write_project("[m.py]\nindent_size = 4\n[n.c]\n{tabs_of_4_config}", files)
    expect run_command("--fix m.py n.c") == CommandResult {
      exit_code: 1,
      stdout: "m.py: indentation left alone: a statement wouldn't stay in its block\n"
        + "n.c: indentation left alone: a level of 2 spaces is less than a tab of 4\n",
    }

    for (path, text) in files { expect read_file(path) == text }
  })
}

test "a fix goes on past a missing file and a binary one" with scenarios {
  with_tool(() => {
    write_project("", [("picture", "a \n\u{1} \n"), ("t", "a \n")])
    result = run_command("--fix gone picture t")
    expect result.exit_code == 2 and result.stdout == "t: fixed\n"
    expect result.stderr.contains("no such file")
    expect read_file("picture") == "a \n\u{1} \n" and read_file("t") == "a\n"
  })
}

test "a script gets its new step even if it then can't be given tabs" with scenarios {
  with_tool(() => {
    write_project(tabs_of_8_config, [("s.py", "if a:\n  if b:\n    c\n")])
    expect run_command("--fix s.py") == CommandResult {
      exit_code: 1,
      stdout: "s.py: fixed\n"
        + "s.py: indentation partly fixed: a block's indent isn't a whole number of tabs of 8\n",
    }

    expect read_file("s.py") == "if a:\n    if b:\n        c\n"
  })
}
