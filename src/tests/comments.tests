// `#` comments and directives, then `/* */` comments and strays.
import sim
import server/scenarios { CommandResult, run_command, write_file }
import ../dictated { Kind, Settings, Syntax }
import ../fixer { Findings, check, fix }
import ../main { with_tool }
import ./helpers/command { expect_reindented, tabs_of_4_config, write_project }
import ./helpers/loose_scripts {
  expect_nested_indents, muddled_source_of, random_last_character, random_loose_script, source_of,
}
import ./helpers/samples { random_settings }
import ./helpers/texts { fixed, indent_of, tabs_of_4 }

test "a block is given tabs after a comment that ends in a plus" with scenarios {
  with_tool(
    () => expect_reindented(
      tabs_of_4_config,
      "if new:  # 3.11+\n    a()\n    b()\n",
      "a:2: spaces in the indent, expected tabs (2 lines)\n",
      "if new:  # 3.11+\n\ta()\n\tb()\n",
    )
  )
}

test "a block is given tabs around a comment that ends in a comma" with scenarios {
  with_tool(
    () => expect_reindented(
      tabs_of_4_config,
      "def f():\n    a()\n## print b,\n    c()\n",
      "a:2: spaces in the indent, expected tabs\na:4: spaces in the indent, expected tabs\n",
      "def f():\n\ta()\n## print b,\n\tc()\n",
    )
  )
}

test "a block is given a new step after a comment that ends in a backslash" with scenarios {
  with_tool(
    () => expect_reindented(
      "indent_style = space\nindent_size = 2\n",
      "def f(x):\n    if x:  # not \\\n        a()\n        b()\n",
      "a:2: indented in steps of 4, expected 2 (3 lines)\n",
      "def f(x):\n  if x:  # not \\\n    a()\n    b()\n",
    )
  )
}

test "with no settings, a block is judged after a comment that ends in an ampersand"
    with scenarios {
  with_tool(
    () => expect_reindented(
      "",
      "if x:  # R &\n    a()\nelse:\n\tb()\n\tc()\n",
      "a:2: spaces in the indent, expected tabs\n",
      "if x:  # R &\n\ta()\nelse:\n\tb()\n\tc()\n",
    )
  )
}

test "the lines that continue a macro stay lined up" with scenarios {
  with_tool(() => {
    write_project("")
    macros = "#define L(a) \\\n    g(a)\n# define M(a) \\\n    h(a)\n"
    write_file("m.h", macros + "int f() \{\n\treturn 1;\n}\n")
    expect run_command("m.h") == CommandResult {}
  })
}

test "whatever its comments end in, a script keeps its blocks" (size: u8) {
  (first, unit) = each(("    ", "    "), ("\t", "\t"), ("\t", "    "))
  (kind, step) = each((Kind.tabs, 4), (Kind.spaces, 4), (Kind.spaces, 2))
  script = random_loose_script(size % 12)
  text = source_of(script, first, unit)
  trace(text)
  expect_nested_indents(script, fixed(text, Settings { kind, step, tab_width: 4 }))
}

test "a comment's last character changes neither the report nor the fix" (size: u8) {
  units: List<Text> = ["    ", "    ", "    ", "\t", "\t", "  ", " "]
  for _ in 0..10 {
    text = muddled_source_of(random_loose_script(size % 12), units)
    last = random_last_character()
    trace((text, last))
    for settings in [Settings {}, random_settings()] {
      expect check(text.replace("@", last), settings) == check(text, settings)
      expect fixed(text.replace("@", last), settings) == fixed(text, settings).replace("@", last)
    }
  }
}

test "a block is given tabs after a C comment that ends inside its line" with scenarios {
  with_tool(
    () => expect_reindented(
      tabs_of_4_config,
      "def f():\n    write('''\n/* Generated.\n * Don't edit. */''')\n    a()\n",
      "a:2: spaces in the indent, expected tabs\na:5: spaces in the indent, expected tabs\n",
      "def f():\n\twrite('''\n/* Generated.\n * Don't edit. */''')\n\ta()\n",
    )
  )
}

test "a comment's inside doesn't outvote the code, and a path opens no comment" with scenarios {
  with_tool(() => {
    write_file(
      "a.go",
      "/*\nUsage:\n\n    demo -a\n    demo -b\n*/\npackage main\n\nfunc main() \{\n\tprintln(1)\n}\n",
    )
    write_file(
      "b.c",
      "int a; /* one\n          two\n          three */\nint main() \{\n\treturn 0;\n}\n",
    )
    write_file("c.sh", "for f in dir/*; do\n\ta\n\tb\n    c\ndone\n")
    expect run_command("a.go b.c c.sh")
      == CommandResult { exit_code: 1, stdout: "c.sh:4: spaces in the indent, expected tabs\n" }
  })
}

test "a C comment has no say below the line that closes it" (inside: List<Bool>, after: List<u8>) {
  words = inside.map(is_wrapped => if is_wrapped { "\n   " } else { " a" }).join("")
  code = after.map(byte => "{Char(" a/*'\"(),"[byte % 9])}").join("")
  text = "/* a{words} */{code}:\n    b()\n    c()\n"
  trace(text)
  expect fixed(text, tabs_of_4).ends_with(":\n\tb()\n\tc()\n")
}

test "a /* opens no comment if nothing closes it, or in a shell script" {
  (end, strings) = each(("", Syntax.no_strings), ("*/)\n", Syntax.shell))
  start = each("/*)", "rm /*")
  expect fixed("{start}\n    a\n{end}", Settings { ..tabs_of_4, strings }) == "{start}\n\ta\n{end}"
}

expect fix("/*\n    a\n*/ /*\n\tb\n").findings == Findings {}
expect check("wsfix:off\n/* wsfix:on\n    a\n*/\n\tb\n") == Findings {}

test "the lines below a stray /* are reported, and those in a comment aren't" with scenarios {
  with_tool(() => {
    write_project(tabs_of_4_config, [
      ("closed.c", "a; /*\n    b;\n*/\n"),
      ("open.c", "a; /*\n    b;\n"),
      ("p.sh", "rm /*\n    b\nls */\n"),
    ])
    spaces = "spaces in the indent, expected tabs\n"
    expect run_command("closed.c open.c p.sh")
      == CommandResult { exit_code: 1, stdout: "open.c:2: {spaces}p.sh:2: {spaces}" }
  })
}

// The harm here would be code that's converted to suit a comment, or isn't judged at all.
test "a C comment's inside has no say in the code's indents, and nor has a stray /*" (size: u8) {
  units: List<Text> = ["    ", "    ", "\t", "\t", "  "]
  inks: List<Text> = ["a();", "if (a) \{", "}", "f(a,", "b = \"/*\";"]
  words: List<Text> = ["Usage:", "a,", "it's", "# b", "/* c", "// d", "e \{", "", "\"", "f \\"]
  openers: List<Text> = [" /* a", "/*", " /**", " /* a */ /* # b"]
  paths: List<Text> = [" dir/*", " $\{a}/*", " \"a /*\"", " // a /*", " # a /*"]
  var short = "", long = ""
  for _ in 0..size % 12 {
    indent = sim.one_of(units).repeat(Sim.below(3))
    if Sim.below(3) == 1 {
      opener = indent + sim.one_of(["a;", "a();", "\{ b;"][..]) + sim.one_of(openers)
      inside = List.filled_by(
        Sim.below(5),
        _ => "\n" + sim.one_of(units).repeat(Sim.below(3)) + sim.one_of(words),
      )
      short.add("{opener}\n{indent} */\n")
      long.add("{opener}{inside.join("")}\n{sim.one_of(units).repeat(Sim.below(3))}*/\n")
    } else {
      code = indent + sim.one_of(inks)
      path: Text = if Sim.below(3) == 1 { sim.one_of(paths) } else { "" }
      short.add("{code}{path.replace("/*", "/x")}\n")
      long.add("{code}{path}\n")
    }
  }

  tail = "a /*\n" + sim.one_of(units) + "b();\n"
  (short, long) = (short + tail.replace("/*", "/x"), long + tail)
  trace((short, long))

  // A tab anywhere stops a file from getting a new step.
  for settings in [Settings {}, Settings { ..random_settings(), step: none }] {
    expect check(long, settings).doubt == check(short, settings).doubt
    expect code_indents(fixed(long, settings)) == code_indents(fixed(short, settings))
  }
}

// Of that test's lines, only those of code have any of these.
fn code_indents(text: Str) -> List<Text> {
  text.replace("\r", "\n")
    .lines()
    .filter(line => line.find_in(ascii_set(";(}")) is not none)
    .map(line => indent_of(line))
}
