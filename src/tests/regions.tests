// Verbatim regions, and what they mean for the indents around them.
import sim
import server/scenarios { CommandResult, read_file, run_command, write_file }
import ../dictated { Settings }
import ../fixer { Findings, Fixed, check, fix }
import ../main { with_tool }
import ./helpers/command { expect_reindented, spaces_of_4_config, tabs_of_4_config, write_project }
import ./helpers/loose_scripts {
  LooseLine, expect_nested_indents, muddled_source_of, random_loose_script, source_of,
}
import ./helpers/samples { Symbol, text_of }
import ./helpers/texts { expect_the_rules, fixed, tabs_of_4 }

expect fixed("a \n# wsfix:off \r\nb \r\n \r\n# wsfix:on \r\nc\n")
  == "a\n# wsfix:off \r\nb \r\n \r\n# wsfix:on\nc\n"

expect fixed("a \nwsfix:off\nb \r\nc ") == "a\nwsfix:off\nb \r\nc "
expect fixed("wsfix:off wsfix:on \n") == "wsfix:off wsfix:on\n"

test "a verbatim region comes through whole" (
  before: List<Symbol>,
  inside: List<Symbol>,
  after: List<Symbol>,
  settings: Settings,
) {
  region = "wsfix:off<{text_of(inside.filter(symbol => symbol != :on))}>wsfix:on;"
  expect fixed(text_of(before) + region + text_of(after), settings).contains(region)
}

expect fixed("\ta\n\tb\n    wsfix:off\n    # c\n    # d\n    # wsfix:on\n")
  == "\ta\n\tb\n\twsfix:off\n    # c\n    # d\n    # wsfix:on\n"

expect check("\ta\n\tb\n    wsfix:off\n    c\n    d\n    wsfix:on\n")
  == Findings { doubt: :verbatim_line(:spaces) }

test "verbatim code with a space in its indent stops a file from getting tabs" {
  inside = each(" c", "c:\n\t d", " \tc", "f(a,\n  b)\n  c", "    // c", "    #define C \\")
  text = "a:\n    b\n# wsfix:off\n{inside}\n"
  expect check(text, tabs_of_4) == Findings { doubt: :verbatim_line(:spaces) }
}

test "verbatim lines that are lined up with each other, or are comments, don't" {
  inside = each("\tc", "f(a,\n  b)", "\tf(a,\n  # b\n\t  c)", "/* c\n * d\n */", "  #c", "  ")
  region = "# wsfix:off\n{inside}\n"
  expect fixed("a:\n    b\n" + region, tabs_of_4) == "a:\n\tb\n" + region
}

test "a verbatim statement with spaces after a tab isn't lined up with one that has other spaces" {
  above = each("    \ta()", "        a()", "    \ta()\n\t    a = 1,")
  text = "if a:\n\tif a:\n{above}  # wsfix:off\n\t    b()  # wsfix:on\n\t    c()\n"
  expect fix(text, tabs_of_4)
    == Fixed { text: none, findings: Findings { doubt: :verbatim_line(:spaces) } }
  expect_the_rules(text, tabs_of_4)
}

test "a block isn't given tabs in part if a wrapped verbatim line would stop the next round" {
  text = "if a:\n\tif a:\n    \ta()\n\t    b()\n    f(a,  # wsfix:off\n      b)\n"
  expect fix(text, tabs_of_4)
    == Fixed { text: none, findings: Findings { doubt: :verbatim_line(:spaces) } }
  expect_the_rules(text, tabs_of_4)
}

// It's deeper whatever a tab's width is.
expect fixed("    f(a  # wsfix:off\n\t      or b)\n", tabs_of_4)
  == "\tf(a  # wsfix:off\n\t      or b)\n"

test "another reason for leaving indents alone comes before a region's" {
  region = "# wsfix:off\n \tc\n"
  expect check("a\n\tb\n    c\n" + region).doubt == :tied_kinds(1)
  expect check("a\n  b\n\tc\n    d\n" + region, tabs_of_4).doubt == :narrower_than_tab(2, 4)
}

// Wrapping goes on through a region.
expect fix("f(a,\n    # wsfix:off\n    b,\n    # wsfix:on\n    c)\n", tabs_of_4).text is none

test "a block is given tabs after a header that ends in a verbatim region" with scenarios {
  header = "def f(a,  # wsfix:off\n      b):  # wsfix:on\n"
  with_tool(
    () => expect_reindented(
      tabs_of_4_config,
      header + "    x()\n    y()\n",
      "a:3: spaces in the indent, expected tabs (2 lines)\n",
      header + "\tx()\n\ty()\n",
    )
  )
}

test "wrapping goes on through a region whose code is all lined up" with scenarios {
  call = "x = f(a,  # wsfix:off\n      b,  # wsfix:on\n      c)\n"
  with_tool(
    () => expect_reindented(
      tabs_of_4_config,
      call + "if x:\n    g()\n",
      "a:5: spaces in the indent, expected tabs\n",
      call + "if x:\n\tg()\n",
    )
  )
}

test "a block that a region splits keeps its indents, and the rest is fixed" with scenarios {
  with_tool(() => {
    write_project(tabs_of_4_config)
    rest = "\n    # wsfix:off\n    b()\n    # wsfix:on\n    c()\n"
    write_file("a.py", "def f():\n    a() " + rest)
    doubt = "a.py: indentation left alone: a verbatim line is indented with spaces\n"
    expect run_command("--fix a.py")
      == CommandResult { exit_code: 1, stdout: "a.py: fixed\n" + doubt }
    expect read_file("a.py") == "def f():\n    a()" + rest
    expect run_command("--fix a.py") == CommandResult { exit_code: 1, stdout: doubt }
  })
}

test "a verbatim line's tabs are reported only if there's an indent to convert" with scenarios {
  with_tool(() => {
    write_project(spaces_of_4_config, [
      ("b.py", "def f():\n\ta()\n\t# wsfix:off\n\tb()\n\t# wsfix:on\n\tc()\n"),
    ])
    write_file(
      "c.sh",
      "if x; then\n    # wsfix:off\n    cat <<-EOF\n\thi\n\tEOF\n    # wsfix:on\n    y\nfi\n",
    )
    expect run_command("b.py c.sh") == CommandResult {
      exit_code: 1,
      stdout: "b.py: indentation left alone: a verbatim line is indented with tabs\n",
    }
  })
}

test "a region that has only comments doesn't stop a block from getting tabs" with scenarios {
  region = "# wsfix:off\n    # a  |  b\n    # wsfix:on\n"
  with_tool(
    () => expect_reindented(
      tabs_of_4_config,
      "def f():\n    {region}    c()\n",
      "a:2: spaces in the indent, expected tabs\na:5: spaces in the indent, expected tabs\n",
      "def f():\n\t{region}\tc()\n",
    )
  )
}

// Adds markers to some of the lines, and returns whether each line starts in a region.
fn add_regions(edit script: [LooseLine]) -> List<Bool> {
  var starts = List<Bool>(), is_verbatim = false
  for edit line in script {
    starts.push(is_verbatim)
    if Sim.below(3) == 0 {
      is_verbatim = not is_verbatim
      line.ink.add(if is_verbatim { "  # wsfix:off" } else { "  # wsfix:on" })
    }
  }

  starts
}

test "wherever its regions are, each statement outside them gets its tabs" (size: u8) {
  units: List<Text> = each(["    "], ["\t", "    "])
  var script = random_loose_script(size % 16)
  is_verbatim = add_regions(edit script)
  var lines = muddled_source_of(script, units).lines().map(line => copy line)

  // Verbatim code has its tabs already, or else the file may be left alone.
  has_tabs = each(true, false)
  for at, line in script {
    if is_verbatim[at] and has_tabs { lines[at] = "\t".repeat(line.depth) + line.ink }
  }

  text = lines.map(line => line + "\n").join("")
  trace(text)
  if not has_tabs and check(text, tabs_of_4).doubt == :verbatim_line(:spaces) {
    expect fix(text, tabs_of_4).text is none
    return
  }

  for at, line in fixed(text, tabs_of_4).lines() {
    if script[at].is_statement and not is_verbatim[at] {
      expect line == "\t".repeat(script[at].depth) + script[at].ink
    }
  }
}

test "wherever its regions are, a script keeps its blocks" (size: u8) {
  (first, unit) = each(("    ", "    "), ("\t", "\t"), ("\t", "    "))
  settings = each(
    tabs_of_4,
    Settings { kind: :spaces, step: 4, tab_width: 4 },
    Settings { kind: :spaces, step: 2, tab_width: 2 },
    Settings {},
  )

  var script = random_loose_script(size % 16)
  _ = add_regions(edit script)
  text = source_of(script, first, unit)
  trace(text)
  expect_nested_indents(script, fixed(text, settings))
}
