// Tabs and spaces, steps, ties, and the reasons for leaving indents alone.
import io
import sim
import server/scenarios { CommandResult, read_file, run_command, write_file }
import ../dictated { Kind, Settings }
import ../fixer { Finding, Findings, check, fix }
import ../main { with_tool }
import ../plain
import ./helpers/command { expect_reindented, tabs_of_4_config, tabs_of_8_config, write_project }
import ./helpers/loose_scripts { expect_nested_indents, muddled_source_of, random_loose_script }
import ./helpers/samples { random_program }
import ./helpers/texts { fixed, tabs_of_4 }

expect fixed("a\n    b\n\t\tc\n    d\n") == "a\n    b\n        c\n    d\n"
expect fixed("a\n  b\n  \t c\n  d\n") == "a\n  b\n     c\n  d\n"
expect fixed("a\n\tb\n    c\n  \td\n") == "a\n\tb\n\tc\n\td\n"
expect fixed("\tif a:\n\t    b\n\t        c\n") == "\tif a:\n\t\tb\n\t\t\tc\n"
expect fixed("\ta\n    f(b,\n      c)\n\td\n") == "\ta\n\tf(b,\n\t  c)\n\td\n"
expect fix("int f(a,\n      b) \{\n\tif (a\n\t    && b)\n\t\tc;\n}\n").text is none

test "a block with spaces after a tab is given tabs below a deeper one too" with scenarios {
  with_tool(
    () => expect_reindented(
      tabs_of_4_config,
      "if a:\n\tif b:\n\t    if c:\n\t\t\td()\n\t    e()\n",
      "a:3: spaces in the indent, expected tabs\na:5: spaces in the indent, expected tabs\n",
      "if a:\n\tif b:\n\t\tif c:\n\t\t\td()\n\t\te()\n",
    )
  )
}

test "wrapped arguments stay lined up" with scenarios {
  with_tool(
    () => expect_reindented(
      tabs_of_4_config,
      "x = f(a,\n      b)\nif x:\n    c()\n",
      "a:4: spaces in the indent, expected tabs\n",
      "x = f(a,\n      b)\nif x:\n\tc()\n",
    )
  )
}

// Adds some lines, each with its depth. Lists may end in a comma, and hold blocks or other lists.
fn add_nested(edit lines: List<(Int, Text)>, depth: Int, separator: Str) {
  brackets = [("f(", ")", ","), ("[", "]", ","), ("a \{", "}", ","), ("if a \{", "}", ";")]
  for _ in 0..=Sim.below(2) {
    if depth >= 4 or Sim.below(2) == 0 {
      lines.push((depth, "a{separator}"))
    } else {
      (opener, closer, inner_separator) = sim.one_of(brackets)
      lines.push((depth, opener))
      add_nested(edit lines, depth + 1, inner_separator)
      lines.push((depth, closer + separator))
    }
  }
}

test "with no settings, a line with a tab for each step is put back where it was" (choice: u8) {
  step = " ".repeat(each(2, 3, 4, 8))
  var lines: List<(Int, Text)> = [(0, "a \{"), (1, "a;"), (1, "a;")]
  add_nested(edit lines, 1, ";")
  right = lines.map(((depth, ink)) => step.repeat(depth) + ink)
  at = 3 + choice % (lines.size - 3)
  var muddled = copy right
  muddled[at] = "\t".repeat(lines[at].0) + lines[at].1
  expect fixed(muddled.join("\n")) == right.join("\n")
}

test "however tabs and spaces are muddled, each statement gets the indent of its depth" (size: u8) {
  (kind, unit) = each((Kind.tabs, "\t"), (Kind.spaces, "    "))
  script = random_loose_script(size % 16)
  text = muddled_source_of(script, ["\t", "    "])
  trace(text)
  indents = plain.indents_of(fixed(text, Settings { kind, step: 4, tab_width: 4 }))[1..]
  for at, line in script {
    if line.is_statement { expect indents[at] == unit.repeat(line.depth) }
  }
}

// With no width in the settings, the fix has to guess one.
test "whatever each level's step is, a script keeps its blocks" (size: u8) {
  first: Str = each("    ", "        ", "\t")
  settings = each(tabs_of_4, Settings { kind: :tabs }, Settings {})
  script = random_loose_script(size % 16)
  var levels: List<Text> = ["", first], text = ""
  for line in script {
    while levels.size <= line.depth {
      levels.push(levels[levels.size - 1] + " ".repeat(sim.one_of([2, 3, 4, 4, 4, 8])))
    }

    text.add("{levels[line.depth]}{line.ink}\n")
  }

  trace(text)
  expect_nested_indents(script, fixed(text, settings))
}

expect fixed("a\n    b\n        c\n", Settings { kind: :tabs, step: 4, tab_width: 8 })
  == "a\n    b\n\tc\n"

test "a file that keeps another step throughout gets the dictated one" {
  four = Settings { step: 4, tab_width: 4 }
  expect check("a\n  b\n", four).lines == [Finding { line: 2, departure: :step(2, 4) }]
  expect fixed("a\n  b\n    f(c,\n      d)\n", four) == "a\n    b\n        f(c,\n          d)\n"
  expect fixed("a\n        b\n", four) == "a\n    b\n"
  expect fixed("a\n  b\n    c\n", Settings { ..four, kind: :tabs }) == "a\n\tb\n\t\tc\n"

  // These can't all move in proportion.
  expect fix("a\n  b\n    c\n     d\n", four).text is none
  expect fix("a\n  b wsfix:off\n  c wsfix:on\n", four).text is none
}

type Depths = List<u8> where it.size <= 24

// The harm here would be a line that moves into or out of a block.
test "a new step keeps every two lines' nesting" (depths: Depths) {
  from = each(2, 3, 4, 8)
  to = each(1, 2, 4, 5)
  text = depths.map(depth => " ".repeat(Int(depth % 4) * from) + "x\n").join("")
  before = plain.indents_of(text)
  after = plain.indents_of(fixed(text, Settings { step: to, tab_width: to }))
  for a in 0..before.size {
    for b in 0..before.size { expect (before[a] < before[b]) == (after[a] < after[b]) }
  }
}

test "a line that's off the step is reported and left alone" {
  text = "a\n    b\n        c\n     d\n"
  expect check(text).lines == [Finding { line: 4, departure: :off_step(5, 4) }]
  expect fix(text).text is none
}

test "a wrapped expression isn't off the step, but a block is" {
  expect check("a:\n    b\nc:\n    g(a\n       or b)\n    h()\n") == Findings {}
  expect check("a:\n    b\nc:\n    d\ne:\n  f\n  g\n").lines
    == [Finding { line: 6, departure: :off_step(2, 4) }]
}

test "a note doesn't fail the run" with scenarios {
  with_tool(() => {
    write_file("odd", "a\n    b\n     c\n")
    expect run_command("odd")
      == CommandResult { stdout: "odd:3: note: an indent of 5 is off the step of 4\n" }
  })
}

test "a fix notes the first line of a block that's off the step, and moves none" with scenarios {
  text = "a:\n    b\nc:\n    d\ne:\n  f\n  g\n"
  with_tool(() => {
    write_project("", [("odd", text)])
    expect run_command("--fix odd")
      == CommandResult { stdout: "odd:6: note: an indent of 2 is off the step of 4\n" }
    expect read_file("odd") == text
  })
}

test "a tie is reported, and only the indentation is left alone" {
  expect check("a\n\tb\n    c\n") == Findings { doubt: :tied_kinds(1) }
  expect fixed("a \n\tb\r\n    c\n") == "a\n\tb\n    c\n"
}

test "a tie is reported, and still fails the run after a fix" with scenarios {
  with_tool(() => {
    write_file("tied", "a \n\tb\n    c\n")
    tie = "tied: indentation left alone: tabs and spaces are tied, at 1 line each\n"
    expect run_command("--fix tied")
      == CommandResult { exit_code: 1, stdout: "tied: fixed\n" + tie }
    expect read_file("tied") == "a\n\tb\n    c\n"
  })
}

test "blocks that tabs can't stand for are reported and left alone" with scenarios {
  (settings, text, tab_width) = each(
    (
      tabs_of_4_config,
      "if a:\n    if b:\n      if c:\n        d()\n" + "if a:\n    b()\n".repeat(2),
      4,
    ),
    // Prose outvotes the code's own step.
    (
      "indent_style = tab\n",
      "'''\na\n   b\nc\n   d\ne\n   f\ng\n   h\n'''\nif a:\n    if b:\n        if c:\n            d()\n",
      3,
    ),
  )

  with_tool(() => {
    write_project(settings, [("a", text)])
    reason = "a block's indent isn't a whole number of tabs of {tab_width}"
    expect run_command("--fix a")
      == CommandResult { exit_code: 1, stdout: "a: indentation left alone: {reason}\n" }
    expect read_file("a") == text
  })
}

test "a run that changed some indents doesn't say that it left them alone" with scenarios {
  (settings, text, right, reason) = each<(Str, Str, Str, Str)>(
    (
      "indent_style = space\n",
      "if (a) \{\n\tif (b)\n\t  c();\n}\n",
      "if (a) \{\n    if (b)\n      c();\n}\n",
      "steps of 2 and 4 spaces are tied",
    ),
    (
      tabs_of_8_config,
      "#!python\nif a:\n  if b:\n    c\n",
      "#!python\nif a:\n    if b:\n        c\n",
      "a block's indent isn't a whole number of tabs of 8",
    ),
  )

  with_tool(() => {
    write_project(settings, [("a.c", text)])
    expect run_command("--fix a.c") == CommandResult {
      exit_code: 1,
      stdout: "a.c: fixed\na.c: indentation partly fixed: {reason}\n",
    }

    expect read_file("a.c") == right
    expect run_command(each("a.c", "--fix a.c"))
      == CommandResult { exit_code: 1, stdout: "a.c: indentation left alone: {reason}\n" }
  })
}

// The harm here would be changed indents that nobody looks over.
test "a run says that it left indents alone only if it did, and else that it partly fixed them" (
  size: u8,
) with scenarios {
  set_time_limit(120s)
  settings = each("", "indent_style = space\n", "indent_style = tab\n", tabs_of_8_config)
  texts = List.filled_by(10, _ => random_program(size % 16))
  with_tool(() => {
    write_project(settings)
    for at, text in texts { write_file("r/{at}", text) }
    report = run_command("--fix r").stdout
    for at, text in texts {
      is_kept = plain.indents_of(io.read_text("r/{at}")) == plain.indents_of(text)
      expect not report.contains("r/{at}: indentation " + if is_kept { "partly" } else { "left" })
    }
  })
}
