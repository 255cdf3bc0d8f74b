import sim
import ./dictated { Kind, Settings }
import ./fixer
import ./indentation { Doubt }
import ./tests/helpers/python_scripts {
  depths_of, expect_python_keeps_blocks, random_python_script,
}
import ./tests/helpers/samples { random_settings }

test "however a script is wrapped, each statement gets the indent of its depth" (size: u8) {
  units: List<Text> = each(["    "], ["\t"], ["\t", "    "])
  (kind, unit) = each((Kind.tabs, "\t"), (Kind.spaces, "    "))
  script = random_python_script(size % 16, units)
  for at, line in expect_python_keeps_blocks(script, Settings { kind, step: 4, tab_width: 4 }) {
    if script[at].depth is some(depth) { expect line == unit.repeat(depth) + line.trim_start() }
  }
}

test "however a script is wrapped, a new step keeps its blocks" (size: u8) {
  (from, to) = each((2, 4), (4, 2), (3, 8))
  script = random_python_script(size % 16, [" ".repeat(from)])
  _ = expect_python_keeps_blocks(script, Settings { step: to, tab_width: to })
}

test "whatever its indents and its settings are, a working script keeps its blocks" (size: u8) {
  set_time_limit(120s)
  all_units: List<Text> = ["    ", "    ", "\t", "\t", "  ", "        ", "   ", " ", "  \t"]
  for _ in 0..20 {
    var script = random_python_script(size % 12, List.filled_by(2, _ => sim.one_of(all_units)))
    for edit line in script {
      if line.depth is not none and Sim.below(30) == 1 { line.text = respelled(line.text) }
    }

    if depths_of(script, script.map(line => line.text)) == script.filter_map(line => line.depth) {
      _ = expect_python_keeps_blocks(script, random_settings())
    }
  }
}

// Returns the line with another indent, which Python may well take for the same.
fn respelled(line: Str) -> Text {
  ink = line.trim_start()
  indent = line[..line.size - ink.size]
  match Sim.below(4) {
    0 => "\u{c}{line}"
    1 => "  \u{c}{line}"
    2 => indent.replace("\t ", " \t") + ink
    else => indent.replace(" ".repeat(8), "\t") + ink
  }
}

test "a statement's step isn't measured from a line that it only looks lined up with" {
  text = "if a:\n  if b:\n" + "    c = (1,\n2),\n".repeat(4)
  expect fixer.fix(text, Settings { step: 4, tab_width: 4, strings: :triple_quotes }).text
    == text.replace("  ", "    ").bytes.list()
}

test "a line that Python couldn't take for a statement is still lined up" {
  text = each("a = b +\n    c\n", "/**\n    a:\n    b\n */\n")
  expect fixer.check(text, Settings { kind: :tabs, strings: :triple_quotes }).has_only_notes()
}

const tabs_of_8 = Settings { kind: :tabs, step: 4, tab_width: 8, strings: :triple_quotes }

test "a script that tabs would do no harm is still given them" {
  (text, right) = each(
    ("if a:\n    b = \{\n        1: 2,\n    }\n", "if a:\n    b = \{\n\t1: 2,\n    }\n"),
    ("if a:\n    b\nif c:\n        d\n", "if a:\n    b\nif c:\n\td\n"),
    ("if a:\n    b\n    b\nif c:\n\\\n        d\n", "if a:\n    b\n    b\nif c:\n\\\n\td\n"),
  )

  expect fixer.fix(text, tabs_of_8).text == right.bytes.list()
}

test "a script with no indent to convert gets no report" {
  text = each("if a:\n    b\n", "if a:\n    if b:\n\tc\n", "if a:\n    b\n\u{c}    c\n")
  expect fixer.check(text, tabs_of_8) == fixer.Findings {}
}

test "a script is left alone if a statement wouldn't stay in its block" {
  (text, settings, doubt) = each<(Str, Settings, Doubt)>(
    ("if a:\n  b\n\u{c}  c\n", Settings { step: 4, tab_width: 4 }, :moved_statement),
    ("if a:\n\tif b:\n         c\n", Settings { kind: :spaces, tab_width: 9 }, :moved_statement),
    ("if a:\n    \\\nb\n    c\n", Settings { kind: :tabs }, :uneven_blocks(4)),
    ("if a:\n    if b:\n\tc\n    if d:\n        e\n", tabs_of_8, :uneven_blocks(8)),
  )

  expect fixer.fix(text, Settings { ..settings, strings: :triple_quotes })
    == fixer.Fixed { text: none, findings: fixer.Findings { doubt } }
}
