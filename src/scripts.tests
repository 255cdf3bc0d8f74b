// Generates working Python scripts, and tests that a fix keeps their blocks. It knows where it put
// each statement, so it needs none of the program's rules.
import sim
import ./dictated { Kind, Settings }
import ./fixer
import ./indentation { Doubt }
import ./plain
import ./tests/helpers/samples { random_settings }

// Only a line that begins a statement has a depth.
data Line { text: Text, depth: Int? = none }

// In these, an @ is a line ending and any indent.
const headers: List<Text> = [
  "if a:", "if a:#b,", "if a:  # (", "if (a and@b):", "for a in [@1,@]:", "if a and \\@b:",
  "def f(a,@# b:@c):", "if a[1:@]:", "if '''@''':", "if a: \\@",
]

const simple: List<Text> = [
  "a()",
  "a = 1,",
  "a = f(1,@2),",
  "a = [@1,@]",
  "a = \{@1:@2,@},",
  "f('(' +@')'),",
  "a = 1 + \\@2,",
  "a = 1,#b\\",
  "a = 1#b /* c",
  "a = '''@(@''',",
  "a = '\\@[',",
  "if a: b()",
  "a = lambda: \\@1,",
]

// Python passes over these.
const fillers: List<Text> = ["", "# a,", "#a (", "#if a \\", "#define A /* b", "\u{c}", "\u{c}# a"]

fn add_lines(edit lines: List<Line>, form: Str, first: Line, any_indent: fn() -> Text) {
  for at, part in form.split('@').list() {
    lines.push(
      if at == 0 {
        Line { ..first, text: first.text + part }
      } else {
        Line { text: any_indent() + part }
      }
    )
  }
}

// A block's indent is its header's and one more of the `units`.
fn random_script(statement_count: Int, units: [Text]) -> List<Line> {
  var lines = List<Line>(), indents: List<Text> = [""]
  for left in reverse 0..statement_count {
    while Sim.below(4) == 1 {
      lines.push(Line { text: sim.one_of(indents) + sim.one_of(fillers) })
    }

    opens_block = left > 0 and Sim.below(2) == 1
    indent = copy indents[indents.size - 1]
    add_lines(
      edit lines,
      sim.one_of(if opens_block { headers } else { simple }),
      Line { text: indent, depth: indents.size - 1 },
      () => sim.one_of(indents) + sim.one_of(units).repeat(Sim.below(2)),
    )

    if opens_block {
      indents.push(indent + sim.one_of(units))
    } else if Sim.below(2) == 1 {
      indents.truncate(1 + Sim.below(indents.size))
    }
  }

  lines
}

// Returns the depth of each statement, as Python 3 reads it, or none if the script doesn't load.
fn depths_of(script: [Line], lines: [Text]) -> List<Int>? {
  var depths = List<Int>(), open: List<(Int, Int)> = [(0, 0)]
  for at, line in script {
    if line.depth is none { continue }

    var column = 0, size = 0
    for byte in lines[at].bytes {
      match byte {
        ' ' => (column, size) = (column + 1, size + 1)
        '\t' => (column, size) = (column / 8 * 8 + 8, size + 1)
        12 => (column, size) = (0, 0)
        else => break
      }
    }

    (outer_column, outer_size) = open[open.size - 1]
    if column > outer_column and size > outer_size { open.push((column, size)) }
    depth = try open.find((column, size))
    open.truncate(depth + 1)
    depths.push(depth)
  }

  depths
}

// The harm here would be a script that no longer loads, or whose statements change blocks. Returns
// the fixed lines.
fn expect_same_blocks(script: [Line], given: Settings) -> List<Text> {
  settings = Settings { ..given, strings: :triple_quotes }
  text = script.map(line => line.text + "\n").join("")
  trace((text, settings))
  fixed = fixer.fix(text, settings).text else text.bytes.list()
  expect fixed == plain.fix(text, settings).bytes.list()
  lines =
    fixed.utf8_lossy().replace("\r\n", "\n").replace("\r", "\n").lines().map(line => copy line)
  expect depths_of(script, lines) == script.filter_map(line => line.depth)
  lines
}

test "however a script is wrapped, each statement gets the indent of its depth" (size: u8) {
  units: List<Text> = each(["    "], ["\t"], ["\t", "    "])
  (kind, unit) = each((Kind.tabs, "\t"), (Kind.spaces, "    "))
  script = random_script(size % 16, units)
  for at, line in expect_same_blocks(script, Settings { kind, step: 4, tab_width: 4 }) {
    if script[at].depth is some(depth) { expect line == unit.repeat(depth) + line.trim_start() }
  }
}

test "however a script is wrapped, a new step keeps its blocks" (size: u8) {
  (from, to) = each((2, 4), (4, 2), (3, 8))
  script = random_script(size % 16, [" ".repeat(from)])
  _ = expect_same_blocks(script, Settings { step: to, tab_width: to })
}

test "whatever its indents and its settings are, a working script keeps its blocks" (size: u8) {
  set_time_limit(120s)
  all_units: List<Text> = ["    ", "    ", "\t", "\t", "  ", "        ", "   ", " ", "  \t"]
  for _ in 0..20 {
    var script = random_script(size % 12, List.filled_by(2, _ => sim.one_of(all_units)))
    for edit line in script {
      if line.depth is not none and Sim.below(30) == 1 { line.text = respelled(line.text) }
    }

    if depths_of(script, script.map(line => line.text)) == script.filter_map(line => line.depth) {
      _ = expect_same_blocks(script, random_settings())
    }
  }
}

// Returns the line with another indent, which Python may well take for the same.
fn respelled(line: Str) -> Text {
  ink = line.trim_start()
  indent = line[..line.size - ink.size]
  match Sim.below(4) {
    0 => "\u{c}{line}"
    1 => "  \u{c}{line}"
    2 => indent.replace("\t ", " \t") + ink
    else => indent.replace(" ".repeat(8), "\t") + ink
  }
}

test "a statement's step isn't measured from a line that it only looks lined up with" {
  text = "if a:\n  if b:\n" + "    c = (1,\n2),\n".repeat(4)
  expect fixer.fix(text, Settings { step: 4, tab_width: 4, strings: :triple_quotes }).text
    == text.replace("  ", "    ").bytes.list()
}

test "a line that Python couldn't take for a statement is still lined up" {
  text = each("a = b +\n    c\n", "/**\n    a:\n    b\n */\n")
  expect fixer.check(text, Settings { kind: :tabs, strings: :triple_quotes }).has_only_notes()
}

const tabs_of_8 = Settings { kind: :tabs, step: 4, tab_width: 8, strings: :triple_quotes }

test "a script that tabs would do no harm is still given them" {
  (text, right) = each(
    ("if a:\n    b = \{\n        1: 2,\n    }\n", "if a:\n    b = \{\n\t1: 2,\n    }\n"),
    ("if a:\n    b\nif c:\n        d\n", "if a:\n    b\nif c:\n\td\n"),
    ("if a:\n    b\n    b\nif c:\n\\\n        d\n", "if a:\n    b\n    b\nif c:\n\\\n\td\n"),
  )

  expect fixer.fix(text, tabs_of_8).text == right.bytes.list()
}

test "a script with no indent to convert gets no report" {
  text = each("if a:\n    b\n", "if a:\n    if b:\n\tc\n", "if a:\n    b\n\u{c}    c\n")
  expect fixer.check(text, tabs_of_8) == fixer.Findings {}
}

test "a script is left alone if a statement wouldn't stay in its block" {
  (text, settings, doubt) = each<(Str, Settings, Doubt)>(
    ("if a:\n  b\n\u{c}  c\n", Settings { step: 4, tab_width: 4 }, :moved_statement),
    ("if a:\n\tif b:\n         c\n", Settings { kind: :spaces, tab_width: 9 }, :moved_statement),
    ("if a:\n    \\\nb\n    c\n", Settings { kind: :tabs }, :uneven_blocks(4)),
    ("if a:\n    if b:\n\tc\n    if d:\n        e\n", tabs_of_8, :uneven_blocks(8)),
  )

  expect fixer.fix(text, Settings { ..settings, strings: :triple_quotes })
    == fixer.Fixed { text: none, findings: fixer.Findings { doubt } }
}
