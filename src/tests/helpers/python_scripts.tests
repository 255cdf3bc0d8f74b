// Generates working Python scripts, wrapped in any way, which are always fixed with
// `triple_quotes`. It knows where it put each statement, so it needs none of the program's rules,
// and has to stay that way. loose_scripts.tests has the scripts that are fixed without that
// setting.
import sim
import ../../dictated { Settings }
import ../../fixer
import ../../plain

// Only a line that begins a statement has a depth.
pub data PythonLine { text: Text, depth: Int? = none }

// In these, an @ is a line ending and any indent.
const headers: List<Text> = [
  "if a:", "if a:#b,", "if a:  # (", "if (a and@b):", "for a in [@1,@]:", "if a and \\@b:",
  "def f(a,@# b:@c):", "if a[1:@]:", "if '''@''':", "if a: \\@",
]

const simple: List<Text> = [
  "a()",
  "a = 1,",
  "a = f(1,@2),",
  "a = [@1,@]",
  "a = \{@1:@2,@},",
  "f('(' +@')'),",
  "a = 1 + \\@2,",
  "a = 1,#b\\",
  "a = 1#b /* c",
  "a = '''@(@''',",
  "a = '\\@[',",
  "if a: b()",
  "a = lambda: \\@1,",
]

// Python passes over these.
const fillers: List<Text> = ["", "# a,", "#a (", "#if a \\", "#define A /* b", "\u{c}", "\u{c}# a"]

fn add_lines(edit lines: List<PythonLine>, form: Str, first: PythonLine, any_indent: fn() -> Text) {
  for at, part in form.split('@').list() {
    lines.push(
      if at == 0 {
        PythonLine { ..first, text: first.text + part }
      } else {
        PythonLine { text: any_indent() + part }
      }
    )
  }
}

// A block's indent is its header's and one more of the `units`.
pub fn random_python_script(statement_count: Int, units: [Text]) -> List<PythonLine> {
  var lines = List<PythonLine>(), indents: List<Text> = [""]
  for left in reverse 0..statement_count {
    while Sim.below(4) == 1 {
      lines.push(PythonLine { text: sim.one_of(indents) + sim.one_of(fillers) })
    }

    opens_block = left > 0 and Sim.below(2) == 1
    indent = copy indents[indents.size - 1]
    add_lines(
      edit lines,
      sim.one_of(if opens_block { headers } else { simple }),
      PythonLine { text: indent, depth: indents.size - 1 },
      () => sim.one_of(indents) + sim.one_of(units).repeat(Sim.below(2)),
    )

    if opens_block {
      indents.push(indent + sim.one_of(units))
    } else if Sim.below(2) == 1 {
      indents.truncate(1 + Sim.below(indents.size))
    }
  }

  lines
}

// Returns the depth of each statement, as Python 3 reads it, or none if the script doesn't load.
pub fn depths_of(script: [PythonLine], lines: [Text]) -> List<Int>? {
  var depths = List<Int>(), open: List<(Int, Int)> = [(0, 0)]
  for at, line in script {
    if line.depth is none { continue }

    var column = 0, size = 0
    for byte in lines[at].bytes {
      match byte {
        ' ' => (column, size) = (column + 1, size + 1)
        '\t' => (column, size) = (column / 8 * 8 + 8, size + 1)
        12 => (column, size) = (0, 0)
        else => break
      }
    }

    (outer_column, outer_size) = open[open.size - 1]
    if column > outer_column and size > outer_size { open.push((column, size)) }
    depth = try open.find((column, size))
    open.truncate(depth + 1)
    depths.push(depth)
  }

  depths
}

// The harm here would be a script that no longer loads, or whose statements change blocks. Returns
// the fixed lines.
pub fn expect_python_keeps_blocks(script: [PythonLine], given: Settings) -> List<Text> {
  settings = Settings { ..given, strings: :triple_quotes }
  text = script.map(line => line.text + "\n").join("")
  trace((text, settings))
  fixed = fixer.fix(text, settings).text else text.bytes.list()
  expect fixed == plain.fix(text, settings).bytes.list()
  lines =
    fixed.utf8_lossy().replace("\r\n", "\n").replace("\r", "\n").lines().map(line => copy line)
  expect depths_of(script, lines) == script.filter_map(line => line.depth)
  lines
}
