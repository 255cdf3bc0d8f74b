import io
import system { Disk, FakeDisk, Fs }
import unix { FileControl, FileInfo }
import ./dictated { Kind }
import ./endings { Ending }
import ./pieces { PieceSize }
import ./tests/helpers/samples {
  Fragment, random_program, random_program_with_strings, random_settings, text_of,
}

with Fs, Disk, FileInfo, FileControl = FakeDisk.new()

// Writes the file "a", and drafts its fix.
fn drafted(text: Str, settings: Settings, edit reader: Reader) -> Outcome {
  Fs.files["a"] = text.bytes.list()
  target = Target { name: "a", size: text.size, settings }
  expect check("a", target, edit reader) == fixer.check(text, settings)
  fix("a", target, edit reader, () => Place { path: "a", folder: none })
}

fn saved(take draft: Draft) -> drafts.Stage {
  var all: List<Draft> = [draft], reader = Reader(3)
  drafts.advance(edit all, edit reader)
  all[0].stage
}

fn expect_same_as_in_memory(text: Str, settings: Settings, piece_size: PieceSize) {
  var reader = Reader(piece_size)
  Outcome { findings, draft: possible_draft, change } = drafted(text, settings, edit reader)
  is_drafted = possible_draft is not none
  if take possible_draft is some(draft) { expect saved(draft) == :saved }

  expected = fixer.fix(text, settings)
  expect findings == expected.findings and change == expected.change
  expect is_drafted == (expected.text is not none)
  expect io.read("a") == (expected.text else text.bytes.list())
  expect Fs.files.keys() == ["a"]

  second = drafted(io.read_text("a"), settings, edit reader)
  expect second.findings == findings and second.draft is none and second.change == :unchanged
}

test "a file is fixed in pieces as it would be in memory" (
  fragments: List<Fragment>,
  settings: Settings,
  size: u8,
) {
  expect_same_as_in_memory(text_of(fragments), settings, size % 16 + 1)
}

test "a program is fixed in pieces as it would be in memory" (line_count: u8, size: u8) {
  text = random_program(line_count % 40)
  settings = random_settings()
  trace((text, settings))
  expect_same_as_in_memory(text, settings, size % 32 + 1)
}

// In each of these, what a later line should look like depends on something in an earlier one.
const carried_over: List<Text> = [
  "/* a\n     b\n     c */\n    d\n",
  "/* a\n     # b\n     c */ e\n     f\n",
  "a /*\nb\n    c\n*/ /*\n    d\n/*\n    e\n",
  "#define A \\\n    #a \\\n    b ## c \\\n    d\n    e\n",
  "#define A \\\n#a \\\n    b\n",
  "a \\\n    b\n    c\n",
  "f(a,\n# b\n\n    c)\n    d\n",
  "    f(a,\n# b\n      c)\n",
  "\tf(a,\n# b\n    c)\n",
  ".a,\n#b \{\n    c\n",
  "\tif a:  # b,\n\t    c\n",
  "\tif a:\n# b\n\t    c\n",
  "    if a:  # b;\n\tc\n",
  "a:  # b\n       c\n",
  "a:\n    b:\n      c:\n# d\n        e\nf:\n    g\nh:\n    i\n",
  "f(a,  # wsfix:off\n  b,\n  c):  # wsfix:on\n    d\n",
  "f(a,  # wsfix:off\n  b,\n  c,  # wsfix:on\n    d)\n",
  "a:\n    b\n# wsfix:off\nf(a,\n  b)\n",
  "a:\n    b \n     c\n# wsfix:off\nd\n\t e\n",
  "# wsfix:off\n\t a  # wsfix:on\nb:\n\tc\n\td\n    e\n",
]

test "comments, directives and backslashes carry over from one piece to the next" {
  text = each(carried_over)
  settings = each(
    Settings {},
    Settings { kind: :spaces },
    Settings { kind: :tabs, step: 4, tab_width: 4 },
    Settings { step: 2, tab_width: 2 },
  )

  for piece_size in [1, 7, 16] { expect_same_as_in_memory(text, settings, piece_size) }
}

test "a program with strings is fixed in pieces as it would be in memory" (
  line_count: u8,
  size: u8,
) {
  (text, settings) = random_program_with_strings(line_count % 24)
  trace((text, settings))
  expect_same_as_in_memory(text, settings, size % 32 + 1)
}

// In each of these, a later line depends on both ends of a line that a piece cuts off.
const cut_off: List<Text> = [
  "f('\n a \n', #b\n    c)\n",
  "a:\n    if '\n':\n      if b:\n        c\nd:\n    e\nf:\n    g\n",
  "a:\n    b\n      if '\n':\n        c\nd:\n    e\nf:\n    g\n",
  "a wsfix:off\nf('\nwsfix:on',\n    b)\n",
  "a'\n'(b,\n\tc)\nd:\n    e\nf:\n    g\n",
  "    if '\n' '\n':\n\tb\n    c\n",
  "/* a\n  */ '\n', # b\n    c\n",
  "#define A \\\n  '\n' \\\n  # a,\n    b\n",
  "a:\n    b wsfix:off\nf('\nwsfix:on\na\nwsfix:off',\n  b)\n",
  "a:\n    b wsfix:off\nf(<<A,\nwsfix:on\na\nwsfix:off\nA\n  b)\n",
  "a:\n    f('wsfix:off\n  a\n',\n      b) wsfix:on\n    c\n",
  "a \n<<A '\n' <<B\nA\n",
]

test "strings and here-documents carry over from one piece to the next" {
  text = "#!/bin/sh\n" + each(cut_off)
  settings = each(Settings {}, Settings { kind: :tabs, step: 4, tab_width: 4 })
  for piece_size in [1, 7, 16] { expect_same_as_in_memory(text, settings, piece_size) }
}

test "whether a line begins a statement may depend on an earlier piece" {
  text = "#!python\nif a:\n" + each(
    "    b = (1,\n2),\n    c\n",
    "    b = [\n1,\n  2]\n    c\n",
    "    b = 1 + \\\r\n2,\n\n    c\n",
    "b = \"\"\"\n\"\"\" /* c\n     d */\n",
  )

  settings = Settings { kind: :tabs, step: 4, tab_width: 4 }
  for piece_size in [1, 7, 16] { expect_same_as_in_memory(text, settings, piece_size) }
}

test "a script's blocks carry over from one piece to the next" {
  text = "#!python\nif a:\n" + each("    if b:\n        c\nd\n", "  b \n\u{c}  c\n")
  settings = Settings { kind: :tabs, step: 4, tab_width: 8 }
  for piece_size in [1, 7, 16] { expect_same_as_in_memory(text, settings, piece_size) }
}

test "whether a file gets a final newline may depend on an earlier piece" {
  text = each(
    "a\nb\r\nc\r\nd\r\ne",
    "a\r\nb\r\n  ",
    "a\n\u{feff}",
    "\u{feff}       ",
    "wsfix:off\na\nb",
    "wsfix:off\na\nwsfix:on",
    "#!python\n'a\\\nb\\",
    "#!python\n'a\\\nb",
    "#!sh\n<<-''\na\n\t",
    "#!sh\n<<A\nb",
  )

  settings = Settings { wants_final_newline: true, extent: each(:on, :keep_indent) }
  for piece_size in [1, 7, text.size] { expect_same_as_in_memory(text, settings, piece_size) }
}

test "a file that needs two rounds is fixed in pieces" {
  settings = Settings { kind: Kind.tabs, step: 4, tab_width: 4 }
  expect_same_as_in_memory("a\n  b\n    c\n", settings, each(1, 5, 100))
  expect io.read_text("a") == "a\n\tb\n\t\tc\n"
}

test "muddled lines below a comment that never closes are fixed in pieces" {
  settings = Settings { kind: Kind.tabs, step: 4, tab_width: 4 }
  text = "\ta:\n\t     /* b\n" + "\t\tc\n\t    d\n".repeat(12)
  expect_same_as_in_memory(text, settings, each(1, 30, 1000))
  expect io.read_text("a") == "\ta:\n\t     /* b\n" + "\t\tc\n\t\td\n".repeat(12)
}

test "a fix may take a file across the size at which it's read in pieces" {
  (text, ending) = each(("a\nb\nc\n", Ending.crlf), ("a\r\nb\r\nc\r\n", Ending.lf))
  expect_same_as_in_memory(text, Settings { ending }, each(5..11))
}

test "a file that changes before its draft is saved keeps that change" {
  var reader = Reader(each(2, 100))
  draft = drafted("a \nb\n", Settings {}, edit reader).draft else panic("it departs")
  change: Text = each("a \nc\n", "a \nb\nc", "a \n")
  Fs.files["a"] = change.bytes.list()
  expect saved(draft) == :failed(:changed)
  expect io.read_text("a") == change and Fs.files.keys() == ["a"]
}

test "a large file whose doubt goes between two readings has changed" {
  (text, change) = each(
    ("a \n\tb\n  c\n", "a \n\tb\n\t\tc\n"),
    ("a \n\tb\n\tc\n    wsfix:off\n    d\n", "a \n\tb\n\tc\n    wsfix:xff\n    d\n"),
  )

  Fs.files["a"] = text.bytes.list()
  target = Target { name: "a", size: text.size, settings: Settings {} }
  var reader = Reader(4)

  // This comes after the check, and keeps the file's size and time.
  expect fix("a", target, edit reader, () => {
    Fs.files["a"] = change.bytes.list()
    Place { path: "a", folder: none }
  }) fails FsError.changed

  expect io.read_text("a") == change and Fs.files.keys() == ["a"]
}

test "a file may have another size than it was listed with" {
  Fs.files["a"] = "a\nb \n".bytes.list()
  target = Target { name: "a", size: each(0, 2, 50), settings: Settings {} }
  var reader = Reader(each(3, 100))
  expect check("a", target, edit reader) == fixer.check("a\nb \n")
}

test "a file is text if it's UTF-8 or has over 512 bytes, whatever its size becomes" (seed: u8) {
  set_time_limit(120s)
  (start, is_utf8) = each<(List<u8>, Bool)>(
    ([seed | 128], false),
    ([0xe2, 0x82], false),
    ([0xc0, 0x80], false),
    ([0xed, 0xa0, 0x80], false),
    ([0xe2, 0x82, 0xac], true),
  )

  size = each(5, 32, 511, 512, 513, 514)
  (end, new_end, ending) = each((" \n", "\n", Ending.lf), ("x\n", "x\r\n", Ending.crlf))
  ink = concat([start, "x".repeat(size - start.size - end.size)])
  Fs.files["a"] = concat([ink, end])
  target = Target { name: "a", size: each(size, 1 << 20), settings: Settings { ending } }
  var reader = Reader(each(100, pieces.usual_piece_size))
  is_text = is_utf8 or size > 512
  expect (check("a", target, edit reader) != Findings {}) == is_text

  Outcome { findings, draft: possible_draft, .. } =
    fix("a", target, edit reader, () => Place { path: "a", folder: none })
  if take possible_draft is some(draft) { expect saved(draft) == :saved }
  expect findings == Findings {}
  expect io.read("a") == concat([ink, if is_text { new_end } else { end }])
}
