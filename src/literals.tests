import ./plain_strings
import ./tests/helpers/samples { random_quoting }

// Returns the text with each of its literals between « and ».
fn marked(text: Str, syntax: Syntax?) -> Text {
  var lexer = Lexer(), output = "", done = 0
  for literal in lexer.read(text, syntax, 1) {
    output.add("{text[done..literal.from]}«{text[literal.from..literal.to]}»")
    done = literal.to
  }

  output + text[done..]
}

// Whichever way its lines end, the text has just the literals that are marked in it.
fn expect_literals(syntax: Syntax?, texts: [Str]) {
  text = each(texts.map(text => copy text)).replace("\n", each("\n", "\r\n", "\r"))
  expect marked(text.replace("«", "").replace("»", ""), syntax) == text
}

test "triple quotes" {
  expect_literals(:triple_quotes, [
    "a = «\"\"\"b\n ' \"\" \\\"\"\" \"\"\"» + «'''\n\"\"\"'''»\n",
    "'''a''' + «'''\n\\\\'''» # '''\nb",
    "a = '\"\"\"' + \"'''\" + '#' + «'''\n'''»",
    "a = '\\'' + «'b\\\n  c'» + 'd\n'e\\\\\n'",
    "«'a\\\n  b» \t\nc «'\\\n» \n«'\\\nd» ",
    "\\«'''\n'''» `\n` /* «'''\n'''»",
  ])
}

test "backticks" {
  expect_literals(:backticks, [
    "a := «`b\n\"\\`» + `c` // `\nd",
    "/* `\n` */ '`' \"`\\\"`\" «`\n// /*`» /*/ `\n*/",
    "a / b # «`\n`» «\"c\\\nd\"» \"\"\"\n\"\"\"",
  ])
}

test "a shell's quotes" {
  expect_literals(:shell, [
    "echo «'a\n\\'» «\"b\n\\\"'\"» \\' \\\"\n`\n`",
    "# it's\na #'\n$#«'\n'» a#«\"\n\"»",
    "(( a ' )) (( «'\n'» ))",
  ])
}

test "here-documents" {
  expect_literals(:shell, [
    "cat <<A\n«it's\n A\nA \n\tA\nA»\nb",
    "cat <<- \t'A'\"B\"\\C;<<D|d # '\n«\t ABC\n\t\tABC»\n«\tD\nD»",
    "cat <<A «'\nA\n'» \\\n«b\nA»\n",
    "cat <<''\n«a\n \n»\nb",
    "cat <<<A $((a << b)) \\<<C << ;\n# <<D\n'<<E'\n",
    "((a) ) ((b <<A\n«))\nA»",
  ])
}

test "the first line gives the syntax, unless that's dictated" {
  body = "\n'''\n''' '\n'"
  expect marked(each("#!/usr/bin/env python3.1", "#!/bin/sh -python") + body, none)
    .ends_with("\n«'''\n'''» '\n'")
  expect marked(each("#!/bin/sh", "#! bash -e", "#!a_dash2") + body, none).ends_with("«'\n'»")

  other = each("#!/bin/zsh", "#!pythonw", "#!\n#python", " #!sh", "\n#!sh", "# sh", "") + body
  expect marked(other, none) == other
  expect marked("#!sh" + body, :no_strings) == "#!sh" + body
}

fn unclosed(text: Str, syntax: Syntax) -> Size? {
  var lexer = Lexer()
  _ = lexer.read(text, syntax, 1)
  lexer.unclosed()
}

expect unclosed("'''\n'''\r\n\r\"\"\"\n'''", :triple_quotes) == 4
expect unclosed("'a\\\n", :triple_quotes) is none and unclosed("/*\n`", :backticks) is none
expect unclosed("a\n`", :backticks) == 2 and unclosed("a\n<<B", :shell) == 2
expect unclosed("<<A '\n' <<B \"\n", :shell) == 1 and unclosed("<<A '\n' <<B\nA\n", :shell) == 2
expect unclosed("<<''\na\n", :shell) == 1 and unclosed("<<A\nA", :shell) is none

test "the literals are the plain version's" (syntax: Syntax?, size: u8) {
  for _ in 0..50 {
    text = random_quoting(size % 30)
    trace(text)
    var lexer = Lexer()
    found = lexer.read(text, syntax, 1)
    expect lexer.unclosed() == plain_strings.unclosed_line(text, syntax)
    if lexer.unclosed() is not none { continue }

    expected = plain_strings.strings_of(text, syntax)
      .map(quoted => (quoted.from, quoted.to else text.size, quoted.is_document))
      .filter(
        ((from, to, is_document)) => is_document or text[from..to].find_in(break_bytes) is not none
      )
    expect found.map(literal => (Int(literal.from), Int(literal.to), literal.kind == :document))
      == expected.sorted()
  }
}
