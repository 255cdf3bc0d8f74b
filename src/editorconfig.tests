fn under(text: Str, name: Str = "a.c") -> Settings {
  config = parse(text)
  settings_for(name, [(config, name)])
}

expect under("") == Settings {}

expect under("\u{feff}# a\r\n; b\r\n[*]\r\n  End_Of_Line = CRLF \r\ncharset=utf-8")
  == Settings { ending: :crlf }

expect under("[*]\nindent_style = tab\n[*.c]\nindent_style = space\n[*.h]\nindent_style = tab")
  == Settings { kind: :spaces }

expect under("[*]\nend_of_line = lf\n[a.c]\nend_of_line = unset") == Settings {}
expect under("end_of_line = lf") == Settings {}
expect under("[*]\ninsert_final_newline = True") == Settings { wants_final_newline: true }
expect under("[*]\ninsert_final_newline = true\n[*.c]\ninsert_final_newline = false") == Settings {}
expect parse("root = TRUE\n[*]").is_root and not parse("[*]\nroot = true").is_root

// Each width falls back on the other.
expect under("[*]\nindent_size = 2") == Settings { step: 2, tab_width: 2 }
expect under("[*]\nindent_size = 2\ntab_width = 8") == Settings { step: 2, tab_width: 8 }
expect under("[*]\nindent_size = tab\ntab_width = 8") == Settings { step: 8, tab_width: 8 }

expect under("[*]\nindent_style = tab\ntab_width = 8")
  == Settings { kind: :tabs, step: 8, tab_width: 8 }

expect under("[*]\ntab_width = 8") == Settings { tab_width: 8 }

// The built-in settings
expect under("[*]\nindent_style = space", "Makefile").extent == :keep_indent
expect under("", "a.md") == Settings { extent: :keep_indent, trims: false }
expect under("", "a.patch").extent == :off
expect under("[*.patch]\nwsfix = on", "a.patch").extent == :on
expect under("", "a.py").strings == :triple_quotes and under("", "a.pyi").strings == :triple_quotes
expect under("", "a.sh").strings == :shell and under("", "a.bash").strings == :shell
expect under("", "a.go").strings == :backticks and under("", "a.pyc").strings is none
expect under("[*]\nwsfix_strings = none", "a.py").strings == :no_strings
expect under("[*]\nwsfix_strings = Backticks").strings == :backticks

test "a key that's unset is as if it had never been set" {
  name = each("a.c", "Makefile", "a.md", "a.yml", "a.patch", ".gitignore", "a.py")
  (key, value) = each(
    ("indent_style", "tab"),
    ("indent_size", "3"),
    ("tab_width", "3"),
    ("end_of_line", "cr"),
    ("trim_trailing_whitespace", "true"),
    ("trim_trailing_whitespace", "false"),
    ("insert_final_newline", "true"),
    ("wsfix", "on"),
    ("wsfix", "off"),
    ("wsfix_strings", "none"),
    ("wsfix_strings", "shell"),
  )

  expect under("[*]\n{key} = {value}\n[{name}]\n{key} = unset", name) == under("", name)
}

test "no setting but `wsfix = on` has more of a file examined" {
  name = each("a.c", "Makefile", "a.md", "a.diff", "a.patch", "a.pdf", "a.tsv", ".gitignore")
  section = each("[*]", "[{name}]", "[*]\nwsfix = on\n[{name}]")
  setting = each("wsfix = keep_indent", "wsfix = off", "wsfix = unset")
  other = each("", "indent_style = space", "trim_trailing_whitespace = true", "end_of_line = lf")

  // Extents go from the most to the least.
  expect Int(under("{section}\n{setting}\n{other}", name).extent) >= Int(under("", name).extent)
}

test "a nearer file overrides a farther one" {
  (far, near) =
    (parse("[src/*]\nindent_style = tab\nend_of_line = cr"), parse("[*]\nend_of_line = lf"))
  expect settings_for("a.c", [(far, "src/a.c"), (near, "a.c")])
    == Settings { kind: :tabs, ending: :lf }
}

expect parse("[*\n") fails Malformed { line: 1, expected: "a [section] or key = value" }

expect parse("[*]\n\nindent_style = tabs") fails Malformed {
  line: 3,
  expected: "tab, space or unset",
}

expect parse("[*]\nwsfix_strings = all") fails Malformed {
  line: 2,
  expected: "triple_quotes, backticks, shell, none or unset",
}

test "a width out of range is refused" {
  width = each("0", "256", "-1", "four", "", "99999999999999999999")
  expect parse("[*]\ntab_width = {width}") fails Malformed { line: 2, .. }
}

test "no text panics" (text: Text) {
  _ = under("[*]\n" + text) catch _ { return }
}
