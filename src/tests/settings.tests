// Where a file's settings come from, and what happens if they're broken.
import server/scenarios { CommandResult, read_file, run_command, write_file }
import ../main { with_tool }
import ./helpers/command { messy, spaces_of_4_config, write_project }

test "settings come from the folders above a file, as far as a root" with scenarios {
  with_tool(() => {
    write_file(".editorconfig", "[*]\nend_of_line = crlf\n[a/b/skipped]\nwsfix = off\n")
    write_file("a/.editorconfig", "[b/*]\nindent_style = tab\n")
    write_file("own/.editorconfig", "root = true\n")
    for path in ["a/b/file", "a/b/skipped", "own/file"] { write_file(path, "x\n  y\n") }
    expect run_command("--fix a/b/file a/b/skipped own/file")
      == CommandResult { stdout: "a/b/file: fixed\n" }
    expect read_file("a/b/file") == "x\r\n\ty\r\n"
  })
}

test "a file's settings are the nearest ones, over those that are built in" with scenarios {
  with_tool(() => {
    write_project("{spaces_of_4_config}[win/*.\{c,h}]\nend_of_line = crlf\n", [
      ("win/.editorconfig", "[*.h]\nend_of_line = unset\n"),
      ("own/.editorconfig", "root = true\n"),
      ("a.c", "a\n\tb\n"),
      ("a.md", "a  \n\tb\n"),
      ("a.yml", "a: \n  b: 1\n"),
      ("own/c.c", "a\n\tb\n"),
      ("win/b.c", "a\nb\n"),
      ("win/b.h", "a\nb\n"),
    ])
    expect run_command("a.c a.md a.yml own/c.c win/b.c win/b.h") == CommandResult {
      exit_code: 1,
      stdout: "a.c:2: tabs in the indent, expected spaces\na.yml:1: trailing blanks\n"
        + "win/b.c:1: ends in LF, expected CRLF (2 lines)\n",
    }
  })
}

test "unsetting a key leaves Markdown's line breaks and a patch's blanks alone" with scenarios {
  with_tool(() => {
    write_file(
      "r/.editorconfig",
      """
        [*]
        trim_trailing_whitespace = true
        wsfix = on
        [*.md]
        trim_trailing_whitespace = unset
        [*.patch]
        wsfix = unset
        """,
    )
    for path in ["r/a.c", "r/a.md", "r/a.patch"] { write_file(path, "a  \nb\n") }
    expect run_command("--fix r") == CommandResult { stdout: "r/a.c: fixed\n" }
  })
}

test "keep_indent doesn't turn on a file that's off by default" with scenarios {
  with_tool(() => {
    write_project("wsfix = keep_indent\n[c.diff]\nwsfix = on\n")
    for path in ["a.patch", "c.diff"] { write_file(path, "-a \n+b\n") }
    write_file("b.tsv", "a\t\n")
    write_file("d.txt", "café \n")
    expect run_command("a.patch b.tsv c.diff d.txt") == CommandResult {
      exit_code: 1,
      stdout: "c.diff:1: trailing blanks\nd.txt:1: trailing blanks\n",
    }
  })
}

test "Makefiles by other names keep their recipes' tabs" with scenarios {
  with_tool(() => {
    write_project(spaces_of_4_config)
    paths = "BSDmakefile Kbuild a.mak b.make debian/rules other/rules"
    for path in paths.words() { write_file(path, "a:\n\tb\n") }
    write_file("b.make", "a:\n\tb \n")
    expect run_command(paths) == CommandResult {
      exit_code: 1,
      stdout: "b.make:2: trailing blanks\nother/rules:2: tabs in the indent, expected spaces\n",
    }
  })
}

test "however a Makefile is reached, it keeps its tabs, and files of like names don't"
    with scenarios {
  makefiles =
    "Makefile makefile GNUmakefile BSDmakefile Makefile.am Kbuild a.mk a.mak a.make debian/rules"
  others = "rules debian/a/rules debian/rules2 xdebian/rules a.maker Kbuilder a.mak.d/b"
  (folder, settings_folder) = each(("r", "."), ("r", "r"), ("r/debian/b", "r/debian"))
  paths = "{makefiles} {others}".words().map(name => "{folder}/{name}")
  with_tool(() => {
    write_file("{settings_folder}/.editorconfig", "root = true\n[*]\nindent_style = space\n")
    for path in paths { write_file(path, "a:\n\tb \n") }
    expect run_command("--fix " + each<Text>("r", "{folder}/debian r", paths.join(" "))).exit_code
      == 0
    for name in makefiles.words() { expect read_file("{folder}/{name}") == "a:\n\tb\n" }
    for name in others.words() { expect read_file("{folder}/{name}") == "a:\n    b\n" }
  })
}

test "nothing under a broken .editorconfig is touched" with scenarios {
  with_tool(() => {
    write_file("a/.editorconfig", "[*]\ntrim_trailing_whitespace = flase\n")
    for path in ["a/one", "a/two"] { write_file(path, messy) }
    result = run_command("--fix a/one a/two messy")
    expect result.exit_code == 2 and result.stdout == "messy: fixed\n"
    expect result.stderr.lines().size == 1
    expect result.stderr.ends_with(".editorconfig, line 2: expected true, false or unset\n")
    expect read_file("a/one") == messy
  })
}

test "a broken .editorconfig is reported once, and only if it governs a file" with scenarios {
  with_tool(() => {
    write_file("r/.editorconfig", "broken\n")
    write_file("r/own/.editorconfig", "root = true\n")
    for path in ["r/own/file", "r/a/file", "r/b/file"] { write_file(path, "a\n") }
    expect run_command("r/own") == CommandResult {}
    result = run_command("r")
    expect result.exit_code == 2 and result.stderr.lines().size == 1
  })
}

test "a bad value of wsfix_strings is an error" with scenarios {
  with_tool(() => {
    write_project("wsfix_strings = all\n", [("k.py", "a \n")])
    result = run_command("k.py")
    expect result.exit_code == 2 and result.stdout == "" and result.stderr.contains("line 3")
  })
}

test "a bad value of insert_final_newline is an error" with scenarios {
  with_tool(() => {
    write_project("insert_final_newline = yes\n", [("m", "a")])
    result = run_command(each("m", "--fix m"))
    expect result.exit_code == 2 and result.stdout == ""
    expect result.stderr.ends_with("line 3: expected true, false or unset\n")
    expect read_file("m") == "a"
  })
}
