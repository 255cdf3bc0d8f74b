// Which files a run examines, and the order in which it reports them.
import server/scenarios { CommandResult, read_file, run_command, write_file }
import ../main { with_tool }
import ./helpers/command { messy, write_project }

test "a folder is walked in order, without what git ignores" with scenarios {
  with_tool(() => {
    write_file(".gitignore", "*\n")  // This is outside the repository.
    write_file("r/.gitignore", "*.log\n/src/built/\n")
    write_file("r/src/.gitignore", "!kept.log\n")
    for path in ".git/x .hg/x src/b src/a/x src/x.log src/kept.log src/built/x".words() {
      write_file("r/{path}", "a \n")
    }

    names = ["a/x", "b", "kept.log"]
    expected = names.map(name => "r/src/{name}:1: trailing blanks\n").join("")
    expect run_command(each("r", "r/src", "r/src/", "r r/src"))
      == CommandResult { exit_code: 1, stdout: expected }

    // A file that's named is examined anyway.
    expect run_command("r/src/x.log").exit_code == 1
  })
}

test "a walk passes over version control, and a nearer .gitignore decides" with scenarios {
  with_tool(() => {
    write_project("", [("r/.gitignore", "*.log\nbuilt/\n"), ("r/src/.gitignore", "!kept.log\n")])
    for path in ".git/x .hg/x a.log built/x src-old src/kept.log src/b".words() {
      write_file("r/{path}", "a \n")
    }

    expected = ["src-old", "src/b", "src/kept.log"].map(path => "r/{path}:1: trailing blanks\n")
    expect run_command("r") == CommandResult { exit_code: 1, stdout: expected.join("") }
  })
}

// To trim this rule would change what it matches, and so which files a second run rewrites.
test "a .gitignore isn't rewritten" with scenarios {
  with_tool(() => {
    write_file("r/.gitignore", "odd\\ \n")
    write_file("r/odd ", messy)
    expect run_command("--fix r") == CommandResult {}
  })
}

test "files are reported in the order of their whole paths, and once each" with scenarios {
  with_tool(() => {
    paths = ["r/a-c", "r/a.b/y", "r/a/b/c/d", "r/a/x", "r/a0/z", "r/b"]
    for path in paths { write_file(path, "a \n") }
    expected = paths.map(path => "{path}:1: trailing blanks\n").join("")
    expect run_command(each("r", "r r", "r/a-c r/a.b r/a/b r", "r/a-c r/a.b r/a r/a0 r/b"))
      == CommandResult { exit_code: 1, stdout: expected }
  })
}

test "the files of many jobs are reported in order" with scenarios {
  with_tool(() => {
    paths = List.filled_by(300, number => "r/{number / 100}/{number.zero_pad(3)}")
    for path in paths { write_file(path, "a \n") }
    expected = paths.map(path => "{path}:1: trailing blanks\n").join("")
    expect run_command("r") == CommandResult { exit_code: 1, stdout: expected }
    expect run_command("--fix r")
      == CommandResult { stdout: paths.map(path => "{path}: fixed\n").join("") }
    expect paths.all(path => read_file(path) == "a\n")
  })
}

test "a file that's named twice is fixed once" with scenarios {
  with_tool(() => {
    expect run_command("--fix messy ./messy") == CommandResult { stdout: "messy: fixed\n" }
  })
}
