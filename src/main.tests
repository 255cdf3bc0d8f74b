// These tests run the real main on a simulated machine. Those about one subject are in tests/.
import server/scenarios { CommandResult, read_file, read_file_bytes, run_command, write_file }
import ./tests/helpers/command { messy, write_project }

pub fn with_tool(scene: fn()) {
  scenarios.run(main, autostart: false, files: [("messy", messy), ("clean", "a\r\nb\r\n")], scene)
}

test "without --fix, departures are reported and nothing is written" with scenarios {
  with_tool(() => {
    expect run_command("clean") == CommandResult {}
    expect run_command("messy clean") == CommandResult {
      exit_code: 1,
      stdout: "messy:1: trailing blanks\nmessy:1: ends in CRLF, expected LF\n",
    }

    expect read_file("messy") == messy
  })
}

test "--fix rewrites a file once" with scenarios {
  with_tool(() => {
    expect run_command("--fix clean messy") == CommandResult { stdout: "messy: fixed\n" }
    expect read_file("messy") == "a\nb\nc\n"
    expect run_command("--fix clean messy") == CommandResult {}
  })
}

test "a binary file is left alone" with scenarios {
  with_tool(() => {
    write_file("picture", "a \r\n\0 \n")
    expect run_command("--fix picture") == CommandResult {}
    expect read_file("picture") == "a \r\n\0 \n"
  })
}

test "a raw key is left alone" with scenarios {
  with_tool(() => {
    key: List<u8> = [0x9f, 0xff, 0x20, 0x0a]
    write_file("key", key)
    expect run_command(each("key", "--fix key")) == CommandResult {}
    expect read_file_bytes("key") == key
  })
}

test "a file that can't be read doesn't stop the others" with scenarios {
  with_tool(() => {
    expect run_command("--fix gone messy") == CommandResult {
      exit_code: 2,
      stdout: "messy: fixed\n",
      stderr: "wsfix: \"gone\": no such file or folder\n",
    }

    expect run_command("").exit_code == 2
  })
}

test "a fix goes on past a missing file and a binary one" with scenarios {
  with_tool(() => {
    write_project("", [("picture", "a \n\u{1} \n"), ("t", "a \n")])
    result = run_command("--fix gone picture t")
    expect result.exit_code == 2 and result.stdout == "t: fixed\n"
    expect result.stderr.contains("no such file")
    expect read_file("picture") == "a \n\u{1} \n" and read_file("t") == "a\n"
  })
}
