// A fix that meets a crash, a signal, another run or a change to its file.
import file_details
import io
import sim
import tasks
import unix
import server/scenarios {
  CommandResult, check_all_or_nothing, check_concurrent, read_file, run_command, start_command,
  write_file,
}
import ../main { with_tool }
import ./helpers/command { messy }

test "after a kill, a power cut or a disk fault, a file is old or fixed" with scenarios {
  // A run doesn't sync the files that it finds clean. So if a sync fails and the power is cut after
  // the next run, the old file may come back. It's whole, and can be fixed again.
  with_tool(() => check_all_or_nothing("--fix messy", second_run_lasts: false))
}

// Sends a signal to a fix of the files in r after `delay`. Returns false if it had ended by then.
fn interrupt(arguments: Str, names: [Text], signal: unix.SignalKind, delay: Duration) -> Bool {
  for name in names { write_file("r/{name}", messy) }
  fix = start_command("--fix {arguments}")
  _ = tasks.sleep(delay)
  had_ended = fix.exit_code() is not none
  fix.signal(signal)
  expect fix.wait_for_exit(1s) == if had_ended { 0 } else { Int(signal.exit_code()) }
  expect fix.stderr() == "" and io.list_names("r") == names
  for name in names {
    is_reported = fix.stdout().contains("r/{name}: fixed\n")
    expect read_file("r/{name}") == "a\nb\nc\n"
      or (read_file("r/{name}") == messy and not is_reported)
  }

  not had_ended
}

test "whenever a signal ends a fix, each file is old or fixed, and no draft is left"
    with scenarios {
  signal = each<unix.SignalKind>(:int, :term, :hup)
  names = List.filled_by(each(2, 20), number => "{number.zero_pad(2)}")
  arguments: Text = each("r", names.map(name => "r/{name}").join(" "))
  with_tool(() => {
    var delay = 0ms
    while interrupt(arguments, names, signal, delay) { delay += 1ms }
  })
}

test "two runs at once act as if one ran after the other" with scenarios {
  with_tool(() => check_concurrent("--fix messy", each("--fix messy", "messy"), busy: ["changed"]))
}

fn text_of_lines(count: Int) -> Text { "first \n" + "some line of text\n".repeat(count) }

fn save_by_rename(text: Str) {
  write_file("new", text)
  io.rename("new", "r/f")
}

test "a save during a fix is lost only just before the rename" with scenarios {
  with_tool(() => {
    var lost = 0, operation = 1
    loop {
      write_file("r/f", text_of_lines(9000))
      (_, save) = sim.pause_at_file_operation(
        operation,
        1m,
        () => run_command("--fix r/f"),
        _ => save_by_rename("saved\n"),
      )

      if save is none { break }
      lost += Int(read_file("r/f") != "saved\n")
      operation += 1
    }

    expect lost == 1
  })
}

type Interference = rename | overwrite | overwrite_keeping_time | append | truncate | remove

// Changes the file r/f.
fn Interference.make(self) {
  before = file_details.metadata("r/f", follow: false) else panic("it's there")
  match self {
    :rename => save_by_rename("saved" + io.read_text("r/f")[5..])
    :overwrite | :overwrite_keeping_time => io.open_to_write("r/f").write_at(0, "saved")
    :append => io.open_to_write("r/f").add("saved\n")
    :truncate => io.open_to_write("r/f").resize(2)
    :remove => io.remove("r/f")
  }

  if self is :rename | :overwrite_keeping_time {
    file_details.set_times("r/f", before.modified, before.accessed)
  }
}

fn Interference.is_kept(self) -> Bool {
  text = read_file("r/f") else return self == :remove
  if self == :truncate { text == "fi" } else { text.contains("saved") }
}

// The harm here would be lost work. Nothing can cover the moment before the rename itself.
test "whenever and however a file of any size changes during a fix, it keeps that change"
    with scenarios {
  set_time_limit(120s)
  change = each(Interference.all)
  (line_count, path) = each((0, "r/f"), (4000, "r"), (9000, "r/f"))
  with_tool(() => {
    var lost = 0, errors = 0, operation = 1
    loop {
      write_file("r/f", text_of_lines(line_count))
      (result, made) = sim.pause_at_file_operation(
        operation,
        1m,
        () => run_command("--fix {path}"),
        _ => change.make(),
      )

      if made is none { break }
      lost += Int(not change.is_kept())
      if result.stderr.contains("changed") {
        expect result == CommandResult {
          exit_code: 2,
          stderr: "wsfix: \"r/f\": it has changed since it was read\n",
        }

        expect change.is_kept()
        errors += 1
      }

      expect io.list_names("r").all(name => name == "f")
      operation += 1
    }

    expect lost == 1 and errors > 0
  })
}

test "a file hasn't changed if another of its hard links is replaced" with scenarios {
  with_tool(() => {
    var operation = 1
    loop {
      write_file("r/f", messy)
      io.remove("r/g")
      file_details.make_hard_link("r/f", "r/g")
      (result, made) = sim.pause_at_file_operation(
        operation,
        1m,
        () => run_command("--fix r/g"),
        _ => save_by_rename("a\nb\nc\n"),
      )

      expect result == CommandResult { stdout: "r/g: fixed\n" }
      if made is none { break }
      operation += 1
    }
  })
}
