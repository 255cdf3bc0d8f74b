// Helps the tests that run the real main on a simulated machine.
import server/scenarios { CommandResult, read_file, run_command, write_file }

pub const messy: Str = "a \r\nb\nc\n"

// These are settings as an .editorconfig has them.
pub const spaces_of_4_config: Str = "indent_style = space\nindent_size = 4\n"
pub const tabs_of_4_config: Str = "indent_style = tab\nindent_size = 4\n"
pub const tabs_of_8_config: Str = "indent_style = tab\nindent_size = 4\ntab_width = 8\n"

pub fn write_files(files: [(Str, Str)]) {
  for (path, text) in files { write_file(path, text) }
}

// Writes the files below an .editorconfig that's a root, and has `settings` for all of them. Those
// may go on with other sections.
pub fn write_project(settings: Str, files: [(Str, Str)] = []) {
  write_file(".editorconfig", "root = true\n[*]\n{settings}")
  write_files(files)
}

// Expects the file to get this report, to be fixed to `right`, and then to be clean.
pub fn expect_reindented(settings: Str, text: Str, report: Str, right: Str) {
  write_project(settings, [("a", text)])
  expect run_command("a") == CommandResult { exit_code: 1, stdout: report }
  expect run_command("--fix a") == CommandResult { stdout: "a: fixed\n" }
  expect read_file("a") == right
  expect run_command(each("a", "--fix a")) == CommandResult {}
}
