// Words the findings, as `FILE:LINE: what's wrong`, which editors can jump to.
import io
import printf
import system { FsError }
import ./departures { Departure }
import ./fixer { Change, Findings }
import ./indentation { Doubt }
import ./packing

// A run exits with the highest code of any of its files.
pub table Status | exit_code: u8 {
  clean          | 0
  departs        | 1
  failed         | 2
}

pub fn Status.worst(self, other: Status) -> Status {
  if other.exit_code > @exit_code { other } else { self }
}

pub data Report { name: Text, change: Change = :unchanged, findings: Findings = Findings {} }

// The reports of one job. They may have to wait behind a large file, so they're kept packed.
pub type Bundle {
  packed: List<u8>,
  pub failures: List<(Size, FsError)>,  // Each takes the place of the report at its position.
}

pub fn Bundle.of(reports: List<Report>, take failures: List<(Size, FsError)>) -> Bundle {
  var packed = List<u8>()
  for report in reports {
    packing.put_text(edit packed, report.name)
    packing.put_number(edit packed, Int(report.change))
    packing.put_findings(edit packed, report.findings)
  }

  Bundle { packed: copy packed[..], failures }
}

fn Bundle.reports(self) -> List<Report> {
  var reports = List<Report>(), at = 0
  while at < @packed.size {
    name: Text = packing.read_text(@packed, edit at)
    change = Change.all[packing.read_number(@packed, edit at)]
    reports.push(Report { name, change, findings: packing.read_findings(@packed, edit at) })
  }

  reports
}

// Output is written once there's this much.
const buffer_size = 32 * 1024

pub type Printer {
  pub readonly status: Status = :clean,
  unwritten: Text = "",
  written: ProofOnly<List<u8>> = proof_only([]),
}

// All that has been printed, or will be by the next flush.
spec fn Printer.output(self) -> [u8] { @written + @unwritten.bytes }

fn doubt_line(name: Str, change: Change, doubt: Doubt) -> Text {
  outcome: Str = if change == :any_whitespace { "partly fixed" } else { "left alone" }
  "{name}: indentation {outcome}: {describe_doubt(doubt)}\n"
}

pub fn Printer.new() -> Printer { Printer {} }

pub fn Printer.print(edit self, bundle: Bundle) {
  claim (old self).output().is_prefix_of(@output())

  for position, report in bundle.reports() {
    if bundle.failures.first_where(failure => failure.0 == position) is some((_, reason)) {
      @flush()
      @status = :failed
      _ = io.report(@status.exit_code, "wsfix: {io.Error { path: report.name, reason }}")
    } else {
      @describe(printf.replace_control_chars(report.name), report.change, report.findings)
    }
  }
}

pub fn Printer.flush(edit self) {
  claim @output() == (old self).output() and @status == old @status
  claim if succeeds {
    @unwritten.is_empty() and io.printed() == (old @unwritten).bytes
  }

  if not @unwritten.is_empty() { io.write_stdout(@unwritten) }
  @written = proof_only(@output())
  @unwritten.clear()
}

fn Printer.describe(edit self, name: Str, change: Change, findings: Findings) {
  claim (old self).output().is_prefix_of(@output())

  // A tie gets its line, and fails the run.
  claim if succeeds and findings.doubt is some(doubt) {
    fixed_line: [u8] = if change != :unchanged { "{name}: fixed\n".bytes } else { [] }
    @status != :clean
      and ((old self).output() + fixed_line + doubt_line(name, change, doubt).bytes).is_prefix_of(
        @output()
      )
  }

  claim if findings.unclosed_string is not none { @status != :clean }

  if not findings.has_only_notes() { @status = @status.worst(:departs) }
  if @unwritten.size >= buffer_size { @flush() }
  if change != :unchanged { @unwritten.add("{name}: fixed\n") }
  if findings.doubt is some(doubt) { @unwritten.add(doubt_line(name, change, doubt)) }
  if findings.unclosed_string is some(line) {
    @unwritten.add("{name}:{line}: left alone: a string never closes\n")
  }

  for finding in findings.lines {
    if @unwritten.size >= buffer_size { @flush() }
    @unwritten.add("{name}:{finding.line}: ")
    add_departure(edit @unwritten, finding.departure)
    if finding.count > 1 { @unwritten.add(" ({finding.count} lines)") }
    @unwritten.add("\n")
  }
}

fn describe_doubt(doubt: Doubt) -> Text {
  match doubt {
    :tied_kinds(count) => "tabs and spaces are tied, at {count.with_noun("line", "lines")} each"
    :tied_steps(one, other) => "steps of {one} and {other} spaces are tied"
    :narrower_than_tab(spaces, width) => "a level of {spaces} spaces is less than a tab of {width}"
    :uneven_blocks(width) => "a block's indent isn't a whole number of tabs of {width}"
    :verbatim_line(kind) => "a verbatim line is indented with {kind.name}"
    :moved_statement => "a statement wouldn't stay in its block"
  }
}

fn add_departure(edit report: Text, departure: Departure) {
  claim (old report).bytes.is_prefix_of(report.bytes)

  match departure {
    :indent(:tabs) => report.add("spaces in the indent, expected tabs")
    :indent(:spaces) => report.add("tabs in the indent, expected spaces")
    :step(found, expected) => report.add("indented in steps of {found}, expected {expected}")
    :off_step(spaces, step) => report.add("note: an indent of {spaces} is off the step of {step}")
    :trailing_blanks => report.add("trailing blanks")
    :blanks_after_backslash => report.add("note: blanks after a backslash")
    :ending(found, expected) => report.add("ends in {found.label}, expected {expected.label}")
    :no_final_newline => report.add("no final newline")
  }
}
