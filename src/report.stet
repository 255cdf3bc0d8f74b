// Words the findings, as `FILE:LINE: what's wrong`, which editors can jump to.
import printf
import ./fixer { Departure, Finding }

pub fn describe(name: Str, was_fixed: Bool, findings: [Finding]) -> Text {
  shown_name = printf.replace_control_chars(name)
  var report = ""
  if was_fixed { report.add("{shown_name}: fixed\n") }
  for finding in findings {
    report.add("{shown_name}:{finding.line}: ")
    add_departure(edit report, finding.departure)
    if finding.count > 1 { report.add(" ({finding.count} lines)") }
    report.add("\n")
  }

  report
}

fn add_departure(edit report: Text, departure: Departure) {
  match departure {
    :trailing_blanks => report.add("trailing blanks")
    :ending(found, expected) => report.add("ends in {found.label}, expected {expected.label}")
  }
}
