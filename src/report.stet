// Words the findings, as `FILE:LINE: what's wrong`, which editors can jump to.
import printf
import ./departures { Departure }
import ./fixer { Findings }
import ./indentation { Doubt }

pub fn describe(name: Str, was_fixed: Bool, findings: Findings) -> Text {
  shown_name = printf.replace_control_chars(name)
  var report = ""
  if was_fixed { report.add("{shown_name}: fixed\n") }
  if findings.doubt is some(doubt) {
    report.add("{shown_name}: indentation left alone: {describe_doubt(doubt)}\n")
  }

  for finding in findings.lines {
    report.add("{shown_name}:{finding.line}: ")
    add_departure(edit report, finding.departure)
    if finding.count > 1 { report.add(" ({finding.count} lines)") }
    report.add("\n")
  }

  report
}

fn describe_doubt(doubt: Doubt) -> Text {
  match doubt {
    :tied_kinds(count) => "tabs and spaces are tied, at {count.with_noun("line", "lines")} each"
    :tied_steps(one, other) => "steps of {one} and {other} spaces are tied"
    :narrower_than_tab(spaces, width) => "a level of {spaces} spaces is less than a tab of {width}"
  }
}

fn add_departure(edit report: Text, departure: Departure) {
  match departure {
    :indent(:tabs) => report.add("spaces in the indent, expected tabs")
    :indent(:spaces) => report.add("tabs in the indent, expected spaces")
    :step(found, expected) => report.add("indented in steps of {found}, expected {expected}")
    :off_step(spaces, step) => report.add("note: an indent of {spaces} is off the step of {step}")
    :trailing_blanks => report.add("trailing blanks")
    :ending(found, expected) => report.add("ends in {found.label}, expected {expected.label}")
  }
}
