// Packs findings into a few bytes each, for as long as they wait to be printed.
import leb128
import ./dictated { Kind, Width }
import ./endings { Ending }
import ./fixer { Finding, Findings }

pub fn put_number(edit packed: List<u8>, number: Size) { leb128.put(edit packed, u64(number)) }

pub fn read_number(packed: [u8], edit at: Int) -> Size {
  Size(leb128.read(packed, edit at) else panic("`put_number` wrote these bytes"))
}

pub fn put_text(edit packed: List<u8>, text: Str) {
  put_number(edit packed, text.size)
  packed.extend(text)
}

pub fn read_text(packed: [u8], edit at: Int) -> Str {
  size = read_number(packed, edit at)
  at += size
  packed[at - size..at].utf8() else panic("`put_text` wrote these bytes")
}

// A doubt or a departure is packed as the number of its case, and two more for its fields.
fn put_case(edit packed: List<u8>, case: (Size, Size, Size)) {
  put_number(edit packed, case.0 + 8 * case.2)
  put_number(edit packed, case.1)
}

fn read_case(packed: [u8], edit at: Int) -> (Size, Size, Size) {
  both = read_number(packed, edit at)
  (both % 8, read_number(packed, edit at), both / 8)
}

pub fn put_findings(edit packed: List<u8>, findings: Findings) {
  put_case(edit packed, match findings.doubt {
    none => (0, 0, 0)
    some(:tied_kinds(lines_each)) => (1, lines_each, 0)
    some(:tied_steps(one, other)) => (2, one, other)
    some(:narrower_than_tab(spaces, tab_width)) => (3, spaces, tab_width)
    some(:uneven_blocks(tab_width)) => (4, tab_width, 0)
    some(:verbatim_line(kind)) => (5, Int(kind), 0)
    some(:moved_statement) => (6, 0, 0)
  })

  put_case(
    edit packed,
    if findings.unclosed_string is some(line) { (1, line, 0) } else { (0, 0, 0) },
  )
  put_number(edit packed, findings.lines.size)
  for finding in findings.lines {
    put_number(edit packed, finding.line)
    put_number(edit packed, finding.count)
    put_case(edit packed, match finding.departure {
      :indent(expected) => (0, Int(expected), 0)
      :step(found, expected) => (1, found, expected)
      :off_step(spaces, step) => (2, spaces, step)
      :trailing_blanks => (3, 0, 0)
      :ending(found, expected) => (4, Int(found), Int(expected))
      :blanks_after_backslash => (5, 0, 0)
      :no_final_newline => (6, 0, 0)
    })
  }
}

pub fn read_findings(packed: [u8], edit at: Int) -> Findings {
  var findings = Findings {
    doubt: match read_case(packed, edit at) {
      (0, _, _) => none
      (1, lines_each, _) => :tied_kinds(lines_each)
      (2, one, other) => :tied_steps(Width(one), Width(other))
      (3, spaces, tab_width) => :narrower_than_tab(spaces, Width(tab_width))
      (4, tab_width, _) => :uneven_blocks(Width(tab_width))
      (5, kind, _) => :verbatim_line(Kind.all[kind])
      (_, _, _) => :moved_statement
    },
    unclosed_string: if read_case(packed, edit at) is (1, line, _) { line } else { none },
  }

  for _ in 0..read_number(packed, edit at) {
    line = read_number(packed, edit at)
    count = read_number(packed, edit at)
    findings.lines.push(Finding {
      line,
      count,
      departure: match read_case(packed, edit at) {
        (0, expected, _) => :indent(Kind.all[expected])
        (1, found, expected) => :step(Width(found), Width(expected))
        (2, spaces, step) => :off_step(spaces, Width(step))
        (3, _, _) => :trailing_blanks
        (4, found, expected) => :ending(Ending.all[found], Ending.all[expected])
        (5, _, _) => :blanks_after_backslash
        (_, _, _) => :no_final_newline
      },
    })
  }

  findings
}

test "what's packed comes back" (name: Text, findings: Findings) {
  var packed = List<u8>(), at = 0
  put_text(edit packed, name)
  put_findings(edit packed, findings)
  expect read_text(packed, edit at) == name
  expect read_findings(packed, edit at) == findings
  expect at == packed.size
}
