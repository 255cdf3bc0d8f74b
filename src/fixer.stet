// Finds the lines that depart from a text's convention, and reports or rewrites them.
import ./convention { Convention }
import ./lines { Ending }
import ./patch { Patch, ink_of }
import ./survey { Survey }
import ./verbatim

pub type Departure = trailing_blanks | ending(found: Ending, expected: Ending)

// Consecutive lines that depart in the same way. Lines are numbered from 1.
pub data Finding { line: Int, count: Int = 1, departure: Departure }

// Putting `replacement` in place of the bytes `from..to` mends a departure.
type Edit { from: Size, to: Size, replacement: [u8] }

// Calls `visit` with each departure's line number and edit, in the order of the text.
inline fn each_departure(text: [u8], visit: fn(Int, Departure, Edit)) {
  boundaries = verbatim.find_boundaries(text)
  survey = Survey.of(text, boundaries)
  convention = Convention.of(survey)
  if convention.is_surely_kept(survey) { return }

  var number = 0
  verbatim.each_line(text, boundaries, (line, editable) => {
    number += 1
    if not editable.end { return }
    if line.ink_end < line.end {
      visit(number, :trailing_blanks, Edit { from: line.ink_end, to: line.end, replacement: "" })
    }

    if line.ending is some(found) and found != convention.ending {
      to = line.end + found.bytes.size
      mend = Edit { from: line.end, to, replacement: convention.ending.bytes }
      visit(number, :ending(found, convention.ending), mend)
    }
  })
}

// A line can depart in this many ways at once.
const max_departures_per_line = 2

// Returns the findings in the order of their first lines.
pub fn check(text: [u8]) -> List<Finding> {
  var findings = List<Finding>()

  // A line's departures each have their own slot, for the position of their latest finding.
  var latest: [Int?; max_departures_per_line] = [none; max_departures_per_line]
  each_departure(text, (line, departure, _) => {
    slot = match departure {
      :trailing_blanks => 0
      :ending(_, _) => 1
    }

    if latest[slot] is some(at) and findings[at].is_continued_by(line, departure) {
      findings[at].count += 1
    } else {
      latest[slot] = findings.size
      findings.push(Finding { line, departure })
    }
  })

  findings
}

fn Finding.is_continued_by(self, line: Int, departure: Departure) -> Bool {
  @line + @count == line and @departure == departure
}

// Returns the text with its departures mended, or none if there's nothing to change.
pub fn fix(text: [u8]) -> List<u8>? {
  claim if result is some(fixed) { ink_of(fixed) == ink_of(text) }

  var patch = Patch(text), is_changed = false
  each_departure(text, (_, _, mend) => {
    patch.replace(mend.from, mend.to, mend.replacement)
    is_changed = true
  })

  if is_changed { patch.finish() } else { none }
}
