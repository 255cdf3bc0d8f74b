// Finds the lines that depart from a text's convention, and reports or rewrites them.
import ./convention { Convention, restepped_indent, wanted_indent }
import ./dictated { Kind, Settings }
import ./indentation { Doubt, Verdict }
import ./lines { Ending, Line }
import ./outline { Indent, Outline, Width }
import ./patch { Patch, ink_of }
import ./survey { Survey }
import ./verbatim

pub type Departure =
  | indent(expected: Kind)
  | step(found: Width, expected: Width)
  | off_step(spaces: Size, step: Width)
  | trailing_blanks
  | ending(found: Ending, expected: Ending)

// Consecutive lines that depart in the same way. Lines are numbered from 1.
pub data Finding { line: Int, count: Int = 1, departure: Departure }

// `lines` is in the order of each finding's first line.
pub data Findings { doubt: Doubt? = none, lines: List<Finding> = [] }

// Putting `replacement` in place of the bytes `from..to` mends a departure.
type Edit { from: Size, to: Size, replacement: [u8] }

// Returns how the line's indent departs, if it does, and the indent that would mend it, if any.
// `before` and `after` are the outline on either side of the line.
inline fn judge_indent(
  verdict: Verdict,
  text: [u8],
  line: Line,
  before: Outline,
  after: Outline,
) -> (Departure, Indent?)? {
  claim if not verdict.allows_edits() { result is none }

  match verdict {
    :unjudged | :undecided(_) => none
    :restepped(from, to) => (:step(from, to), some(try restepped_indent(from, to, line, after)))
    :decided(style) => {
      if wanted_indent(style, text, line, after) is some(indent) {
        return (:indent(style.kind), indent)
      }

      step = try style.step
      if after.is_off_step(before, step) {
        (:off_step(after.level.spaces, step), none)
      } else {
        none
      }
    }
  }
}

// Calls `visit` with each departure's line number and its edit, if it has one, in the order of the
// text. Returns the reason that the indentation is left alone, if there is one.
inline fn each_departure(
  text: [u8],
  settings: Settings,
  visit: fn(Int, Departure, Edit?),
) -> Doubt? {
  boundaries = verbatim.find_boundaries(text)
  survey = Survey.of(text, boundaries)
  convention = Convention.of(survey, settings)
  doubt: Doubt? = if convention.indentation is :undecided(why) { why } else { none }
  if convention.is_surely_kept(survey) { return doubt }

  var number = 0, outline = Outline(), blanks = List<u8>()
  verbatim.each_line(text, boundaries, (line, editable) => {
    number += 1
    if editable.indent and line.has_ink() {
      before = outline
      outline.advance(text, line)
      if judge_indent(convention.indentation, text, line, before, outline)
          is some((departure, wanted)) {
        if wanted is some(indent) {
          blanks.clear()
          blanks.grow_by(indent.tabs, '\t')
          blanks.grow_by(indent.spaces, ' ')
          visit(number, departure, Edit {
            from: line.start,
            to: line.ink_start,
            replacement: blanks,
          })
        } else {
          visit(number, departure, none)
        }
      }
    }

    if not editable.end { return }
    if convention.trims and line.ink_end < line.end {
      visit(number, :trailing_blanks, Edit { from: line.ink_end, to: line.end, replacement: "" })
    }

    if line.ending is some(found) and found != convention.ending {
      to = line.end + found.bytes.size
      mend = Edit { from: line.end, to, replacement: convention.ending.bytes }
      visit(number, :ending(found, convention.ending), mend)
    }
  })

  doubt
}

pub fn check(text: [u8], settings: Settings = Settings {}) -> Findings {
  var findings = List<Finding>()

  // The position of the latest finding about an indent, about trailing blanks and about an ending.
  var latest: [Int?; 3] = [none; 3]
  doubt = each_departure(text, settings, (line, departure, _) => {
    slot = match departure {
      :indent(_) | :step(_, _) | :off_step(_, _) => 0
      :trailing_blanks => 1
      :ending(_, _) => 2
    }

    if latest[slot] is some(at) and findings[at].is_continued_by(line, departure) {
      findings[at].count += 1
    } else {
      latest[slot] = findings.size
      findings.push(Finding { line, departure })
    }
  })

  Findings { doubt, lines: findings }
}

fn Finding.is_continued_by(self, line: Int, departure: Departure) -> Bool {
  @line + @count == line and @departure == departure
}

// A line that's off the step may be so on purpose, and no fix would clear it, so it's only a note.
pub fn Findings.has_only_notes(self) -> Bool {
  @doubt is none and @lines.all(finding => finding.departure is :off_step(_, _))
}

fn fix_once(text: [u8], settings: Settings) -> List<u8>? {
  claim if result is some(fixed) { ink_of(fixed) == ink_of(text) }

  var patch = Patch(text), is_changed = false
  _ = each_departure(text, settings, (_, _, possible_mend) => {
    mend = possible_mend else return
    patch.replace(mend.from, mend.to, mend.replacement)
    is_changed = true
  })

  if is_changed { patch.finish() } else { none }
}

// Returns the text with its departures mended, or none if there's nothing to change.
pub fn fix(text: [u8], settings: Settings = Settings {}) -> List<u8>? {
  claim if result is some(fixed) { ink_of(fixed) == ink_of(text) }
  claim if result is some(fixed) { fix_once(fixed, settings) is none }
  claim (result is none) == (fix_once(text, settings) is none)

  // One mend can lead to another, as when a file needs both a new step and tabs.
  var fixed = try fix_once(text, settings)
  loop { fixed = fix_once(fixed, settings) else return fixed }
}

pub proof fn a_second_run_changes_nothing(text: [u8], settings: Settings) {
  claim if fix(text, settings) is some(fixed) { fix(fixed, settings) is none }
}
