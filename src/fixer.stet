// Reports or rewrites the lines that depart from a text's convention.
import ./convention { Convention }
import ./departures { Departure, each_departure }
import ./dictated { Settings }
import ./endings { count_endings }
import ./indentation { Doubt }
import ./patch { Patch, ink_of }
import ./scan { Scan, Scanner }
import ./survey { Survey }

// Consecutive lines that depart in the same way. Lines are numbered from 1.
pub data Finding { line: Size, count: Size = 1, departure: Departure }

// `lines` is in the order of each finding's first line.
pub data Findings { doubt: Doubt? = none, lines: List<Finding> = [] }

// A line that's off the step may be so on purpose, and no fix would clear it, so it's only a note.
pub fn Findings.can_be_mended(self) -> Bool {
  @lines.any(finding => finding.departure is not :off_step(_, _))
}

pub fn Findings.has_only_notes(self) -> Bool { @doubt is none and not @can_be_mended() }

// Joins each finding to the one that it continues.
type Ledger {
  findings: List<Finding> = [],
  // where the latest is about an indent, trailing blanks and an ending
  latest: [Int?; 3] = [none; 3],
}

fn Ledger.add(edit self, finding: Finding) {
  slot = match finding.departure {
    :indent(_) | :step(_, _) | :off_step(_, _) => 0
    :trailing_blanks => 1
    :ending(_, _) => 2
  }

  if @latest[slot] is some(at) and @findings[at].is_continued_by(finding) {
    @findings[at].count += finding.count
  } else {
    @latest[slot] = @findings.size
    @findings.push(finding)
  }
}

fn Finding.is_continued_by(self, next: Finding) -> Bool {
  @line + @count == next.line and @departure == next.departure
}

// A scanned text's convention, and whether any of its indents could depart from that.
pub type Judgment { convention: Convention, may_depart: Bool }

fn Judgment.of(survey: Survey, settings: Settings) -> Judgment {
  convention = Convention.of(survey, settings)
  Judgment { convention, may_depart: not convention.keeps_indents(survey) }
}

fn judge(text: [u8], scan: Scan, settings: Settings) -> Judgment {
  var survey = Survey {}
  scan.add_to(edit survey, text)
  Judgment.of(survey, settings)
}

// Adds a scanned text's findings. Its first line has the number `first_line`.
fn Ledger.add_all(edit self, text: [u8], scan: Scan, judgment: Judgment, first_line: Int) {
  var line = first_line, counted: Size = 0
  each_departure(text, scan, judgment.convention, judgment.may_depart, (at, departure, _) => {
    line += count_endings(text, counted, at)
    counted = at
    @add(Finding { line, departure })
  })
}

fn findings_of(text: [u8], scan: Scan, judgment: Judgment) -> Findings {
  var ledger = Ledger {}
  ledger.add_all(text, scan, judgment, 1)
  Findings { doubt: judgment.convention.doubt(), lines: take ledger.findings }
}

// Returns a scanned text with its departures mended, or none if there's nothing to change.
fn mend(text: [u8], scan: Scan, judgment: Judgment) -> List<u8>? {
  claim if result is some(fixed) { ink_of(fixed) == ink_of(text) }

  var patch = Patch(text), is_changed = false
  each_departure(text, scan, judgment.convention, judgment.may_depart, (_, _, possible_edit) => {
    change = possible_edit else return
    patch.replace(change.from, change.to, change.replacement)
    is_changed = true
  })

  if is_changed { patch.finish() } else { none }
}

pub fn check(text: [u8], settings: Settings = Settings {}) -> Findings {
  scan = Scan.of(text, settings)
  findings_of(text, scan, judge(text, scan, settings))
}

// Checks a text that's too long to hold. `each_piece` has to pass on its first so many bytes, in
// pieces that are whole lines.
//
// Each piece is judged by the evidence so far, which soon stops changing the convention. So only
// the pieces before its last change have to be read again.
pub fn check_pieces<E>(
  size: Size,
  settings: Settings,
  each_piece: fn(Size, fn([u8])) fails E,
) -> (Findings, Judgment) {
  var scanner = Scanner(), survey = Survey {}, judgment = Judgment.of(survey, settings)
  var later = Ledger {}, line = 1, offset: Size = 0, misjudged: Size = 0
  each_piece(size, piece => {
    scan = scanner.scan(piece, settings)
    scan.add_to(edit survey, piece)
    guess = judgment.convention
    judgment = Judgment.of(survey, settings)
    if judgment.convention != guess { (later, misjudged) = (Ledger {}, offset) }

    later.add_all(piece, scan, judgment, line)
    line += scan.line_ends
    offset += piece.size
  })

  doubt = judgment.convention.doubt()
  if misjudged == 0 {
    return (Findings { doubt, lines: take later.findings }, judgment)
  }

  var ledger = Ledger {}
  (scanner, line) = (Scanner(), 1)
  each_piece(misjudged, piece => {
    scan = scanner.scan(piece, settings)
    ledger.add_all(piece, scan, judgment, line)
    line += scan.line_ends
  })

  for finding in later.findings { ledger.add(finding) }
  (Findings { doubt, lines: take ledger.findings }, judgment)
}

// Returns the next piece of a text with its departures mended, or none if it has none.
pub fn mend_piece(
  piece: [u8],
  edit scanner: Scanner,
  settings: Settings,
  judgment: Judgment,
) -> List<u8>? {
  claim if result is some(fixed) { ink_of(fixed) == ink_of(piece) }

  mend(piece, scanner.scan(piece, settings), judgment)
}

// A text is either mended, or has nothing to change and at most some things to report.
type Round = mended(List<u8>) | settled(Findings)

fn fix_once(text: [u8], settings: Settings) -> Round {
  claim if result is :mended(fixed) { ink_of(fixed) == ink_of(text) }

  scan = Scan.of(text, settings)
  judgment = judge(text, scan, settings)
  findings = findings_of(text, scan, judgment)
  if not findings.can_be_mended() { return :settled(findings) }
  if mend(text, scan, judgment) is some(fixed) { :mended(fixed) } else { :settled(findings) }
}

// `text` is none if there was nothing to change. `findings` are those that are left.
pub data Fixed { text: List<u8>?, findings: Findings }

pub fn fix(text: [u8], settings: Settings = Settings {}) -> Fixed {
  claim if result.text is some(fixed) { ink_of(fixed) == ink_of(text) }
  claim if result.text is some(fixed) { fix_once(fixed, settings) is :settled(_) }
  claim (result.text is none) == (fix_once(text, settings) is :settled(_))

  var fixed = match take fix_once(text, settings) {
    :mended(mended) => mended
    :settled(findings) => return Fixed { text: none, findings }
  }

  // One mend can lead to another, as when a file needs both a new step and tabs.
  loop {
    fixed = match take fix_once(fixed, settings) {
      :mended(mended) => mended
      :settled(findings) => return Fixed { text: fixed, findings }
    }
  }
}

pub proof fn a_second_run_changes_nothing(text: [u8], settings: Settings) {
  tested claim if fix(text, settings).text is some(fixed) { fix(fixed, settings).text is none }

  // That also says that neither call panics, which isn't proved yet. This is the rest of it.
  claim if fix(text, settings) returns first {
    if first.text is some(fixed) {
      if fix(fixed, settings) returns second { second.text is none }
    }
  }
}
