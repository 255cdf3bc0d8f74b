// Reports or rewrites the lines that depart from a text's convention. It only takes bytes, and
// knows nothing of files.
import ./convention { Convention }
import ./departures { Departure, Walk, judge_row, keeps_rows, odd_ends_of }
import ./dictated { Settings }
import ./endings { count_endings, ending_at, is_odd_end, trimmed_end }
import ./indentation { Doubt }
import ./mending {
  any_needs_edit, byte_order_mark, has_edits, lacks_final_newline, needs_edit, plain_mend,
}
import ./outline
import ./patch { is_faithful }
import ./scan { Scan, Scanner, a_row_is_editable, rows_are_in_order }
import ./specs/plain_bytes { ends_line }
import ./specs/plain_indents { indents_of }
import ./strays { Strays }
import ./structure { Structure }
import ./survey {
  Survey, a_step_is_a_line_of_spaces, has_tied_steps, max_width, min_width, plain_count,
}
import ./verbatim { ends_in_region }

// Consecutive lines that depart in the same way. Lines are numbered from 1.
pub data Finding { line: Size, count: Size = 1, departure: Departure }

// `lines` is in the order of each finding's first line. `unclosed_string` is the line of a string
// that never closes, and then there's nothing else.
pub data Findings { doubt: Doubt? = none, lines: List<Finding> = [], unclosed_string: Size? = none }

pub fn Findings.can_be_mended(self) -> Bool { can_mend(@lines) }

fn can_mend(findings: [Finding]) -> Bool {
  findings.any(finding => not finding.departure.is_note())
}

pub fn Findings.has_only_notes(self) -> Bool {
  @doubt is none and @unclosed_string is none and not @can_be_mended()
}

// Joins each finding to the one that it continues.
type Ledger {
  findings: List<Finding> = [],
  latest: [Int?; 3] = [none; 3],  // for each LinePart, where the latest finding about it is
}
  claim every slot in @latest {
    if slot is some(at) { 0 <= at < @findings.size }
  }

fn Ledger.add(edit self, finding: Finding) {
  require finding.line + finding.count <= 1 << 56
  claim never panics
  claim can_mend(@findings) == (can_mend(old @findings) or not finding.departure.is_note())

  slot = Int(finding.departure.line_part())
  if @latest[slot] is some(at) and @findings[at].is_continued_by(finding) {
    @findings[at].count += finding.count
  } else {
    @latest[slot] = @findings.size
    @findings.push(finding)
  }
}

fn Finding.is_continued_by(self, next: Finding) -> Bool {
  @line + @count == next.line and @departure == next.departure
}

// A scanned text's convention, and whether any of its indents could depart from that.
pub type Judgment { convention: Convention, may_depart: Bool, strays: Strays = :unknown }

// Returns a Scanner that reads the text as it was read for this judgment.
pub fn Judgment.scanner(self) -> Scanner {
  claim not result.is_verbatim

  Scanner(@strays)
}

pub spec fn Judgment.is_in_doubt(self) -> Bool { @convention.indentation is :undecided(_) }

fn Judgment.of(survey: Survey, settings: Settings, strays: Strays) -> Judgment {
  convention = Convention.of(survey, settings)
  Judgment { convention, may_depart: not convention.keeps_indents(survey), strays }
}

// Returns the reason to leave the indents alone after all, should any be about to change. A
// script's reason comes before a region's.
inline fn Judgment.clash(self, structure: Structure, survey: Survey) -> Doubt? {
  verdict = @convention.indentation
  structure.clash_with(verdict) else verdict.clash_with(survey.verbatim_code)
}

fn Judgment.with_doubt(self, doubt: Doubt) -> Judgment {
  Judgment {
    convention: Convention { ..@convention, indentation: :undecided(doubt) },
    may_depart: false,
    strays: @strays,
  }
}

fn judge(text: [u8], scan: Scan, settings: Settings) -> Judgment {
  spec rows = scan.rows
  proved require scan.is_of(text)

  claim result.convention.wants_final_newline == settings.wants_final_newline
  claim result.may_depart
    or not scan.is_at_top()
    or keeps_rows(text, scan, result.convention.indentation, 1, rows.roles.size)

  // A tie is one between the plain version's counts.
  claim if settings.extent == :on and settings.kind is none {
    tab_lines = plain_count(rows.roles, rows.levels, :tab_line, rows.roles.size)
    space_lines = plain_count(rows.roles, rows.levels, :space_line, rows.roles.size)
    (result.convention.doubt() is some(:tied_kinds(_))) == (tab_lines == space_lines > 0)
  }

  claim if settings.extent == :on and settings.step is none and has_tied_steps(rows) {
    result.is_in_doubt()
  }

  // No indent is converted while verbatim code has the other kind.
  claim if result.convention.indentation is :decided(style)
      and (if style.kind == :tabs {
        scan.verbatim_code.has_spaces
      } else {
        scan.verbatim_code.has_tabs
      }) {
    keeps_rows(text, scan, :decided(style), 1, rows.roles.size)
  }

  // Nor is any changed if that was found to change a script's blocks.
  claim if scan.structure.clash_with(result.convention.indentation) is not none {
    keeps_rows(text, scan, result.convention.indentation, 1, rows.roles.size)
  }

  var survey = Survey {}
  scan.add_to(edit survey, text)
  prove every at in 0..rows.levels.size { rows.levels[at] >= 0 } by {
    if at > 0 { outline.an_outlined_row(rows, at, scan.code(text)) }
  }

  prove every width in min_width..=max_width { survey.steps[width] <= survey.space_lines } by {
    a_step_is_a_line_of_spaces(rows.roles, rows.levels, width, rows.roles.size)
  }

  prove if has_tied_steps(rows) { indentation.has_tie(survey.steps) and survey.space_lines > 0 }
  judgment = Judgment.of(survey, settings, scan.rows.hints.strays)
  proof if scan.is_at_top() and not judgment.may_depart {
    departures.kept_indents_need_no_edit(text, scan, survey, judgment.convention)
  }

  if judgment.clash(scan.structure, survey) is some(doubt)
      and departures.moves_a_row(text, scan, judgment.convention.indentation) {
    return judgment.with_doubt(doubt)
  }

  judgment
}

// Adds a scanned text's findings. Its first line has the number `first_line`.
fn Ledger.add_all(edit self, text: [u8], scan: Scan, judgment: Judgment, first_line: Int) {
  require 1 <= first_line <= 1 << 55
  proved require scan.is_of(text)
  claim never panics
  claim terminates
  claim can_mend(@findings)
    == (can_mend(old @findings) or has_edits(text, scan, judgment.convention, judgment.may_depart))

  convention = judgment.convention
  var walk = Walk(text, scan, convention, judgment.may_depart), line = first_line, counted: Size = 0
  spec could_mend = can_mend(@findings)
  spec all_ends = walk.ends_ahead()
  spec row_count = scan.rows.roles.size
  spec first_row = if judgment.may_depart { 1 } else { row_count }
  while walk.next(text, scan, convention) is some(stop) {
    invariant walk.is_of(text, scan, convention) and first_row <= walk.row_ahead(scan) <= row_count
    invariant 1 <= line <= first_line + counted
    invariant counted <= (walk.ends_ahead().first() else text.size) <= text.size
    invariant walk.row_ahead(scan) == row_count
      or counted <= scan.rows.lines.at(walk.row_ahead(scan)).start
    invariant (can_mend(@findings) or any_needs_edit(text, scan, convention, walk.ends_ahead()))
      == (could_mend
        or any_needs_edit(text, scan, convention, all_ends)
        or not keeps_rows(text, scan, convention.indentation, first_row, walk.row_ahead(scan)))
    decreases row_count - walk.row_ahead(scan) + walk.ends_ahead().size

    match stop {
      :row(at) => {
        proof a_row_is_editable(scan, text, at)
        proof if walk.row_ahead(scan) < row_count {
          rows_are_in_order(scan, text, at, walk.row_ahead(scan))
        }

        (departure, _) = judge_row(text, scan, convention.indentation, at) else continue
        start = scan.rows.lines.starts[at]
        line += count_endings(text, counted, start)
        counted = start
        @add(Finding { line, departure })
      }
      :end(end) => {
        line += count_endings(text, counted, end)
        counted = end
        @add_end(text, scan, convention, end, line)
      }
    }
  }

  if lacks_final_newline(text, scan, convention) {
    @add(Finding { line: first_line + scan.line_ends, departure: :no_final_newline })
  }
}

inline fn Ledger.add_end(
  edit self,
  text: [u8],
  scan: Scan,
  convention: Convention,
  end: Size,
  line: Size,
) {
  proved require scan.is_of(text),
    line < 1 << 56,
    end <= text.size,
    is_odd_end(text, end, convention.ending, convention.trims)
  claim can_mend(@findings) == (can_mend(old @findings) or needs_edit(text, scan, convention, end))

  if convention.trims and scan.has_loose_blank(text, end) {
    is_kept = trimmed_end(text, end) == end
    @add(Finding {
      line,
      departure: if is_kept { :blanks_after_backslash } else { :trailing_blanks },
    })
  }

  if ending_at(text, end) is some(found) and found != convention.ending {
    @add(Finding { line, departure: :ending(found, convention.ending) })
  }
}

fn findings_of(text: [u8], scan: Scan, judgment: Judgment) -> Findings {
  proved require scan.is_of(text)
  claim result.can_be_mended() == has_edits(text, scan, judgment.convention, judgment.may_depart)

  var ledger = Ledger {}
  ledger.add_all(text, scan, judgment, 1)
  Findings { doubt: judgment.convention.doubt(), lines: take ledger.findings }
}

fn mend(text: [u8], scan: Scan, judgment: Judgment) -> List<u8>? {
  spec convention = judgment.convention
  spec ends = odd_ends_of(text, scan, convention)
  spec row_count = scan.rows.roles.size
  spec skips_nothing =
    judgment.may_depart or keeps_rows(text, scan, convention.indentation, 1, row_count)
  proved require scan.is_of(text)
  claim if skips_nothing {
    (result else text) == plain_mend(text, scan, convention, 1, ends, 0)
  }

  proof if skips_nothing and not judgment.may_depart {
    mending.rows_are_passed(text, scan, convention, 1, row_count, ends, 0)
  }

  mending.mend(text, scan, judgment.convention, judgment.may_depart)
}

// What was found in a text, and what it was judged by.
pub data Checked { findings: Findings, judgment: Judgment }
  where findings.doubt == judgment.convention.doubt()
    and (findings.unclosed_string is none or (findings.doubt is none and findings.lines.is_empty()))

// There's no telling which of such a text's lines are code, so none is judged.
fn Checked.left_alone(unclosed_string: Size) -> Checked {
  convention = Convention {
    ending: :lf,
    trims: false,
    wants_final_newline: false,
    indentation: :unjudged,
  }

  Checked {
    findings: Findings { unclosed_string },
    judgment: Judgment { convention, may_depart: false },
  }
}

// It's to have a final newline, and its end is one where that can do no harm.
spec fn must_end_line(text: [u8], settings: Settings) -> Bool {
  settings.wants_final_newline
    and not ends_in_region(text, false)
    and text.last() != '\\'
    and text != byte_order_mark.bytes
}

pub fn check_whole(text: [u8], settings: Settings) -> Checked {
  claim never panics
  claim terminates
  claim if Scan.of(text, settings) returns scan {
    result.findings.unclosed_string == scan.unclosed_string
  }

  claim if must_end_line(text, settings) and not ends_line(text) {
    result.findings.can_be_mended() or result.findings.unclosed_string is not none
  }

  scan = Scan.of(text, settings)
  if scan.unclosed_string is some(line) { return Checked.left_alone(line) }

  judgment = judge(text, scan, settings)
  proof if must_end_line(text, settings) and not ends_line(text) {
    mending.an_unended_line_has_an_edit(text, scan, judgment.convention)
  }

  Checked { findings: findings_of(text, scan, judgment), judgment }
}

// The same, for claims. It's none if the call wouldn't return.
pub spec fn checked_whole(text: [u8], settings: Settings) -> Checked? {
  opaque

  possible_check(text, settings)
}

fn possible_check(text: [u8], settings: Settings) -> Checked? { check_whole(text, settings) }

pub fn check(text: [u8], settings: Settings = Settings {}) -> Findings {
  check_whole(text, settings).findings
}

// Checks a text that's too long to hold, in pieces that are whole lines. Add all the pieces, then
// those that `rewind` asks for until it asks for none, and then `finish`.
//
// Each piece is judged by the evidence so far, which soon stops changing the convention. So only
// the pieces before its last change are misjudged.
pub type Checker {
  settings: Settings,
  judgment: Judgment,
  survey: Survey = Survey {},
  structure: Structure = Structure {},
  scanner: Scanner,
  ledger: Ledger = Ledger {},
  line: Int = 1,
  offset: Size = 0,
  unclosed_string: Size? = none,
  misjudged: Size = 0,           // how many bytes those pieces have
  later: List<Finding>? = none,  // while they're added again, the findings beyond them
}

pub fn Checker.new(settings: Settings, strays: Strays = :unknown) -> Checker {
  judgment = Judgment.of(Survey {}, settings, strays)
  Checker { settings, judgment, scanner: judgment.scanner() }
}

pub fn Checker.add(edit self, piece: [u8]) {
  scan = @scanner.scan(piece, @settings, @line)
  if @later is none {
    @unclosed_string = scan.unclosed_string

    // No proof bounds the totals across a file's pieces, so they're checked here.
    // allow(slow-guard): It loops over the survey's 21 counts, once for each piece.
    scan.add_to(edit @survey, piece)
    @structure.add(scan.structure)
    guess = @judgment.convention
    @judgment = Judgment.of(@survey, @settings, @judgment.strays)
    if @judgment.convention != guess { (@ledger, @misjudged) = (Ledger {}, @offset) }
  }

  @ledger.add_all(piece, scan, @judgment, @line)
  @line += scan.line_ends
  @offset += piece.size
}

// Goes back to the top if another reading is needed. Returns how many of the text's first bytes
// have to be added again, which is 0 if none is.
pub fn Checker.rewind(edit self) -> Size {
  if @later is not none { return 0 }

  if @scanner.stray_search.found() is some(strays) {
    size = @offset
    self = Checker(@settings, strays)
    return size
  }

  if @misjudged > 0 {
    @later = replace(edit @ledger, Ledger {}).findings
    (@scanner, @line, @offset) = (@judgment.scanner(), 1, 0)
  }

  @misjudged
}

// The first reading may be misled by a stray, and the second may misjudge some pieces.
pub const most_readings = 3

pub fn Checker.finish(take self) -> Checked {
  if @unclosed_string is some(line) { return Checked.left_alone(line) }

  var ledger = take @ledger
  if take @later is some(later) {
    for finding in later { ledger.add(finding) }
  }

  // Only now is it known whether any indent would be changed.
  var judgment = @judgment, lines = take ledger.findings
  if judgment.clash(@structure, @survey) is some(doubt)
      and lines.any(finding => finding.departure is :indent(_) | :step(_, _)) {
    judgment = judgment.with_doubt(doubt)
    lines.retain(finding => finding.departure.line_part() != :indent)
  }

  Checked { findings: Findings { doubt: judgment.convention.doubt(), lines }, judgment }
}

// Returns the next piece of a text with its departures mended, or none if it has none.
pub fn mend_piece(
  piece: [u8],
  edit scanner: Scanner,
  settings: Settings,
  judgment: Judgment,
) -> List<u8>? {
  require scanner.has_room()
  claim never panics
  claim terminates
  claim if result is some(fixed) { is_faithful(piece, fixed, old scanner.is_verbatim) }
  claim if result is some(fixed) and judgment.is_in_doubt() {
    indents_of(fixed) == indents_of(piece)
  }

  claim scanner.is_verbatim == ends_in_region(piece, old scanner.is_verbatim)

  mend(piece, scanner.scan(piece, settings), judgment)
}

// A text is either mended, or has nothing to change and at most some things to report.
type Round = mended(List<u8>, Doubt?) | settled(Findings)

fn fix_once(text: [u8], settings: Settings) -> Round {
  claim never panics
  claim terminates

  // The edits are the plain version's, for the convention that was inferred.
  claim if result is :mended(fixed, _)
      and Scan.of(text, settings) returns scan
      and judge(text, scan, settings) returns judgment {
    fixed == plain_mend(
      text,
      scan,
      judgment.convention,
      1,
      odd_ends_of(text, scan, judgment.convention),
      0,
    )
  }

  claim if result is :mended(fixed, _) { is_faithful(text, fixed, false) }
  claim if result is :mended(fixed, some(_)) { indents_of(fixed) == indents_of(text) }
  claim checked_whole(text, settings) is some(found) and match result {
    :mended(_, doubt) => found.findings.can_be_mended() and doubt == found.findings.doubt
    :settled(findings) => findings == found.findings and not findings.can_be_mended()
  }

  scan = Scan.of(text, settings)
  if scan.unclosed_string is some(line) { return :settled(Checked.left_alone(line).findings) }

  judgment = judge(text, scan, settings)
  findings = findings_of(text, scan, judgment)
  if not findings.can_be_mended() { return :settled(findings) }
  :mended(
    mend(text, scan, judgment) else panic("each finding but a note has an edit"),
    findings.doubt,
  )
}

// Only line ends change in a text whose indentation is in doubt, and they're no evidence of that.
fn confirm_doubt(first: Doubt?, later: Doubt?) {
  claim first is none or later == first

  if first is not none and later != first { panic("a fix of line ends settled a tie") }
}

// No text is known to need more than a few.
pub fn most_rounds(size: Size) -> Int { size + 2 }

pub fn give_up() -> never { panic("a fix doesn't settle") }

// What a fix was free to change, if it changed anything. So it's `:any_whitespace` even if it only
// had a blank to trim.
pub type Change = unchanged | only_line_ends | any_whitespace

// That of a fix whose first round had this doubt. One that only shows later has spared no indent.
pub fn Change.allowed_by(first_doubt: Doubt?) -> Change {
  if first_doubt is none { :any_whitespace } else { :only_line_ends }
}

// `text` is none if there was nothing to change. `findings` are those that are left.
pub data Fixed { text: List<u8>?, findings: Findings, change: Change = :unchanged }

spec fn is_all_that_is_left(findings: Findings, text: [u8], settings: Settings) -> Bool {
  checked_whole(text, settings) is some(left)
    and findings == left.findings
    and not findings.can_be_mended()
}

pub fn fix(text: [u8], settings: Settings = Settings {}) -> Fixed {
  claim never panics except [confirm_doubt, give_up]
  claim terminates
  claim if result.text is some(fixed) { is_faithful(text, fixed, false) }

  // A text is changed just if a check finds something to mend, and then a check finds no more.
  claim checked_whole(text, settings) is some(found)
    and (result.text is not none) == found.findings.can_be_mended()
  claim is_all_that_is_left(result.findings, result.text else text, settings)

  // A tie is reported, and every indent is left as it was.
  claim if checked_whole(text, settings) is some(found) and found.findings.doubt is some(doubt) {
    result.findings.doubt == doubt and indents_of(result.text else text) == indents_of(text)
  }

  claim checked_whole(text, settings) is some(found) and match result.change {
    :unchanged => result.text is none
    :only_line_ends => result.text is not none and found.findings.doubt is not none
    :any_whitespace => result.text is not none and found.findings.doubt is none
  }

  match take fix_once(text, settings) {
    :mended(mended, doubt) => settle(mended, doubt, settings, most_rounds(text.size))
    :settled(findings) => Fixed { text: none, findings }
  }
}

// One mend can lead to another, as when a file needs both a new step and tabs.
fn settle(take text: List<u8>, doubt: Doubt?, settings: Settings, rounds: Int) -> Fixed {
  claim never panics except [confirm_doubt, give_up]
  claim terminates
  claim result.text is some(fixed)
    and is_faithful(text, fixed, false)
    and (doubt is none
      or (result.findings.doubt == doubt and indents_of(fixed) == indents_of(text)))
    and is_all_that_is_left(result.findings, fixed, settings)
  claim result.change == Change.allowed_by(doubt)

  spec first = text
  var fixed = text
  for _ in 0..rounds {
    // What each round keeps of the one before, they all keep of the first.
    invariant is_faithful(first, fixed, false)
      and (doubt is none or indents_of(fixed) == indents_of(first))

    match take fix_once(fixed, settings) {
      :mended(mended, later_doubt) => {
        confirm_doubt(doubt, later_doubt)
        fixed = mended
      }
      :settled(findings) => {
        confirm_doubt(doubt, findings.doubt)
        return Fixed { text: fixed, findings, change: Change.allowed_by(doubt) }
      }
    }
  }

  give_up()
}

// The second run doesn't panic or give up, either.
pub proof fn a_second_run_changes_nothing(text: [u8], settings: Settings) {
  claim if fix(text, settings) returns first and first.text is some(fixed) {
    fix(fixed, settings).text is none
  }
}

pub proof fn a_fixed_text_has_its_final_newline(text: [u8], settings: Settings) {
  claim if fix(text, settings) returns fixed
      and fixed.findings.unclosed_string is none
      and must_end_line(fixed.text else text, settings) {
    ends_line(fixed.text else text)
  }
}
