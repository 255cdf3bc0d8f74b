// Reads a text once, and keeps what's needed to survey it and then to judge it. A long text is read
// in pieces, each of which is some whole lines.
import ./dictated { Settings }
import ./editable_ends { are_ends_of }
import ./endings { Census, Ending, Ends, may_indent }
import ./folding { Folding, fold, is_folded, is_real_indent }
import ./hints { Hints }
import ./interior { Interior, VerbatimCode }
import ./line_columns { Lines }
import ./literals { Lexer, Literal, are_literals_of, is_in_literal, is_inside }
import ./outline { Outline }
import ./rows { Row, Rows }
import ./specs/plain_bytes { byte_at, is_blank }
import ./specs/plain_lines { indent_size, is_line }
import ./specs/plain_outline { Course }
import ./strays { StraySearch, Strays }
import ./structure { Structure }
import ./survey { Survey }
import ./verbatim {
  Span, are_editable_lines, are_spans_of, end_of, ends_in_region, is_in_region, is_ink_editable,
  is_on_editable_line,
}

pub type Scan {
  pub readonly line_ends: Int,           // how many there are, verbatim or not
  pub readonly spans: List<Span>,        // what's outside the verbatim regions
  pub readonly literals: List<Literal>,  // whose blanks are kept
  pub readonly ends: Ends,               // of the lines that end there
  pub readonly rows: Rows,               // the row above the text, and then those that start there
  pub readonly text_above: List<u8>,     // what the first row's offsets are in
  pub readonly starts_verbatim: ProofOnly<Bool>,
  pub readonly ends_verbatim: Bool,
  pub readonly starts_file: Bool,
  pub readonly verbatim_code: VerbatimCode,  // in this piece and those before it
  pub readonly structure: Structure,         // what this piece adds to a script's
  pub readonly unclosed_string: Size?,       // the line of the first that's still open
  has_verbatim: Bool,
  folded: List<u8>?,  // none if it would be the same as the text
}

// The text that the rows are in, which has its literals folded away.
pub inline fn Scan.code(self, text: [u8]) -> [u8] {
  if @folded is some(folded) { folded } else { text }
}

// It has what the plain version finds. It may have no rows, if they aren't wanted.
pub spec fn Scan.is_of(self, text: [u8]) -> Bool {
  are_spans_of(@spans, text, @starts_verbatim)
    and @ends_verbatim == ends_in_region(text, @starts_verbatim)
    and are_literals_of(@literals, text, text.size)
    and (not @literals.is_empty() or @code(text) == text)
    and are_ends_of(@ends, text, @starts_verbatim)
    and 0 <= @line_ends <= text.size
    and @rows.has_row(0, @text_above)
    and @rows.are_outlined(@code(text))
    and (@rows.roles.size == 1 or @has_all_rows(text))
}

pub spec fn Scan.has_all_rows(self, text: [u8]) -> Bool {
  is_folded(@code(text), text, @literals)
    and are_lines_of(@rows.lines, @code(text), text, @starts_verbatim, text.size)
}

pub spec fn Scan.is_at_top(self) -> Bool {
  @rows.courses.first() == Course { state: 0, tabs: 0, spaces: 0 }
    and @rows.roles.first() == 0
    and @rows.levels.first() == 0
}

pub fn Scan.of(text: [u8], settings: Settings) -> Scan {
  claim never panics
  claim terminates
  claim result.is_of(text) and not result.starts_verbatim and result.is_at_top()
  claim settings.strings != :no_strings or result.literals.is_empty()
  claim result.starts_file
  claim settings.extent != :on
    or result.has_all_rows(text)
    or (settings.kind != :spaces and every at in 0..text.size { not may_indent(text, at) })

  var scanner = Scanner()
  scan = scanner.scan_whole(text, settings)
  scanner = Scanner(scanner.stray_search.found() else return scan)
  scanner.scan_whole(text, settings)
}

fn Scanner.scan_whole(edit self, text: [u8], settings: Settings) -> Scan {
  proved require identical(self, Scanner(@stray_search.known))
  claim never panics
  claim terminates
  claim result.is_of(text) and not result.starts_verbatim and result.is_at_top()
  claim settings.strings != :no_strings or result.literals.is_empty()
  claim result.starts_file
  claim settings.extent != :on
    or result.has_all_rows(text)
    or (settings.kind != :spaces and every at in 0..text.size { not may_indent(text, at) })

  // If tabs are all that a text is indented with, only a setting can make an indent depart.
  census = endings.take_census(text)
  may_depart = census.may_indent_with_spaces or settings.kind == :spaces
  literals = @lexer.read(text, settings.strings, first_line: 1)
  wants_rows = settings.extent == :on and may_depart
  folded: List<u8>? = if wants_rows { fold(text, literals, edit @cut_line).text } else { none }

  @read(text, census, literals, @lexer.script.starts, folded, wants_rows)
}

pub fn Scan.add_to(self, edit survey: Survey, text: [u8]) {
  require survey.has_room(), survey.ends.counts.all(count => 0 <= count <= 1 << 55)
  proved require @is_of(text)
  claim never panics
  claim terminates
  claim survey.has_counted(old survey, @rows, @rows.roles.size) and survey.has_seen_all(@rows)
  claim survey.verbatim_code == @verbatim_code
  claim every kind in 0..3 {
    survey.ends.counts[kind] == (old survey).ends.counts[kind] + @ends.counts[kind]
  }

  survey.ends.add(@ends)
  survey.has_verbatim |= @has_verbatim
  survey.add_rows(@code(text), @text_above, @rows)
  survey.verbatim_code = @verbatim_code
}

// Returns whether the line that ends here has a trailing blank that's in no string or document.
pub inline fn Scan.has_loose_blank(self, text: [u8], end: Size) -> Bool {
  proved require @is_of(text)
  claim result == (is_blank(byte_at(text, end - 1)) and not is_inside(@literals, end - 1))

  text.get(end - 1) is some(' ' | '\t') and not is_in_literal(@literals, text, end - 1)
}

// What a piece needs to know of those before it.
pub type Scanner {
  pub readonly is_verbatim: Bool = false,
  pub readonly stray_search: StraySearch,
  offset: Size = 0,  // how much has been read, with each line that was cut off counted again
  lexer: Lexer = Lexer(),
  outline: Outline = Outline(),
  interior: Interior = Interior {},
  above: Row = Row {},
  text_above: List<u8> = [],
  cut_line: List<u8> = [],
  is_cut_line_verbatim: Bool = false,
  is_cut_line_a_statement: Bool = false,
}
  claim @above.is_in(@text_above)

spec fn Scan.goes_on_from(self, scanner: Scanner) -> Bool {
  begins_after(@rows, scanner.outline, scanner.above)
}

spec fn begins_after(rows: Rows, earlier: Outline, above: Row) -> Bool {
  rows.courses.first() == earlier.course()
    and rows.roles.first() == above.role
    and rows.levels.first() == above.level_spaces
}

pub fn Scanner.new(strays: Strays = :unknown) -> Scanner {
  claim not result.is_verbatim

  Scanner { stray_search: StraySearch(strays) }
}

// No count is near to overflowing.
pub fn Scanner.has_room(self) -> Bool { @offset <= 1 << 55 and @lexer.script.has_room() }

// `first_line` is only for saying where a string is left open.
pub fn Scanner.scan(edit self, piece: [u8], settings: Settings, first_line: Int = 1) -> Scan {
  require 1 <= first_line <= 1 << 55, @has_room()
  claim never panics
  claim terminates
  claim settings.extent != :on or result.has_all_rows(piece)
  claim result.is_of(piece) and result.starts_verbatim == old @is_verbatim
  claim @is_verbatim == ends_in_region(piece, old @is_verbatim)

  // Each piece goes on from the outline and the row that the one before it ended with, unless
  // that ended inside a string.
  claim result.goes_on_from(old self)
    or result.literals.any(literal => literal.kind == :rest_of_string)
  claim if settings.extent == :on {
    result.rows.lead_to(@outline, result.code(piece), piece.size)
  } else {
    @outline == old @outline
  }

  claim result.rows.roles.last() == @above.role and result.rows.levels.last() == @above.level_spaces

  literals = @lexer.read(piece, settings.strings, first_line)
  wants_rows = settings.extent == :on
  Folding { text: folded, finished_line, cut_at } = take if wants_rows {
    fold(piece, literals, edit @cut_line)
  } else {
    Folding {}
  }

  if finished_line is some(line) { @read_again(line) }

  scan =
    @read(piece, endings.take_census(piece), literals, @lexer.script.starts, folded, wants_rows)
  @keep_last_row(scan, piece)
  if cut_at is some(start) {
    @is_cut_line_verbatim = not scan.spans.any(span => span.from <= start <= span.to)
    @is_cut_line_a_statement = @lexer.script.starts.get(start) == true
  }

  scan
}

// Reads the whole of a line that was cut off. Its row has been passed on already, and its markers
// are followed in the pieces themselves.
fn Scanner.read_again(edit self, line: [u8]) {
  proved require @offset <= 1 << 55
  claim never panics
  claim terminates
  claim @is_verbatim == old @is_verbatim and @offset == old @offset + line.size

  is_verbatim = replace(edit @is_verbatim, @is_cut_line_verbatim)
  scan =
    @read(line, endings.take_census(line), [], [@is_cut_line_a_statement], none, wants_rows: true)
  @keep_last_row(scan, line)
  @is_verbatim = is_verbatim
}

fn Scanner.keep_last_row(edit self, scan: Scan, piece: [u8]) {
  proved require scan.is_of(piece),
    scan.rows.roles.first() == @above.role,
    scan.rows.levels.first() == @above.level_spaces
  claim scan.rows.roles.last() == @above.role and scan.rows.levels.last() == @above.level_spaces
  claim @outline == old @outline and @is_verbatim == old @is_verbatim

  if scan.rows.roles.size > 1 {
    proof outline.an_outlined_row(scan.rows, scan.rows.roles.size - 1, scan.code(piece))
    last = scan.rows.at(scan.rows.roles.size - 1)
    @above = Row { ..last, start: 0, ink_end: last.ink_end - last.start }
    @text_above = scan.code(piece)[last.start..last.ink_end].list()
  }
}

fn Scanner.read(
  edit self,
  text: [u8],
  census: Census,
  take literals: List<Literal>,
  take statements: List<Bool>,
  take folded: List<u8>?,
  wants_rows: Bool,
) -> Scan {
  proved require census.is_of(text), are_literals_of(literals, text, text.size)
  proved require not wants_rows or is_folded(folded else text, text, literals)
  proved require folded is none or not literals.is_empty()
  proved require @offset <= (1 << 55) + (1 << 48)
  claim never panics
  claim terminates
  claim not wants_rows or result.has_all_rows(text)
  claim result.is_of(text) and result.starts_verbatim == old @is_verbatim
  claim @is_verbatim == ends_in_region(text, old @is_verbatim)
  claim result.goes_on_from(old self)
  claim if wants_rows {
    result.rows.lead_to(@outline, result.code(text), text.size)
  } else {
    @outline == old @outline
  }

  claim @above == old @above and result.literals == old literals
  claim result.starts_file == (old @offset == 0) and @offset == old @offset + text.size

  starts_verbatim: ProofOnly<Bool> = proof_only(@is_verbatim)
  whole = Span { from: 0, to: text.size }
  spans: List<Span> = if census.may_have_marker or @is_verbatim {
    verbatim.editable_spans(text, edit @is_verbatim)
  } else {
    proof verbatim.no_marker_between(text, false, 0, text.size)
    [whole]
  }

  has_verbatim = spans.first() != whole
  ends = editable_ends.count(text, census, spans, starts_verbatim)
  offset = @offset
  @offset += text.size

  strays: Strays = if @lexer.is_shell() {
    :everywhere
  } else {
    @stray_search.known.seen_from(offset)
  }

  var rows = Rows.of(@above, @outline, Hints { statements, strays })
  if wants_rows {
    (code, code_census) = if folded is some(code) {
      (code[..], endings.take_census(code))
    } else {
      (text, census)
    }

    @add_rows(
      code,
      code_census,
      verbatim.editable_lines(code, spans, text, starts_verbatim),
      edit rows,
      text,
      starts_verbatim,
    )

    @stray_search.add(code, rows.hints.statements, offset, @outline.state().is_in_comment)
  }

  @interior.add_rows(rows.roles)

  proof plain_bytes.counts_agree(text, text.size)
  Scan {
    line_ends: census.ends.counts.sum(),
    spans,
    literals,
    ends,
    rows,
    text_above: @text_above,
    starts_verbatim,
    ends_verbatim: @is_verbatim,
    starts_file: offset == 0,
    verbatim_code: @interior.verbatim_code(),
    structure: @lexer.script.structure,
    unclosed_string: @lexer.unclosed(),
    has_verbatim,
    folded,
  }
}

// After the first, these are all the lines with ink before `to` that don't start in a region.
spec fn are_lines_of(lines: Lines, code: [u8], text: [u8], starts_verbatim: Bool, to: Int) -> Bool {
  lines.is_even()
    and lines.starts.size > 0
    and is_ink_editable(
      code,
      text,
      starts_verbatim,
      lines.end_before(lines.starts.size, 1, 0),
      to,
      false,
    )
    and every at in 1..lines.starts.size { is_next_line(lines, at, code, text, starts_verbatim) }
}

spec fn is_next_line(lines: Lines, at: Int, code: [u8], text: [u8], starts_verbatim: Bool) -> Bool {
  lines.at(at).is_in(code)
    and is_on_editable_line(code, text, starts_verbatim, lines.at(at).ink_end - 1)
    and is_ink_editable(
      code,
      text,
      starts_verbatim,
      lines.end_before(at, 1, 0),
      lines.at(at).start,
      false,
    )
}

inline fn Scanner.add_rows(
  edit self,
  code: [u8],
  census: Census,
  parts: [Span],
  edit rows: Rows,
  _text: [u8],
  _starts_verbatim: ProofOnly<Bool>,
) {
  proved require census.is_of(code),
    are_editable_lines(parts, code, _text, _starts_verbatim, code.size)
  proved require rows.are_outlined(code),
    rows.roles.size == 1,
    rows.courses.last() == @outline.course()
  proved require rows.has_row(0, @text_above), begins_after(rows, @outline, @above)
  claim begins_after(rows, old @outline, @above)
    and @above == old @above
    and rows.lead_to(@outline, code, code.size)
  claim rows.are_outlined(code) and rows.has_row(0, @text_above) and @text_above == old @text_above
  claim are_lines_of(rows.lines, code, _text, _starts_verbatim, code.size)
  claim @is_verbatim == old @is_verbatim

  proof plain_bytes.counts_agree(code, code.size)
  breaks = census.ends.counts.sum() + census.ends.counts[Int(Ending.crlf)]
  var reached = 0
  for at, span in parts {
    invariant 0 <= reached <= code.size and reached == end_of(parts, at)

    // The rows are all the editable lines so far, and the outline has gone just as far.
    invariant are_lines_of(rows.lines, code, _text, _starts_verbatim, reached)
    invariant rows.are_outlined(code) and rows.lead_to(@outline, code, reached)

    prove span.is_whole_lines(code)
    proof plain_bytes.a_part_has_no_more_breaks(code, span.from, span.to, span.to - span.from)
    proof plain_bytes.counts_grow(code, :cr_or_lf, span.to, code.size)
    row_count = rows.roles.size
    spec before = rows.lines
    spec earlier = @outline
    @outline.pass_over(code, rows.hints, Span { from: reached, to: span.from }, edit @interior)
    proof outline.rows_lead_on(rows, earlier, @outline, code, reached, span.from)
    @outline.follow(code, span, min(breaks, span.to - span.from), census.has_tabs, edit rows)
    proof one_more_part(before, rows.lines, code, _text, _starts_verbatim, reached, span)
    reached = span.to

    // A part has no rows if it's all inside a literal, and then the region goes on as one.
    if rows.roles.size > row_count { @interior.outline = @outline }
  }

  spec earlier = @outline
  @outline.pass_over(code, rows.hints, Span { from: reached, to: code.size }, edit @interior)
  proof outline.rows_lead_on(rows, earlier, @outline, code, reached, code.size)
}

proof fn lines_stay_in_their_part(
  lines: Lines,
  first: Int,
  last: Int,
  text: [u8],
  from: Int,
  to: Int,
) {
  require first <= last, lines.cover(first, last, text, from, to)
  claim from <= lines.end_before(last, first, from) <= to
  claim every at in first..last { from <= lines.at(at).start < lines.at(at).ink_end <= to }
  decreases last - first

  if first < last {
    lines_stay_in_their_part(lines, first, last - 1, text, from, lines.at(last - 1).start)
  }
}

proof fn one_more_part(
  before: Lines,
  after: Lines,
  code: [u8],
  text: [u8],
  starts_verbatim: Bool,
  reached: Int,
  span: Span,
) {
  spec first = before.starts.size

  require are_lines_of(before, code, text, starts_verbatim, reached)
  require is_ink_editable(code, text, starts_verbatim, reached, span.from, false)
  require is_ink_editable(code, text, starts_verbatim, span.from, span.to, true)
  require after.is_even(), after.starts.size >= first, after.begins_with(before, first)
  require after.cover(first, after.starts.size, code, span.from, span.to)

  claim are_lines_of(after, code, text, starts_verbatim, span.to)

  lines_stay_in_their_part(after, first, after.starts.size, code, span.from, span.to)
}

pub proof fn rows_are_in_order(scan: Scan, text: [u8], one: Int, other: Int) {
  require scan.is_of(text), 1 <= one < other < scan.rows.roles.size
  claim scan.rows.lines.at(one).start
    < scan.rows.lines.at(one).ink_end
    <= scan.rows.lines.at(other).start
  decreases other

  prove is_next_line(scan.rows.lines, other - 1, scan.code(text), text, scan.starts_verbatim)

  if one < other - 1 { rows_are_in_order(scan, text, one, other - 1) }
}

pub proof fn a_row_is_editable(scan: Scan, text: [u8], at: Int) {
  require scan.is_of(text), 1 <= at < scan.rows.roles.size

  spec found = scan.rows.lines.at(at)
  spec code = scan.code(text)
  spec ink_start = found.start + indent_size(code[found.start..found.ink_end])
  claim is_line(code, found.start, found.ink_end)
    and not is_in_region(text, scan.starts_verbatim, found.start)
  claim code.size == text.size
    and ink_start < found.ink_end
    and is_real_indent(code, text, scan.literals, found.start, ink_start)

  outline.an_outlined_row(scan.rows, at, code)
  verbatim.a_line_goes_by_its_start(
    code,
    text,
    scan.starts_verbatim,
    found.start,
    found.ink_end - 1,
  )
  folding.an_indent_is_real(code, text, scan.literals, found.start, ink_start)
}
