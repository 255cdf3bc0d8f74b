// Reads a text once, and keeps what's needed to survey it and then to judge it. A long text is read
// in pieces, each of which is some whole lines.
import ./dictated { Settings }
import ./endings { Census, Ending, Ends }
import ./line_ends { are_ends_of }
import ./outline { Outline, Row, Rows }
import ./survey { Survey }
import ./verbatim { Span, are_spans_of, ends_in_region }

pub type Scan {
  pub readonly line_ends: Int,        // how many there are, verbatim or not
  pub readonly spans: List<Span>,     // what's outside the verbatim regions
  pub readonly ends: Ends,            // of the lines that end there
  pub readonly rows: Rows,            // the row above the text, and then those that start there
  pub readonly text_above: List<u8>,  // what the first row's offsets are in
  pub readonly starts_verbatim: ProofOnly<Bool>,
  has_verbatim: Bool,
}

pub spec fn Scan.is_of(self, text: [u8]) -> Bool {
  are_spans_of(@spans, text, @starts_verbatim) and are_ends_of(@ends, text, @starts_verbatim)
}

pub fn Scan.of(text: [u8], settings: Settings) -> Scan {
  claim result.is_of(text) and not result.starts_verbatim

  // If tabs are all that a text is indented with, only a setting can make an indent depart.
  census = endings.take_census(text)
  may_depart = census.may_indent_with_spaces or settings.kind == :spaces
  var scanner = Scanner {}
  scanner.read(text, census, wants_rows: settings.extent == :on and may_depart)
}

pub fn Scan.add_to(self, edit survey: Survey, text: [u8]) {
  survey.ends.add(@ends)
  survey.has_verbatim |= @has_verbatim
  survey.add_rows(text, @text_above, @rows)
}

// What a piece needs to know of those before it.
pub type Scanner {
  pub readonly is_verbatim: Bool = false,
  outline: Outline = Outline(),
  above: Row = Row {},
  text_above: List<u8> = [],
}

pub fn Scanner.new() -> Scanner {
  claim not result.is_verbatim

  Scanner {}
}

pub fn Scanner.scan(edit self, piece: [u8], settings: Settings) -> Scan {
  claim result.is_of(piece) and result.starts_verbatim == old @is_verbatim
  claim @is_verbatim == ends_in_region(piece, old @is_verbatim)

  scan = @read(piece, endings.take_census(piece), wants_rows: settings.extent == :on)
  if scan.rows.roles.size > 1 {
    last = scan.rows.at(scan.rows.roles.size - 1)
    @above = Row { ..last, start: 0, ink_end: last.ink_end - last.start }
    @text_above = piece[last.start..last.ink_end].list()
  }

  scan
}

fn Scanner.read(edit self, text: [u8], census: Census, wants_rows: Bool) -> Scan {
  proved require census.is_of(text)
  claim result.is_of(text) and result.starts_verbatim == old @is_verbatim
  claim @is_verbatim == ends_in_region(text, old @is_verbatim)

  starts_verbatim: ProofOnly<Bool> = proof_only(@is_verbatim)
  whole = Span { from: 0, to: text.size }
  spans: List<Span> = if census.may_have_marker or @is_verbatim {
    verbatim.editable_spans(text, edit @is_verbatim)
  } else {
    proof verbatim.no_marker_between(text, false, 0, text.size)
    [whole]
  }

  has_verbatim = spans.first() != whole
  ends = line_ends.count(text, census, spans, starts_verbatim)
  var rows = Rows.of(@above)
  if wants_rows {
    breaks = census.ends.counts.sum() + census.ends.counts[Int(Ending.crlf)]
    for span in verbatim.editable_lines(text, spans) {
      most_breaks = min(breaks, span.to - span.from)
      @outline.follow(text[..span.to], span.from, most_breaks, census.has_tabs, edit rows)
    }
  }

  Scan {
    line_ends: census.ends.counts.sum(),
    spans,
    ends,
    rows,
    text_above: @text_above,
    starts_verbatim,
    has_verbatim,
  }
}
