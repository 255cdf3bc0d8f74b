// Reads a text once, and keeps what's needed to survey it and then to judge it. A long text is read
// in pieces, each of which is some whole lines.
import ./dictated { Settings }
import ./endings { Census, Ending, Ends }
import ./outline { Outline, Row, Rows }
import ./survey { Survey }
import ./verbatim { Span }

pub type Scan {
  pub readonly line_ends: Int,        // how many there are, verbatim or not
  pub readonly spans: List<Span>,     // what's outside the verbatim regions
  pub readonly ends: Ends,            // of the lines that end there
  pub readonly rows: Rows,            // the row above the text, and then those that start there
  pub readonly text_above: List<u8>,  // what the first row's offsets are in
  has_verbatim: Bool,
}

pub fn Scan.of(text: [u8], settings: Settings) -> Scan {
  // If tabs are all that a text is indented with, only a setting can make an indent depart.
  census = endings.take_census(text)
  may_depart = census.may_indent_with_spaces or settings.kind == :spaces
  var scanner = Scanner {}
  scanner.read(text, census, wants_rows: settings.extent == :on and may_depart)
}

pub fn Scan.add_to(self, edit survey: Survey, text: [u8]) {
  survey.ends.add(@ends)
  survey.has_verbatim |= @has_verbatim
  survey.add_rows(text, @text_above, @rows)
}

// What a piece needs to know of those before it.
pub type Scanner {
  is_verbatim: Bool = false,
  outline: Outline = Outline(),
  above: Row = Row {},
  text_above: List<u8> = [],
}

pub fn Scanner.new() -> Scanner { Scanner {} }

pub fn Scanner.scan(edit self, piece: [u8], settings: Settings) -> Scan {
  scan = @read(piece, endings.take_census(piece), wants_rows: settings.extent == :on)
  if scan.rows.roles.size > 1 {
    last = scan.rows.at(scan.rows.roles.size - 1)
    @above = Row { ..last, start: 0, ink_end: last.ink_end - last.start }
    @text_above = piece[last.start..last.ink_end].list()
  }

  scan
}

fn Scanner.read(edit self, text: [u8], census: Census, wants_rows: Bool) -> Scan {
  whole = Span { from: 0, to: text.size }
  spans: List<Span> = if census.may_have_marker or @is_verbatim {
    verbatim.editable_spans(text, edit @is_verbatim)
  } else {
    [whole]
  }

  has_verbatim = spans.first() != whole
  var ends = if has_verbatim { Ends {} } else { census.ends }
  if has_verbatim {
    for span in spans { ends.add(endings.take_census(text[span.from..span.to]).ends) }
  }

  var rows = Rows.of(@above)
  if wants_rows {
    breaks = census.ends.counts.sum() + census.ends.counts[Int(Ending.crlf)]
    for span in verbatim.editable_lines(text, spans) {
      most_breaks = min(breaks, span.to - span.from)
      @outline.follow(text[..span.to], span.from, most_breaks, census.has_tabs, edit rows)
    }
  }

  Scan {
    line_ends: census.ends.counts.sum(),
    spans,
    ends,
    rows,
    text_above: @text_above,
    has_verbatim,
  }
}
