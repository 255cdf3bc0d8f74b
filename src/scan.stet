// Reads a text once, and keeps what's needed to survey it and then to judge it.
import ./dictated { Settings }
import ./endings { Ends }
import ./outline { Outline, Row }
import ./survey { Survey }
import ./verbatim { Span }

pub type Scan {
  pub readonly spans: List<Span>,  // what's outside the verbatim regions
  pub readonly ends: Ends,         // of the lines that end there
  pub readonly rows: List<Row>,    // the row above the text, and then those that start there
  has_verbatim: Bool,
  has_tabs: Bool,
}

pub fn Scan.of(text: [u8], settings: Settings) -> Scan {
  census = endings.take_census(text)
  whole: List<Span> = [Span { from: 0, to: text.size }]
  var is_verbatim = false
  spans = if census.may_have_marker {
    verbatim.editable_spans(text, edit is_verbatim)
  } else {
    whole
  }

  has_verbatim = spans != whole
  var ends = if has_verbatim { Ends {} } else { census.ends }
  if has_verbatim {
    for span in spans { ends.add(endings.take_census(text[span.from..span.to]).ends) }
  }

  // If tabs are all that a text is indented with, only a setting can make an indent depart.
  var rows = List<Row>(), outline = Outline()
  rows.reserve(text.size / 24 + 8)
  rows.push(Row {})
  if settings.extent == :on and (census.may_indent_with_spaces or settings.kind == :spaces) {
    for span in verbatim.editable_lines(text, spans) {
      outline.follow(text[..span.to], span.from, census.has_tabs, edit rows)
    }
  }

  Scan { spans, ends, rows, has_verbatim, has_tabs: census.has_tabs }
}

pub fn Scan.add_to(self, edit survey: Survey, text: [u8]) {
  survey.ends.add(@ends)
  survey.has_verbatim |= @has_verbatim
  survey.add_rows(text, @rows, @has_tabs)
}
