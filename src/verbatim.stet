// Verbatim regions run from a `wsfix:off` to the next `wsfix:on`, or else to the end of the text.
// The markers have no whitespace in them, so no fix can make or break one.
import ./endings { end_of_line }

const marker_prefix: Str = "wsfix:"

// The bytes `from..to` of a text.
pub data Span { from: Size, to: Size }

// Returns the parts of the text that are outside every region. `is_verbatim` is whether it begins
// in one, and then whether it ends in one.
pub fn editable_spans(text: [u8], edit is_verbatim: Bool) -> List<Span> {
  var spans = List<Span>(), from = 0, at = 0
  while text[at..].find_bytes(marker_prefix) is some(distance) {
    at += distance + marker_prefix.size
    word: Str = if is_verbatim { "on" } else { "off" }
    if text[at..].strip_prefix(word) is some(rest) and not (rest.first()?.is_letter() else false) {
      if not is_verbatim { spans.push(Span { from, to: at }) }
      (from, is_verbatim) = (at, not is_verbatim)
    }
  }

  if not is_verbatim { spans.push(Span { from, to: text.size }) }
  spans
}

// Returns the whole lines that start in those spans, whose indents may be changed.
pub fn editable_lines(text: [u8], spans: [Span]) -> List<Span> {
  var lines = List<Span>(), reached = 0
  for span in spans {
    if span.to < reached { continue }

    from = if span.from == 0 { 0 } else { end_of_line(text, span.from) }
    reached = end_of_line(text, span.to)
    if from < reached { lines.push(Span { from, to: reached }) }
  }

  lines
}

test "only a whole marker of the other kind is a boundary" {
  var is_verbatim = false
  expect editable_spans("wsfix:on wsfix:offset wsfix:", edit is_verbatim)
    == [Span { from: 0, to: 28 }]
  expect not is_verbatim
  expect editable_spans("wsfix:off wsfix:off wsfix:only wsfix:on*/wsfix:off", edit is_verbatim)
    == [Span { from: 0, to: 6 }, Span { from: 37, to: 47 }]
  expect is_verbatim
}
