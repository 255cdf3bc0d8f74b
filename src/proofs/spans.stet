// Why line ends can be counted and searched a span at a time.
part of editable_ends

proof fn counts_in_a_span(text: [u8], starts_in: Bool, span: Span, size: Int) {
  require span.is_editable(text, starts_in), span.is_bounded(text), 0 <= size <= span.to - span.from

  spec part = text[span.from..span.to]
  claim plain_count(text, starts_in, :lf, span.from + size)
      - plain_count(text, starts_in, :lf, span.from)
    == count_before(part, :lf, size) - count_before(part, :crlf, size - 1)
  claim plain_count(text, starts_in, :crlf, span.from + size)
      - plain_count(text, starts_in, :crlf, span.from)
    == count_before(part, :crlf, size)
  claim plain_count(text, starts_in, :cr, span.from + size)
      - plain_count(text, starts_in, :cr, span.from)
    == count_before(part, :cr, size) - count_before(part, :crlf, size)

  if size > 0 { counts_in_a_span(text, starts_in, span, size - 1) }
}

proof fn a_span_is_counted(
  text: [u8],
  starts_in: Bool,
  span: Span,
  before: Ends,
  census: Census,
  after: Ends,
) {
  require span.is_editable(text, starts_in), span.is_bounded(text)
  require counts_up_to(before, text, starts_in, span.from), census.is_of(text[span.from..span.to])
  require every kind in 0..3 {
    after.counts[kind] == before.counts[kind] + census.ends.counts[kind]
  }

  require after.has_trailing_blanks
    == (before.has_trailing_blanks or census.ends.has_trailing_blanks)
  claim counts_up_to(after, text, starts_in, span.to)

  counts_in_a_span(text, starts_in, span, span.to - span.from)
}

proof fn a_gap_is_counted(text: [u8], starts_in: Bool, from: Int, to: Int, ends: Ends) {
  require 0 <= from <= to,
    is_gap(text, starts_in, from, to),
    counts_up_to(ends, text, starts_in, from)
  claim counts_up_to(ends, text, starts_in, to)

  if from < to { a_gap_is_counted(text, starts_in, from, to - 1, ends) }
}

proof fn only_one_kind(text: [u8], starts_in: Bool, wanted: Ending, to: Int) {
  require every kind: Ending {
    kind == wanted or plain_count(text, starts_in, kind, to) == 0
  }

  claim every at in 0..to {
    (ending_begun(text, at) else wanted) == wanted or is_in_region(text, starts_in, at)
  }

  if to > 0 { only_one_kind(text, starts_in, wanted, to - 1) }
}

proof fn none_departs(
  text: [u8],
  starts_in: Bool,
  wanted: Ending,
  trims: Bool,
  from: Int,
  to: Int,
) {
  require 0 <= from <= to,
    every end in from..to { not departs_at(text, starts_in, wanted, trims, end) }
  claim plain_odd_ends(text, starts_in, wanted, trims, from)
    == plain_odd_ends(text, starts_in, wanted, trims, to)

  if from < to { none_departs(text, starts_in, wanted, trims, from, to - 1) }
}

proof fn a_span_is_searched(
  text: [u8],
  starts_in: Bool,
  wanted: Ending,
  trims: Bool,
  span: Span,
  size: Int,
) {
  require span.is_editable(text, starts_in), span.is_bounded(text)
  require 0 <= size <= span.to - span.from + Int(span.to == text.size)
  claim plain_odd_ends(text, starts_in, wanted, trims, span.from + size)
    == plain_odd_ends(text, starts_in, wanted, trims, span.from)
      + odd_ends(text[span.from..span.to], span.from, wanted, trims, size)

  if size > 0 {
    a_span_is_searched(text, starts_in, wanted, trims, span, size - 1)
  }
}

pub proof fn counts_fit(ends: Ends, text: [u8], starts_in: Bool) {
  require are_ends_of(ends, text, starts_in)
  claim every kind in 0..3 { 0 <= ends.counts[kind] <= text.size }
}
