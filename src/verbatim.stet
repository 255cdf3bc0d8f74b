// Verbatim regions run from a `wsfix:off` to the next `wsfix:on`, or else to the end of the text.
// The markers have no whitespace in them, so no fix can make or break one.
part proofs/regions

import ./endings { end_of_line }
import ./specs/plain_bytes { byte_at, has_breaks_of, is_break, is_ink }

const marker_prefix: Str = "wsfix:"

// The bytes `from..to` of a text.
pub data Span { from: Size, to: Size }

spec fn has_marker(text: [u8], at: Int, marker: [u8]) -> Bool {
  appears_at(text, marker, at)
    and (at + marker.size == text.size or not text[at + marker.size].is_letter())
}

// Whether the latest marker that begins before `at` is a `wsfix:off`. If there's none, it's whether
// the text begins in a region.
pub spec fn is_in_region(text: [u8], starts_in: Bool, at: Int) -> Bool {
  if at <= 0 { return starts_in }
  if has_marker(text, at - 1, "wsfix:off") { return true }
  if has_marker(text, at - 1, "wsfix:on") { return false }
  is_in_region(text, starts_in, at - 1)
}

pub spec fn ends_in_region(text: [u8], starts_in: Bool) -> Bool {
  is_in_region(text, starts_in, text.size)
}

// The bytes before `to`, without the whitespace that's outside the regions.
spec fn protected(text: [u8], starts_in: Bool, to: Int) -> List<u8> {
  require to <= text.size

  if to <= 0 { return [] }
  earlier = protected(text, starts_in, to - 1)
  if is_ink(text[to - 1]) or is_in_region(text, starts_in, to - 1) {
    earlier + [text[to - 1]]
  } else {
    earlier
  }
}

// Each region of one text is in the other too, byte for byte, and at the same place in the ink.
pub spec fn has_same_regions(one: [u8], other: [u8], starts_in: Bool) -> Bool {
  protected(one, starts_in, one.size) == protected(other, starts_in, other.size)
    and ends_in_region(one, starts_in) == ends_in_region(other, starts_in)
}

// No whitespace in these spans is in a region.
pub spec fn are_editable(spans: [Span], text: [u8], starts_in: Bool) -> Bool {
  every span in spans { span.is_editable(text, starts_in) }
}

pub spec fn Span.is_editable(self, text: [u8], starts_in: Bool) -> Bool {
  @from <= @to <= text.size
    and every at in @from..@to { is_ink(text[at]) or not is_in_region(text, starts_in, at) }
}

// The spans are in order, each is bounded by markers or the text's ends, and all the whitespace
// between them is in regions.
pub spec fn are_spans_of(spans: [Span], text: [u8], starts_in: Bool) -> Bool {
  are_spans_so_far(spans, text, starts_in)
    and is_gap(text, starts_in, end_of(spans, spans.size), text.size)
    and (spans.first()?.from == 0) == not starts_in
    and (end_of(spans, spans.size) == text.size or ends_in_region(text, starts_in))
}

spec fn are_spans_so_far(spans: [Span], text: [u8], starts_in: Bool) -> Bool {
  are_editable(spans, text, starts_in)
    and (every span in spans { span.is_bounded(text) })
    and every at, span in spans {
      (at == 0 or end_of(spans, at) < span.from)
        and is_gap(text, starts_in, end_of(spans, at), span.from)
    }
}

// Where the first `count` spans end.
pub spec fn end_of(spans: [Span], count: Int) -> Int { spans.get(count - 1)?.to else 0 }

pub spec fn Span.is_bounded(self, text: [u8]) -> Bool {
  (@from == 0 or (@from < @to and is_ink(byte_at(text, @from - 1))))
    and (@to == text.size or (@from < @to and is_ink(byte_at(text, @to - 1))))
}

// It's cut at breaks, or at the text's ends.
pub spec fn Span.is_whole_lines(self, text: [u8]) -> Bool {
  @from <= @to <= text.size
    and (@from == 0 or is_break(byte_at(text, @from)))
    and (@to == text.size or is_break(text[@to]))
}

pub spec fn is_gap(text: [u8], starts_in: Bool, from: Int, to: Int) -> Bool {
  every at in from..to {
    is_ink(byte_at(text, at)) or is_in_region(text, starts_in, at)
  }
}

// Returns the parts of the text that are outside every region. `is_verbatim` is whether it begins
// in one, and then whether it ends in one.
pub fn editable_spans(text: [u8], edit is_verbatim: Bool) -> List<Span> {
  claim never panics
  claim terminates
  claim are_spans_of(result, text, old is_verbatim)
  claim is_verbatim == ends_in_region(text, old is_verbatim)

  spec starts_in = is_verbatim
  var spans = List<Span>(), from = 0, at = 0
  while text[at..].find_bytes(marker_prefix) is some(distance) {
    invariant 0 <= from <= at <= text.size and is_verbatim == is_in_region(text, starts_in, at)
    invariant are_spans_so_far(spans, text, starts_in) and end_of(spans, spans.size) <= from
    invariant is_gap(
      text,
      starts_in,
      end_of(spans, spans.size),
      if is_verbatim { at } else { from },
    )
    invariant is_verbatim
      or (from == 0 and spans.is_empty())
      or (end_of(spans, spans.size) < from < text.size and is_ink(text[from - 1]))
    invariant (spans.first()?.from else if is_verbatim { 1 } else { from }) == 0 or starts_in
    invariant (spans.first()?.from else if is_verbatim { 1 } else { from }) != 0 or not starts_in
    invariant is_verbatim
      or every i in from..at { is_ink(text[i]) or not is_in_region(text, starts_in, i) }

    spec start = at + distance

    proof no_marker_between(text, starts_in, at, start)
    proof past_a_prefix(text, starts_in, start)
    at += distance + marker_prefix.size
    if has_word(text, at, is_verbatim) {
      if not is_verbatim { spans.push(Span { from, to: at }) }
      (from, is_verbatim) = (at, not is_verbatim)
    }
  }

  proof no_marker_between(text, starts_in, at, text.size)
  if not is_verbatim { spans.push(Span { from, to: text.size }) }
  spans
}

// Returns whether the prefix that ends at `at` goes on to be the marker that would end this state.
inline fn has_word(text: [u8], at: Size, is_verbatim: Bool) -> Bool {
  proved require appears_at(text, marker_prefix, at - marker_prefix.size)
  claim result
    == has_marker(text, at - marker_prefix.size, if is_verbatim { "wsfix:on" } else { "wsfix:off" })

  word: Str = if is_verbatim { "on" } else { "off" }
  text[at..].strip_prefix(word) is some(rest) and not (rest.first()?.is_letter() else false)
}

// The line that `at` is in doesn't start in a region, so its indent may be changed. Lines go by
// `code`, which is the text with its literals folded away, and regions by the text itself.
pub spec fn is_on_editable_line(code: [u8], text: [u8], starts_in: Bool, at: Int) -> Bool {
  if at <= 0 or is_break(byte_at(code, at - 1)) { return not is_in_region(text, starts_in, at - 1) }
  is_on_editable_line(code, text, starts_in, at - 1)
}

// All the ink in `from..to` is on such lines, or else none of it is.
pub spec fn is_ink_editable(
  code: [u8],
  text: [u8],
  starts_in: Bool,
  from: Int,
  to: Int,
  is_editable: Bool,
) -> Bool {
  from <= to and every at in from..to {
    not is_ink(byte_at(code, at)) or is_on_editable_line(code, text, starts_in, at) == is_editable
  }
}

pub spec fn are_editable_lines(
  lines: [Span],
  code: [u8],
  text: [u8],
  starts_in: Bool,
  to: Int,
) -> Bool {
  is_ink_editable(code, text, starts_in, end_of(lines, lines.size), to, false)
    and every at, span in lines {
      span.is_whole_lines(code)
        and is_ink_editable(code, text, starts_in, span.from, span.to, true)
        and is_ink_editable(code, text, starts_in, end_of(lines, at), span.from, false)
    }
}

// Returns the whole lines that start in those spans, whose indents may be changed.
pub fn editable_lines(
  code: [u8],
  spans: [Span],
  _text: [u8],
  _starts_in: ProofOnly<Bool>,
) -> List<Span> {
  proved require are_spans_of(spans, _text, _starts_in),
    code.size == _text.size,
    has_breaks_of(code, _text)
  claim never panics
  claim terminates
  claim are_editable_lines(result, code, _text, _starts_in, code.size)

  var lines = List<Span>(), reached = 0
  for at, span in spans {
    invariant end_of(spans, at) <= reached <= code.size
      and are_editable_lines(lines, code, _text, _starts_in, reached)
    invariant if at == 0 { reached == 0 } else { reached == code.size or is_break(code[reached]) }
    invariant every i in end_of(spans, at)..reached { not is_break(code[i]) }

    if span.to < reached { continue }

    from = if span.from == 0 { 0 } else { end_of_line(code, span.from) }
    proof lines_follow_their_breaks(code, _text, _starts_in, reached, from, false)
    reached = end_of_line(code, span.to)
    proof lines_follow_their_breaks(code, _text, _starts_in, from, reached, true)
    if from < reached { lines.push(Span { from, to: reached }) }
  }

  proof lines_follow_their_breaks(code, _text, _starts_in, reached, code.size, false)
  lines
}

test "only a whole marker of the other kind is a boundary" {
  var is_verbatim = false
  expect editable_spans("wsfix:on wsfix:offset wsfix:", edit is_verbatim)
    == [Span { from: 0, to: 28 }]
  expect not is_verbatim
  expect editable_spans("wsfix:off wsfix:off wsfix:only wsfix:on*/wsfix:off", edit is_verbatim)
    == [Span { from: 0, to: 6 }, Span { from: 37, to: 47 }]
  expect is_verbatim
}
