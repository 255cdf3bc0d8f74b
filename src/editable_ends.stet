// Counts the line ends that are outside the verbatim regions, and finds the odd ones among them.
part proofs/spans

import ./endings { Census, Ending, Ends, ending_begun, has_blank_end, is_odd_end, odd_ends }
import ./specs/plain_bytes { count_before }
import ./verbatim { Span, are_spans_of, end_of, is_gap, is_in_region }

// The plain count: how many endings of a kind begin before `to`, outside the regions.
spec fn plain_count(text: [u8], starts_in: Bool, kind: Ending, to: Int) -> Int {
  claim 0 <= result <= max(to, 0)

  if to <= 0 { return 0 }
  is_counted = ending_begun(text, to - 1) == kind and not is_in_region(text, starts_in, to - 1)
  plain_count(text, starts_in, kind, to - 1) + Int(is_counted)
}

spec fn counts_up_to(ends: Ends, text: [u8], starts_in: Bool, to: Int) -> Bool {
  (every kind: Ending {
    ends.counts[Int(kind)] == plain_count(text, starts_in, kind, to)
  })
    and (ends.has_trailing_blanks or every end in 0..=to {
      not has_blank_end(text, end) or is_in_region(text, starts_in, end)
    })
}

pub spec fn are_ends_of(ends: Ends, text: [u8], starts_in: Bool) -> Bool {
  counts_up_to(ends, text, starts_in, text.size)
}

pub fn count(text: [u8], census: Census, spans: [Span], starts_in: ProofOnly<Bool>) -> Ends {
  proved require census.is_of(text), are_spans_of(spans, text, starts_in)
  claim never panics
  claim terminates
  claim are_ends_of(result, text, starts_in)

  if spans.first() == Span { from: 0, to: text.size } {
    proof a_span_is_counted(text, starts_in, spans[0], Ends {}, census, census.ends)
    return census.ends
  }

  var ends = Ends {}
  for at, span in spans {
    spec before = ends
    proof a_gap_is_counted(text, starts_in, end_of(spans, at), span.from, ends)
    part = endings.take_census(text[span.from..span.to])

    ends.add(part.ends)
    proof a_span_is_counted(text, starts_in, span, before, part, ends)
  }

  ends
}

// A line that may be edited ends here, with another ending than `wanted` or with blanks to trim.
pub spec fn departs_at(text: [u8], starts_in: Bool, wanted: Ending, trims: Bool, end: Int) -> Bool {
  is_odd_end(text, end, wanted, trims) and not is_in_region(text, starts_in, end)
}

// The plain search, as far as `to`.
pub spec fn plain_odd_ends(
  text: [u8],
  starts_in: Bool,
  wanted: Ending,
  trims: Bool,
  to: Int,
) -> List<Int> {
  claim every end in result {
    0 <= end < to and departs_at(text, starts_in, wanted, trims, end)
  }

  claim every j in 0..result.size {
    every i in 0..j { result[i] < result[j] }
  }

  if to <= 0 { return [] }
  earlier = plain_odd_ends(text, starts_in, wanted, trims, to - 1)
  if departs_at(text, starts_in, wanted, trims, to - 1) { earlier + [to - 1] } else { earlier }
}

pub fn find_odd(
  text: [u8],
  spans: [Span],
  counted: Ends,
  wanted: Ending,
  trims: Bool,
  starts_in: ProofOnly<Bool>,
) -> List<Size> {
  proved require are_spans_of(spans, text, starts_in), are_ends_of(counted, text, starts_in)
  claim never panics
  claim terminates
  claim result == plain_odd_ends(text, starts_in, wanted, trims, text.size + 1)

  prove counted.counts[0] == plain_count(text, starts_in, :lf, text.size)
  if counted.are_all(wanted, trims) {
    proof only_one_kind(text, starts_in, wanted, text.size)
    return []
  }

  var ends = List<Size>()
  for at, span in spans {
    invariant ends == plain_odd_ends(
      text,
      starts_in,
      wanted,
      trims,
      end_of(spans, at) + Int(at > 0 and end_of(spans, at) == text.size),
    )

    prove span.is_editable(text, starts_in) and span.is_bounded(text)
    proof none_departs(text, starts_in, wanted, trims, end_of(spans, at), span.from)
    proof a_span_is_searched(
      text,
      starts_in,
      wanted,
      trims,
      span,
      span.to - span.from + Int(span.to == text.size),
    )
    endings.find_odd_ends(text[span.from..span.to], span.from, wanted, trims, edit ends)
  }

  proof if spans.is_empty() or end_of(spans, spans.size) < text.size {
    none_departs(text, starts_in, wanted, trims, end_of(spans, spans.size), text.size + 1)
  }

  ends
}
