// Decides what a file's lines should look like.
import ./lines { Ending }
import ./survey { Survey }

pub data Convention { ending: Ending }

pub fn Convention.of(survey: Survey) -> Convention {
  Convention { ending: prevailing_ending(survey) }
}

// A tie goes to LF, and then to CRLF.
fn prevailing_ending(survey: Survey) -> Ending {
  claim every other: Ending {
    survey.lines_ending_in(other) <= survey.lines_ending_in(result)
  }

  var best = Ending.lf
  if survey.lines_ending_in(:crlf) > survey.lines_ending_in(best) { best = :crlf }
  if survey.lines_ending_in(:cr) > survey.lines_ending_in(best) { best = :cr }
  best
}

// Returns true only if no line departs from this convention, which saves a second pass.
pub fn Convention.is_surely_kept(self, survey: Survey) -> Bool {
  not survey.has_trailing_blanks
    and Ending.all.all(ending => ending == @ending or survey.lines_ending_in(ending) == 0)
}
