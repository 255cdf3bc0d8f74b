// Gathers the evidence of a text's habits, in one pass. Verbatim regions give none.
import ./lines { Ending }
import ./verbatim

pub data Survey {
  endings: [Int; 3] = [0; 3],  // how many lines have each Ending
  has_trailing_blanks: Bool = false,
}

pub fn Survey.of(text: [u8], boundaries: [Int]) -> Survey {
  var survey = Survey {}
  verbatim.each_line(text, boundaries, (line, editable) => {
    if not editable.end { return }
    if line.ending is some(ending) { survey.endings[Int(ending)] += 1 }
    survey.has_trailing_blanks |= line.ink_end < line.end
  })

  survey
}

pub fn Survey.lines_ending_in(self, ending: Ending) -> Int { @endings[Int(ending)] }
