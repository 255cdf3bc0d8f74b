// Gathers the evidence of a text's habits, in one pass.
import ./lines { Ending }

pub data Survey {
  endings: [Int; 3] = [0; 3],  // how many lines have each Ending
  has_trailing_blanks: Bool = false,
}

pub fn Survey.of(text: [u8]) -> Survey {
  var survey = Survey {}
  lines.each_line(text, line => {
    if line.ending is some(ending) { survey.endings[Int(ending)] += 1 }
    survey.has_trailing_blanks |= line.ink_end < line.end
  })

  survey
}

pub fn Survey.lines_ending_in(self, ending: Ending) -> Int { @endings[Int(ending)] }
