// What a file's lines should look like.
import ./dictated { Settings }
import ./indentation { Style, Verdict }
import ./lines { Ending, Line }
import ./outline { Indent, Outline, Width, column_of, indent_of }
import ./survey { Survey }

pub data Convention { ending: Ending, trims: Bool, indentation: Verdict }

pub fn Convention.of(survey: Survey, settings: Settings) -> Convention {
  Convention {
    ending: settings.ending else prevailing_ending(survey),
    trims: settings.trims,
    indentation: indentation.decide(survey, settings),
  }
}

// A tie goes to LF, and then to CRLF.
fn prevailing_ending(survey: Survey) -> Ending {
  claim every other: Ending {
    survey.lines_ending_in(other) <= survey.lines_ending_in(result)
  }

  var best = Ending.lf
  if survey.lines_ending_in(:crlf) > survey.lines_ending_in(best) { best = :crlf }
  if survey.lines_ending_in(:cr) > survey.lines_ending_in(best) { best = :cr }
  best
}

// Returns true only if no line departs from this convention, which saves a second pass.
pub fn Convention.is_surely_kept(self, survey: Survey) -> Bool {
  if @trims and survey.has_trailing_blanks { return false }
  if Ending.all.any(other => other != @ending and survey.lines_ending_in(other) > 0) {
    return false
  }

  match @indentation {
    :unjudged | :undecided(_) => true
    :restepped(_, _) => false
    :decided(style) => match style.kind {
      :tabs => survey.level_divisor == 0 and not survey.has_mixed_levels
      :spaces => not survey.has_tabs and survey.level_divisor % (style.step else 1) == 0
    }
  }
}

// Returns the indent that the outline's latest line should have, or none if it can keep its own.
pub inline fn wanted_indent(style: Style, text: [u8], line: Line, outline: Outline) -> Indent? {
  match style.kind {
    :spaces => {
      if line.tabs == 0 { return none }
      Indent { spaces: column_of(text, line, style.tab_width) }
    }
    :tabs => {
      // A continuation gets tabs only along with the line that it's lined up with.
      level = outline.level
      has_spaces_for_tabs = min(level.spaces, indent_of(line).spaces) >= style.tab_width
        and (level.tabs == 0 or level.spaces % style.tab_width == 0)
      if not has_spaces_for_tabs and not line.is_jumbled { return none }
      column = column_of(text, line, style.tab_width)
      Indent { tabs: column / style.tab_width, spaces: column % style.tab_width }
    }
  }
}

// The same for a change of step. A continuation moves as far as the line that it's lined up with.
pub fn restepped_indent(from: Width, to: Width, line: Line, outline: Outline) -> Indent? {
  level = outline.level.spaces
  if level == 0 { return none }
  Indent { spaces: level / from * to + (indent_of(line).spaces - level) }
}
