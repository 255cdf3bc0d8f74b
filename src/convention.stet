// What a file's lines should look like.
import ./dictated { Settings, Width }
import ./endings { Ending }
import ./indentation { Doubt, Style, Verdict }
import ./roles { is_jumbled, level_has_tabs }
import ./rows { Indent, Row }
import ./survey { Survey }

pub data Convention { ending: Ending, trims: Bool, wants_final_newline: Bool, indentation: Verdict }

pub fn Convention.of(survey: Survey, settings: Settings) -> Convention {
  Convention {
    ending: settings.ending else prevailing_ending(survey),
    trims: settings.trims,
    wants_final_newline: settings.wants_final_newline,
    indentation: indentation.decide(survey, settings),
  }
}

// A tie goes to LF, and then to CRLF.
fn prevailing_ending(survey: Survey) -> Ending {
  claim every other: Ending {
    survey.lines_ending_in(other) <= survey.lines_ending_in(result)
  }

  var best = Ending.lf
  if survey.lines_ending_in(:crlf) > survey.lines_ending_in(best) { best = :crlf }
  if survey.lines_ending_in(:cr) > survey.lines_ending_in(best) { best = :cr }
  best
}

// Returns the reason that the indentation is left alone, if there is one.
pub fn Convention.doubt(self) -> Doubt? {
  if @indentation is :undecided(why) { why } else { none }
}

// Returns true only if no indent departs from this convention, which saves a look at each row.
pub fn Convention.keeps_indents(self, survey: Survey) -> Bool {
  match @indentation {
    :unjudged | :undecided(_) => true
    :restepped(_, _) => false
    :decided(style) => match style.kind {
      :tabs => survey.level_divisor == 0 and not survey.has_mixed_levels
      :spaces => not survey.has_tabs and survey.level_divisor % (style.step else 1) == 0
    }
  }
}

// Neither the row's indent nor the new one is empty.
pub spec fn is_change(row: Row, indent: Indent) -> Bool {
  row.indent.tabs + row.indent.spaces > 0 and indent.tabs + indent.spaces > 0
}

// Returns the indent that the row should have, or none if it can keep its own.
pub inline fn wanted_indent(style: Style, text: [u8], row: Row) -> Indent? {
  proved require row.is_in(text)
  claim never panics
  claim terminates
  claim if result is some(indent) {
    is_change(row, indent) and indent.tabs + indent.spaces <= 255 * text.size
  }

  match style.kind {
    :spaces => {
      if row.indent.tabs == 0 { return none }
      Indent { spaces: row.column(text, style.tab_width) }
    }
    :tabs => {
      // A continuation gets tabs only along with the line that it's lined up with.
      has_spaces_for_tabs = min(row.level_spaces, row.indent.spaces) >= style.tab_width
        and (not row.has(level_has_tabs) or row.level_spaces % style.tab_width == 0)
      if not has_spaces_for_tabs and not row.has(is_jumbled) { return none }
      column = row.column(text, style.tab_width)
      Indent { tabs: column / style.tab_width, spaces: column % style.tab_width }
    }
  }
}

// The same for a change of step. A continuation moves as far as the line that it's lined up with.
pub fn restepped_indent(from: Width, to: Width, row: Row) -> Indent? {
  require row.indent.spaces <= 1 << 48
  claim never panics
  claim if result is some(indent) {
    is_change(row, indent) and indent.tabs == 0 and indent.spaces <= 255 * row.indent.spaces
  }

  // Unless the level is 0, these are so only in a file that has changed since it was judged.
  level = row.level_spaces
  if level < from or row.indent.spaces < level { return none }
  Indent { spaces: level / from * to + (row.indent.spaces - level) }
}

// Returns what a fix would make of the start of a line that sets its own level.
pub fn reindented(verdict: Verdict, margin: [u8]) -> List<u8> {
  claim never panics
  claim terminates

  line = margin + "x".bytes
  row = Row.of_level_line(line)
  new_indent: Indent? = match verdict {
    :unjudged | :undecided(_) => none
    :restepped(from, to) => restepped_indent(from, to, row)
    :decided(style) => wanted_indent(style, line, row)
  }

  indent = new_indent else return margin.list()
  var changed = List.filled(indent.tabs, u8('\t'))
  changed.grow_by(indent.spaces, ' ')
  changed.extend(margin[row.ink_start(line)..])
  changed
}
