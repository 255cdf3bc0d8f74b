// Decides from the evidence how a file should be indented, or that it can't be decided.
import ./dictated { Kind, Settings, Width }
import ./interior { VerbatimCode }
import ./survey { Survey, Tally, max_width, min_width }

pub data Style { kind: Kind, tab_width: Width, step: Width? }

// Why a file's indentation is reported and left alone.
pub type Doubt =
  | tied_kinds(lines_each: Size)
  | tied_steps(Width, Width)
  | narrower_than_tab(spaces: Size, tab_width: Width)
  | uneven_blocks(tab_width: Width)
  | verbatim_line(indented_with: Kind)
  | moved_statement

pub type Verdict =
  | unjudged
  | undecided(Doubt)
  | decided(Style)
  | restepped(from: Width, to: Width)  // The whole file keeps a step that isn't the dictated one.

pub fn decide(survey: Survey, settings: Settings) -> Verdict {
  claim if settings.extent == :on
      and settings.kind is none
      and survey.tab_lines == survey.space_lines > 0 {
    result is :undecided(:tied_kinds(_))
  }

  claim if settings.step is none and has_tie(survey.steps) { not result.allows_edits() }
  claim if settings.extent == :on and settings.step is none and has_tie(survey.steps) {
    result is :undecided(_) or survey.space_lines == 0
  }

  claim if result is :decided(style) and settings.kind is none {
    (style.kind == :tabs) == (survey.tab_lines > survey.space_lines)
  }

  claim if result is :decided(style) {
    (settings.kind is none or style.kind == settings.kind)
      and (settings.step is none or style.step == settings.step)
      and (settings.tab_width is none or style.tab_width == settings.tab_width)
  }

  if settings.extent != :on { return :unjudged }
  if settings.kind is none and survey.tab_lines == survey.space_lines {
    return if survey.tab_lines == 0 { :unjudged } else { :undecided(:tied_kinds(survey.tab_lines)) }
  }

  kind: Kind = settings.kind
    else if survey.tab_lines > survey.space_lines { :tabs } else { :spaces }
  own_step = commonest_step(survey.steps)
  if settings.step is none
      and own_step is some(best)
      and rival_of(survey.steps, best) is some(rival) {
    return :undecided(:tied_steps(best, rival))
  }

  if settings.step is some(to)
      and own_step is some(from)
      and from != to
      and keeps_step(survey, from) {
    return :restepped(from, to)
  }

  tab_width = settings.tab_width else likeliest_tab_width(survey, kind, own_step)
  if kind == :spaces {
    return :decided(Style { kind, tab_width, step: settings.step else own_step })
  }

  // Tabs can't stand for these lines, and to convert only the others would deepen the muddle.
  step = settings.step else tab_width
  if 0 < survey.narrowest < min(step, tab_width) {
    return :undecided(:narrower_than_tab(survey.narrowest, tab_width))
  }

  // Where the settings ask for steps that aren't whole tabs, they get them.
  if survey.nesting.divisor % tab_width != 0 and survey.nesting.divisor % step != 0 {
    return :undecided(:uneven_blocks(tab_width))
  }

  :decided(Style { kind, tab_width, step })
}

pub spec fn Verdict.allows_edits(self) -> Bool { self is :decided(_) | :restepped(_, _) }

// Returns the reason that no indent may be converted after all, if there is one. Verbatim code
// keeps its indent, so it could be cut off from the rest of its block.
pub fn Verdict.clash_with(self, code: VerbatimCode) -> Doubt? {
  :decided(style) = self else return none
  match style.kind {
    :tabs => if code.has_spaces { :verbatim_line(:spaces) } else { none }
    :spaces => if code.has_tabs { :verbatim_line(:tabs) } else { none }
  }
}

// Lines keep their nesting under a new step only if every one of them moves in proportion, which a
// verbatim line can't.
fn keeps_step(survey: Survey, step: Width) -> Bool {
  survey.level_divisor == step and not survey.has_tabs and not survey.has_verbatim
}

spec fn is_commonest(steps: Tally, width: Int) -> Bool {
  min_width <= width <= max_width
    and steps[width] > 0
    and every other in min_width..=max_width { steps[other] <= steps[width] }
}

pub spec fn has_tie(steps: Tally) -> Bool {
  any a in min_width..=max_width {
    any b in min_width..=max_width { a != b and is_commonest(steps, a) and is_commonest(steps, b) }
  }
}

fn commonest_step(steps: Tally) -> Width? {
  claim if result is some(best) { is_commonest(steps, best) }
  claim (result is none) == every width in min_width..=max_width { steps[width] <= 0 }

  var best: Width = min_width
  for width in min_width..max_width + 1 {
    if steps[width] > steps[best] { best = width }
  }

  if steps[best] > 0 { best } else { none }
}

// Returns another step that's as common as `best`.
fn rival_of(steps: Tally, best: Width) -> Width? {
  for width in min_width..max_width + 1 {
    if width != best and steps[width] == steps[best] { return width }
  }

  none
}

// Among the widths that misplace the fewest lines, prefers one that lets every line become tabs,
// then the file's own step, and then the commonest in the world.
fn likeliest_tab_width(survey: Survey, kind: Kind, step: Width?) -> Width {
  candidates: [Width; 5] = [step else 4, 4, 8, 2, 3]
  candidates.min_by(
    width => (survey.misfits[width], kind == :tabs and 0 < survey.narrowest < width)
  ) else panic("there are five candidates")
}
