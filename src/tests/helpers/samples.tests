// Generates texts and settings for the other tests.
import sim
import ../../dictated { Kind, Settings, Syntax, Width }
import ../../endings { Ending }

// Random bytes seldom give enough evidence for a style, so these lines look more like a program's.
// Some of them end in one of the `strings`, or in one and then more code.
pub fn random_program(line_count: Int, strings: [Text] = []) -> Text {
  step = " ".repeat(sim.one_of([2, 2, 3, 4, 4, 8]))
  units: List<Text> = [step, step, "\t", "\t", " ", "    "]
  habit = sim.one_of(units)
  stray_odds = sim.one_of([2, 6, 50])
  inks = `|x|x|x;|x;|if {|if:|}|f(|)|a,|f(a,|fun(a,|/* c|*/|*/ x|/**/`.split('|').list()
  hashes =
    `# c,| # c:| #c|#c,|#define \|# if \|# if && \| /* # */| /*| "#",| $# \| ' # ',| # """`.split(
      '|'
    ).list()
  hash_odds = sim.one_of([2, 6, 1000])
  markers: List<Text> = ["wsfix:off", "wsfix:on"]
  ends: List<Text> = ["\n", "\r\n", "\r", " \n", "\t\r\n", ""]
  var text = "", depth = 0
  for _ in 0..line_count {
    depth = max(depth + Sim.below(3) - 1, 0)
    for _ in 0..depth {
      text.add(if Sim.below(stray_odds) == 0 { sim.one_of(units) } else { habit })
    }

    text.add(if Sim.below(40) == 0 { sim.one_of(markers) } else { sim.one_of(inks) })
    while not strings.is_empty() and Sim.below(3) == 1 {
      lines = List.filled_by(
        Sim.below(4),
        _ => sim.one_of(units) + sim.one_of(inks + hashes + markers) + sim.one_of(ends),
      )
      text.add(sim.one_of(strings).replace("@", lines.join("")) + sim.one_of(inks))
    }

    while Sim.below(hash_odds) == 1 { text.add(sim.one_of(hashes)) }
    text.add(if Sim.below(stray_odds) == 0 { sim.one_of(ends) } else { "\n" })
  }

  if Sim.below(4) == 1 { text.trim_suffix("\n") } else { text }
}

// Returns a program that has strings, and settings that find them.
pub fn random_program_with_strings(line_count: Int) -> (Text, Settings) {
  forms: List<(Syntax, List<Text>)> = [
    (:triple_quotes, ["'''@'''", "'''@\n'''", "'a\\\n  '"]),
    (:backticks, ["`@`", "`\n@`", "\"\\\n\t\""]),
    (:shell, ["<<A \n@\nA\n", "<<-A,\n\tA\n  ", "'\n '", "\"@\n\""]),
  ]

  (syntax, strings) = sim.one_of(forms)
  settings = if Sim.below(2) == 0 { Settings {} } else { random_settings() }
  (random_program(line_count, strings), Settings { ..settings, strings: syntax })
}

pub fn random_settings() -> Settings {
  widths: List<Width?> = [none, none, 1, 2, 3, 4, 4, 8, 12]
  kinds: List<Kind?> = [none, :tabs, :spaces]
  endings: List<Ending?> = [none, :lf, :crlf, :cr]
  step = sim.one_of(widths)
  Settings {
    ending: sim.one_of(endings),
    trims: Sim.below(4) > 0,
    wants_final_newline: Sim.below(2) == 0,
    kind: sim.one_of(kinds),
    step,
    tab_width: if Sim.below(2) == 0 { step } else { sim.one_of(widths) else step },
  }
}

// A muddle of whatever could open, close or hide a string.
pub fn random_quoting(token_count: Int) -> Text {
  signs =
    `"|'|"""|'''|\|\|#| #|//|/*|*/|<<|<<A|<<-A|<< 'B'|<<-""|<|((|))|;|A|B|x|,|:|(`.split('|').list()
  gaps: List<Str> = [
    "`", "`", " ", " ", "\t", "\n", "\n", "\n", "\r", "\r\n", "\\\n", "\nA\n", "\n\tA\n", "\nB\n",
    "\n    ", "\n    ", "\n\t", "wsfix:off", "wsfix:on", "#!sh ",
  ]

  List
    .filled_by(token_count, _ => sim.one_of(if Sim.below(2) == 0 { signs } else { gaps }))
    .join("")
}

// Generated texts are joined from these.
pub table Fragment | text: Str        | is_symbol: Bool {
  word             | "x"              | true
  backslash        | "\\"             | true
  space            | " "              | true
  tab              | "\t"             | true
  lf               | "\n"             | true
  cr               | "\r"             | true
  crlf             | "\r\n"           | true
  off              | "wsfix:off"      | true
  on               | "wsfix:on"       | true
  spaces           | "  "             | false
  statement        | "x;\n"           | false
  opener           | "if \{\n"        | false
  wrapped          | "f(a,\n"         | false
  comment          | "# a,"           | false
  doubtful         | "#a"             | false
  c_start          | "/* a\n"         | false
  c_end            | "*/\n"           | false
  directive        | "#define A \\\n" | false
  continued        | "x \\\n"         | false
  escape           | "\\ "            | false
}

// With only these few, markers, backslashes and line ends often meet.
pub type Symbol = Fragment where it.is_symbol

pub fn text_of(fragments: [Fragment]) -> Text { fragments.map(fragment => fragment.text).join("") }
