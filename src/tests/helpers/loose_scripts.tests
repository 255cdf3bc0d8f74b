// Generates scripts in no one language, whose blocks go by their indents. Unless a test says
// otherwise, they're fixed without `triple_quotes`, so the program has only their punctuation to
// tell statements from wrapped lines. For that reason they wrap only in a way that punctuation
// shows. python_scripts.tests has those that wrap in any way.
import sim
import ./texts { indent_of }

// In these, an @ stands for a comment's last character.
const comments: List<Text> = [
  "# a@", "# @", "#a@", "## b,@", "# if a @", "# it's \"a\" (b@", "# a:@",
]

pub fn random_last_character() -> Text {
  any_ascii = "{Char(u8(33 + Sim.below(94)))}"
  sim.one_of([",", "\\", "&", "+", ":", any_ascii, any_ascii, "é"][..])
}

// A line of a script whose indentation sets its blocks. Only a statement has to keep its depth.
pub data LooseLine { depth: Int, ink: Text, is_statement: Bool }

pub fn random_loose_script(statement_count: Int) -> List<LooseLine> {
  headers: List<Text> = ["if a:", "else:", `if a == "#":`, `if a == '\' #' + """ " """:`, "f(a,"]
  simple: List<Text> = ["a()", "a = 1,", "a = \{}", `a = "b # c"`]
  gaps: List<Text> = [" ", "  ", "\t"]
  var script = List<LooseLine>(), depth = 0
  for _ in 0..statement_count {
    while Sim.below(3) == 0 {
      ink = sim.one_of(comments)
      script.push(LooseLine { depth: Sim.below(depth + 2), ink, is_statement: false })
    }

    opens_block = Sim.below(2) == 0
    code = sim.one_of(if opens_block { headers } else { simple })
    gap: Text = if code.ends_with(":") and Sim.below(4) == 0 { "" } else { sim.one_of(gaps) }
    comment: Text = if Sim.below(2) == 0 { gap + sim.one_of(comments) } else { "" }
    script.push(LooseLine { depth, ink: code + comment, is_statement: true })
    if code == "f(a," {
      script.push(LooseLine { depth: depth + 1, ink: "b):" + comment, is_statement: false })
    }

    depth = if opens_block { depth + 1 } else { Sim.below(depth + 1) }
  }

  script
}

// The first level is indented with `first`, and each of the others with `unit`.
pub fn source_of(script: [LooseLine], first: Str, unit: Str) -> Text {
  script
    .map(line => {
      indent: Text = if line.depth == 0 { "" } else { first + unit.repeat(line.depth - 1) }
      "{indent}{line.ink.replace("@", random_last_character())}\n"
    })
    .join("")
}

// Each level of each line is indented with any of the units.
pub fn muddled_source_of(script: [LooseLine], units: [Text]) -> Text {
  script
    .map(line => List.filled_by(line.depth, _ => sim.one_of(units)).join("") + line.ink + "\n")
    .join("")
}

// The harm here would be a script that no longer loads, or whose statements change blocks. So a
// statement's indent has to begin with that of each one that's no deeper.
pub fn expect_nested_indents(script: [LooseLine], text: Str) {
  indents = text.lines().map(line => indent_of(line))
  for a, one in script {
    for b, other in script {
      if one.is_statement and other.is_statement {
        expect (one.depth <= other.depth) == indents[b].starts_with(indents[a])
      }
    }
  }
}
