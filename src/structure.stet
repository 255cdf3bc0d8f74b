// Tells whether new indents would change a script's blocks, as Python 3 reads them.
import ./convention { reindented }
import ./indentation { Doubt, Verdict }

// The width of a margin with tabs of 8, and with tabs of 1. A margin is what comes before a
// statement on its line: blanks, form feeds, and a backslash if the statement goes on below.
pub data Depth { wide: Int = 0, narrow: Int = 0 }

pub fn Depth.of(margin: [u8]) -> Depth {
  claim never panics
  claim terminates

  var depth = Depth {}
  for byte in margin {
    depth = match byte {
      ' ' => Depth { wide: depth.wide + 1, narrow: depth.narrow + 1 }
      '\t' => Depth { wide: depth.wide / 8 * 8 + 8, narrow: depth.narrow + 1 }
      '\\' => Depth { wide: depth.wide, narrow: depth.wide }
      else => Depth {}
    }
  }

  depth
}

pub type Order = shallower | level | deeper

// It's none if the two widths disagree, which Python 3 refuses.
pub fn Depth.against(self, other: Depth) -> Order? {
  if self == other { return :level }
  if @wide > other.wide and @narrow > other.narrow { return :deeper }
  if @wide < other.wide and @narrow < other.narrow { :shallower } else { none }
}

// `pairs` has each statement's margin after that of its header, or of its block's first statement.
// A script keeps its blocks if each pair keeps its order. It `is_muddled` if Python 3 refuses its
// indents as they are.
pub data Structure { pairs: Set<(List<u8>, List<u8>)> = Set(), is_muddled: Bool = false }

pub fn Structure.add(edit self, other: Structure) {
  @pairs.add_all(other.pairs)
  @is_muddled |= other.is_muddled
}

// Returns the reason that no indent may be changed after all, if there is one.
pub fn Structure.clash_with(self, verdict: Verdict) -> Doubt? {
  claim never panics
  claim terminates

  for (outer, inner) in @pairs {
    before = Depth.of(inner).against(Depth.of(outer)) else continue
    after = Depth.of(reindented(verdict, inner)).against(Depth.of(reindented(verdict, outer)))

    // A muddled script's blocks are what the tab's width makes of them.
    if after == before or (@is_muddled and after is not none) { continue }
    if verdict is :decided(style) and style.kind == :tabs { return :uneven_blocks(style.tab_width) }
    return :moved_statement
  }

  none
}
