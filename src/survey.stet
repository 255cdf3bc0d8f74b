// Gathers the evidence of a text's habits. Verbatim regions give none.
part proofs/packed_counts

import masks
import ./blocks
import ./endings { Ending, Ends }
import ./interior { VerbatimCode }
import ./outline
import ./roles {
  continues, is_jumbled, is_passed_over, is_tabbed, leads_into_block, level_has_tabs,
  level_is_mixed, may_run_on, regains_level,
}
import ./rows { Row, Rows }

// The steps and tab widths that can be inferred. A single space is far more often alignment.
pub const min_width = 2
pub const max_width = 8

// A count for each width that can be inferred, with the width as its index.
pub type Tally = [Int; max_width + 1]

pub data Survey {
  ends: Ends = Ends {},
  has_verbatim: Bool = false,
  verbatim_code: VerbatimCode = VerbatimCode {},
  has_tabs: Bool = false,  // whether any indent has a tab
  tab_lines: Int = 0,  // level lines with a tab in the indent
  space_lines: Int = 0,  // level lines that are indented by `min_width` spaces or more, and no tab
  narrowest: Size = 0,  // the fewest spaces in one of those, or 0
  level_divisor: Size = 0,  // the greatest common divisor of all levels with no tab
  has_mixed_levels: Bool = false,  // whether a level line has both tabs and spaces
  steps: Tally = [0; max_width + 1],  // how often such a line went deeper by each width
  misfits: Tally = [0; max_width + 1],  // how often each tab width would misplace a line
  nesting: Nesting = Nesting {},
}

// If tabs left some of a header's spaces over, its block's indent might no longer begin with the
// header's. This finds the widths of a tab for which that can't happen.
pub data Nesting {
  divisor: Size = 0,  // the greatest common divisor of the levels that have to become whole tabs
  header_spaces: Size = 0,  // the latest code's level, if that opened a block
  header_has_tabs: Bool = false,
}

// What a row can count for.
pub spec type Evidence = tab_line | space_line | step(Int)

// The plain version: how many of the rows `1..to` give this evidence.
pub spec fn plain_count(roles: [u16], levels: [Int], evidence: Evidence, to: Int) -> Int {
  claim 0 <= result <= max(to - 1, 0)

  if to <= 1 { return 0 }
  (role, above_role) = (roles.get(to - 1) else 0, roles.get(to - 2) else 0)
  (level, above_level) = (levels.get(to - 1) else 0, levels.get(to - 2) else 0)
  is_given = role & continues == 0 and match evidence {
    :tab_line => role & is_tabbed != 0
    :space_line => role & is_tabbed == 0 and level >= min_width
    :step(width) => role & (is_tabbed | regains_level) == 0
      and above_role & level_has_tabs == 0
      and level - above_level == width
  }

  plain_count(roles, levels, evidence, to - 1) + Int(is_given)
}

// The rows' two commonest steps are as common as each other.
pub spec fn has_tied_steps(rows: Rows) -> Bool {
  any one in min_width..=max_width {
    any other in min_width..one { is_commonest_in(rows, one) and is_commonest_in(rows, other) }
  }
}

pub spec fn is_commonest_in(rows: Rows, width: Int) -> Bool {
  count = plain_count(rows.roles, rows.levels, :step(width), rows.roles.size)
  count > 0 and every other in min_width..=max_width {
    plain_count(rows.roles, rows.levels, :step(other), rows.roles.size) <= count
  }
}

// It's the earlier survey, with the votes of the rows `1..to` added.
pub spec fn Survey.has_counted(self, earlier: Survey, rows: Rows, to: Int) -> Bool {
  @tab_lines == earlier.tab_lines + plain_count(rows.roles, rows.levels, :tab_line, to)
    and @space_lines == earlier.space_lines + plain_count(rows.roles, rows.levels, :space_line, to)
    and every width in min_width..=max_width {
      @steps[width] == earlier.steps[width] + plain_count(rows.roles, rows.levels, :step(width), to)
    }
}

// The row is allowed for in what the survey says of all rows.
pub spec fn Survey.has_seen(self, role: u16, level: Int) -> Bool {
  (role & is_tabbed == 0 or @has_tabs)
    and (role & (is_jumbled | level_is_mixed) == 0 or @has_mixed_levels)
    and (role & (is_tabbed | continues) != 0 or level == 0 or @level_divisor > 0)
}

pub spec fn Survey.has_seen_all(self, rows: Rows) -> Bool {
  every at in 1..min(rows.roles.size, rows.levels.size) {
    @has_seen(rows.roles[at], rows.levels[at])
  }
}

// No count is near to overflowing.
pub fn Survey.has_room(self) -> Bool {
  0 <= @tab_lines <= most_lines
    and 0 <= @space_lines <= most_lines
    and @steps.all(count => 0 <= count <= most_lines)
    and @misfits.all(count => 0 <= count <= most_lines)
}

const most_lines = 1 << 55

// Counts each row but the first, which is the one above them and is in `text_above`.
pub fn Survey.add_rows(edit self, text: [u8], text_above: [u8], rows: Rows) {
  require @has_room()
  proved require rows.has_row(0, text_above), rows.are_outlined(text)
  claim never panics
  claim terminates
  claim @has_counted(old self, rows, rows.roles.size)
  claim @ends == old @ends and @has_seen_all(rows)

  prove every at in 0..rows.levels.size { 0 <= rows.levels[at] <= 1 << 48 }

  @add_votes(rows)
  @nesting.add_rows(rows.roles, rows.levels)

  // A tab's width doesn't matter until there's a tab.
  if not @has_tabs { return }
  for nth, at in meetings(rows.roles, rows.lines.spaces) {
    invariant every width in 0..=max_width { 0 <= @misfits[width] <= most_lines + nth }

    proof outline.an_outlined_row(rows, at, text)
    proof if at > 1 { outline.an_outlined_row(rows, at - 1, text) }
    @try_tab_widths(if at == 1 { text_above } else { text }, rows.at(at - 1), text, rows.at(at))
  }
}

inline fn Survey.add_votes(edit self, rows: Rows) {
  proved require @has_room(), rows.roles.size > 0, are_levels(rows.roles, rows.levels)
  claim @has_counted(old self, rows, rows.roles.size)
    and @misfits == old @misfits
    and @ends == old @ends
  claim @has_seen_all(rows)

  spec first = self
  var levels = u64(0), from = 1
  while from < rows.roles.size {
    invariant 1 <= from <= rows.roles.size and @has_counted(first, rows, from)
    invariant every at in 1..from { @will_see(rows.roles[at], rows.levels[at], levels) }

    to = min(from + most_counted, rows.roles.size)
    counts = count(rows.roles, rows.levels, from, to)
    proof sums_unpack(rows.roles, rows.levels, from, to)
    spec before = self
    for width in min_width..max_width + 1 {
      invariant every other in 0..=max_width {
        @steps[other]
          == before.steps[other]
            + if min_width <= other < width { steps_in(counts.steps, other) } else { 0 }
      }

      @steps[width] += steps_in(counts.steps, width)
    }

    @space_lines += Int(counts.lines % one_tab_line)
    @tab_lines += Int(counts.lines / one_tab_line)
    spec counted = self
    spec earlier_levels = levels
    @has_tabs |= counts.flags & u64(is_tabbed) != 0
    @has_mixed_levels |= counts.flags & u64(is_jumbled | level_is_mixed) != 0
    levels |= counts.levels
    if counts.levels >> deep_level != 0 {
      for at in from..to {
        invariant counted.level_divisor == 0 or @level_divisor > 0
        invariant every i in from..at {
          rows.levels[i] < deep_level or not sets_spaces(rows.roles[i]) or @level_divisor > 0
        }

        if rows.levels[at] >= deep_level and sets_spaces(rows.roles[at]) {
          @add_level(rows.levels[at])
        }
      }
    }

    prove every at in 1..to { @will_see(rows.roles[at], rows.levels[at], levels) } by {
      if at < from {
        prove counted.will_see(rows.roles[at], rows.levels[at], earlier_levels)
      } else {
        what_counts_include(counts, rows.roles, rows.levels, at)
      }
    }

    from = to
  }

  levels &= ~(u64(1) << deep_level)
  spec all_levels = levels
  spec before = self
  while levels != 0 {
    invariant @level_divisor > 0
      or (before.level_divisor == 0
        and every k in 1..64 { has_bit(levels, k) == has_bit(all_levels, k) })
    decreases levels

    @add_level(masks.first_set_bit(levels))
    levels = masks.clear_first_set_bit(levels)
  }
}

inline fn steps_in(packed: u64, width: Int) -> Int {
  require min_width <= width <= max_width

  Int((packed >> (8 * (width - min_width))) & 255)
}

inline fn sets_spaces(role: u16) -> Bool { role & (is_tabbed | continues) == 0 }

// `steps` has a byte for each width, from `min_width` up. `levels` has a bit for each level with no
// tab, so that each is divided only once, but the bit `deep_level` stands for all from there on.
data Counts { steps: u64 = 0, levels: u64 = 0, lines: u64 = 0, flags: u64 = 0 }

// `lines` has the lines of spaces in its low half, and those with tabs in its high half.
const one_tab_line = u64(1) << 32
const deep_level = 63

// No count of steps can pass a byte.
const most_counted = 248

inline fn counts_of(above_role: u64, above_level: u64, role: u64, level: u64) -> Counts {
  spec sets_level = role & u64(continues) == 0
  spec has_tab = role & u64(is_tabbed) != 0
  claim result.lines
    == if not sets_level {
      0
    } else if has_tab {
      Int(one_tab_line)
    } else {
      Int(level >= min_width)
    }

  claim result.steps <= 1 << 56
  claim if level <= 1 << 48 and above_level <= 1 << 48 {
    result.steps
      == if sets_level
          and not has_tab
          and role & u64(regains_level) == 0
          and above_role & u64(level_has_tabs) == 0 {
            weight(Int(level) - Int(above_level))
          } else {
            0
          }
  }

  kind = role & u64(is_tabbed | continues)

  // All the other steps are counted in the top byte.
  step = min(level -% above_level -% min_width, 7)
  is_step = kind | (role & u64(regains_level)) | (above_role & u64(level_has_tabs)) == 0
  Counts {
    steps: if is_step { u64(1) << Int(8 * step) } else { 0 },
    levels: if kind == 0 { u64(1) << Int(min(level, deep_level)) } else { 0 },
    lines: if kind == u64(is_tabbed) {
      one_tab_line
    } else if (kind == 0) & (level >= min_width) {
      1
    } else {
      0
    },
    flags: role,
  }
}

inline fn Counts.add(edit self, other: Counts) {
  claim @includes(other) and @includes(old self)
  claim @levels == old @levels | other.levels and @flags == old @flags | other.flags

  @steps +%= other.steps
  @levels |= other.levels
  @lines +%= other.lines
  @flags |= other.flags
}

const lanes = 8

// Counts the rows `from..to`.
simd fn count(roles: [u16], levels: [Int], from: Size, to: Size) -> Counts {
  require roles.size == levels.size, 1 <= from <= to <= roles.size
  proved require to - from <= most_counted
  claim every row in from..to { result.includes(counts_at(roles, levels, row)) }
  claim result.steps == sums(roles, levels, from, to).steps
    and result.lines == sums(roles, levels, from, to).lines

  var steps = [u64(0); lanes]
  var seen = [u64(0); lanes]
  var lines = [u64(0); lanes]
  var flags = [u64(0); lanes]
  var at = from
  while at + lanes <= to {
    invariant from <= at <= to
      and sums(roles, levels, from, at) == Sums { steps: steps.sum(), lines: lines.sum() }
    invariant (at - from) % lanes == 0 and have_all(seen, flags, roles, levels, from, at)

    (some_roles, some_levels) = (roles[at - 1..at + lanes], levels[at - 1..at + lanes])
    for k in 0..lanes {
      invariant sums(roles, levels, from, at + k) == Sums { steps: steps.sum(), lines: lines.sum() }

      spec earlier_seen = seen
      spec earlier_flags = flags
      one = counts_of(
        some_roles[k],
        u64.wrap(some_levels[k]),
        some_roles[k + 1],
        u64.wrap(some_levels[k + 1]),
      )
      steps[k] +%= one.steps
      seen[k] |= one.levels
      lines[k] +%= one.lines
      flags[k] |= one.flags
      proof a_lane_has_more(earlier_seen, earlier_flags, seen, flags, roles, levels, from, at + k)
    }

    at += lanes
  }

  var total = Counts {}
  for k in 0..lanes {
    invariant total.steps == steps[..k].sum() and total.lines == lines[..k].sum()

    prove steps[..k + 1].sum() <= steps.sum() and lines[..k + 1].sum() <= lines.sum()
    total.add(Counts { steps: steps[k], levels: seen[k], lines: lines[k], flags: flags[k] })
  }

  prove every row in from..at { total.includes(counts_at(roles, levels, row)) } by {
    lane = (row - from) % lanes
    prove total.includes(Counts { levels: seen[lane], flags: flags[lane] })
  }

  for rest in at..to {
    invariant every row in from..rest { total.includes(counts_at(roles, levels, row)) }
    invariant sums(roles, levels, from, rest) == Sums { steps: total.steps, lines: total.lines }

    one = counts_of(
      roles[rest - 1],
      u64.wrap(levels[rest - 1]),
      roles[rest],
      u64.wrap(levels[rest]),
    )
    prove sums(roles, levels, from, rest + 1)
      == Sums { steps: total.steps + one.steps, lines: total.lines + one.lines }
    total.add(one)
  }

  total
}

fn Survey.add_level(edit self, spaces: Size) {
  claim @level_divisor > 0 or (spaces == 0 and old @level_divisor == 0)

  @level_divisor = @level_divisor.gcd(spaces)
  if spaces >= min_width and (@narrowest == 0 or spaces < @narrowest) { @narrowest = spaces }
}

fn Nesting.add_rows(edit self, roles: [u16], levels: [Int]) {
  proved require are_levels(roles, levels)
  claim never panics
  claim terminates

  // If the row above was cut off by the end of its piece, it may since have become a header.
  if roles.first() is some(role) and role & leads_into_block != 0 and not is_passed_over(role) {
    (@header_spaces, @header_has_tabs) = (levels[0], role & level_has_tabs != 0)
  }

  for at in block_edges(roles) {
    (role, level) = (roles[at], levels[at])
    if is_passed_over(role) { continue }

    has_tabs = role & level_has_tabs != 0
    begins_block = (roles[at - 1] & leads_into_block != 0) & (role & continues == 0)
    if begins_block & (has_tabs == @header_has_tabs) & (0 < @header_spaces < level) {
      @add_level(@header_spaces)

      // Spaces after tabs are converted all or not at all, so the block could stay behind.
      if has_tabs { @add_level(level) }
    }

    (@header_spaces, @header_has_tabs) = (level, has_tabs)
  }
}

inline fn Nesting.add_level(edit self, spaces: Size) {
  if @divisor == 0 or spaces % @divisor != 0 { @divisor = @divisor.gcd(spaces) }
}

// Returns the positions of the rows that open a block or follow one that does.
simd fn block_edges(roles: [u16]) -> List<Int> {
  claim every at in result { 1 <= at < roles.size }

  blocks.positions_where(1, roles.size, at => (roles[at - 1] | roles[at]) & leads_into_block != 0)
}

// Where a line of spaces meets a line with tabs, their punctuation shows how wide a tab was.
// Returns the positions of the rows that may do that with the one above.
simd fn meetings(roles: [u16], spaces: [Int]) -> List<Int> {
  require roles.size == spaces.size
  claim every at in result { 1 <= at < roles.size }

  blocks.positions_where(1, roles.size, at => {
    (above, role) = (roles[at - 1], roles[at])
    (above & continues == 0)
      & ((above ^ role) & is_tabbed != 0)
      & ((above & may_run_on != 0) | (spaces[at - 1] | spaces[at] >= min_width))
  })
}

// A block goes deeper, the next statement doesn't, and a wrapped line lines up with the one
// above or after its `(`. A bracket that closes a list needn't.
fn Survey.try_tab_widths(edit self, text_above: [u8], above: Row, text: [u8], row: Row) {
  proved require above.is_in(text_above), row.is_in(text), row.start < row.ink_end
  proved require every width in 0..=max_width { @misfits[width] <= 2 * most_lines }
  claim never panics
  claim terminates
  claim self == Survey { ..old self, misfits: @misfits }
  claim every width in 0..=max_width {
    (old @misfits)[width] <= @misfits[width] <= (old @misfits)[width] + 1
  }

  (code, tail) = above.code(text_above)
  is_wrapped = tail == :runs_on and row.has(is_tabbed)
  spaces = (if row.has(is_tabbed) { above } else { row }).indent.spaces
  if tail == :silent or (spaces < min_width and not is_wrapped) { return }

  closes = text[row.ink_start(text)] is '}' | ']' | ')'
  for width in min_width..max_width + 1 {
    shift = row.column(text, width) - above.column(text_above, width)
    fits = match tail {
      :opens_block | :opens_list => if closes { shift == 0 } else { shift > 0 }
      :ends_statement => if closes { shift < 0 } else { shift <= 0 }
      :runs_on => not is_wrapped or closes or shift == 0 or code.get(shift - 1) == '('
      :silent => true
    }

    @misfits[width] += Int(not fits)
  }
}

pub fn Survey.lines_ending_in(self, ending: Ending) -> Int { @ends.counts[Int(ending)] }
