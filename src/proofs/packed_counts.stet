// Why counts that are packed into a word, and added in lanes, come out as the plain ones.
part of survey

spec fn are_levels(roles: [u16], levels: [Int]) -> Bool {
  roles.size == levels.size and every at in 0..levels.size { 0 <= levels[at] <= 1 << 48 }
}

// What a step of this width adds to the packed counts.
spec fn weight(width: Int) -> Int {
  match width {
    2 => 1
    3 => 1 << 8
    4 => 1 << 16
    5 => 1 << 24
    6 => 1 << 32
    7 => 1 << 40
    8 => 1 << 48
    else => 1 << 56
  }
}

spec fn counts_at(roles: [u16], levels: [Int], at: Int) -> Counts {
  counts_of(
    roles.get(at - 1) else 0,
    u64.wrap(levels.get(at - 1) else 0),
    roles.get(at) else 0,
    u64.wrap(levels.get(at) else 0),
  )
}

spec data Sums { steps: Int, lines: Int }

spec fn sums(roles: [u16], levels: [Int], from: Int, to: Int) -> Sums {
  claim 0 <= result.steps <= max(to - from, 0) * (1 << 56)
    and 0 <= result.lines <= max(to - from, 0) * (1 << 32)
  decreases max(to - from, 0)

  if to <= from { return Sums { steps: 0, lines: 0 } }
  (earlier, last) = (sums(roles, levels, from, to - 1), counts_at(roles, levels, to - 1))
  Sums { steps: earlier.steps + last.steps, lines: earlier.lines + last.lines }
}

spec fn count_between(roles: [u16], levels: [Int], evidence: Evidence, from: Int, to: Int) -> Int {
  plain_count(roles, levels, evidence, to) - plain_count(roles, levels, evidence, from)
}

proof fn counts_are_few(roles: [u16], levels: [Int], evidence: Evidence, from: Int, to: Int) {
  require from <= to
  claim 0 <= count_between(roles, levels, evidence, from, to) <= to - from
  decreases to - from

  if from < to { counts_are_few(roles, levels, evidence, from, to - 1) }
}

// Adding one step adds to its byte alone, as long as that has room.
proof fn a_step_is_added(packed: u64, step: Int, width: Int) {
  require min_width <= width <= max_width, packed + weight(step) < 1 << 64
  require not (min_width <= step <= max_width) or steps_in(packed, step) < 255
  claim steps_in(u64(packed + weight(step)), width) == steps_in(packed, width) + Int(step == width)
}

proof fn sums_unpack(roles: [u16], levels: [Int], from: Int, to: Int) {
  require are_levels(roles, levels), 1 <= from <= to <= roles.size, to - from <= most_counted

  spec packed = sums(roles, levels, from, to)
  claim packed.lines
    == count_between(roles, levels, :space_line, from, to)
      + one_tab_line * count_between(roles, levels, :tab_line, from, to)
  claim 0 <= count_between(roles, levels, :space_line, from, to) <= most_counted
  claim every width in min_width..=max_width {
    steps_in(u64(packed.steps), width) == count_between(roles, levels, :step(width), from, to)
  }

  decreases to - from

  if from < to {
    sums_unpack(roles, levels, from, to - 1)
    earlier = u64(sums(roles, levels, from, to - 1).steps)
    step = levels[to - 1] - levels[to - 2]
    counts_are_few(roles, levels, :step(step), from, to - 1)
    prove every width in min_width..=max_width {
      steps_in(u64(packed.steps), width) == count_between(roles, levels, :step(width), from, to)
    } by {
      a_step_is_added(earlier, step, width)
    }
  }
}

pub proof fn a_step_is_a_line_of_spaces(roles: [u16], levels: [Int], width: Int, to: Int) {
  require width >= min_width, every level in levels { level >= 0 }
  claim plain_count(roles, levels, :step(width), to) <= plain_count(roles, levels, :space_line, to)

  if to > 1 { a_step_is_a_line_of_spaces(roles, levels, width, to - 1) }
}

spec fn Counts.includes(self, other: Counts) -> Bool {
  @levels & other.levels == other.levels and @flags & other.flags == other.flags
}

// Each of the rows `from..to` is in its lane.
spec fn have_all(
  seen: [u64; lanes],
  flags: [u64; lanes],
  roles: [u16],
  levels: [Int],
  from: Int,
  to: Int,
) -> Bool {
  every row in from..to {
    Counts { levels: seen[(row - from) % lanes], flags: flags[(row - from) % lanes] }.includes(
      counts_at(roles, levels, row)
    )
  }
}

proof fn a_lane_has_more(
  seen: [u64; lanes],
  flags: [u64; lanes],
  new_seen: [u64; lanes],
  new_flags: [u64; lanes],
  roles: [u16],
  levels: [Int],
  from: Int,
  to: Int,
) {
  require from <= to, have_all(seen, flags, roles, levels, from, to)

  spec one = counts_at(roles, levels, to)

  require every lane in 0..lanes {
    if lane == (to - from) % lanes {
      new_seen[lane] == seen[lane] | one.levels and new_flags[lane] == flags[lane] | one.flags
    } else {
      new_seen[lane] == seen[lane] and new_flags[lane] == flags[lane]
    }
  }

  claim have_all(new_seen, new_flags, roles, levels, from, to + 1)
}

// The survey will have seen the row once it has the levels that are bits of `levels`.
spec fn Survey.will_see(self, role: u16, level: Int, levels: u64) -> Bool {
  @has_seen(role, if level < deep_level and has_bit(levels, level) { 0 } else { level })
}

proof fn what_counts_include(counts: Counts, roles: [u16], levels: [Int], at: Int) {
  require are_levels(roles, levels),
    1 <= at < roles.size,
    counts.includes(counts_at(roles, levels, at))
  claim roles[at] & is_tabbed == 0 or counts.flags & u64(is_tabbed) != 0
  claim roles[at] & (is_jumbled | level_is_mixed) == 0
    or counts.flags & u64(is_jumbled | level_is_mixed) != 0
  claim not sets_spaces(roles[at]) or has_bit(counts.levels, min(levels[at], deep_level))
}
