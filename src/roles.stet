// The rule that gives one line its role: it either sets a level, or continues the latest code and
// is only lined up with that. `State.pass` is the rule, and `look_up` finds its answers in a table.
part specs/hash_comments

import ./comments { comment_from, differ_in_end, has_doubtful_words, is_directive_line }
import ./shapes { Blanks, Shape, shape_count, shape_of_ink, shapes_per_boundary }

// How the latest code ended, as far as that matters here.
pub type Lead = other | opens_block | runs_on

// The first two pass over a line that's only a # comment.
pub data State {
  lead: Lead = :other,
  level: Blanks = :no_tabs,       // what the latest code's level is made of
  is_in_comment: Bool = false,    // whether a /* is still open
  is_in_directive: Bool = false,  // whether a C directive goes on in the next line
}

// A state is packed as a number whose digits are its fields, from `lead` down. That's doubled, so
// that the table can use the lowest bit for whether the next line is deeper.
const packed_state_limit = 3 * 4 * 2 * 2 * 2

pub spec fn is_packed_state(packed: Int) -> Bool {
  0 <= packed < packed_state_limit and packed % 2 == 0
}

pub fn State.packed(self) -> u16 {
  number = ((Int(@lead) * 4 + Int(@level)) * 2 + Int(@is_in_comment)) * 2 + Int(@is_in_directive)
  u16(2 * number)
}

pub fn State.unpacked(packed: Size) -> State {
  require packed < packed_state_limit

  number = packed / 2
  State {
    lead: Lead.all[number / 16],
    level: Blanks.all[number / 4 % 4],
    is_in_comment: number / 2 % 2 == 1,
    is_in_directive: number % 2 == 1,
  }
}

// The state below a line that has this role.
pub inline fn State.after(role: u16) -> State {
  require role & state_bits < packed_state_limit

  State.unpacked(role & state_bits)
}

// A line's role is the packed state below it, and these flags.
pub const state_bits = u16(126)
pub const regains_level = u16(1)     // It looks lined up, but begins a statement.
pub const keeps_level = u16(1) << 7  // The latest code's level stays as it was.
pub const has_comment = u16(1) << 8  // a # comment
pub const continues = u16(1) << 9
pub const is_tabbed = u16(1) << 10
pub const is_jumbled = u16(1) << 11

// Its level is its own indent, or that of what it continues.
pub const level_has_tabs = u16(1) << 12
pub const level_is_mixed = u16(1) << 13
pub const may_run_on = u16(1) << 14
pub const leads_into_block = u16(1) << 15  // The latest code opens a block.

// Returns the role of the next line. `is_deeper` compares its indent with the latest code's level.
pub fn State.pass(self, shape: Shape, is_deeper: Bool) -> u16 {
  claim never panics
  claim is_packed_state(result & state_bits)
  claim (result & is_jumbled != 0) == (shape.blanks == :jumbled)
  claim (result & is_tabbed != 0) == (shape.blanks != :no_tabs)
  claim result & continues != 0 or (result & level_is_mixed != 0) == (shape.blanks == :mixed)
  claim result & continues == 0 or ((is_deeper or @is_in_comment) and result & keeps_level != 0)
  claim result & has_comment == 0 or shape.hash != :nothing
  claim result & continues == 0 or shape.boundary != :begins_statement
  claim result & continues != 0 or shape.boundary == :begins_statement or not @is_in_comment

  // Spaces after tabs are for alignment, unless they're what a block is indented with.
  hangs = @lead == :runs_on
  aligns = shape.blanks == :mixed and @lead != :opens_block and @level != :mixed
  looks_lined_up = is_deeper and shape.blanks != :jumbled and (hangs or aligns)
  is_continuation = (looks_lined_up or @is_in_comment) and shape.boundary != :begins_statement
  level = if is_continuation { @level } else { shape.blanks }

  begins_in_c = @is_in_directive or (is_continuation and @is_in_comment)
  hash: shapes.Hash = if begins_in_c { :nothing } else { shape.hash }
  is_lone_comment = hash is :lone_comment | :doubtful_lone_comment

  // If a comment is really code, it may have finished the statement, as in `for i = 1, #list do`.
  doubted: Lead = if is_continuation { :runs_on } else { :other }
  after = State {
    lead: match hash {
      :nothing | :begins_directive => match shape.close {
        :other => :other
        :opens_block => :opens_block
        :runs_on | :backslash => :runs_on
      }
      :lone_comment => @lead
      :doubtful_lone_comment => if @lead == :runs_on { doubted } else { @lead }
      :after_other => :other
      :after_opens_block => :opens_block
      :after_runs_on => :runs_on
      :after_runs_on_or_ended => doubted
    },
    level: if is_lone_comment { @level } else { level },
    is_in_comment: match shape.boundary {
      :neither => @is_in_comment
      :opens_comment => hash is :nothing | :begins_directive
      :ends_comment | :begins_statement => false
    },
    is_in_directive: (@is_in_directive or hash == :begins_directive) and shape.close == :backslash,
  }

  after.packed()
    | flag(regains_level, looks_lined_up and not is_continuation)
    | flag(keeps_level, is_continuation or is_lone_comment)
    | flag(has_comment, hash is not :nothing | :begins_directive)
    | flag(continues, is_continuation)
    | flag(is_tabbed, shape.blanks != :no_tabs)
    | flag(is_jumbled, shape.blanks == :jumbled)
    | flag(level_has_tabs, level != :no_tabs)
    | flag(level_is_mixed, level == :mixed)
    | flag(may_run_on, after.lead == :runs_on)
    | flag(leads_into_block, after.lead == :opens_block)
}

// Returns whether the line is only a # comment, and isn't lined up.
pub inline fn is_passed_over(role: u16) -> Bool { role & (keeps_level | continues) == keeps_level }

// Returns whether the line continues one with a jumbled indent. Such an indent is taken to be only
// its tabs, though it may be deeper.
pub inline fn continues_jumbled_level(role: u16) -> Bool {
  claim if is_packed_state(role & state_bits) {
    result == (role & continues != 0 and State.after(role).level == :jumbled)
  }

  // A packed level has two bits to itself, and `:jumbled` sets both. So one mask can test many
  // roles at once, with nothing unpacked.
  wanted = continues | State { level: :jumbled }.packed()
  role & wanted == wanted
}

pub fn flag(bit: u16, is_set: Bool) -> u16 {
  if is_set { bit } else { 0 }
}

// For each shape, there's an entry for each state with a line that's deeper, and one that isn't.
pub const entries_per_shape = packed_state_limit
pub const entries_per_boundary = shapes_per_boundary * entries_per_shape

type RoleTable { roles: List<u16> }
  claim @roles.size == shape_count * entries_per_shape
  claim every at in 0..@roles.size { @roles[at] == role_at(at) }

fn role_at(at: Size) -> u16 {
  require at < shape_count * entries_per_shape

  State.unpacked(at % entries_per_shape).pass(Shape.numbered(at / entries_per_shape), at % 2 == 1)
}

fn RoleTable.new() -> RoleTable {
  RoleTable { roles: List.filled_by(shape_count * entries_per_shape, at => role_at(at)) }
}

const role_table = RoleTable()

// `entry` is where the line's shape begins in the table, and `state` is packed.
pub inline fn look_up(entry: u16, state: Int, is_deeper: Bool) -> u16 {
  proved require entry % entries_per_shape == 0, entry / entries_per_shape < shape_count
  proved require is_packed_state(state)
  claim result == State.unpacked(state).pass(Shape.numbered(entry / entries_per_shape), is_deeper)

  at = Int(entry) + state + Int(is_deeper)
  prove (at % 2 == 1) == is_deeper
  role_table.roles[at]
}
