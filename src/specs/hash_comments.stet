// How a `#` comment ends has no say in how its line, or any later one, is indented.
//
// These are about the plain reading of one line, which the scan is proved to agree with. They leave
// out a line that begins inside a C comment or directive, where a `#` begins no comment.
part of roles

// Two lines whose comments differ only after their first character, and not in a quote, have the
// same role, and pass on the same outline. Their code is the same, and as sure, so they're the same
// evidence too. Neither may be a C directive.
pub proof fn a_comments_end_changes_nothing(
  one: [u8],
  other: [u8],
  same_size: Size,
  blanks: Blanks,
  state: State,
  is_deeper: Bool,
) {
  require differ_in_end(one, other, same_size)
  require comment_from(one, 0) is some(start) and start + 2 <= same_size
  require comment_from(one, 0) != 0 or not (is_directive_line(one) or is_directive_line(other))

  spec start = comment_from(one, 0) else 0
  spec role = state.pass(shape_of_ink(one, blanks), is_deeper)
  claim comment_from(other, 0) == start and other[..start] == one[..start]
  claim has_doubtful_words(other, start + 1, other.size)
    == has_doubtful_words(one, start + 1, one.size)
  claim if role & has_comment != 0 { state.pass(shape_of_ink(other, blanks), is_deeper) == role }

  comments.comments_begin_alike(one, other, same_size, 0, start)
  comments.comments_are_doubted_alike(one, other, same_size, start)
  a_comment_hides_the_close(
    state,
    shape_of_ink(one, blanks),
    shape_of_ink(other, blanks),
    is_deeper,
  )
}

proof fn a_comment_hides_the_close(state: State, one: Shape, other: Shape, is_deeper: Bool) {
  require one.blanks == other.blanks, one.hash == other.hash
  require (one.boundary == :begins_statement) == (other.boundary == :begins_statement)
  claim if state.pass(one, is_deeper) & has_comment != 0 {
    state.pass(other, is_deeper) == state.pass(one, is_deeper)
  }
}

// The harm would be a block whose first statement is taken for a wrapped line, and stays behind
// when the rest moves. Whatever a comment says, the next line can be wrapped only if the code ran
// on.
pub proof fn a_comment_wraps_no_line(ink: [u8], blanks: Blanks, state: State, is_deeper: Bool) {
  spec role = state.pass(shape_of_ink(ink, blanks), is_deeper)
  claim if role & has_comment != 0 and comment_from(ink, 0) is some(start) {
    after = State.after(role)
    ran_on = if ink[..start].trim_end().last() is some(byte) {
      byte is ',' | '\\' | '&' | '+'
    } else {
      state.lead == :runs_on
    }

    (ran_on or after.lead != :runs_on) and not after.is_in_comment and not after.is_in_directive
  }

  what_a_comment_passes_on(state, shape_of_ink(ink, blanks), is_deeper)
}

proof fn what_a_comment_passes_on(state: State, shape: Shape, is_deeper: Bool) {
  spec role = state.pass(shape, is_deeper)
  spec after = State.after(role)
  claim if role & has_comment != 0 {
    not after.is_in_directive
      and not after.is_in_comment
      and (after.lead != :runs_on
        or shape.hash is :after_runs_on | :after_runs_on_or_ended
        or (shape.hash is :lone_comment | :doubtful_lone_comment and state.lead == :runs_on))
  }
}

// Those cover every line whose `#` is a comment by the rule in README.md.
pub proof fn a_comment_is_known_for_one(ink: [u8], blanks: Blanks, state: State, is_deeper: Bool) {
  require comment_from(ink, 0) is not none
  require comment_from(ink, 0) != 0 or not is_directive_line(ink)

  claim state.is_in_comment
    or state.is_in_directive
    or state.pass(shape_of_ink(ink, blanks), is_deeper) & has_comment != 0
}
