// The view from inside the verbatim regions. Their lines get no rows, but what they're indented
// with can stop the rest of the file from being converted.
import ./blocks
import ./outline { Outline }
import ./roles { continues, continues_jumbled_level, has_comment }
import ./rows { Indent }
import ./shapes { Shape }

// What the verbatim lines are indented with, but for those that are only lined up or a # comment.
pub data VerbatimCode { has_spaces: Bool = false, has_tabs: Bool = false }

fn VerbatimCode.add(edit self, shape: Shape, indent: Indent) {
  @has_spaces |= indent.spaces > 0 or shape.blanks == :jumbled
  @has_tabs |= indent.tabs > 0
}

// A verbatim line may be lined up with another, so this outline follows them as it would any
// others.
pub data Interior {
  outline: Outline = Outline(),
  code: VerbatimCode = VerbatimCode {},
  lined_up_or_code: VerbatimCode = VerbatimCode {},
  has_unsure_line: Bool = false,  // one that's lined up, but may only look deeper than its level
}

// It takes a later round to tell whether an unsure line is a statement. By then, some of its block
// would have been converted, and a verbatim line that was lined up could stop the rest.
pub fn Interior.verbatim_code(self) -> VerbatimCode {
  if @has_unsure_line { @lined_up_or_code } else { @code }
}

// Notes each row but the first.
pub simd fn Interior.add_rows(edit self, roles: [u16]) {
  claim never panics
  claim terminates

  if not blocks
      .positions_where(1, roles.size, at => continues_jumbled_level(roles[at]))
      .is_empty() {
    @has_unsure_line = true
  }
}

pub fn Interior.add(edit self, shape: Shape, indent: Indent) {
  proved require indent.tabs <= 1 << 48, indent.spaces <= 1 << 48

  above = @outline.state()
  role = @outline.follow_line(shape, indent)
  if role & has_comment != 0 and shape.hash is :lone_comment | :doubtful_lone_comment { return }

  @lined_up_or_code.add(shape, indent)
  if role & continues == 0 {
    @code.add(shape, indent)
    return
  }

  // Its tabs may stand for some of the level's spaces.
  hangs = above.lead == :runs_on or above.is_in_comment
  may_be_as_deep = not hangs and indent.tabs + indent.spaces <= @outline.code_level.spaces
  @has_unsure_line |= may_be_as_deep or continues_jumbled_level(role)
}
