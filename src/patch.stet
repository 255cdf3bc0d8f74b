// The only way that a text is rewritten. Whatever its caller asks for, a Patch can't add, drop or
// reorder a byte that isn't whitespace, change a verbatim region or the blanks in a literal, or
// take a blank from after a backslash.
import ./endings { Ending }
import ./literals { Literal, is_inside }
import ./specs/plain_bytes { ends_line, is_blank, is_break, is_ink }
import ./specs/plain_indents { indents_of }
import ./verbatim { ends_in_region, has_same_regions, is_in_region }

pub spec fn ink_of(text: [u8]) -> [u8] { text.filter(byte => byte is not ' ' | '\t' | '\r' | '\n') }

// What holds of a text, or of some whole lines of one, and its mended form.
pub spec fn is_faithful(text: [u8], mended: [u8], starts_verbatim: Bool) -> Bool {
  ink_of(mended) == ink_of(text)
    and has_same_regions(text, mended, starts_verbatim)
    and (not ends_line(text) or ends_line(mended))
}

fn is_whitespace(bytes: [u8]) -> Bool {
  claim result == every byte in bytes { not is_ink(byte) }

  bytes.all(byte => byte is ' ' | '\t' | '\r' | '\n')
}

// A copy of `source` that's being made from front to back.
pub type Patch {
  pub readonly source: [u8],
  pub readonly starts_verbatim: ProofOnly<Bool>,
  pub readonly literals: ProofOnly<List<Literal>>,
  pub readonly keeps_indents: ProofOnly<Bool>,
  pub readonly done: Size = 0,
  pub readonly output: List<u8> = [],
}
  claim @done <= @source.size and is_faithful(@source[..@done], @output, @starts_verbatim)
  // It has stopped where no marker can go on.
  claim @done == @source.size
    or (ends_in_whitespace(@source[..@done]) and ends_in_whitespace(@output))
  claim if @keeps_indents {
    indents_of(@output) == indents_of(@source[..@done])
      and (@done == @source.size or ends_line(@source[..@done]))
  }
  claim every method { @keeps_indents == old @keeps_indents }
  claim every method {
    @source == old @source
      and @starts_verbatim == old @starts_verbatim
      and @literals == old @literals
  }

spec fn ends_in_whitespace(text: [u8]) -> Bool {
  text.is_empty() or not is_ink(text[text.size - 1])
}

pub fn Patch.new(
  source: [u8],
  starts_verbatim: ProofOnly<Bool>,
  literals: ProofOnly<List<Literal>>,
  keeps_indents: ProofOnly<Bool>,
) -> Patch {
  claim result.source == source
    and result.starts_verbatim == starts_verbatim
    and result.literals == literals
  claim result.keeps_indents == keeps_indents and result.done == 0 and result.output.is_empty()

  Patch { source, starts_verbatim, literals, keeps_indents }
}

// Replaces `source[from..to]`, which has to come after all earlier replacements.
pub fn Patch.replace(edit self, from: Size, to: Size, replacement: [u8]) {
  require @done <= from < to <= @source.size
  proved require not is_in_region(@source, @starts_verbatim, from)
  proved require (every at in from..to { not is_ink(@source[at]) }),
    every byte in replacement { not is_ink(byte) }

  // A blank after a backslash stays, or the backslash could join its line to the next.
  proved require from == 0 or @source[from - 1] != '\\' or not is_blank(@source[from])

  // In a string or a here-document, only an ending may be replaced, and only by another.
  proved require every at in from..to {
    not is_inside(@literals, at)
      or (is_break(@source[at]) and every byte in replacement { is_break(byte) })
  }

  // It doesn't join what was apart, and it may change an indent only if those aren't to be kept.
  proved require if is_break(@source[to - 1]) {
    not replacement.is_empty() and ends_line(replacement)
  } else {
    to == @source.size or not (replacement.is_empty() or @keeps_indents)
  }

  claim never panics
  claim @done == to and @output == old @output + @source[old @done..from] + replacement

  if not is_whitespace(@source[from..to]) or not is_whitespace(replacement) {
    panic("an edit would change more than whitespace")
  }

  proof verbatim.an_edit_keeps_regions(
    @source, @starts_verbatim, @done, @output, from, to, replacement,
  )
  proof if @keeps_indents {
    plain_indents.an_edit_of_an_end_keeps_indents(@source, @done, @output, from, to, replacement)
  }

  proof ink_is_kept(@source, @done, @output, from, to, replacement)
  if @done == 0 { @output.reserve(@source.size) }
  @output.extend(@source[@done..from])
  @output.extend(replacement)
  @done = to
}

proof fn ink_is_kept(text: [u8], done: Int, output: [u8], from: Int, to: Int, replacement: [u8]) {
  require 0 <= done <= from <= to <= text.size, ink_of(output) == ink_of(text[..done])
  require (every at in from..to { not is_ink(text[at]) }),
    every byte in replacement { not is_ink(byte) }
  claim ink_of(output + text[done..from] + replacement) == ink_of(text[..to])

  prove ink_of(text[from..to]).is_empty() and ink_of(replacement).is_empty()
}

pub fn Patch.finish(take self) -> List<u8> {
  claim result == old @output + (old @source)[old @done..]
  claim is_faithful(old @source, result, old @starts_verbatim)
  claim if old @keeps_indents { indents_of(result) == indents_of(old @source) }

  spec rest = @source[@done..]
  proof if @keeps_indents and @done < @source.size {
    plain_indents.indents_of_join(@source[..@done], rest)
    plain_indents.indents_of_join(@output, rest)
  }

  proof verbatim.parts_keep_regions(@source[..@done], @output, rest, rest, @starts_verbatim)
  var output = take @output
  output.extend(@source[@done..])
  output
}

// The same, and then it adds a final newline.
pub fn Patch.finish_with(take self, ending: Ending) -> List<u8> {
  proved require not ends_in_region(@source, @starts_verbatim)
  claim result == old @output + (old @source)[old @done..] + ending.bytes.bytes
  claim is_faithful(old @source, result, old @starts_verbatim)
  claim if old @keeps_indents { indents_of(result) == indents_of(old @source) }

  var output = @finish()
  output.extend(ending.bytes)
  output
}

// A text may be mended a few lines at a time.
pub proof fn pieces_are_faithful(text: [u8], mended: [u8], piece: [u8], mended_piece: [u8]) {
  require is_faithful(text, mended, false), ends_line(text)
  require is_faithful(piece, mended_piece, verbatim.ends_in_region(text, false))
  claim is_faithful(text + piece, mended + mended_piece, false)
  claim if indents_of(mended) == indents_of(text)
      and indents_of(mended_piece) == indents_of(piece) {
    indents_of(mended + mended_piece) == indents_of(text + piece)
  }

  claim verbatim.ends_in_region(text + piece, false)
    == verbatim.ends_in_region(piece, verbatim.ends_in_region(text, false))

  verbatim.parts_keep_regions(text, mended, piece, mended_piece, false)
  plain_indents.indents_of_join(text, piece)
  plain_indents.indents_of_join(mended, mended_piece)
}
