// The only way that a text is rewritten. Whatever its caller asks for, a Patch can't add, drop or
// reorder a byte that isn't whitespace.

pub spec fn ink_of(text: [u8]) -> [u8] { text.filter(byte => byte is not ' ' | '\t' | '\r' | '\n') }

fn is_whitespace(bytes: [u8]) -> Bool { bytes.all(byte => byte is ' ' | '\t' | '\r' | '\n') }

// A copy of `source` that's being made from front to back.
pub type Patch { pub readonly source: [u8], done: Size, output: List<u8> }
  claim @done <= @source.size and ink_of(@output) == ink_of(@source[..@done])

pub fn Patch.new(source: [u8]) -> Patch {
  claim result.source == source

  Patch { source, done: 0, output: [] }
}

// Replaces `source[from..to]`, which has to come after all earlier replacements.
pub fn Patch.replace(edit self, from: Size, to: Size, replacement: [u8]) {
  claim @source == old @source

  if not is_whitespace(@source[from..to]) or not is_whitespace(replacement) {
    panic("an edit would change more than whitespace")
  }

  if @done == 0 { @output.reserve(@source.size) }
  @output.extend(@source[@done..from])
  @output.extend(replacement)
  @done = to
}

pub fn Patch.finish(take self) -> List<u8> {
  claim ink_of(result) == ink_of(old @source)

  var output = take @output
  output.extend(@source[@done..])
  output
}
