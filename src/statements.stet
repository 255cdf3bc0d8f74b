// Finds the lines that begin a script's statements, as Python would. Punctuation alone can't tell
// them from wrapped lines. The lexer passes on just the code, so strings and comments have no say.
import ./endings { past }

// The width of an indent with tabs of 8, and with tabs of 1. Python wants both to agree.
data Depth { wide: Int = 0, narrow: Int = 0 }

fn Depth.of(margin: [u8]) -> Depth {
  claim never panics
  claim terminates

  var depth = Depth {}
  for at, byte in margin {
    invariant 0 <= depth.wide <= 8 * at and 0 <= depth.narrow <= 8 * at

    depth = match byte {
      ' ' => Depth { wide: depth.wide + 1, narrow: depth.narrow + 1 }
      '\t' => Depth { wide: depth.wide / 8 * 8 + 8, narrow: depth.narrow + 1 }
      else => Depth {}
    }
  }

  depth
}

// What a piece needs to know of those before it.
pub type Script {
  pub readonly starts: List<Bool> = [],  // for each byte of the piece, whether such a line starts
  open_brackets: Size = 0,
  is_due: Bool = true,        // whether the next line of code begins a statement
  opens_block: Bool = false,  // whether the latest statement ended in a colon
  has_c_comment: Bool = false,
  latest: Depth = Depth {},
}

pub fn Script.new() -> Script { Script {} }

// Its count isn't near to overflowing.
pub fn Script.has_room(self) -> Bool { @open_brackets <= 1 << 55 }

pub fn Script.begin_piece(edit self, text: [u8]) {
  @starts = List.filled(text.size, false)
  @begin_line(text, 0)
}

const spacing = ascii_set(" \t\u{c}")

// Goes through the bracket, colon, backslash or line ending at `at`, and returns its end.
pub inline fn Script.pass_sign(edit self, text: [u8], at: Size) -> Size {
  proved require at < text.size
  claim at < result <= text.size

  match text[at..] {
    ['(' | '[' | '{', ..] => @open_brackets += 1
    [')' | ']' | '}', ..] => if @open_brackets > 0 { @open_brackets -= 1 }
    [':', ..] if @open_brackets == 0 =>
      @opens_block = text.get(text.skip(at + 1, spacing)) is some('\r' | '\n' | '#' | '\\')
    ['\\', '\r' | '\n', ..] => return @begin_line(text, past(text, at + 1))
    ['\r' | '\n', ..] => {
      @is_due = @open_brackets == 0
      return @begin_line(text, past(text, at))
    }
    else => {}
  }

  at + 1
}

// Returns `start`.
fn Script.begin_line(edit self, text: [u8], start: Size) -> ignorable Size {
  proved require start <= text.size
  claim result == start

  if not @is_due or @has_c_comment { return start }

  ink_start = text.skip(start, spacing)
  depth = Depth.of(text[start..ink_start])
  match text[ink_start..] {
    [] | ['\r' | '\n' | '#', ..] => return start
    ['\\', '\r' | '\n', ..] if depth.wide == 0 => return start
    ['/', '*', ..] => {
      @has_c_comment = true
      return start
    }
    else => @is_due = false
  }

  // In Python that would be an error, and in another language it may be a wrapped line.
  if depth.wide > @latest.wide and depth.narrow > @latest.narrow and not @opens_block {
    return start
  }

  (@starts[start], @latest, @opens_block) = (true, depth, false)
  start
}
