// Finds the lines that begin a script's statements, as Python would. Punctuation alone can't tell
// them from wrapped lines. The lexer passes on just the code, so strings and comments have no say.
import ./endings { past }
import ./structure as structures { Depth, Structure }

// The margin of a block's first statement.
data Block { margin: List<u8> = [], depth: Depth = Depth {} }

// What a piece needs to know of those before it.
pub type Script {
  pub readonly starts: List<Bool> = [],  // for each byte of the piece, whether such a line starts
  pub readonly structure: Structure = Structure {},  // what the piece adds to it
  open_brackets: Size = 0,
  is_due: Bool = true,        // whether the next line of code begins a statement
  opens_block: Bool = false,  // whether the latest statement ended in a colon
  has_c_comment: Bool = false,
  // Those after the current one have closed. They're kept so that no pair is added over and over.
  blocks: List<Block> = [Block {}],
  current: Size = 0,
}
  claim @current < @blocks.size

pub fn Script.new() -> Script { Script {} }

// Its count isn't near to overflowing.
pub fn Script.has_room(self) -> Bool { @open_brackets <= 1 << 55 }

pub fn Script.begin_piece(edit self, text: [u8]) {
  (@starts, @structure) = (List.filled(text.size, false), Structure {})
  @begin_line(text, 0)
}

const spacing = ascii_set(" \t\u{c}")

// Goes through the bracket, colon, backslash or line ending at `at`, and returns its end.
pub inline fn Script.pass_sign(edit self, text: [u8], at: Size) -> Size {
  proved require at < text.size
  claim at < result <= text.size

  match text[at..] {
    ['(' | '[' | '{', ..] => @open_brackets += 1
    [')' | ']' | '}', ..] => if @open_brackets > 0 { @open_brackets -= 1 }
    [':', ..] if @open_brackets == 0 =>
      @opens_block = text.get(text.skip(at + 1, spacing)) is some('\r' | '\n' | '#' | '\\')
    ['\\', '\r' | '\n', ..] => return @begin_line(text, past(text, at + 1))
    ['\r' | '\n', ..] => {
      @is_due = @open_brackets == 0
      return @begin_line(text, past(text, at))
    }
    else => {}
  }

  at + 1
}

// Returns `start`.
fn Script.begin_line(edit self, text: [u8], start: Size) -> ignorable Size {
  proved require start <= text.size
  claim result == start

  if not @is_due or @has_c_comment { return start }

  var end = text.skip(start, spacing)
  match text[end..] {
    [] | ['\r' | '\n' | '#', ..] => return start
    ['\\', '\r' | '\n', ..] => {
      if Depth.of(text[start..end]).wide == 0 { return start }
      end += 1
    }
    ['/', '*', ..] => {
      @has_c_comment = true
      return start
    }
    else => {}
  }

  @is_due = false
  margin = text[start..end]
  if margin == @blocks[@current].margin or @find_block(margin) {
    (@starts[start], @opens_block) = (true, false)
  }

  start
}

// Returns false if the line is deeper with no header. In Python that would be an error, and in
// another language it may be a wrapped line.
fn Script.find_block(edit self, margin: [u8]) -> Bool {
  depth = Depth.of(margin)
  if depth.against(@blocks[@current].depth) == :deeper and not @opens_block {
    @structure.is_muddled = true
    return false
  }

  var at = @current
  while at > 0 and depth.wide < @blocks[at].depth.wide { at -= 1 }
  is_deeper = depth.wide > @blocks[at].depth.wide
  order = depth.against(@blocks[at].depth)
  @structure.is_muddled |= order is none or (is_deeper and at < @current)

  next = at + Int(is_deeper)
  if next == @blocks.size or @blocks[next].margin != margin {
    @structure.pairs.add((@blocks[at].margin, margin.list()))
    if is_deeper {
      @blocks.truncate(next)
      @blocks.push(Block { margin: margin.list(), depth })
    }
  }

  @current = next
  true
}
