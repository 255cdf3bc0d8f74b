// Finds the lines that begin a script's statements, as Python would. Punctuation alone can't tell
// them from wrapped lines. The lexer takes over at each string or comment, so those have no say.
import masks
import ./blocks { block_at }
import ./endings { past }
import ./structure { Depth, Structure }

// The margin of a block's first statement.
data Level { margin: List<u8> = [], depth: Depth = Depth {} }

// What a piece needs to know of those before it.
pub type Script {
  pub readonly starts: List<Bool> = [],  // for each byte of the piece, whether such a line starts
  pub readonly structure: Structure = Structure {},  // what the piece adds to it
  open_brackets: Int = 0,
  is_due: Bool = true,        // whether the next line of code begins a statement
  opens_block: Bool = false,  // whether the latest statement ended in a colon
  has_c_comment: Bool = false,
  // Those after the current one have closed. They're kept so that no pair is added over and over.
  levels: List<Level> = [Level {}],
  current: Size = 0,
}
  claim @current < @levels.size

pub fn Script.new() -> Script { Script {} }

// Its count isn't near to overflowing.
pub fn Script.has_room(self) -> Bool { -(1 << 55) <= @open_brackets <= 1 << 55 }

pub spec fn Script.has_reached(self, piece: [u8], at: Int) -> Bool {
  @starts.size == piece.size and -(1 << 55) - 64 * at <= @open_brackets <= (1 << 55) + 64 * at
}

pub fn Script.begin_piece(edit self, text: [u8]) {
  proved require @has_room()
  claim @has_reached(text, 0)

  (@starts, @structure) = (List.filled(text.size, false), Structure {})
  @begin_line(text, 0)
}

const spacing = ascii_set(" \t\u{c}")

// Goes through the code from `from` on, and returns where the next string or comment begins.
pub simd fn Script.pass_code(edit self, text: [u8], from: Size) -> Size {
  proved require from <= text.size, @has_reached(text, from)
  claim never panics
  claim terminates
  claim from <= result <= text.size and @has_reached(text, result + 1)

  var at = from, code_start = from
  while at < text.size {
    invariant from <= code_start <= at and @has_reached(text, min(at, text.size))
    decreases text.size - at

    // `[` and `]` differ from braces in one bit, as `"` does from `#`.
    bytes = block_at(text, at, 'x')
    opens = masks.bitmask_x64(k => (bytes[k] == '(') | (bytes[k] | 32 == '{'))
    closes = masks.bitmask_x64(k => (bytes[k] == ')') | (bytes[k] | 32 == '}'))
    signs = masks.bitmask_x64(
      k => (bytes[k] | 1 == '#')
        | (bytes[k] == '\'')
        | (bytes[k] == '\\')
        | (bytes[k] == '\n')
        | (bytes[k] == '\r')
    )

    before_sign = (signs -% 1) & ~signs
    @open_brackets += (opens & before_sign).count_ones() - (closes & before_sign).count_ones()
    prove signs == 0 or has_bit(signs, masks.first_set_bit(signs))
    at += masks.first_set_bit(signs)
    if signs == 0 { continue }

    sign = text[at]
    if sign is '"' | '\'' { return at }
    @opens_block |= (@open_brackets <= 0) & ends_in_colon(text[code_start..at])
    if sign == '#' { return at }

    if sign != '\\' {
      @open_brackets = max(@open_brackets, 0)
      @is_due = @open_brackets == 0
      at = @begin_line(text, past(text, at))
    } else if text.get(at + 1) is some('\r' | '\n') {
      at = @begin_line(text, past(text, at + 1))
    } else {
      at += 1
    }

    code_start = at
  }

  text.size
}

inline fn ends_in_colon(code: [u8]) -> Bool {
  code.find_last_where(byte => byte is not ' ' | '\t' | '\u{c}') is some(at) and code[at] == ':'
}

// Returns `start`.
inline fn Script.begin_line(edit self, text: [u8], start: Size) -> ignorable Size {
  proved require start <= text.size == @starts.size
  claim result == start and @starts.size == text.size and @open_brackets == old @open_brackets

  if not @is_due or @has_c_comment { return start }

  var end = text.skip(start, spacing)
  match text[end..] {
    [] | ['\r' | '\n' | '#', ..] => return start
    ['\\', '\r' | '\n', ..] => {
      if Depth.of(text[start..end]).wide == 0 { return start }
      end += 1
    }
    ['/', '*', ..] => {
      @has_c_comment = true
      return start
    }
    else => {}
  }

  @is_due = false
  margin = text[start..end]
  known = @levels.first_items(@current + 1 + Int(@opens_block))
  @current =
    known.find_last_where(level => level.margin == margin) else @add_level(margin) else return start
  (@starts[start], @opens_block) = (true, false)
  start
}

// Returns the level of a statement with a new margin. It's none if the line is deeper with no
// header. In Python that would be an error, and in another language it may be a wrapped line.
fn Script.add_level(edit self, margin: [u8]) -> Size? {
  claim if result is some(at) { at < @levels.size }
  claim @starts.size == old @starts.size and @open_brackets == old @open_brackets

  depth = Depth.of(margin)
  if depth.against(@levels[@current].depth) == :deeper and not @opens_block {
    @structure.is_muddled = true
    return none
  }

  var at = @current
  while at > 0 and depth.wide < @levels[at].depth.wide { at -= 1 }
  is_deeper = depth.wide > @levels[at].depth.wide
  order = depth.against(@levels[at].depth)
  @structure.is_muddled |= order is none or (is_deeper and at < @current)
  @structure.pairs.add((@levels[at].margin, margin.list()))
  if not is_deeper { return at }

  @current = at
  @levels.truncate(at + 1)
  @levels.push(Level { margin: margin.list(), depth })
  at + 1
}
