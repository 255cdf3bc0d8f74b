// Tells which `/*` are strays. A stray opens no comment, so the lines below it are judged as code.
//
// In a shell script, every `/*` is a stray, since it's part of a path. In any other file, a stray
// is one that nothing closes, and only the end of the text shows that. So a first reading takes
// each `/*` to open a comment. If it ends inside one, it was misled, and the text has to be read
// again with the strays known.

// Which `/*` a reading takes for strays.
pub type Strays =
  | unknown     // none of them, as in a first reading
  | past(Size)  // those on each line that goes past this offset
  | everywhere

// The same ones, for a piece that begins at `offset`.
pub fn Strays.seen_from(self, offset: Size) -> Strays {
  :past(last_close) = self else return self
  if last_close < offset { :everywhere } else { :past(last_close - offset) }
}

// Returns whether a `/*` that's left open by the line whose ink ends here is a stray.
pub inline fn Strays.cover(self, ink_end: Int) -> Bool {
  match self {
    :unknown => false
    :past(last_close) => ink_end > last_close
    :everywhere => true
  }
}

// Follows one reading of a text, to find the strays that it didn't know of.
pub type StraySearch {
  pub readonly known: Strays,
  last_close: Size = 0,  // each comment that opens on a line before this has closed
  is_in_comment: Bool = false,
}

pub fn StraySearch.new(known: Strays) -> StraySearch { StraySearch { known } }

// Adds the piece that begins at `offset`. A script's statement closes a comment as a `*/` does, and
// `statements` is true where a line starts that begins one.
pub fn StraySearch.add(
  edit self,
  code: [u8],
  statements: [Bool],
  offset: Size,
  ends_in_comment: Bool,
) {
  proved require offset <= (1 << 55) + (1 << 48)
  claim never panics
  claim terminates

  @is_in_comment = ends_in_comment
  if not ends_in_comment {
    @last_close = offset + code.size
  } else if last_close_in(code, statements) is some(at) {
    @last_close = offset + at
  }
}

fn last_close_in(code: [u8], statements: [Bool]) -> Size? {
  close = code.find_last_bytes("*/")
  statement = statements.find_last_where(is_start => is_start) else return close
  max(statement, close else 0)
}

// At the end of the text, returns the strays to read it again with, if this reading was misled.
pub fn StraySearch.found(self) -> Strays? {
  if @known == :unknown and @is_in_comment { :past(@last_close) } else { none }
}
