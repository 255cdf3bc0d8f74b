// The bytes that a fix may change. A *blank* is a space or a tab, a *break* is a CR or an LF, and
// any other byte is *ink*.

pub const blank_bytes = ascii_set(" \t")
pub const break_bytes = ascii_set("\r\n")
