// What a project dictates for one file. Whatever is none is inferred.
import ./endings { Ending }

// The width of an indent step or of a tab, in columns.
pub type Width = Int where 1 <= it <= 255

pub type Kind = tabs | spaces

// How much of a file is examined.
pub type Extent = on | keep_indent | off

// How a file's strings are written.
pub table Syntax | setting: Str {
  triple_quotes  | "triple_quotes"
  backticks      | "backticks"
  shell          | "shell"
  no_strings     | "none"
}

pub data Settings {
  extent: Extent = :on,
  ending: Ending? = none,
  trims: Bool = true,
  wants_final_newline: Bool = false,
  kind: Kind? = none,
  step: Width? = none,
  tab_width: Width? = none,
  strings: Syntax? = none,
} where step is none or tab_width is not none
