// Reads .editorconfig files, and works out what they dictate for a path.
import ./dictated { Extent, Kind, Settings, Syntax, Width }
import ./endings { Ending }
import ./section_pattern { Pattern }

type IndentSize = columns(Width) | one_tab

// A none is the value `unset`.
type Property =
  | indent_style(Kind?)
  | indent_size(IndentSize?)
  | tab_width(Width?)
  | end_of_line(Ending?)
  | trim_trailing_whitespace(Bool?)
  | insert_final_newline(Bool?)
  | wsfix(Extent?)
  | wsfix_strings(Syntax?)

type Section { pattern: Pattern, properties: List<Property> = [] }

pub type Config { pub readonly is_root: Bool = false, sections: List<Section> = [] }

// A mistyped setting is an error, since to ignore it could rewrite what it was meant to protect.
pub data Malformed { line: Int, expected: Text }

type BadValue { expected: Text }

pub fn parse(text: Str) -> Config {
  var config = Config {}
  for index, raw_line in text.trim_prefix("\u{feff}")
      .replace("\r\n", "\n")
      .replace("\r", "\n")
      .lines() {
    line = raw_line.trim()
    if line.is_empty() or line[0] is '#' | ';' { continue }

    if line.strip_prefix("[")?.strip_suffix("]") is some(heading) {
      config.sections.push(Section { pattern: Pattern(heading) })
    } else {
      (key, some(value)) = line.cut('=')
        else fail Malformed { line: index + 1, expected: "a [section] or key = value" }
      config.add(key.trim().lower_ascii(), value.trim().lower_ascii()) catch e {
        fail Malformed { line: index + 1, expected: e.expected }
      }
    }
  }

  config
}

fn Config.add(edit self, key: Str, value: Str) {
  if @sections.is_empty() {
    if key == "root" { @is_root = parse_flag(value) == true }
  } else if parse_property(key, value) is some(property) {
    @sections[@sections.size - 1].properties.push(property)
  }
}

// Returns none for a key that's some other tool's.
fn parse_property(key: Str, value: Str) -> Property? {
  match key {
    "indent_style" => :indent_style(choose(value, [("tab", Kind.tabs), ("space", Kind.spaces)]))
    "indent_size" if value == "tab" => :indent_size(:one_tab)
    "indent_size" => :indent_size(parse_width(value).map(width => IndentSize.columns(width)))
    "tab_width" => :tab_width(parse_width(value))
    "end_of_line" => :end_of_line(choose(value, Ending.all.map(ending => (ending.name, ending))))
    "trim_trailing_whitespace" => :trim_trailing_whitespace(parse_flag(value))
    "insert_final_newline" => :insert_final_newline(parse_flag(value))
    "wsfix" => :wsfix(choose(value, Extent.all.map(extent => (extent.name, extent))))
    "wsfix_strings" =>
      :wsfix_strings(choose(value, Syntax.all.map(syntax => (syntax.setting, syntax))))
    else => none
  }
}

fn choose<T: Plain>(value: Str, choices: [(Str, T)]) -> T? {
  if value == "unset" { return none }

  choices.first_where(choice => choice.0 == value)?.1
    else fail BadValue { expected: choices.map(choice => choice.0).join(", ") + " or unset" }
}

fn parse_flag(value: Str) -> Bool? { choose(value, [("true", true), ("false", false)]) }

fn parse_width(value: Str) -> Width? {
  if value == "unset" { return none }
  if value.parse_digits(10) is some(number) and Width.of(number) is some(width) { return width }
  fail BadValue { expected: "a width from 1 to 255" }
}

// In these files, some whitespace has a meaning. A project's own settings override this.
const defaults_text: Str = """
  [\{Makefile,makefile,GNUmakefile,BSDmakefile,Makefile.*,Kbuild,*.mk,*.mak,*.make}]
  wsfix = keep_indent

  [**/debian/rules]
  wsfix = keep_indent

  [*.\{md,markdown,yml,yaml}]
  wsfix = keep_indent

  [*.\{md,markdown}]
  trim_trailing_whitespace = false

  [\{*.diff,*.patch,*.pdf,*.tsv,.gitignore}]
  wsfix = off

  [*.\{py,pyi}]
  wsfix_strings = triple_quotes

  [*.go]
  wsfix_strings = backticks

  [*.\{sh,bash}]
  wsfix_strings = shell
  """

const defaults: Config = parse(defaults_text) catch _ { panic("it's well formed") }

// Returns the settings for the file at `real_path`. `configs` begins with the farthest from the
// file, and pairs each with the file's path from that config's folder.
pub fn settings_for(real_path: Str, configs: [(read Config, Str)]) -> Settings {
  var built_in = Given {}, given = Given {}
  built_in.apply(defaults, real_path)
  for (config, path) in configs { given.apply(config, path) }

  // EditorConfig has each of the two widths fall back on the other.
  step: Width? = match given.size {
    some(:columns(width)) => width
    some(:one_tab) => given.tab_width
    none => if given.kind == :tabs { given.tab_width } else { none }
  }

  // To ask for less mustn't turn on a file that's off by default.
  stays_off = built_in.extent == :off and given.extent != :on
  Settings {
    extent: if stays_off { :off } else { given.extent else built_in.extent else :on },
    ending: given.ending,
    trims: given.trims else built_in.trims else true,
    wants_final_newline: given.wants_final_newline else false,
    kind: given.kind,
    step,
    tab_width: given.tab_width else step,
    strings: given.strings else built_in.strings,
  }
}

// The latest value of each property, or none if it's unset.
type Given {
  kind: Kind? = none,
  size: IndentSize? = none,
  tab_width: Width? = none,
  ending: Ending? = none,
  trims: Bool? = none,
  wants_final_newline: Bool? = none,
  extent: Extent? = none,
  strings: Syntax? = none,
}

fn Given.apply(edit self, config: Config, path: Str) {
  for section in config.sections {
    if not section.pattern.matches(path) { continue }

    for property in section.properties {
      match property {
        :indent_style(kind) => @kind = kind
        :indent_size(size) => @size = size
        :tab_width(width) => @tab_width = width
        :end_of_line(ending) => @ending = ending
        :trim_trailing_whitespace(trims) => @trims = trims
        :insert_final_newline(is_wanted) => @wants_final_newline = is_wanted
        :wsfix(extent) => @extent = extent
        :wsfix_strings(syntax) => @strings = syntax
      }
    }
  }
}
