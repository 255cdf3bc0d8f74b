// Matches a path against the heading of an .editorconfig section. The glob library's dialect
// differs: here `**` crosses folders even inside a name, and `{1..9}` matches a number.

type Token =
  | literal(Char)
  | any_char
  | any_name_part  // *
  | anything       // **
  | any_folders    // **/, which may match nothing
  | class(is_negated: Bool, ranges: List<(Char, Char)>)
  | number(low: Int, high: Int)
  | open_choice
  | next_choice
  | close_choice

// A path matches the tokens only if it fits one of the forms, which is far quicker to test.
pub type Pattern { tokens: List<Token>, forms: List<Form> }

// One of a pattern's alternatives, as fixed text on either side of a gap.
data Form { is_about_name: Bool = false, head: Text = "", gap: Gap, tail: Text = "" }

// What may fill a gap. If it's intricate, only the tokens can tell.
type Gap = nothing | name_part | folders | anything | intricate

// A pattern with more alternatives or tokens than this has a single intricate form.
const max_forms = 256
const max_expanded_tokens = 1024

// Every heading is valid, since a bracket or a brace that begins nothing stands for itself.
pub fn Pattern.new(heading: Str) -> Pattern {
  // With no slash, it matches a name in any folder.
  chars = (if heading.has('/') { heading.trim_prefix("/") } else { "**/{heading}" }).char_list()
  var tokens = List<Token>(), choice_ends = List<Int>(), at = 0
  while at < chars.size {
    (token, size) = if choice_ends.last() == at {
      _ = choice_ends.pop()
      (Token.close_choice, 1)
    } else if chars[at] == ',' and not choice_ends.is_empty() {
      (Token.next_choice, 1)
    } else {
      end = choice_ends.last() else chars.size
      read_token(chars[at..end], begins_name: at == 0 or chars[at - 1] == '/')
    }

    if token is :open_choice {
      choice_ends.push(at + (closing_brace(chars[at..]) else panic("it was found")))
    }

    tokens.push(token)
    at += size
  }

  forms = alternatives_of(tokens)?.map(form_of) else [Form { gap: :intricate }]
  Pattern { tokens, forms }
}

// Returns the token that `chars` begins with, and its size.
fn read_token(chars: [Char], begins_name: Bool) -> (Token, Int) {
  match chars {
    ['\\', escaped, ..] => (:literal(escaped), 2)
    ['*', '*', '/', ..] if begins_name => (:any_folders, 3)
    ['*', '*', ..] => (:anything, 2)
    ['*', ..] => (:any_name_part, 1)
    ['?', ..] => (:any_char, 1)
    ['[', ..] => read_class(chars) else (:literal('['), 1)
    ['{', ..] => read_braces(chars) else (:literal('{'), 1)
    else => (:literal(chars[0]), 1)
  }
}

fn read_class(chars: [Char]) -> (Token, Int)? {
  is_negated = chars.get(1) == '!'
  var ranges = List<(Char, Char)>(), at = 1 + Int(is_negated)
  loop {
    (low, high, size) = match chars[at..] {
      [] | ['/', ..] => return none
      [']', ..] => return (:class(is_negated, ranges), at + 1)
      ['\\', escaped, ..] => (escaped, escaped, 2)
      [first, '-', last, ..] if last != ']' => (first, last, 3)
      [single, ..] => (single, single, 1)
    }

    ranges.push((low, high))
    at += size
  }
}

fn read_braces(chars: [Char]) -> (Token, Int)? {
  end = try closing_brace(chars)
  inside = text_of(chars[1..end])
  if inside.has(',') { return (:open_choice, 1) }

  (low, high) = inside.cut_text("..")
  (:number(try low.to_int(), try high?.to_int()), end + 1)
}

// Returns where the brace that `chars` begins with is closed.
fn closing_brace(chars: [Char]) -> Int? {
  var depth = 0, at = 0
  while at < chars.size {
    depth += Int(chars[at] == '{') - Int(chars[at] == '}')
    if depth == 0 { return at }
    at += if chars[at] == '\\' { 2 } else { 1 }
  }

  none
}

fn text_of(chars: [Char]) -> Text { chars.map(char => "{char}").join("") }

// Multiplies out the choices and the classes of ASCII. Returns none if that gives too many.
fn alternatives_of(tokens: [Token]) -> List<List<Token>>? {
  if tokens.size > max_expanded_tokens { return none }

  var current: List<List<Token>> = [[]]

  // For each open choice, the alternatives before it, and its finished ones.
  var choices = List<(List<List<Token>>, List<List<Token>>)>()
  for token in tokens {
    match token {
      :open_choice => choices.push((current, []))
      :next_choice | :close_choice => {
        (before, earlier) = choices.pop() else panic("braces are balanced")
        finished = earlier + current
        if finished.size > max_forms { return none }
        if token is :next_choice { choices.push((before, finished)) }
        current = if token is :next_choice { before } else { finished }
      }
      :class(false, ranges) if ranges.all(((_, high)) => Int(high) < 128) => {
        members = List.filled_by(128, code => Char(u8(code))).filter(char => token.accepts([char]))
        if current.size * members.size > max_forms { return none }
        current = current.flat_map(start => members.map(char => start + [Token.literal(char)]))
      }
      else => for edit alternative in current { alternative.push(token) }
    }
  }

  current
}

fn form_of(alternative: [Token]) -> Form {
  is_about_name = alternative is [:any_folders, ..]
    and not alternative[1..].any(token => token is :literal('/') | :anything | :any_folders)
  tokens = alternative[Int(is_about_name)..]
  from = tokens.find_where(token => token is not :literal(_)) else tokens.size
  to = tokens.find_last_where(token => token is not :literal(_)).map(at => at + 1) else from
  gap: Gap = match tokens[from..to] {
    [] => :nothing
    [:any_name_part] => if is_about_name { :anything } else { :name_part }
    [:any_folders] => :folders
    [:anything] | [:any_folders, :any_name_part | :anything] => :anything
    else => :intricate
  }

  Form { is_about_name, head: literal_text(tokens[..from]), gap, tail: literal_text(tokens[to..]) }
}

fn literal_text(tokens: [Token]) -> Text {
  text_of(tokens.filter_map(token => if token is :literal(char) { char } else { none }))
}

// `path` is relative to the folder of the .editorconfig file.
pub fn Pattern.matches(self, path: Str) -> Bool {
  name = path.bytes[(path.bytes.find_last('/') else -1) + 1..]
  for form in @forms {
    subject = if form.is_about_name { name } else { path.bytes }
    filling = subject.strip_suffix(form.tail)?.strip_prefix(form.head) else continue
    fits = match form.gap {
      :nothing => filling.is_empty()
      :name_part => not filling.has('/')
      :folders => filling.is_empty() or filling.last() == '/'
      :anything => true
      :intricate => return @matches_tokens(path)
    }

    if fits { return true }
  }

  false
}

// Item n is whether the tokens so far can match the first n characters of the path. Following all
// of those at once means that no heading can take exponential time.
type Reach = List<Bool>

fn Pattern.matches_tokens(self, path: Str) -> Bool {
  chars = path.char_list()
  var reach: Reach = List.filled_by(chars.size + 1, size => size == 0)

  // For each open choice, the reach before it, and that of its finished alternatives.
  var choices = List<(Reach, Reach)>()
  for token in @tokens {
    match token {
      :open_choice => choices.push((reach, List.filled(reach.size, false)))
      :next_choice | :close_choice => {
        (before, earlier) = choices.pop() else panic("braces are balanced")
        finished = List.filled_by(reach.size, size => reach[size] or earlier[size])
        if token is :next_choice { choices.push((before, finished)) }
        reach = if token is :next_choice { before } else { finished }
      }
      else => reach = advance(reach, token, chars)
    }
  }

  reach[chars.size]
}

fn advance(reach: Reach, token: Token, chars: [Char]) -> Reach {
  var next = List.filled(reach.size, false)
  for from, is_reached in reach {
    if not is_reached { continue }

    rest = chars[from..]
    longest = match token {
      :anything | :any_folders => rest.size
      :any_name_part | :number(_, _) => rest.find('/') else rest.size
      else => min(rest.size, 1)
    }

    for size in 0..=longest { next[from + size] |= token.accepts(rest[..size]) }
  }

  next
}

// `part` is no longer than `advance` allows for this token.
fn Token.accepts(self, part: [Char]) -> Bool {
  match self {
    :literal(char) => part.first() == char
    :any_char => part is [char] and char != '/'
    :any_name_part | :anything => true
    :any_folders => part.is_empty() or part.last() == '/'
    :class(is_negated, ranges) => part is [char]
      and char != '/'
      and ranges.any(((low, high)) => low <= char <= high) != is_negated
    :number(low, high) => text_of(part).to_int() is some(number) and low <= number <= high
    :open_choice | :next_choice | :close_choice => panic("`matches` handles choices")
  }
}
