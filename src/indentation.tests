import ./scan { Scan }

fn verdict(text: Str, settings: Settings = Settings {}) -> Verdict {
  var survey = Survey {}
  Scan.of(text, settings).add_to(edit survey, text)
  decide(survey, settings)
}

fn spaces(step: Width?, tab_width: Width) -> Verdict {
  :decided(Style { kind: :spaces, tab_width, step })
}

fn tabs(tab_width: Width) -> Verdict { :decided(Style { kind: :tabs, tab_width, step: tab_width }) }

// The kind and the step
expect verdict("a\n b\n") == :unjudged
expect verdict("a\n\tb\n\tc\n    d\n") == tabs(4)
expect verdict("a\n  b\n    c\n\td\n") == spaces(2, 2)
expect verdict("a\n   b\nc\n   d\ne\n  f\n") == spaces(3, 3)
expect verdict("a\n            b\n") == spaces(none, 4)

// Continuations and blank lines give no evidence.
expect verdict("/* a\n   b\n   c */\nf(a,\n  b) \{\n\tx\n    \n}\n") == tabs(4)

// Ties
expect verdict("a\n\tb\n    c\n") == :undecided(:tied_kinds(1))
expect verdict("a\n  b\nc\n    d\n") == :undecided(:tied_steps(2, 4))
expect verdict("a\n\tb\n\tc\n\td\ne\n  f\ng\n    h\n") == :undecided(:tied_steps(2, 4))

// The width of a tab
expect verdict("\ta;\n        b;\n\tc;\n") == tabs(8)
expect verdict("\tif a \{\n        b;\n\t}\n") == tabs(4)
expect verdict("\ta\n  b\n\tc\n") == tabs(2)
expect verdict("f \{\n    if a \{\n\tb;\n    }\n}\n") == spaces(4, 8)

expect verdict("f \{\n    if a \{\n\tb;\n\tc;\n\td;\n    }\n}\n")
  == :undecided(:narrower_than_tab(4, 8))

// A closing bracket doesn't line up with the item above it.
expect verdict("f \{\n    g(\n        a,\n\t);\n}\n") == spaces(4, 4)

// Only a block that has another inside it has to be a whole number of tabs.
expect verdict("\ta\n\tb\n\tc\n    if d:\n       e\n", Settings { tab_width: 4 }) == tabs(4)
expect verdict("\tif a:\n\t  if b:\n\t    c\n") == :undecided(:uneven_blocks(4))
expect verdict("\tif a:\n\t    if b:\n\t      c\n") == :undecided(:uneven_blocks(4))

// Tabs that only line up wrapped arguments don't make it a file of tabs, but do show their width.
expect verdict("void function(a,\n\t      b,\n\t      c) \{\n  d;\n}\n") == spaces(2, 8)

// Settings settle a tie, and outvote the lines.
expect verdict("a\n\tb\n    c\n", Settings { kind: :spaces }) == spaces(none, 4)
expect verdict("a\n  b\nc\n    d\n", Settings { step: 2, tab_width: 8 }) == spaces(2, 8)
expect verdict("a\n  b\n    c\n", Settings { kind: :tabs }) == tabs(2)
expect verdict("a\n\tb\n    c\n", Settings { extent: :keep_indent }) == :unjudged

// A tab's width goes by the code before a comment, unless the comment could be code too.
expect verdict("f:\n    if a:  # b;\n\tc\n    d\n") == spaces(4, 8)
expect verdict("a \{\n    color: #fff;\n\tb: c;\n\td: e;\n}\n") == tabs(4)

// A wrapped line doesn't line up after a bracket that's in a comment.
expect verdict("f(a, # (\n\tb)\nif c:\n    d\n") == verdict("f(a, # e\n\tb)\nif c:\n    d\n")
