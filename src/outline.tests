import ./dictated { Width }
import ./rows { Row }

fn rows_of(text: Str) -> Rows {
  var outline = Outline(), rows = Rows.of(Row {}, Outline(), Hints {})
  outline.follow(text, Span { from: 0, to: text.size }, text.size, text.has('\t'), edit rows)
  rows
}

// Returns an L for each level line, and a c for each continuation.
fn roles(text: Str) -> Text {
  rows_of(text).roles[1..].map(role => if role & continues != 0 { "c" } else { "L" }).join("")
}

expect roles("f(a,\n    b,\n  c) \{\n    body\n}") == "LccLL"
expect roles("[\n  1,\n  2,\n]") == "LLLL"
expect roles("/* Terms:\n     one\n   two */\n   code") == "LccL"
expect roles("/* a */ b\n  code") == "LL" and roles("/* a\n */ b\n  code") == "LcL"
expect roles("\ta; /* b\nc\n \td\n*/ e /* f\n*/\ng") == "LccccL"
expect roles("a;/* # b\nc */\nd(/* e\nf */)\n#define G /* h\ni */") == "LcLcLc"

test "a path, a string or another comment opens no C comment" {
  line = each("a/*", "$(a)/*", "\"a /*\"", "a // b /*", "a # b /*", "/* a */", "/*/")
  expect roles("{line}\n  b\n*/") == "LLL"
}

expect roles("\tif (a\n\t    && b)\n\t\tc") == "LcL"
expect roles("\tif a:\n\t    b\n\t    c\n\td") == "LLLL"
expect roles("\t\ta\n\t    b") == "LL"
expect roles("  f(a,\n\t\tb)") == "Lc"
expect roles("a,\n \tb") == "LL"

fn column(text: Str, tab_width: Width) -> Int { rows_of(text).at(1).column(text, tab_width) }

expect column("\t\t  x", 4) == 10
expect column("  \tx", 4) == 4 and column("    \t x", 4) == 9 and column("    \t x", 8) == 9

// Whether a line runs on goes by its code, and not by its comment.
expect roles("if a:  # b,\n  c") == "LL" and roles("if a:#b,\n  c") == "LL"
expect roles("f(a,  # b\n  c)") == "Lc" and roles("f(a,# b\n  c)") == "Lc"
expect roles("f(a, #b\n  c, #d\n  e)") == "Lcc"
expect roles("\tif a:  # b\n\t    c") == "LL"

// A line that's only a comment is passed over.
expect roles("f(a,\n  # b\n  #c\n# d\n  e)") == "LccLc"
expect roles("  a,\n# b,\n  c") == "LLL"
expect roles("\tif a:\n# b\n\t    c\n#d\n\t    e") == "LLLLL"

// These have no comment.
expect roles("f(\" # \", ' # ', ` # `, \"\\\" # \",\n  b)") == "Lc"
expect roles("echo $# $\{#a} $\{a##b} c#d \\\n  e") == "Lc"
expect roles("f(this.#a,\n  b)") == "Lc"
expect roles("a /* #1 */ b,\n  c") == "Lc" and roles("/* a\n  # b */ c,\n  d */") == "Lcc"
expect roles("#define A 1 /* b,\n  c */") == "Lc"

// Neither a shell's pattern nor a quote that isn't closed hides a comment.
expect roles("for a in b/* ; do  # c,\n  d") == "LL"
expect roles("a' # b,\n  c") == "LL" and roles("a\"\"\":  # \"b\",\n  c") == "LL"

// What could be code doesn't make a block's first line a continuation.
expect roles("for i = 1, #list do\n  a") == "LL" and roles("f(\"(\"), #a do\n  b") == "LL"
expect roles(".a,\n#b \{\n  c") == "LLL"
expect roles("a, # b\"\"\"\n  c") == "LL" and roles("a,\n# b'''\n  c") == "LLL"

test "a directive goes on after a backslash, and has no comments" {
  start = each("#define A", "# define A", "#\tdefine A", "#if A", "# if defined A", "#pragma a")
  expect roles("{start} \\\n  #a \\\n  b ## c \\\n  d\nif a:  # b,\n  c") == "LcccLL"
}

test "other lines that begin like a directive are comments" {
  comment = each("# define a,", "#if a,", "# defines \\", "# if a \\", "## define \\", "#print \\")
  expect roles("{comment}\n  a") == "LL"
}
