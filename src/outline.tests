// Returns an L for each level line, and a c for each continuation.
fn roles(text: Str) -> Text {
  var outline = Outline(), letters = ""
  lines.each_line(text, line => {
    outline.advance(text, line)
    letters.add(if outline.is_continuation { "c" } else { "L" })
  })

  letters
}

expect roles("f(a,\n    b,\n  c) \{\n    body\n}") == "LccLL"
expect roles("[\n  1,\n  2,\n]") == "LLLL"
expect roles("/* Terms:\n     one\n   two */\n   code") == "LccL"
expect roles("/* a */ b\n  code") == "LL"
expect roles("\tif (a\n\t    && b)\n\t\tc") == "LcL"
expect roles("\tif a:\n\t    b\n\t    c\n\td") == "LLLL"
expect roles("  f(a,\n\t\tb)") == "Lc"
expect roles("a,\n \tb") == "LL"

fn column(text: Str, tab_width: Width) -> Int {
  var found = 0
  lines.each_line(text, line => { found = column_of(text, line, tab_width) })
  found
}

expect column("\t\t  x", 4) == 10
expect column("  \tx", 4) == 4 and column("    \t x", 4) == 9 and column("    \t x", 8) == 9
