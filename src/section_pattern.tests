import sim

// Returns those of the paths that match.
fn among(heading: Str, paths: Str) -> Text {
  paths.words().filter(path => Pattern(heading).matches(path)).join(" ")
}

expect among("*", "a .b c/d") == "a .b c/d"
expect among("*.c", "a.c x/y/a.c a.cc a.c/b") == "a.c x/y/a.c"
expect among("Makefile", "Makefile x/Makefile aMakefile") == "Makefile x/Makefile"
expect among("/a.c", "a.c x/a.c") == "a.c"
expect among("src/*.c", "src/a.c src/x/a.c x/src/a.c") == "src/a.c"
expect among("lib/**.js", "lib/a.js lib/x/a.js a.js") == "lib/a.js lib/x/a.js"
expect among("a/**/z", "a/z a/b/c/z a/bz") == "a/z a/b/c/z"
expect among("a?c", "abc aéc ac a/c") == "abc aéc"
expect among("[a-cx-].h", "b.h x.h -.h d.h") == "b.h x.h -.h"
expect among("[!a].h", "a.h b.h") == "b.h"
expect among(`*.{c,h{,pp}}`, "a.c a.h a.hpp a.cpp") == "a.c a.h a.hpp"
expect among(`{a.json,x/*.yml}`, "a.json x/b.yml b.yml") == "a.json x/b.yml"
expect among(`f{-1..12}.c`, "f-1.c f7.c f12.c f13.c f.c") == "f-1.c f7.c f12.c"

// What begins nothing stands for itself.
expect among(`{one}`, `one {one}`) == `{one}`
expect among(`{a,b`, `a {a,b`) == `{a,b`
expect among(`[ab`, `a [ab`) == `[ab`
expect among(`\*`, `a *`) == `*`

test "many stars and choices don't take exponential time" {
  expect not Pattern(`{*a,a*}`.repeat(40) + "b").matches("a".repeat(60))
}

table Symbol | text: Str {
  letter     | "a"
  slash      | "/"
  star       | "*"
  open       | `{`
  comma      | ","
  close      | `}`
  open_set   | "["
  close_set  | "]"
  dash       | "-"
  backslash  | `\`
}

test "no heading panics" (heading: List<Symbol>, path: List<Symbol>) {
  _ = Pattern(heading.map(symbol => symbol.text).join(""))
    .matches(path.map(symbol => symbol.text).join(""))
}

test "the forms give the same answers as the tokens" (size: u8) {
  parts =
    "a b é . / * ** **/ ? [ab] [!a] [.-b] [a-é] \{a,b} \{,*.a} \{a/,**} \{1..3} \{ , }".words()
      .list()
  letters = "a a b é . / / 2".words().list()
  for _ in 0..20 {
    heading = List.filled_by(size % 6, _ => sim.one_of(parts)).join("")
    pattern = Pattern(heading)
    for _ in 0..30 {
      path = List.filled_by(Sim.below(6), _ => sim.one_of(letters)).join("")
      trace((heading, path))
      expect pattern.matches(path) == pattern.matches_tokens(path)
    }
  }
}

test "a heading with too many alternatives to list still matches" {
  pattern = Pattern(each("[ab]", "\{a,b}").repeat(40))
  expect pattern.matches("ab".repeat(20)) and not pattern.matches("ac".repeat(20))
}
