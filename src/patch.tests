import sim
import tasks

fn patched(text: Str, edits: [(Size, Size, Text)]) -> List<u8> {
  var patch = Patch(text, proof_only(false), proof_only([]), proof_only(false))
  for (from, to, replacement) in edits { patch.replace(from, to, replacement) }
  patch.finish()
}

test "replacements are made in order, and the rest is kept" {
  expect patched("a \n\tb c", [(1, 3, "\r\n"), (3, 4, "  ")]) == "a\r\n  b c".bytes
}

test "an edit that would drop or add ink panics" {
  sim.allow_panics(1)
  change = each<(Size, Size, Text)>((0, 2, " "), (0, 1, "x"))
  expect tasks.isolated(() => patched(" a", [change])) fails tasks.StopReport { .. }
}
