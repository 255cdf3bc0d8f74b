import sim
import tasks

// All of the text but its last two bytes may be edited.
fn patched(text: Str, edits: [(Size, Size, Text)]) -> List<u8> {
  editable = [Span { from: 0, to: text.size - 2 }]
  var patch = Patch(text, editable, proof_only(false), proof_only(false))
  for (from, to, replacement) in edits { patch.replace(from, to, replacement) }
  patch.finish()
}

test "replacements are made in order, and the rest is kept" {
  expect patched("a \n\tb c", [(1, 3, "\r\n"), (3, 4, "  ")]) == "a\r\n  b c".bytes
}

test "an edit that would drop or add ink, join lines or leave its spans panics" {
  sim.allow_panics(1)
  change = each<(Size, Size, Text)>((0, 2, " "), (0, 1, "x"), (0, 1, ""), (2, 3, " "), (4, 5, "\t"))
  expect tasks.isolated(() => patched(" a\nb c", [change])) fails tasks.StopReport { .. }
}
