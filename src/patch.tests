import sim
import tasks

test "replacements are made in order, and the rest is kept" {
  var patch = Patch("a \nb\tc")
  patch.replace(1, 3, "\r\n")
  patch.replace(4, 5, "")
  expect patch.finish() == "a\r\nbc".bytes
}

test "an edit that would drop or add ink panics" {
  sim.allow_panics(1)
  (to, replacement) = each((2, ""), (1, "x"))
  expect tasks.isolated(() => {
    var patch = Patch(" a")
    patch.replace(0, to, replacement)
    patch.finish()
  }) fails tasks.StopReport { .. }
}
