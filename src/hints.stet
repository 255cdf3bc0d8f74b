// What a line's own bytes don't show, and how that changes its shape.
import ./shapes { Boundary, Shape }
import ./strays { Strays }

// `statements` is true at each offset where a line starts that begins a script's statement.
pub data Hints { statements: List<Bool> = [], strays: Strays = :unknown }

pub inline fn Hints.boundary(self, start: Int, ink_end: Int, found: Boundary) -> Boundary {
  if @statements.get(start) == true { return :begins_statement }

  // No comment is open below a stray. `:neither` would lose the close in a line like `*/ rm /*`.
  if found == :opens_comment and @strays.cover(ink_end) { :ends_comment } else { found }
}

pub inline fn Hints.shape(self, start: Int, ink_end: Int, found: Shape) -> Shape {
  Shape { ..found, boundary: @boundary(start, ink_end, found.boundary) }
}
