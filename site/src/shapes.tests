import ./grid

test "every ready-made balloon is roomy, and has a vent on each side" {
  for shape in Shape.all {
    drawn = shape.pattern()
    vents = grid.cells_where(cell => drawn.part(cell) == :vent)
    expect drawn.patches.count(patch => patch.part == :cloth) > 600
    expect vents.any(cell => grid.column_of(cell) < 28)
      and vents.any(cell => grid.column_of(cell) >= 28)
  }
}
