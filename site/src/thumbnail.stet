// A small, flat picture of a drawing.
import ./grid { cell_at, columns, rows }
import ./pattern { Dye, Patch, Pattern }

pub view Thumbnail(drawn: Pattern, ...svg) {
  <svg viewBox="0 0 {columns} {rows}" role="img" ...>
    for dye in Dye.all {
      <path
        fill="{dye.color()}"
        d={outline(drawn, patch => patch.part != :empty and patch.dye == dye)}
      />
    }
    <path class="walls" d={outline(drawn, patch => patch.part == :wall)}/>
    <path class="vents" d={outline(drawn, patch => patch.part == :vent)}/>
  </svg>
}

// An SVG path with a box for each run of such patches in a row. A run always ends by the margin.
fn outline(drawn: Pattern, is_wanted: fn(Patch) -> Bool) -> Text {
  var path = ""
  for row in 0..rows {
    var length = 0
    for column in 0..columns {
      if is_wanted(drawn.patches[cell_at(column, row)]) {
        length += 1
      } else if length > 0 {
        path.add("M{column} {row}v1h-{length}v-1z")
        length = 0
      }
    }
  }

  path
}

test "the bare collar is seven runs of six patches" {
  runs = List.filled_by(7, row => "M31 {39 + row}v1h-6v-1z")
  expect outline(Pattern(), patch => patch.part == :cloth) == runs.join("")
  expect outline(Pattern(), patch => patch.part == :wall) == ""
}
