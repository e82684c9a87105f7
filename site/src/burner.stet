// What the burner does to the air: its flame swells it, and its jet drags it along.
import ./currents { Currents }
import ./envelope { Envelope }
import ./grid { column_of, row_of }

// The flame is all inside the collar, so no wall can be drawn through it.
const flame_left = 26
const flame_right = 29
const flame_top = 39
const flame_bottom = 41

const flame_cells = grid.cells_where(cell => {
  flame_left <= column_of(cell) <= flame_right and flame_top <= row_of(cell) <= flame_bottom
})

// The flame can't make air warmer than it is itself.
const flame_warmth = 0.7
const flame_rate = 4.6

// The jet reaches this many rows above the flame. At full lean it's bent aside by `jet_slant`
// columns for each of them, which comes to `most_shift` at its tip.
const jet_reach = 4
const jet_slant = 0.7
const most_shift = 3

// In each step, the air in the jet makes up this share of what it lacks of the jet's speed, which
// is in cells a second.
const jet_grip = 0.2
const jet_speed = 14.0

// Adds the flame's heat to how fast each cell's air is swelling.
pub fn heat(edit swelling: [F64], warmth: [F64]) {
  for cell in flame_cells { swelling[cell] += flame_rate * (flame_warmth - warmth[cell]) }
}

// The jet drags along the air in the flame and just above it. It only drags sideways between its
// own columns, since the last one's right side has no twin among them.
pub fn blow(edit flow: Currents, bag: Envelope, lean: F64) {
  for row in flame_top - jet_reach..=flame_bottom {
    rise = max(flame_top - row, 0)
    shift = (lean * F64(rise) * jet_slant).round().to_int_clamped(-most_shift, most_shift)
    for column in flame_left..=flame_right {
      cell = grid.cell_at(column + shift, row)
      if not bag.is_room[cell] { continue }
      rightward = if column < flame_right {
        (lean * jet_speed - flow.across[cell]) * jet_grip
      } else {
        0.0
      }

      flow.push(bag, cell, rightward, (-jet_speed - flow.down[cell]) * jet_grip)
    }
  }
}
