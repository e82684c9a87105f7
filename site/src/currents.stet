// How fast the air is moving, in cells a second. This only proposes flows, and moves no air itself.
import shading { Vec2, vec2 }
import ./controls { step_seconds }
import ./envelope { Envelope }
import ./grid { Cell, cell_count, column_of, columns, row_of }
import ./pattern { is_mouth }
import ./pressure { Solver }

// Gravity in cells, eased a little so that the eye can follow a plume.
const gravity = 17.0
const kept_each_step = 0.993
const top_speed = 24.0

// `across` is the speed through each cell's right side, and `down` through its bottom. Both stay
// zero wherever there's fabric in the way.
pub type Currents { pub readonly across: List<F64>, pub readonly down: List<F64>, solver: Solver }

pub fn Currents.new(bag: Envelope) -> Currents {
  Currents { across: zeros(), down: zeros(), solver: Solver(bag) }
}

// Follows a change of shape, by stopping the currents that now have fabric in their way.
pub fn Currents.resew(edit self, bag: Envelope) {
  claim flows_on(old self, self, bag)

  for cell in 0..cell_count {
    if not (bag.is_room[cell] and bag.is_room[cell + 1]) { @across[cell] = 0.0 }
    if not (bag.is_room[cell] and (bag.is_room[cell + columns] or is_mouth(cell))) {
      @down[cell] = 0.0
    }
  }

  @solver = Solver(bag)
}

// After a change of shape, the air between any two rooms is moving just as it was.
pub spec fn flows_on(before: Currents, after: Currents, bag: Envelope) -> Bool {
  every cell: Cell {
    if bag.is_room[cell] {
      (bag.is_room.get(cell + 1) != true
          or identical(after.across.get(cell), before.across.get(cell)))
        and (bag.is_room.get(cell + columns) != true
          or identical(after.down.get(cell), before.down.get(cell)))
    }
  }
}

pub fn zeros() -> List<F64> { List.filled(cell_count, 0.0) }

pub fn Currents.velocity_at(self, point: Vec2) -> Vec2 {
  (x, y) = (F64(point.x), F64(point.y))
  vec2(F32(blend(@across, x - 1.0, y - 0.5)), F32(blend(@down, x - 0.5, y - 1.0)))
}

// Reads between the cells of a field, at a column and row that needn't be whole.
fn blend(field: [F64], x: F64, y: F64) -> F64 {
  (column, row) = (x.to_int_clamped(0, columns - 2), y.to_int_clamped(0, grid.rows - 2))
  (right, lower) = (x - F64(column), y - F64(row))
  cell = grid.cell_at(column, row)
  top = field[cell] + (field[cell + 1] - field[cell]) * right
  bottom = field[cell + columns] + (field[cell + columns + 1] - field[cell + columns]) * right
  top + (bottom - top) * lower
}

// Moving air keeps going, so each passage takes the speed of the air that has just arrived at it.
pub fn Currents.coast(edit self, bag: Envelope) {
  var across = zeros(), down = zeros()
  for cell in bag.rooms {
    (x, y) = (F64(column_of(cell)), F64(row_of(cell)))
    if bag.is_room[cell + 1] {
      fall = blend(@down, x + 0.5, y - 0.5) * step_seconds
      across[cell] = blend(@across, x - @across[cell] * step_seconds, y - fall) * kept_each_step
    }

    if bag.is_room[cell + columns] {
      drift = blend(@across, x - 0.5, y + 0.5) * step_seconds
      down[cell] = blend(@down, x - drift, y - @down[cell] * step_seconds) * kept_each_step
    }
  }

  (@across, @down) = (across, down)
}

// Warm air rises. That's toward the sky and not the crown, so it runs to a tilted balloon's high
// side. `tilt` is in radians, clockwise.
pub fn Currents.buoy(edit self, bag: Envelope, warmth: [F64], tilt: F64) {
  push = gravity * step_seconds / 2.0
  (leftward, upward) = (push * tilt.sin(), push * tilt.cos())
  for cell in bag.rooms {
    @push(
      bag,
      cell,
      -leftward * (warmth[cell] + warmth[cell + 1]),
      -upward * (warmth[cell] + warmth[cell + columns]),
    )
  }
}

pub fn Currents.push(edit self, bag: Envelope, cell: Cell, rightward: F64, downward: F64) {
  if bag.is_room[cell + 1] {
    @across[cell] = (@across[cell] + rightward).clamp(-top_speed, top_speed)
  }

  if bag.is_room[cell + columns] {
    @down[cell] = (@down[cell] + downward).clamp(-top_speed, top_speed)
  }
}

// Air can't pile up, so pressure bends the currents until what flows from each room is just its
// `surplus`. The mouth makes up the difference.
pub fn Currents.settle(edit self, bag: Envelope, surplus: [F64]) {
  solved = @solver.solve(bag.rooms.map(cell => {
    surplus[cell] - (@across[cell] - @across[cell - 1] + @down[cell] - @down[cell - columns])
  }))

  var pressures = zeros()
  for number, cell in bag.rooms { pressures[cell] = solved[number] }
  for cell in bag.rooms {
    if bag.is_room[cell + 1] { @across[cell] += pressures[cell] - pressures[cell + 1] }
    if bag.is_room[cell + columns] or is_mouth(cell) {
      @down[cell] += pressures[cell] - pressures[cell + columns]
    }
  }
}
