// How air loses its heat through the cloth. Open air mostly cools as part of its currents, at the
// rate that's given here. Sealed pockets have no currents, so they're cooled here.
import ./air { Air, Passage, cold_weight }
import ./controls { steps_a_second }
import ./envelope { Envelope, doorstep }
import ./grid { Cell, cell_count, columns }

// The percent of its warmth that a cell loses in a second, through its front and back, and through
// each side that faces the night. So a thin ear cools far faster than a round belly.
const loss_through_faces = 3
const loss_through_side = 20

pub fn loss_percent(bag: Envelope, cell: Cell) -> Int {
  claim result == share_of(bag, cell)

  // All air cools, and none of it suddenly.
  claim 3 <= result <= 83

  neighbors = [cell - 1, cell + 1, cell - columns, cell + columns]
  loss_through_faces + loss_through_side * neighbors.count(other => not bag.is_attached[other])
}

// The cloth goes on cooling for the part of a step that the currents didn't get. Each room draws
// its due from the mouth, and those on the way pass on all that isn't theirs, so no heat moves.
pub fn cool_rooms(bag: Envelope, edit inside: Air, seconds: F64) {
  claim inside.at_first == old inside.at_first and inside.is_inside == old inside.is_inside
  claim every cell: Cell {
    bag.is_room[cell] or inside.weights[cell] == (old inside.weights)[cell]
  }

  var wanted = List.filled(cell_count, 0)
  for cell in bag.rooms {
    lost = F64(inside.lightness(cell) * loss_percent(bag, cell)) / 100.0 * seconds
    wanted[cell] = lost.to_int_clamped(0, cold_weight)
  }

  for route in reverse bag.routes { wanted[route.from] += wanted[route.to] }
  inside.pass(Passage { from: doorstep, to: none }, -wanted[doorstep])
  for route in bag.routes {
    inside.pass(Passage { from: route.from, to: route.to }, wanted[route.to])
  }
}

// A sealed pocket has no currents, so each of its cells cools by itself. As its air shrinks, the
// night seeps in at the seams.
pub fn cool_pockets(bag: Envelope, edit inside: Air) {
  // Nothing leaves by a seam, so the ledger has all that the pockets gain as having entered.
  claim inside.left == old inside.left and inside.at_first == old inside.at_first
  claim inside.is_inside == old inside.is_inside
  claim every cell: Cell {
    if bag.is_room[cell] {
      inside.weights[cell] == (old inside.weights)[cell]
    } else {
      loses_its_share(old inside.lightness(cell), inside.lightness(cell), share_of(bag, cell))
    }
  }

  for cell in 0..cell_count {
    if bag.is_room[cell] or inside.lightness(cell) <= 0 { continue }

    // Rounding up lets it lose its very last milligram of lightness.
    seepage = (inside.lightness(cell) * loss_percent(bag, cell)).ceil_div(100 * steps_a_second)
    inside.pass(Passage { from: cell, to: none }, -seepage)
  }
}

// In a step, each sealed cell loses its share of its own warmth.
pub spec fn cools_its_pockets(before: Air, after: Air, bag: Envelope) -> Bool {
  every pocket: Set<Int> {
    every cell: Cell {
      if bag.is_sealed_in(cell, pocket) {
        loses_its_share(before.lightness(cell), after.lightness(cell), share_of(bag, cell))
      }
    }
  }
}

// So it never gets lighter or passes the night's cold, and it never stops short of it.
pub spec fn pockets_tend_to_cold(before: Air, after: Air, bag: Envelope) -> Bool {
  every pocket: Set<Int> {
    every cell: Cell {
      if bag.is_sealed_in(cell, pocket) {
        if before.lightness(cell) > 0 {
          before.weights[cell] < after.weights[cell] <= cold_weight
        } else {
          after.weights[cell] == before.weights[cell]
        }
      }
    }
  }
}

// The lightness that's lost in a step is a sixtieth of `percent`, rounded up to a milligram.
spec fn loses_its_share(before: Int, after: Int, percent: Int) -> Bool {
  0 <= (before - after) * 6000 - max(before, 0) * percent < 6000
}

// A cell's share is 3% a second, and 20% more for each side that faces the night.
spec fn share_of(bag: Envelope, cell: Cell) -> Int {
  3
    + 20 * [cell - 1, cell + 1, cell - columns, cell + columns].count(
      other => bag.is_attached.get(other) != true
    )
}
