// What a redrawing does to the air. New cells are filled, and lost ones give up their air.
import ./air { Air, cold_weight }
import ./envelope { Envelope }
import ./grid { Cell, cell_count, twin_of }

// What a new cell fills with: the night's air, or for Mirror, air that the crew have warmed to
// match its twin's. They can only warm a cell that's open to the mouth.
pub type Filling = cold | like_twin

fn Filling.weight_for(self, cell: Cell, before: Air, bag: Envelope) -> Int {
  claim result == new_weight(before, bag, cell, self)

  match self {
    :like_twin if bag.is_room[cell] => cold_weight - before.lightness(twin_of(cell))
    else => cold_weight
  }
}

// Fits the air to `bag`, which is the balloon's new shape.
pub fn refit(edit inside: Air, bag: Envelope, filling: Filling) {
  claim every cell: Cell { inside.is_inside[cell] == bag.holds_air(cell) }
  claim is_resewn(old inside, inside) and is_filled(old inside, inside, bag, filling)
  claim inside.at_first == old inside.at_first

  before = copy inside
  for cell in 0..cell_count {
    invariant inside.entered == before.entered + gained(before, inside, cell)
    invariant inside.left == before.left + gained(inside, before, cell)
    invariant keeps_its_air(before, inside) and is_filled(before, inside, bag, filling)
    invariant every other: Cell {
      inside.is_inside[other]
        == (if other < cell { bag.holds_air(other) } else { before.is_inside[other] })
    }

    inside.refit(cell, bag.holds_air(cell), new_weight: filling.weight_for(cell, before, bag))
  }
}

// Whatever the filling, all that has entered is the air of the new cells, all that has left is the
// air of those that were lost, and the rest stays put.
pub spec fn is_resewn(before: Air, after: Air) -> Bool {
  after.entered == before.entered + gained(before, after, cell_count)
    and after.left == before.left + gained(after, before, cell_count)
    and keeps_its_air(before, after)
}

// Each cell that's there both before and after has just the air that it had.
spec fn keeps_its_air(before: Air, after: Air) -> Bool {
  every cell: Cell {
    if before.is_inside[cell] and after.is_inside[cell] {
      after.weights[cell] == before.weights[cell]
    }
  }
}

// The air of the cells that `to` has and `from` lacks, among the first `end`.
spec fn gained(from: Air, to: Air, end: Int) -> Int {
  range_list(0, end).sum(cell => {
    if 0 <= cell < cell_count and to.is_inside[cell] and not from.is_inside[cell] {
      to.weights[cell]
    } else {
      0
    }
  })
}

// Each new cell has the air that its filling gives it.
pub spec fn is_filled(before: Air, after: Air, bag: Envelope, filling: Filling) -> Bool {
  every cell: Cell {
    if after.is_inside[cell] and not before.is_inside[cell] {
      after.weights[cell] == new_weight(before, bag, cell, filling)
    }
  }
}

// This is Mirror's rule. A new cell that's open to the mouth weighs what its twin did, if that had
// air. Any other is as cold as the night.
spec fn new_weight(before: Air, bag: Envelope, cell: Cell, filling: Filling) -> Int {
  twin = twin_of(cell)
  if filling == :like_twin and bag.is_room[cell] and before.is_inside[twin] {
    before.weights[twin]
  } else {
    cold_weight
  }
}
