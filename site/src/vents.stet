// Which vents let air out, and how fast.
import ./air { Air }
import ./controls { Controls }
import ./envelope { Envelope }
import ./grid { Cell, cell_count, column_of, columns, row_of }
import ./pattern

const vent_rate = 5.0

// A vent draws like a chimney, so it's stronger the warmer its air and the higher it is.
pub fn venting(bag: Envelope, inside: Air, cell: Cell, hands: Controls) -> F64 {
  claim if result > 0.0 { is_open_vent(cell, bag, hands) }

  if bag.pattern.part(cell) != :vent or not hands.opens_vent_at(cell) { return 0.0 }
  vent_rate * max(inside.warmth(cell) * F64(pattern.mouth_row - row_of(cell)) / 10.0, 0.0).sqrt()
}

// Whether these hands open a vent that can let air out. One in a sealed pocket or a loose scrap
// can't, and one that's level with the mouth has no height to draw by.
pub fn can_vent(bag: Envelope, hands: Controls) -> Bool {
  claim result == has_working_vent(bag, hands)

  for cell in 0..cell_count {
    if not bag.is_room[cell] or bag.pattern.part(cell) != :vent { continue }
    if row_of(cell) < pattern.mouth_row and hands.opens_vent_at(cell) { return true }
  }

  false
}

// A vent is open while the cord on its own side is pulled.
pub spec fn is_open_vent(cell: Cell, bag: Envelope, hands: Controls) -> Bool {
  bag.pattern.part(cell) == :vent
    and (if column_of(cell) < columns / 2 { hands.pulls_left } else { hands.pulls_right })
}

// A vent works if it's open to the mouth, and higher than it.
pub spec fn has_working_vent(bag: Envelope, cord: Controls) -> Bool {
  any cell: Cell {
    bag.is_room[cell]
      and bag.pattern.part(cell) == :vent
      and row_of(cell) < pattern.mouth_row
      and cord.opens_vent_at(cell)
  }
}
