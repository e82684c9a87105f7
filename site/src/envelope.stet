// What a pattern means for the air: which cells belong to the balloon, and where air can pass.
import ./air { Air, Passage }
import ./flood { Step, flood, is_all_within_reach, is_sealed, stay_within }
import ./grid { Cell, Side, cell_count, folded }
import ./pattern { Pattern, is_mouth }

// The cell of the mouth from which the rest of the envelope is found.
pub const doorstep = grid.cell_at(28, pattern.mouth_row)

// A scrap that isn't sewn to the collar isn't attached, and is no part of the balloon. A room is a
// hollow cell that air can reach from the mouth, and `routes` leads to each one from the doorstep.
pub type Envelope {
  pub readonly pattern: Pattern,
  pub readonly is_attached: List<Bool>,
  pub readonly is_room: List<Bool>,
  pub readonly rooms: List<Cell>,
  pub readonly routes: List<Step>,
  pub readonly passages: List<Passage>,
} where is_attached.size == cell_count and is_room.size == cell_count
  claim every cell in 0..cell_count {
    if @is_room[cell] { @pattern.part(cell) is :cloth | :vent }
  }
  claim is_all_within_reach(@is_room, doorstep, @pattern.hollows())
  claim is_all_within_reach(@is_attached, doorstep, @pattern.fabric())
  claim every cell: Cell { @rooms.has(cell) == @is_room[cell] }
  claim every cell: Cell {
    if @is_room[cell] { @is_attached[cell] }
  }
  claim every passage in @passages { is_allowed(passage, @pattern, @is_room) }
  claim stay_within(@routes, @is_room)

// Air passes between rooms that are side by side, and the only openings are the mouth and vents.
spec fn is_allowed(passage: Passage, drawn: Pattern, is_room: [Bool]) -> Bool {
  if passage.to is some(to) {
    is_room[passage.from] and is_room[to] and grid.are_neighbors(passage.from, to)
  } else {
    is_room[passage.from] and (is_mouth(passage.from) or drawn.part(passage.from) == :vent)
  }
}

pub fn Envelope.new(take drawn: Pattern) -> Envelope {
  claim result.pattern == drawn

  attached = flood(doorstep, drawn.fabric())
  open = flood(doorstep, drawn.hollows())
  passages = passages_between(open.is_reached, drawn)
  Envelope {
    pattern: drawn,
    is_attached: attached.is_reached,
    is_room: open.is_reached,
    rooms: grid.cells_where(cell => open.is_reached[cell]),
    routes: open.steps,
    passages,
  }
}

fn passages_between(is_room: [Bool], drawn: Pattern) -> List<Passage> {
  require is_room.size == cell_count
  claim every passage in result { is_allowed(passage, drawn, is_room) }

  var passages = List<Passage>()
  for from in 0..cell_count {
    if not is_room[from] { continue }
    for side in [Side.right, Side.down] {
      if grid.beside(from, side) is some(to) and is_room[to] { passages.push(Passage { from, to }) }
    }

    if is_mouth(from) or drawn.part(from) == :vent { passages.push(Passage { from, to: none }) }
  }

  passages
}

// Any way to the collar across a mirrored drawing can be folded onto the left half, so mirroring
// joins nothing on whose place on the left wasn't joined on already.
pub proof fn joins_on_by_the_left(before: Envelope, after: Envelope) {
  require every cell: Cell {
    after.pattern.part(cell) == before.pattern.part(folded(cell))
  }

  claim every cell: Cell {
    if after.is_attached[cell] { before.is_attached[folded(cell)] }
  }

  // The cloth whose place on the left was loose makes a pocket that's sealed off from the collar.
  spec loose = loose_on_left(before)
  prove before.is_attached[doorstep - 1]
  prove is_sealed(loose, after.pattern.fabric())
}

// The cells whose place on the left has cloth that isn't joined on. Only the proof above calls it.
fn loose_on_left(bag: Envelope) -> Set<Int> {
  claim every cell: Cell { result.has(cell) == is_loose(bag, folded(cell)) }

  var loose = Set<Int>()
  for cell in 0..cell_count {
    invariant every other: Cell {
      loose.has(other) == (other < cell and is_loose(bag, folded(other)))
    }

    if is_loose(bag, folded(cell)) { loose.add(cell) }
  }

  loose
}

fn is_loose(bag: Envelope, cell: Cell) -> Bool {
  bag.pattern.part(cell) != :empty and not bag.is_attached[cell]
}

// Sealed pockets hold air too, though they aren't rooms.
pub fn Envelope.holds_air(self, cell: Cell) -> Bool {
  @is_attached[cell] and @pattern.is_hollow(cell)
}

// Whether a cell is in a pocket that's sealed off from the mouth.
pub spec fn Envelope.is_sealed_in(self, cell: Int, pocket: Set<Int>) -> Bool {
  pocket.has(cell) and is_sealed(pocket, @pattern.hollows()) and not pocket.has(doorstep)
}

// A first filling of air. Its rooms go from cold at the mouth to `warmth` at the top of the paper.
pub fn Envelope.first_air(self, warmth: F64 = 0.0) -> Air {
  Air(List.filled_by(cell_count, cell => {
    if not @holds_air(cell) { return none }
    if not @is_room[cell] { return Size(air.cold_weight) }
    share = 1.0 - F64(grid.row_of(cell)) / F64(pattern.mouth_row)
    Size.of((F64(air.cold_weight) * (1.0 - warmth * share)).to_int_clamped(0, air.cold_weight))
  }))
}

// Moves an amount of air along each passage.
pub fn Envelope.move_air(self, edit inside: Air, amounts: [Int]) {
  require amounts.size == @passages.size
  claim inside.at_first == old inside.at_first and inside.is_inside == old inside.is_inside

  // Whatever the amounts, nothing gets into or out of a pocket that's sealed off from the mouth.
  claim every pocket: Set<Int> {
    if is_sealed(pocket, @pattern.hollows()) and not pocket.has(doorstep) {
      every cell in 0..cell_count {
        if pocket.has(cell) { inside.weights[cell] == (old inside.weights)[cell] }
      }
    }
  }

  for index, passage in @passages { inside.pass(passage, amounts[index]) }
}
