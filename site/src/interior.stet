// The inside of a balloon. The flame swells the air above it, which rises and pushes cold air out
// of the mouth. Air that loses heat through the cloth shrinks, and draws the night back in.
import ./air { Air, Passage, cold_weight }
import ./controls { Controls, step_seconds, steps_a_second }
import ./currents { Currents, flows_on, zeros }
import ./drafts { Sources }
import ./envelope { Envelope, doorstep }
import ./grid { Cell, cell_count, column_of, columns, row_of, twin_of }
import ./pattern { Pattern }

// The flame is all inside the collar, so no wall can be drawn through it.
const flame_cells =
  grid.cells_where(cell => 26 <= column_of(cell) <= 29 and 39 <= row_of(cell) <= 41)

// The flame can't make air warmer than it is itself.
pub const flame_warmth = 0.7
const flame_rate = 4.6
const jet_speed = 14.0
const jet_grip = 0.2

// The percent of its warmth that a cell loses in a second, through its front and back, and through
// each side that faces the night. So a thin ear cools far faster than a round belly.
const loss_through_faces = 3
const loss_through_side = 20

const vent_rate = 5.0

pub type Interior { pub readonly bag: Envelope, pub readonly air: Air, pub readonly flow: Currents }
  // The cells that hold air are just the hollow ones that are sewn to the collar.
  claim every cell: Cell {
    @air.is_inside[cell] == (@bag.is_attached[cell] and @bag.pattern.part(cell) is :cloth | :vent)
  }
  // Whatever is done to a balloon, no cell gains any lift unless it's open to the mouth.
  claim every method {
    every cell: Cell {
      @bag.is_room[cell] or @air.lightness(cell) <= max((old @air).lightness(cell), 0)
    }
  }

pub fn Interior.new(take drawn: Pattern, warmth: F64 = 0.0) -> Interior {
  claim is_fresh(result, drawn)

  bag = Envelope(drawn)
  Interior { air: bag.first_air(warmth: warmth), flow: Currents(bag), bag }
}

// A new balloon has the shape that was drawn, a new ledger, and no warmth in any sealed pocket.
pub spec fn is_fresh(inside: Interior, drawn: Pattern) -> Bool {
  has_cold_pockets = every cell: Cell {
    inside.bag.is_room[cell] or inside.air.lightness(cell) == 0
  }

  inside.bag.pattern == drawn
    and inside.air.entered == 0
    and inside.air.left == 0
    and has_cold_pockets
}

// What a new cell fills with: the night's air, or air that the crew have warmed to match its
// twin's. They can only warm a cell that's open to the mouth.
pub type Filling = cold | like_twin

fn Filling.weight_for(self, cell: Cell, before: Air, bag: Envelope) -> Int {
  claim result == new_weight(before, bag, cell, self)

  match self {
    :like_twin if bag.is_room[cell] => cold_weight - before.lightness(twin_of(cell))
    else => cold_weight
  }
}

// Changes the balloon's shape in flight. The cells that it keeps keep their air.
pub fn Interior.resew(edit self, take drawn: Pattern, filling: Filling = :cold) {
  claim @bag.pattern == drawn and is_resewn(old @air, self, filling)
  claim @air.at_first == old @air.at_first
  claim flows_on(old @flow, @flow, @bag)

  // So sealing a pocket, or opening it again, changes none of its air.
  claim every cell in 0..cell_count {
    if (old @air.is_inside)[cell] and @bag.holds_air(cell) {
      @air.weights[cell] == (old @air.weights)[cell]
    }
  }

  sewn = Envelope(drawn)
  if sewn.is_room != @bag.is_room { @flow.resew(sewn) }
  @bag = sewn
  before = copy @air
  for cell in 0..cell_count {
    invariant @air.entered == old @air.entered + sewn_in(old @air, @bag, filling, cell)
    invariant @air.left == old @air.left + cut_away(old @air, @bag, cell)
    invariant every other: Cell {
      if other < cell {
        @air.is_inside[other] == @bag.holds_air(other)
          and keeps_or_is_filled(old @air, @air, @bag, other, filling)
      } else {
        @air.is_inside[other] == (old @air.is_inside)[other]
          and @air.weights[other] == (old @air.weights)[other]
      }
    }

    @air.refit(cell, @bag.holds_air(cell), new_weight: filling.weight_for(cell, before, @bag))
  }
}

// After a change of shape, all that has entered is the air of the new cells, and all that has
// left is the air of those that were lost.
pub spec fn is_resewn(before: Air, after: Interior, filling: Filling) -> Bool {
  after.air.entered == before.entered + sewn_in(before, after.bag, filling, cell_count)
    and after.air.left == before.left + cut_away(before, after.bag, cell_count)
    and every cell: Cell {
      keeps_or_is_filled(before, after.air, after.bag, cell, filling)
    }
}

spec fn keeps_or_is_filled(
  before: Air,
  after: Air,
  bag: Envelope,
  cell: Cell,
  filling: Filling,
) -> Bool {
  if after.is_inside[cell] {
    after.weights[cell]
      == (if before.is_inside[cell] {
        before.weights[cell]
      } else {
        new_weight(before, bag, cell, filling)
      })
  }
}

spec fn new_weight(before: Air, bag: Envelope, cell: Cell, filling: Filling) -> Int {
  twin = twin_of(cell)
  if filling == :like_twin and bag.is_room[cell] and before.is_inside[twin] {
    before.weights[twin]
  } else {
    cold_weight
  }
}

spec fn sewn_in(before: Air, bag: Envelope, filling: Filling, end: Int) -> Int {
  range_list(0, end).sum(cell => {
    if 0 <= cell < cell_count and bag.holds_air(cell) and not before.is_inside[cell] {
      new_weight(before, bag, cell, filling)
    } else {
      0
    }
  })
}

spec fn cut_away(before: Air, bag: Envelope, end: Int) -> Int {
  range_list(0, end).sum(cell => {
    if 0 <= cell < cell_count and not bag.holds_air(cell) { before.weights[cell] } else { 0 }
  })
}

// `tilt` is in radians, clockwise.
pub fn Interior.step(edit self, hands: Controls, tilt: F64) {
  claim @air.at_first == old @air.at_first and @bag == old @bag

  // Air enters and leaves only through the openings, since it's only ever moved along a passage.
  claim before Air.pass(_, passage, amount) { may_pass(passage, amount, old @bag, hands) }
  claim never uses Air.refit
  claim never uses Air.new

  // These hold whatever the flame, the cords and the tilt.
  claim cools_its_pockets(old @air, self)
  claim pockets_tend_to_cold(old @air, self)

  var warmth = zeros(), surplus = zeros()
  for cell in @bag.rooms { warmth[cell] = @air.warmth(cell) }
  sources = @sources(hands, warmth)
  for cell in @bag.rooms {
    surplus[cell] = sources.swelling[cell] - sources.venting[cell]
  }

  @flow.coast(@bag)
  @flow.buoy(@bag, warmth, tilt)
  if hands.is_burning { @blow(hands.lean) }
  @flow.settle(@bag, surplus)
  seconds = min(step_seconds, drafts.longest_safe_step(@bag, @flow, sources))
  @bag.move_air(edit @air, drafts.amounts(@bag, @flow, sources, warmth, seconds))
  if seconds < step_seconds { cool_rooms(@bag, edit @air, step_seconds - seconds) }
  cool_pockets(@bag, edit @air)
}

// Air may go next door, through the mouth or an open vent, or in at the seam of a sealed pocket.
spec fn may_pass(passage: Passage, amount: Int, bag: Envelope, hands: Controls) -> Bool {
  from = passage.from
  if passage.to is some(to) {
    bag.is_room[from] and bag.is_room[to] and grid.are_neighbors(from, to)
  } else if bag.is_room[from] {
    amount == 0 or pattern.is_mouth(from) or is_open_vent(from, bag, hands)
  } else {
    amount <= 0
  }
}

spec fn is_open_vent(cell: Cell, bag: Envelope, hands: Controls) -> Bool {
  bag.pattern.part(cell) == :vent
    and (if column_of(cell) < columns / 2 { hands.pulls_left } else { hands.pulls_right })
}

// In a step, each sealed cell loses its share of its own warmth.
pub spec fn cools_its_pockets(before: Air, after: Interior) -> Bool {
  every pocket: Set<Int> {
    every cell: Cell {
      if after.bag.is_sealed_in(cell, pocket) {
        loses_its_share(
          before.lightness(cell),
          after.air.lightness(cell),
          share_of(after.bag, cell),
        )
      }
    }
  }
}

// So it never gets lighter or passes the night's cold, and it never stops short of it.
pub spec fn pockets_tend_to_cold(before: Air, after: Interior) -> Bool {
  every pocket: Set<Int> {
    every cell: Cell {
      if after.bag.is_sealed_in(cell, pocket) {
        if before.lightness(cell) > 0 {
          before.weights[cell] < after.air.weights[cell] <= cold_weight
        } else {
          after.air.weights[cell] == before.weights[cell]
        }
      }
    }
  }
}

// The cloth goes on cooling for the part of a step that the currents didn't get. Each room draws
// its due from the mouth, and those on the way pass on all that isn't theirs, so no heat moves.
fn cool_rooms(bag: Envelope, edit inside: Air, seconds: F64) {
  claim inside.at_first == old inside.at_first and inside.is_inside == old inside.is_inside
  claim every cell: Cell {
    bag.is_room[cell] or inside.weights[cell] == (old inside.weights)[cell]
  }

  var wanted = List.filled(cell_count, 0)
  for cell in bag.rooms {
    lost = F64(inside.lightness(cell) * loss_percent(bag, cell)) / 100.0 * seconds
    wanted[cell] = lost.to_int_clamped(0, cold_weight)
  }

  for route in reverse bag.routes { wanted[route.from] += wanted[route.to] }
  inside.pass(Passage { from: doorstep, to: none }, -wanted[doorstep])
  for route in bag.routes {
    inside.pass(Passage { from: route.from, to: route.to }, wanted[route.to])
  }
}

// A sealed pocket has no currents, so each of its cells cools by itself. As its air shrinks, the
// night seeps in at the seams.
fn cool_pockets(bag: Envelope, edit inside: Air) {
  // Nothing leaves by a seam, so the ledger has all that the pockets gain as having entered.
  claim inside.left == old inside.left and inside.at_first == old inside.at_first
  claim inside.is_inside == old inside.is_inside
  claim every cell: Cell {
    if bag.is_room[cell] {
      inside.weights[cell] == (old inside.weights)[cell]
    } else {
      loses_its_share(old inside.lightness(cell), inside.lightness(cell), share_of(bag, cell))
    }
  }

  for cell in 0..cell_count {
    if bag.is_room[cell] or inside.lightness(cell) <= 0 { continue }

    // Rounding up lets it lose its very last milligram of lightness.
    seepage = (inside.lightness(cell) * loss_percent(bag, cell)).ceil_div(100 * steps_a_second)
    inside.pass(Passage { from: cell, to: none }, -seepage)
  }
}

// The lightness that's lost in a step is a sixtieth of `percent`, rounded up to a milligram.
spec fn loses_its_share(before: Int, after: Int, percent: Int) -> Bool {
  0 <= (before - after) * 6000 - max(before, 0) * percent < 6000
}

// A cell's share is 3% a second, and 20% more for each side that faces the night.
spec fn share_of(bag: Envelope, cell: Cell) -> Int {
  3
    + 20 * [cell - 1, cell + 1, cell - columns, cell + columns].count(
      other => bag.is_attached.get(other) != true
    )
}

fn Interior.sources(self, hands: Controls, warmth: [F64]) -> Sources {
  claim result.venting.size == cell_count
  claim every cell: Cell {
    if result.venting[cell] > 0.0 { is_open_vent(cell, @bag, hands) }
  }

  var swelling = zeros(), venting = zeros()
  for cell in @bag.rooms {
    swelling[cell] = -warmth[cell] * (F64(loss_percent(@bag, cell)) / 100.0)
    venting[cell] = @venting(cell, hands)
  }

  if hands.is_burning {
    for cell in flame_cells { swelling[cell] += flame_rate * (flame_warmth - warmth[cell]) }
  }

  Sources { swelling, venting }
}

fn loss_percent(bag: Envelope, cell: Cell) -> Int {
  claim result == share_of(bag, cell)

  // All air cools, and none of it suddenly.
  claim 3 <= result <= 83

  neighbors = [cell - 1, cell + 1, cell - columns, cell + columns]
  loss_through_faces + loss_through_side * neighbors.count(other => not bag.is_attached[other])
}

// A vent draws like a chimney, so it's stronger the warmer its air and the higher it is.
pub fn Interior.venting(self, cell: Cell, hands: Controls) -> F64 {
  claim if result > 0.0 { is_open_vent(cell, @bag, hands) }

  if @bag.pattern.part(cell) != :vent or not hands.opens_vent_at(cell) { return 0.0 }
  vent_rate * max(@air.warmth(cell) * F64(pattern.mouth_row - row_of(cell)) / 10.0, 0.0).sqrt()
}

// Whether these hands open a vent that can let air out. One in a sealed pocket or a loose scrap
// can't, and one that's level with the mouth has no height to draw by.
pub fn Interior.can_vent(self, hands: Controls) -> Bool {
  claim result == has_working_vent(@bag, hands)

  for cell in 0..cell_count {
    if not @bag.is_room[cell] or @bag.pattern.part(cell) != :vent { continue }
    if row_of(cell) < pattern.mouth_row and hands.opens_vent_at(cell) { return true }
  }

  false
}

// A vent works if it's open to the mouth, and higher than it.
pub spec fn has_working_vent(bag: Envelope, cord: Controls) -> Bool {
  any cell: Cell {
    bag.is_room[cell]
      and bag.pattern.part(cell) == :vent
      and row_of(cell) < pattern.mouth_row
      and cord.opens_vent_at(cell)
  }
}

// The jet drags along the air in the flame and just above it. It only drags sideways between its
// own four columns, since the last one's right side has no twin among them.
fn Interior.blow(edit self, lean: F64) {
  for row in 35..=41 {
    shift = (lean * F64(max(39 - row, 0)) * 0.7).round().to_int_clamped(-3, 3)
    for column in 26..=29 {
      cell = grid.cell_at(column + shift, row)
      if not @bag.is_room[cell] { continue }
      rightward = if column < 29 { (lean * jet_speed - @flow.across[cell]) * jet_grip } else { 0.0 }
      @flow.push(@bag, cell, rightward, (-jet_speed - @flow.down[cell]) * jet_grip)
    }
  }
}
