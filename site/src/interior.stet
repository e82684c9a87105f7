// The inside of a balloon. The flame swells the air above it, which rises and pushes cold air out
// of the mouth. Air that loses heat through the cloth shrinks, and draws the night back in.
import ./air { Air, Passage, cold_weight }
import ./burner
import ./controls { Controls, step_seconds }
import ./cooling { cools_its_pockets, pockets_tend_to_cold }
import ./currents { Currents, flows_on, zeros }
import ./drafts { Sources }
import ./envelope { Envelope }
import ./grid { Cell, cell_count, twin_of }
import ./pattern { Pattern }
import ./vents { is_open_vent }

pub type Interior { pub readonly bag: Envelope, pub readonly air: Air, pub readonly flow: Currents }
  // The cells that hold air are just the hollow ones that are sewn to the collar.
  claim every cell: Cell {
    @air.is_inside[cell] == (@bag.is_attached[cell] and @bag.pattern.part(cell) is :cloth | :vent)
  }
  // Whatever is done to a balloon, no cell gains any lift unless it's open to the mouth.
  claim every method {
    every cell: Cell {
      @bag.is_room[cell] or @air.lightness(cell) <= max((old @air).lightness(cell), 0)
    }
  }

pub fn Interior.new(take drawn: Pattern, warmth: F64 = 0.0) -> Interior {
  claim is_fresh(result, drawn)

  bag = Envelope(drawn)
  Interior { air: bag.first_air(warmth: warmth), flow: Currents(bag), bag }
}

// A new balloon has the shape that was drawn, a new ledger, and no warmth in any sealed pocket.
pub spec fn is_fresh(inside: Interior, drawn: Pattern) -> Bool {
  has_cold_pockets = every cell: Cell {
    inside.bag.is_room[cell] or inside.air.lightness(cell) == 0
  }

  inside.bag.pattern == drawn
    and inside.air.entered == 0
    and inside.air.left == 0
    and has_cold_pockets
}

// What a new cell fills with: the night's air, or air that the crew have warmed to match its
// twin's. They can only warm a cell that's open to the mouth.
pub type Filling = cold | like_twin

fn Filling.weight_for(self, cell: Cell, before: Air, bag: Envelope) -> Int {
  claim result == new_weight(before, bag, cell, self)

  match self {
    :like_twin if bag.is_room[cell] => cold_weight - before.lightness(twin_of(cell))
    else => cold_weight
  }
}

// Changes the balloon's shape in flight. The cells that it keeps keep their air.
pub fn Interior.resew(edit self, take drawn: Pattern, filling: Filling = :cold) {
  claim @bag.pattern == drawn and is_resewn(old @air, self, filling)
  claim @air.at_first == old @air.at_first
  claim flows_on(old @flow, @flow, @bag)

  // So sealing a pocket, or opening it again, changes none of its air.
  claim every cell in 0..cell_count {
    if (old @air.is_inside)[cell] and @bag.holds_air(cell) {
      @air.weights[cell] == (old @air.weights)[cell]
    }
  }

  sewn = Envelope(drawn)
  if sewn.is_room != @bag.is_room { @flow.resew(sewn) }
  @bag = sewn
  before = copy @air
  for cell in 0..cell_count {
    invariant @air.entered == old @air.entered + sewn_in(old @air, @bag, filling, cell)
    invariant @air.left == old @air.left + cut_away(old @air, @bag, cell)
    invariant every other: Cell {
      if other < cell {
        @air.is_inside[other] == @bag.holds_air(other)
          and keeps_or_is_filled(old @air, @air, @bag, other, filling)
      } else {
        @air.is_inside[other] == (old @air.is_inside)[other]
          and @air.weights[other] == (old @air.weights)[other]
      }
    }

    @air.refit(cell, @bag.holds_air(cell), new_weight: filling.weight_for(cell, before, @bag))
  }
}

// After a change of shape, all that has entered is the air of the new cells, and all that has
// left is the air of those that were lost.
pub spec fn is_resewn(before: Air, after: Interior, filling: Filling) -> Bool {
  after.air.entered == before.entered + sewn_in(before, after.bag, filling, cell_count)
    and after.air.left == before.left + cut_away(before, after.bag, cell_count)
    and every cell: Cell {
      keeps_or_is_filled(before, after.air, after.bag, cell, filling)
    }
}

spec fn keeps_or_is_filled(
  before: Air,
  after: Air,
  bag: Envelope,
  cell: Cell,
  filling: Filling,
) -> Bool {
  if after.is_inside[cell] {
    after.weights[cell]
      == (if before.is_inside[cell] {
        before.weights[cell]
      } else {
        new_weight(before, bag, cell, filling)
      })
  }
}

spec fn new_weight(before: Air, bag: Envelope, cell: Cell, filling: Filling) -> Int {
  twin = twin_of(cell)
  if filling == :like_twin and bag.is_room[cell] and before.is_inside[twin] {
    before.weights[twin]
  } else {
    cold_weight
  }
}

spec fn sewn_in(before: Air, bag: Envelope, filling: Filling, end: Int) -> Int {
  range_list(0, end).sum(cell => {
    if 0 <= cell < cell_count and bag.holds_air(cell) and not before.is_inside[cell] {
      new_weight(before, bag, cell, filling)
    } else {
      0
    }
  })
}

spec fn cut_away(before: Air, bag: Envelope, end: Int) -> Int {
  range_list(0, end).sum(cell => {
    if 0 <= cell < cell_count and not bag.holds_air(cell) { before.weights[cell] } else { 0 }
  })
}

// `tilt` is in radians, clockwise.
pub fn Interior.step(edit self, hands: Controls, tilt: F64) {
  claim @air.at_first == old @air.at_first and @bag == old @bag

  // Air enters and leaves only through the openings, since it's only ever moved along a passage.
  claim before Air.pass(_, passage, amount) { may_pass(passage, amount, old @bag, hands) }
  claim never uses Air.refit
  claim never uses Air.new

  // These hold whatever the flame, the cords and the tilt.
  claim cools_its_pockets(old @air, @air, @bag)
  claim pockets_tend_to_cold(old @air, @air, @bag)

  var warmth = zeros(), surplus = zeros()
  for cell in @bag.rooms { warmth[cell] = @air.warmth(cell) }
  sources = @sources(hands, warmth)
  for cell in @bag.rooms {
    surplus[cell] = sources.swelling[cell] - sources.venting[cell]
  }

  @flow.coast(@bag)
  @flow.buoy(@bag, warmth, tilt)
  if hands.is_burning { burner.blow(edit @flow, @bag, hands.lean) }
  @flow.settle(@bag, surplus)
  seconds = min(step_seconds, drafts.longest_safe_step(@bag, @flow, sources))
  @bag.move_air(edit @air, drafts.amounts(@bag, @flow, sources, warmth, seconds))
  if seconds < step_seconds { cooling.cool_rooms(@bag, edit @air, step_seconds - seconds) }
  cooling.cool_pockets(@bag, edit @air)
}

// Air may go next door, through the mouth or an open vent, or in at the seam of a sealed pocket.
spec fn may_pass(passage: Passage, amount: Int, bag: Envelope, hands: Controls) -> Bool {
  from = passage.from
  if passage.to is some(to) {
    bag.is_room[from] and bag.is_room[to] and grid.are_neighbors(from, to)
  } else if bag.is_room[from] {
    amount == 0 or pattern.is_mouth(from) or is_open_vent(from, bag, hands)
  } else {
    amount <= 0
  }
}

fn Interior.sources(self, hands: Controls, warmth: [F64]) -> Sources {
  claim result.venting.size == cell_count
  claim every cell: Cell {
    if result.venting[cell] > 0.0 { is_open_vent(cell, @bag, hands) }
  }

  var swelling = zeros(), venting = zeros()
  for cell in @bag.rooms {
    swelling[cell] = -warmth[cell] * (F64(cooling.loss_percent(@bag, cell)) / 100.0)
    venting[cell] = vents.venting(@bag, @air, cell, hands)
  }

  if hands.is_burning { burner.heat(edit swelling, warmth) }
  Sources { swelling, venting }
}
