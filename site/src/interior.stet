// The inside of a balloon. The flame swells the air above it, which rises and pushes cold air out
// of the mouth. Air that loses heat through the cloth shrinks, and draws the night back in.
import ./air { Air, Passage }
import ./burner
import ./controls { Controls, step_seconds }
import ./cooling { cools_its_pockets, pockets_tend_to_cold }
import ./currents { Currents, flows_on, zeros }
import ./drafts { Sources }
import ./envelope { Envelope }
import ./grid { Cell, cell_count }
import ./pattern { Pattern }
import ./sewing { Filling, is_filled, is_resewn }
import ./vents { is_open_vent }

pub type Interior { pub readonly bag: Envelope, pub readonly air: Air, pub readonly flow: Currents }
  // The cells that hold air are just the hollow ones that are sewn to the collar.
  claim every cell: Cell {
    @air.is_inside[cell] == (@bag.is_attached[cell] and @bag.pattern.part(cell) is :cloth | :vent)
  }
  // Whatever is done to a balloon, no cell gains any lift unless it's open to the mouth.
  claim every method {
    every cell: Cell {
      @bag.is_room[cell] or @air.lightness(cell) <= max((old @air).lightness(cell), 0)
    }
  }

pub fn Interior.new(take drawn: Pattern, warmth: F64 = 0.0) -> Interior {
  claim is_fresh(result, drawn)

  bag = Envelope(drawn)
  Interior { air: bag.first_air(warmth: warmth), flow: Currents(bag), bag }
}

// A new balloon has the shape that was drawn, a new ledger, and no warmth in any sealed pocket.
pub spec fn is_fresh(inside: Interior, drawn: Pattern) -> Bool {
  has_cold_pockets = every cell: Cell {
    inside.bag.is_room[cell] or inside.air.lightness(cell) == 0
  }

  inside.bag.pattern == drawn
    and inside.air.entered == 0
    and inside.air.left == 0
    and has_cold_pockets
}

// `tilt` is in radians, clockwise.
pub fn Interior.step(edit self, hands: Controls, tilt: F64) {
  claim @air.at_first == old @air.at_first and @bag == old @bag

  // Air enters and leaves only through the openings, since it's only ever moved along a passage.
  claim before Air.pass(_, passage, amount) { may_pass(passage, amount, old @bag, hands) }
  claim never uses Air.refit
  claim never uses Air.new

  // These hold whatever the flame, the cords and the tilt.
  claim cools_its_pockets(old @air, @air, @bag)
  claim pockets_tend_to_cold(old @air, @air, @bag)

  var warmth = zeros(), surplus = zeros()
  for cell in @bag.rooms { warmth[cell] = @air.warmth(cell) }
  sources = @sources(hands, warmth)
  for cell in @bag.rooms {
    surplus[cell] = sources.swelling[cell] - sources.venting[cell]
  }

  @flow.coast(@bag)
  @flow.buoy(@bag, warmth, tilt)
  if hands.is_burning { burner.blow(edit @flow, @bag, hands.lean) }
  @flow.settle(@bag, surplus)
  seconds = min(step_seconds, drafts.longest_safe_step(@bag, @flow, sources))
  @bag.move_air(edit @air, drafts.amounts(@bag, @flow, sources, warmth, seconds))
  if seconds < step_seconds { cooling.cool_rooms(@bag, edit @air, step_seconds - seconds) }
  cooling.cool_pockets(@bag, edit @air)
}

// Air may go next door, through the mouth or an open vent, or in at the seam of a sealed pocket.
spec fn may_pass(passage: Passage, amount: Int, bag: Envelope, hands: Controls) -> Bool {
  from = passage.from
  if passage.to is some(to) {
    bag.is_room[from] and bag.is_room[to] and grid.are_neighbors(from, to)
  } else if bag.is_room[from] {
    amount == 0 or pattern.is_mouth(from) or is_open_vent(from, bag, hands)
  } else {
    amount <= 0
  }
}

fn Interior.sources(self, hands: Controls, warmth: [F64]) -> Sources {
  claim result.venting.size == cell_count
  claim every cell: Cell {
    if result.venting[cell] > 0.0 { is_open_vent(cell, @bag, hands) }
  }

  var swelling = zeros(), venting = zeros()
  for cell in @bag.rooms {
    swelling[cell] = -warmth[cell] * (F64(cooling.loss_percent(@bag, cell)) / 100.0)
    venting[cell] = vents.venting(@bag, @air, cell, hands)
  }

  if hands.is_burning { burner.heat(edit swelling, warmth) }
  Sources { swelling, venting }
}

// Changes the balloon's shape in flight. The cells that it keeps keep their air.
pub fn Interior.resew(edit self, take drawn: Pattern, filling: Filling = :cold) {
  claim @bag.pattern == drawn and is_resewn(old @air, @air)
  claim is_filled(old @air, @air, @bag, filling)
  claim @air.at_first == old @air.at_first
  claim flows_on(old @flow, @flow, @bag)

  // So sealing a pocket, or opening it again, changes none of its air.
  claim every cell in 0..cell_count {
    if (old @air.is_inside)[cell] and @bag.holds_air(cell) {
      @air.weights[cell] == (old @air.weights)[cell]
    }
  }

  sewn = Envelope(drawn)
  if sewn.is_room != @bag.is_room { @flow.resew(sewn) }
  @bag = sewn
  sewing.refit(edit @air, @bag, filling)
}
