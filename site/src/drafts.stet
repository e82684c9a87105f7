// Turns one step's currents into whole amounts of air. A volume is measured by what that much cold
// air weighs, so a cell's volume is `cold_weight`.
import ./air { Passage, cold_weight }
import ./currents { Currents }
import ./envelope { Envelope, doorstep }
import ./grid { Cell, cell_count, columns }
import ./pattern { is_mouth }

// If more than half of a cell's air left in one step, its warmth could overshoot.
const most_leaving = 0.45

// How fast each cell's air is swelling with heat, and escaping by a vent, in cells a second.
pub data Sources { swelling: List<F64>, venting: List<F64> }

// The volumes that leave each cell by its right side, its bottom and its vent.
type Volumes { across: List<i32>, down: List<i32>, vented: List<i32> }

fn no_volumes() -> List<i32> { List.filled(cell_count, i32(0)) }

// The weight of air that goes along each of the envelope's passages, in a step that's no longer
// than is safe.
pub fn amounts(
  bag: Envelope,
  flow: Currents,
  sources: Sources,
  warmth: [F64],
  seconds: F64,
) -> List<Int> {
  require sources.venting.size == cell_count
  claim result.size == bag.passages.size

  // Whatever the currents, nothing goes through a vent that isn't venting.
  claim every index, passage in bag.passages {
    if passage.to is none and not is_mouth(passage.from) and result[index] != 0 {
      sources.venting[passage.from] > 0.0
    }
  }

  volumes = balanced_volumes(bag, flow, sources, seconds)
  bag.passages.map(passage => volumes.weight_along(passage, bag, warmth))
}

// A jet through a narrow gap can be too quick for one step, and then the currents get a shorter
// one.
pub fn longest_safe_step(bag: Envelope, flow: Currents, sources: Sources) -> F64 {
  var fastest = 1.0
  for cell in bag.rooms {
    sideways = max(flow.across[cell], 0.0) + max(-flow.across[cell - 1], 0.0)
    vertical = max(flow.down[cell], 0.0) + max(-flow.down[cell - columns], 0.0)
    fastest = max(fastest, sideways + vertical + sources.venting[cell])
  }

  most_leaving / fastest
}

// Rounding leaves each room a milligram or two out, which would look like heat from nowhere. So
// each hands its error on toward the mouth, the farthest first, and cold air stays exactly cold.
fn balanced_volumes(bag: Envelope, flow: Currents, sources: Sources, seconds: F64) -> Volumes {
  require sources.venting.size == cell_count
  claim result.vented.size == cell_count
  claim every cell: Cell { result.vented[cell] == 0 or sources.venting[cell] > 0.0 }

  var volumes = Volumes { across: no_volumes(), down: no_volumes(), vented: no_volumes() }
  for cell in bag.rooms {
    volumes.across[cell] = whole(flow.across[cell] * seconds)
    volumes.down[cell] = whole(flow.down[cell] * seconds)
    if sources.venting[cell] > 0.0 {
      volumes.vented[cell] = whole(sources.venting[cell] * seconds)
    }
  }

  for route in reverse bag.routes {
    cell = route.to
    volumes.send(cell, route.from, whole(sources.swelling[cell] * seconds) - volumes.leaving(cell))
  }

  volumes.down[doorstep] += whole(sources.swelling[doorstep] * seconds) - volumes.leaving(doorstep)
  volumes
}

// Rounding down lets a cell that's cooling lose its very last milligram of lightness.
fn whole(cells: F64) -> i32 {
  i32((cells * F64(cold_weight)).floor().to_int_clamped(-cold_weight, cold_weight))
}

fn Volumes.leaving(self, cell: Cell) -> i32 {
  @across[cell] - @across[cell - 1] + @down[cell] - @down[cell - columns] + @vented[cell]
}

fn Volumes.send(edit self, from: Cell, neighbor: Cell, volume: i32) {
  match neighbor - from {
    1 => @across[from] += volume
    -1 => @across[neighbor] -= volume
    gap if gap > 0 => @down[from] += volume
    else => @down[neighbor] -= volume
  }
}

// A volume weighs less the warmer the air that it's taken from, and what comes in is cold.
fn Volumes.weight_along(self, passage: Passage, bag: Envelope, warmth: [F64]) -> Int {
  from = passage.from
  to = passage.to else {
    escaping = if is_mouth(from) { @down[from] } else { @vented[from] }
    return weight_of(escaping, if escaping > 0 { warmth[from] } else { 0.0 })
  }

  volume = if to == from + 1 { @across[from] } else { @down[from] }
  (source, target) = if volume > 0 { (from, to) } else { (to, from) }
  weight_of(volume, warmth_at_edge(source, target, bag, warmth))
}

fn weight_of(volume: i32, warmth: F64) -> Int {
  Int(volume) - (F64(volume) * warmth).to_int_clamped(-cold_weight, cold_weight)
}

// Taking the source's own warmth would smear every plume. Van Leer's limiter follows the slope
// across the cell instead, wherever that can't make a new peak or trough.
fn warmth_at_edge(source: Cell, target: Cell, bag: Envelope, warmth: [F64]) -> F64 {
  behind = 2 * source - target
  (before, after) = (warmth[source] - warmth[behind], warmth[target] - warmth[source])
  if not bag.is_room[behind] or before * after <= 0.0 { return warmth[source] }
  warmth[source] + before * after / (before + after)
}
