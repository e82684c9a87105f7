// The air in the envelope, in whole milligrams. Other modules can only move it through these
// methods, so none is made or lost, whatever they ask for.
//
// There's no separate record of heat. Every cell has the same volume and the same pressure, so a
// warm cell is simply one that holds less air.
import ./grid { Cell, cell_count }

// What a cell weighs when it's as cold as the night: two cubic meters of air.
pub const cold_weight = 2_400_000

// A way from one cell to another. With no `to`, it's an opening, and leads out into the night.
pub data Passage { from: Cell, to: Cell? } where to != some(from)

pub type Air {
  pub readonly weights: List<Int>,
  pub readonly is_inside: List<Bool>,
  pub readonly at_first: Int,
  pub readonly entered: Int = 0,
  pub readonly left: Int = 0,
} where weights.size == cell_count and is_inside.size == cell_count
  // The air inside is what was there, plus what entered, minus what left.
  claim @weights.sum() == @at_first + @entered - @left
  // No cell owes air, and none of the air that's counted is outside the envelope.
  claim every cell in 0..cell_count { @weights[cell] >= 0 }
  claim every cell in 0..cell_count { @is_inside[cell] or @weights[cell] == 0 }
  // While the shape stays the same, only `pass` moves air, so a claim about its calls covers it
  // all.
  claim every method except [pass] {
    if @is_inside == old @is_inside { self == old self }
  }

// `cells` has the weight of each cell that's inside the envelope.
pub fn Air.new(cells: [Size?]) -> Air {
  require cells.size == cell_count
  claim result.entered == 0 and result.left == 0

  weights = cells.map(weight => Int(weight else 0))
  Air { weights, is_inside: cells.map(weight => weight is not none), at_first: weights.sum() }
}

// How much less a cell weighs than the night air that it displaces.
pub fn Air.lightness(self, cell: Cell) -> Int {
  if @is_inside[cell] { cold_weight - @weights[cell] } else { 0 }
}

// The same as a share of the cold weight. Air at 100 °C has about a quarter.
pub fn Air.warmth(self, cell: Cell) -> F64 { F64(@lightness(cell)) / F64(cold_weight) }

// Moves air along a passage, or against it if the amount is negative. A cell that's asked for more
// than it holds gives all that it has.
pub fn Air.pass(edit self, passage: Passage, amount: Int) {
  require @is_inside[passage.from] and @is_inside[passage.to else passage.from]
  spec offered = min(amount, old @weights[passage.from])

  claim if passage.to is some(to) {
    @weights[to] == max((old @weights)[to] + offered, 0)
      and (@entered, @left) == (old @entered, old @left)
  } else {
    @left == old @left + max(offered, 0) and @entered == old @entered + max(-offered, 0)
  }

  claim every cell in 0..cell_count {
    passage.touches(cell) or @weights[cell] == (old @weights)[cell]
  }

  claim @is_inside == old @is_inside and @at_first == old @at_first

  var given = min(amount, @weights[passage.from])
  if passage.to is some(to) {
    given = max(given, -@weights[to])
    @weights[to] += given
  } else if given > 0 {
    @left += given
  } else {
    @entered -= given
  }

  @weights[passage.from] -= given
}

pub spec fn Passage.touches(self, cell: Int) -> Bool {
  @from == cell or (@to is some(to) and to == cell)
}

// Follows a change of shape. The seam is an opening while it's being sewn, so a new cell fills with
// `new_weight` of air that counts as entering, and the air of a cell that's cut away counts as
// leaving.
pub fn Air.refit(edit self, cell: Cell, is_inside: Bool, new_weight: Int = cold_weight) {
  require new_weight >= 0
  spec is_new = is_inside and not old @is_inside[cell]

  claim @is_inside[cell] == is_inside and @at_first == old @at_first
  claim if is_inside {
    @weights[cell] == (if is_new { new_weight } else { old @weights[cell] })
  }

  claim @entered == old @entered + (if is_new { new_weight } else { 0 })
  claim @left == old @left + (if is_inside { 0 } else { old @weights[cell] })
  claim every other in 0..cell_count {
    other == cell
      or (@weights[other], @is_inside[other]) == ((old @weights)[other], (old @is_inside)[other])
  }

  if is_inside == @is_inside[cell] { return }
  weight = if is_inside { new_weight } else { 0 }
  @entered += weight
  @left += @weights[cell]
  @weights[cell] = weight
  @is_inside[cell] = is_inside
}
