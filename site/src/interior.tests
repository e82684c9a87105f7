import random
import shading { vec2 }
import ./air { cold_weight }
import ./grid { cell_at, column_of, row_of, twin_of }
import ./helpers { box, box_with_pocket, paint_box }
import ./pattern { Brush, Patch, Stroke }
import ./shapes { Shape }

const burn = Controls { is_burning: true }
const rest = Controls {}

fn Interior.run(edit self, hands: Controls, steps: Int) {
  for _ in 0..steps { @step(hands, 0.0) }
}

fn Interior.lightness_where(self, is_wanted: fn(Cell) -> Bool) -> Int {
  grid.cells_where(is_wanted).sum(cell => @air.lightness(cell))
}

test "cold air that's left alone does nothing" {
  var inside = Interior(box())
  inside.run(rest, 30)
  expect inside.air == inside.bag.first_air()
}

test "a burn pushes cold air out of the mouth long before the crown is warm" {
  var inside = Interior(box())
  inside.run(burn, 60)
  expect inside.air.left > inside.air.entered + 20_000_000
  expect inside.air.warmth(cell_at(28, 45)) < 0.05
  expect inside.air.warmth(cell_at(28, 37)) > 0.15
  expect inside.lightness_where(cell => row_of(cell) < 15) == 0
}

test "hot air pools under the crown, and then cools and draws the night back in" {
  var inside = Interior(box())
  inside.run(burn, 120)
  inside.run(rest, 900)
  pooled = inside.lightness_where(cell => row_of(cell) < 20)
  expect pooled > 3 * inside.lightness_where(cell => row_of(cell) >= 29)

  (entered, lightness) = (inside.air.entered, inside.lightness_where(_ => true))
  inside.run(rest, 900)
  expect inside.lightness_where(_ => true) < lightness * 2 / 3
  expect inside.air.entered > entered + lightness / 3
}

test "a sealed pocket stays exactly cold until its wall is opened" {
  var inside = Interior(box_with_pocket())
  inside.run(burn, 360)
  expect inside.lightness_where(cell => column_of(cell) < 20) == 0
  inside.resew(box())
  inside.run(rest, 360)
  expect inside.lightness_where(cell => column_of(cell) < 20) > 10_000_000
}

const burn_and_vent = Controls { ..burn, pulls_left: true, pulls_right: true }
const in_pocket = grid.cells_where(cell => 14 <= column_of(cell) < 20 and 10 <= row_of(cell) < 39)

fn pocket_with_vent() -> Pattern {
  var drawn = box_with_pocket()
  paint_box(edit drawn, :vent, 16, 12, 18, 14)
  drawn
}

fn Interior.pocket_weights(self) -> List<Int> { in_pocket.map(cell => @air.weights[cell]) }

fn with_warm_pocket() -> Interior {
  var inside = Interior(box(), warmth: 0.3)
  inside.resew(pocket_with_vent())
  inside
}

test "a cold pocket doesn't change at all, even with a vent in it" {
  set_time_limit(120s)
  var inside = Interior(pocket_with_vent())
  inside.run(burn_and_vent, 60 * 60)
  expect inside.pocket_weights().all(weight => weight == 2_400_000)
}

test "neither the flame nor the cords change how a warm pocket cools" {
  set_time_limit(120s)
  var busy = with_warm_pocket(), resting = with_warm_pocket()
  busy.run(burn_and_vent, 30 * 60)
  resting.run(rest, 30 * 60)
  expect busy.pocket_weights() == resting.pocket_weights()
  expect busy.pocket_weights() != with_warm_pocket().pocket_weights()
}

// How much the ledger says that the air gains in one step of rest.
fn gain_in_a_step(take inside: Interior) -> Int {
  before = inside.air.entered - inside.air.left
  inside.run(rest, 1)
  inside.air.entered - inside.air.left - before
}

test "air cools as fast behind a closed wall as behind one with a gap" {
  var drawn = box_with_pocket()
  paint_box(edit drawn, :cloth(:red), 20, 38, 21, 39)
  open = Interior(drawn, warmth: 0.3)
  var sealed = copy open
  sealed.resew(box_with_pocket())

  // The pocket accounts for a third of this, and the cell in the gap for a thousandth.
  gain = gain_in_a_step(open)
  expect gain > 200_000 and (gain_in_a_step(sealed) - gain).abs() < gain / 500
}

test "a warm pocket ends exactly as cold as the night" {
  set_time_limit(120s)
  var inside = with_warm_pocket()
  inside.run(rest, 240 * 60)
  expect inside.pocket_weights().all(weight => weight == 2_400_000)
}

test "leaning the flame sends the heat that way" {
  var inside = Interior(box())
  inside.run(Controls { ..burn, lean: 1.0 }, 120)
  expect inside.lightness_where(cell => column_of(cell) >= 28)
    > 3 * inside.lightness_where(cell => column_of(cell) < 28)
}

test "a vent spills hot air, but only when its own cord is pulled" {
  var drawn = box()
  paint_box(edit drawn, :vent, 20, 11, 22, 13)
  var shut = Interior(drawn)
  shut.run(burn, 300)
  var wrong_cord = copy shut, right_cord = copy shut
  shut.run(rest, 180)
  wrong_cord.run(Controls { pulls_right: true }, 180)
  right_cord.run(Controls { pulls_left: true }, 180)
  expect wrong_cord.air == shut.air
  expect right_cord.lightness_where(_ => true) < shut.lightness_where(_ => true) - 10_000_000
}

// Walls the balloon off just above the collar, but for a gap that's `width` cells wide.
fn pinch_neck(edit drawn: Pattern, width: Int) {
  paint_box(edit drawn, :wall, 0, 37, 56, 38)
  paint_box(edit drawn, :cloth(:red), 28, 37, F32(28 + width), 38)
}

test "behind a narrow neck, open vents still cool a balloon faster than shut ones" {
  set_time_limit(120s)
  var drawn = Pattern()
  paint_box(edit drawn, :cloth(:red), 8, 4, 48, 39)
  paint_box(edit drawn, :vent, 14, 5, 42, 7)
  pinch_neck(edit drawn, 1)
  var shut = Interior(drawn, warmth: 0.4), open = copy shut
  shut.run(rest, 180)
  open.run(Controls { pulls_left: true, pulls_right: true }, 180)
  expect open.lightness_where(_ => true) < shut.lightness_where(_ => true) - 10_000_000
}

// The milligrams of lightness that the cloth should take in one step.
fn Interior.owed_to_the_night(self) -> Int {
  @bag.rooms.sum(cell => {
    bare_sides = grid.Side.all.count(side => {
      @bag.pattern.part(grid.beside(cell, side) else panic("the margin is empty")) == :empty
    })

    @air.lightness(cell) * (3 + 20 * bare_sides)
  }) / 6000
}

type Gap = Int where 1 <= it <= 6
type Few = Int where 0 <= it <= 10

// Slits make a comb, which cools very fast.
data Build { neck: Gap, half_width: Few, slits: Few, vent_rows: Few }

test "whatever its neck, its vents and the cords, open air loses its full share through the cloth" (
  build: Build,
  pulls_left: Bool,
  pulls_right: Bool,
) {
  set_time_limit(240s)
  var drawn = Pattern()
  reach = F32(6 + 2 * build.half_width)
  paint_box(edit drawn, :cloth(:red), 28 - reach, 4, 28 + reach, 39)
  paint_box(edit drawn, :vent, 0, 4, 56, F32(4 + build.vent_rows))
  for slit in 0..build.slits {
    paint_box(edit drawn, :cut, F32(9 + 4 * slit), 0, F32(10 + 4 * slit), 34)
  }

  pinch_neck(edit drawn, build.neck)
  var inside = Interior(drawn, warmth: 0.6)
  is_venting = build.vent_rows > 0 and (pulls_left or pulls_right)
  for _ in 0..4 {
    (before, owed) = (inside.lightness_where(_ => true), inside.owed_to_the_night())
    inside.step(Controls { pulls_left, pulls_right }, 0.0)
    lost = before - inside.lightness_where(_ => true)
    expect 100 * lost > 99 * owed and (is_venting or 100 * lost < 101 * owed)
  }
}

// Checks every cell after every step, and returns the least that any of them weighed. Air as hot as
// the flame weighs three tenths of what the night's does.
fn Interior.run_within_bounds(edit self, hands: Controls, tilt: F64, steps: Int) -> Int {
  cells = grid.cells_where(cell => @bag.holds_air(cell))
  var lightest = cold_weight
  for _ in 0..steps {
    @step(hands, tilt)
    for cell in cells {
      expect 720_000 <= @air.weights[cell] <= 2_400_000
      lightest = min(lightest, @air.weights[cell])
    }
  }

  lightest
}

data Scribble {
  brush: Brush,
  from: Cell,
  to: Cell,
  leans_left: Bool,
  pulls_left: Bool,
  pulls_right: Bool,
}

test "however it's redrawn, no air is colder than the night or hotter than the flame" (
  scribbles: [Scribble; 3],
) {
  set_time_limit(120s)
  var drawn = Pattern()
  paint_box(edit drawn, :cloth(:red), 22, 30, 34, 39)
  var inside = Interior(drawn)
  for scribble in scribbles {
    (from, to) = (grid.center_of(scribble.from), grid.center_of(scribble.to).mix(vec2(28, 36), 0.8))
    drawn.paint(scribble.brush, Stroke { from, to, radius: 1, end_radius: 1 })
    inside.resew(drawn)
    lean = if scribble.leans_left { -1.0 } else { 0.5 }
    hands = Controls {
      ..burn,
      lean,
      pulls_left: scribble.pulls_left,
      pulls_right: scribble.pulls_right,
    }

    _ = inside.run_within_bounds(hands, 0.0, 15)
  }
}

// The bare collar gets hottest, the chimney has the fastest jet, and the sieve is all vents.
type Extreme = collar | largest | chimney | sieve | rabbit | whale

fn Extreme.pattern(self) -> Pattern {
  var drawn = Pattern()
  match self {
    :collar => {}
    :largest => paint_box(edit drawn, :cloth(:red), 0, 0, 56, 48)
    :chimney => {
      paint_box(edit drawn, :cloth(:red), 28, 10, 29, 39)
      paint_box(edit drawn, :cloth(:red), 16, 2, 40, 10)
      paint_box(edit drawn, :vent, 16, 2, 40, 4)
    }
    :sieve => {
      drawn = box()
      paint_box(edit drawn, :vent, 0, 0, 56, 48)
    }
    :rabbit => drawn = Shape.rabbit.pattern()
    :whale => drawn = Shape.whale.pattern()
  }

  drawn
}

// This is as far as a balloon can tilt, in radians.
const steepest = 0.55

test "in a minute's burn and after it, no air is colder than the night or hotter than the flame" {
  set_time_limit(480s)
  var inside = Interior(Extreme.all[each(0..6)].pattern())

  // This is a real trial, since the flame takes some air more than halfway to its own heat.
  expect inside.run_within_bounds(burn, 0.0, 60 * 60) < 1_560_000
  for (hands, tilt) in [
    (Controls { ..burn, lean: 1.0, pulls_right: true }, -steepest),
    (Controls { ..burn, lean: -1.0, pulls_left: true }, steepest),
    (burn_and_vent, 0.0),
    (Controls { pulls_left: true, pulls_right: true }, steepest),
    (rest, -steepest),
  ] {
    _ = inside.run_within_bounds(hands, tilt, 5 * 60)
  }
}

test "in a maze of walls, holes and vents, no air is colder than the night or hotter than the flame" {
  set_time_limit(480s)
  var chance = random.new(u64(each(0..8))), drawn = Pattern()
  paint_box(edit drawn, :cloth(:red), 16, 22, 40, 46)
  var inside = Interior(drawn)
  for _ in 0..10 {
    for cell in grid.cells_where(cell => drawn.is_hollow(cell)) {
      if chance.below(16) > 0 { continue }
      drawn.set(cell, Patch { part: [pattern.Part.wall, :empty, :vent][chance.below(3)] })
    }

    inside.resew(drawn)
    hands = Controls {
      is_burning: chance.below(3) > 0,
      lean: chance.float() * 2.0 - 1.0,
      pulls_left: chance.below(2) == 0,
      pulls_right: chance.below(2) == 0,
    }

    _ = inside.run_within_bounds(hands, (chance.float() * 2.0 - 1.0) * steepest, 3 * 60)
  }
}

test "open air ends exactly as cold as the night, and no colder" {
  set_time_limit(240s)
  var drawn = Pattern()
  paint_box(edit drawn, :cloth(:red), 24, 33, 32, 39)
  var inside = Interior(drawn)
  inside.run(burn, 10 * 60)
  _ = inside.run_within_bounds(rest, 0.0, 240 * 60)
  expect inside.air.weights == inside.bag.first_air().weights
}

fn flipped(drawn: Pattern) -> Pattern {
  Pattern.from_patches(List.filled_by(cell_count, cell => drawn.patches[twin_of(cell)]))
    else panic("the collar and the margin are the same on each side")
}

test "a balloon's mirror image, flown the other way about, has the mirror image of its air" {
  set_time_limit(240s)
  seed = each(0..12)
  var chance = random.new(u64(seed)), drawn = Pattern()
  paint_box(
    edit drawn,
    :cloth(:red),
    F32(14 + chance.below(10)),
    F32(22 + chance.below(12)),
    40,
    46,
  )
  for cell in grid.cells_where(cell => drawn.is_hollow(cell)) {
    if chance.below(12) >= seed % 3 { continue }
    drawn.set(cell, Patch { part: [pattern.Part.wall, :empty, :vent][chance.below(3)] })
  }

  var inside = Interior(drawn, warmth: 0.24), image = Interior(flipped(drawn), warmth: 0.24)
  for lean in [0.0, chance.float() * 2.0 - 1.0, [-1.0, 0.8][seed % 2]] {
    (pulls_left, pulls_right) = (chance.below(2) == 0, chance.below(2) == 0)
    tilt = (chance.float() * 2.0 - 1.0) * steepest
    for step in 0..30 {
      is_burning = step < 20
      inside.step(Controls { is_burning, lean, pulls_left, pulls_right }, tilt)
      image.step(
        Controls { is_burning, lean: -lean, pulls_left: pulls_right, pulls_right: pulls_left },
        -tilt,
      )
    }

    // Rounding to milligrams isn't quite even, so this allows a gram in a cell's 2.4 kg.
    for cell in 0..cell_count {
      expect (inside.air.weights[cell] - image.air.weights[twin_of(cell)]).abs() < 1000
    }
  }
}
