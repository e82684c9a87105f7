import random
import shading { vec2 }
import ./grid { Cell }
import ./helpers { box, fly, meters_above_collar, paint_box }
import ./shapes { Shape }
import ./vents { venting }

fn World.lift_in(self, cells: [Cell]) -> Int {
  cells.sum(cell => @craft.inside.air.lightness(cell))
}

fn rabbit_with_walled_ear() -> Pattern {
  var drawn = Shape.rabbit.pattern()
  paint_box(edit drawn, :wall, 14, 15, 26, 16)
  drawn
}

const left_ear = grid.cells_where(cell => grid.column_of(cell) < 28 and grid.row_of(cell) < 15)

test "an ear that's walled off while it's warm loses its lift, a little at a time" {
  set_time_limit(240s)
  var festival = World(Shape.rabbit.pattern())
  fly(edit festival, none, 10)
  at_first = festival.lift_in(left_ear)
  expect at_first > 15_000_000
  festival.resew(rabbit_with_walled_ear())
  festival.step(none, false)
  expect 100 * festival.lift_in(left_ear) >= 99 * at_first
  fly(edit festival, none, 60)
  expect 5 * festival.lift_in(left_ear) < at_first

  // The open ear sags a little too at about two minutes, after the pilot's spell at the low marks.
  fly(edit festival, none, 80)
  expect festival.cloth.place_of(vec2(14.5, 4.5)).y > 15
  expect festival.cloth.place_of(vec2(41.5, 4.5)).y < 6
}

test "an ear that's opened again keeps the air that it has, and later burns warm it" {
  set_time_limit(240s)
  var festival = World(Shape.rabbit.pattern())
  fly(edit festival, none, 10)
  when_sealed = festival.lift_in(left_ear)
  festival.resew(rabbit_with_walled_ear())
  fly(edit festival, none, 30)
  (weights, when_opened) = (festival.craft.inside.air.weights, festival.lift_in(left_ear))
  festival.resew(Shape.rabbit.pattern())
  expect left_ear.all(cell => festival.craft.inside.air.weights[cell] == weights[cell])
  fly(edit festival, none, 20)
  expect 5 * when_opened < 2 * when_sealed and 2 * festival.lift_in(left_ear) > when_sealed
}

test "drawing a wall leaves limp cloth as it hangs" {
  set_time_limit(120s)
  var festival = World(Shape.rabbit.pattern())
  fly(edit festival, Controls {}, 50)
  before = festival.cloth
  expect before.knots[grid.cell_at(14, 4)].firmness < 0.5
  festival.resew(rabbit_with_walled_ear())
  expect festival.cloth.knots[grid.cell_at(14, 4)] == before.knots[grid.cell_at(14, 4)]
}

test "dyeing a balloon in flight changes nothing but its color" {
  set_time_limit(120s)
  var plain = World(Shape.rabbit.pattern()), drawn = Shape.rabbit.pattern()
  fly(edit plain, none, 2)
  var dyed = copy plain
  paint_box(edit drawn, :dye(:blue), 0, 0, 28, 48)
  dyed.resew(drawn)
  fly(edit plain, none, 2)
  fly(edit dyed, none, 2)
  expect dyed.craft.flight == plain.craft.flight
  expect dyed.craft.inside.air == plain.craft.inside.air and dyed.cloth.knots == plain.cloth.knots
}

test "the heat goes on rising while a stroke is being drawn" {
  set_time_limit(120s)
  var drawn = box()
  var watched = World(drawn), busy = copy watched
  for step in 0..90 {
    // The stroke runs up the outside, far from the flame, and gains a cell at every third step.
    paint_box(edit drawn, :cloth(:blue), 13, F32(39 - step / 3), 14, 39)
    busy.resew(drawn)
    watched.step(Controls { is_burning: true }, true)
    busy.step(Controls { is_burning: true }, true)
  }

  upper = grid.cells_where(cell => grid.row_of(cell) < 32)
  expect (busy.lift_in(upper) - watched.lift_in(upper)).abs() < watched.lift_in(upper) / 50
}

// How far the lowest cloth is drawn below the lake's surface, in meters. Panels are flat between
// their knots, so the lowest point is a knot.
fn World.depth_of_cloth(self) -> F32 {
  pose = @pose()
  depths = @cloth.tied.map(cell => {
    pose.to_world(@cloth.knots[cell].at.mix(grid.center_of(cell), @close_up)).y
  })

  depths.max() else panic("the collar is cloth")
}

test "a ready-made balloon that's left unlit lies on the lake, and stands up when it's heated" {
  set_time_limit(480s)
  var festival = World(Shape.all[each(0..6)].pattern())
  fly(edit festival, Controls {}, 180)
  expect festival.depth_of_cloth() < 0.001 and festival.depth_of_cloth() > -0.05
  expect meters_above_collar(festival.cloth, festival.pose()) < 1

  // Beyond the cloth that hangs from the collar, the heap is low, and lower toward its edges.
  for cell in festival.cloth.tied {
    place = festival.pose().to_world(festival.cloth.knots[cell].at)
    if place.x.abs() > 6 {
      expect -place.y < (if place.x.abs() > 12 { 2 } else { 3.5 })
    }
  }

  fly(edit festival, none, 40)
  expect festival.craft.flight.meters() > 2.0

  // Even in flight, the cloth low down and in a far lobe is limp.
  hanging = festival.cloth
  taut = hanging.tied.filter(cell => hanging.knots[cell].firmness > 0.9)
  astray = taut.count(cell => (hanging.knots[cell].at - grid.center_of(cell)).length() > 1)
  expect 3 * taut.size > hanging.tied.size and 50 * astray < taut.size
}

// One spell of a flight, which begins with a new lobe. Most make the balloon very lopsided.
data Spell { lobe_tip: Cell, burns: Bool, is_drawing: Bool }

test "however a balloon is drawn and flown, none of its cloth is ever under the water" (
  spells: [Spell; 2],
) {
  set_time_limit(240s)
  var drawn = Pattern()
  var festival = World(drawn)
  for spell in spells {
    tip = grid.center_of(spell.lobe_tip)
    drawn.paint(:cloth(:red), pattern.Stroke {
      from: vec2(28, 38),
      to: tip,
      radius: 2,
      end_radius: 5,
    })

    festival.resew(drawn)
    for step in 0..8 * 60 {
      expect festival.depth_of_cloth() < 0.001
      festival.step(Controls { is_burning: spell.burns }, spell.is_drawing and step > 7 * 60)
    }
  }
}

fn World.cut_right_half(edit self) {
  var drawn = @craft.inside.bag.pattern
  paint_box(edit drawn, :cut, 28, 0, 56, 48)
  @resew(drawn)
}

test "half a Teardrop that's mirrored in flight stands and lifts at once, and doesn't sink" {
  set_time_limit(240s)
  var festival = World(Shape.teardrop.pattern())
  festival.cut_right_half()
  fly(edit festival, none, 20)
  half = copy festival.craft
  expect (half.flight.degrees().abs() - 11.0).abs() < 1.0
    and (half.flight.meters() - 5.0).abs() < 0.5
  expect (half.lift - 170_000_000).abs() < 10_000_000
  festival.mirror()
  expect festival.craft.inside.bag.pattern == Shape.teardrop.pattern()
  expect (festival.craft.lift - 320_000_000).abs() < 15_000_000
    and festival.craft.flight == half.flight

  // The same cloth, sewn on cold, falls and takes the balloon down with it.
  var cold = copy festival
  cold.cut_right_half()
  cold.resew(Shape.teardrop.pattern())
  var lowest = 5.0, lowest_when_cold = 5.0
  for step in 0..10 * 60 {
    festival.step(none, false)
    cold.step(none, false)
    lowest = min(lowest, festival.craft.flight.meters())
    lowest_when_cold = min(lowest_when_cold, cold.craft.flight.meters())
    shoulder = vec2(42.5, 14.5)
    expect (festival.cloth.place_of(shoulder) - shoulder).length() < 0.5
    if step == 2 * 60 {
      expect cold.cloth.knots[grid.cell_nearest(shoulder)].firmness < 0.5
    }
  }

  expect lowest > 4.5 and lowest_when_cold < 3.0
}

test "Mirror warms a wall's place and a scrap, but not a sealed pocket or cold air that was there" {
  var drawn = box()
  var festival = World(drawn)
  paint_box(edit drawn, :wall, 20, 10, 21, 39)
  paint_box(edit drawn, :cut, 28, 0, 56, 39)
  festival.resew(drawn)
  paint_box(edit drawn, :cloth(:blue), 28, 10, 32, 39)
  paint_box(edit drawn, :wall, 31, 10, 32, 39)
  paint_box(edit drawn, :cloth(:blue), 33, 10, 35, 39)
  festival.resew(drawn)
  festival.mirror()
  row = festival.craft.inside.air.weights[grid.cell_at(28, 15)..grid.cell_at(43, 15)]

  // At a launch, row 15 is 16% lighter than the night.
  (cold, warm) = (2_400_000, 2_016_000)
  expect row == [cold, cold, cold, warm, warm, warm, warm, 0, cold, cold, cold, cold, cold, cold, 0]
}

test "mirroring loosens cloth that hung by way of the right, and gives its twin no air" {
  var drawn = box()
  paint_box(edit drawn, :cut, 0, 20, 28, 21)
  var festival = World(drawn)
  before = copy festival.craft.inside.air
  festival.mirror()
  (after, crown) = (festival.craft.inside.air, grid.cells_where(cell => grid.row_of(cell) <= 20))
  expect crown.all(cell => not after.is_inside[cell])
  expect after.entered == 0 and after.left == crown.sum(cell => before.weights[cell])
}

test "a maze that's mirrored in flight keeps its old air, warms what's open, and stays within bounds" {
  set_time_limit(240s)
  var chance = random.new(u64(each(0..8))), drawn = Pattern()
  paint_box(edit drawn, :cloth(:red), 0, 0, 56, 48)
  var festival = World(drawn)
  for cell in 0..grid.cell_count {
    if chance.below(3) > 0 { continue }
    drawn.set(cell, pattern.Patch {
      part: [pattern.Part.wall, :empty, :empty, :vent][chance.below(4)],
    })
  }

  festival.resew(drawn)
  fly(edit festival, Controls { is_burning: true, lean: -1.0 }, 2)
  before = copy festival.craft.inside.air
  festival.mirror()
  after = copy festival.craft.inside.air
  var entered = 0
  for cell in grid.cells_where(cell => after.is_inside[cell]) {
    if before.is_inside[cell] {
      expect after.weights[cell] == before.weights[cell]
    } else {
      twins = after.weights[cell + 55 - 2 * (cell % 56)]
      is_open = festival.craft.inside.bag.is_room[cell]
      expect cell % 56 >= 28 and after.weights[cell] == (if is_open { twins } else { 2_400_000 })
      entered += after.weights[cell]
    }
  }

  expect entered > 0
    and after.entered == before.entered + entered
    and after.at_first == before.at_first
  for _ in 0..2 * 60 {
    festival.step(Controls { is_burning: true, pulls_right: true }, false)
    expect festival.craft.inside.air.weights.all(
      weight => weight == 0 or 720_000 <= weight <= 2_400_000
    )
  }
}

test "a vent that's mirrored opens with the right cord, and copying it changes no cell's air" {
  var drawn = Shape.rabbit.pattern()
  var festival = World(drawn)
  paint_box(edit drawn, :vent, 19, 31, 21, 33)
  paint_box(edit drawn, :dye(:green), 16, 27, 19, 30)
  paint_box(edit drawn, :dye(:blue), 34, 32, 37, 35)
  festival.resew(drawn)
  fly(edit festival, none, 2)
  before = copy festival.craft.inside.air
  festival.mirror()
  (inside, new_vent) = (festival.craft.inside, grid.cell_at(35, 31))
  expect inside.air == before
  expect venting(inside.bag, inside.air, new_vent, Controls { pulls_right: true }) > 0.0
  expect venting(inside.bag, inside.air, new_vent, Controls { pulls_left: true }) == 0.0
}

const right_ear = left_ear.map(grid.twin_of)

test "an ear that Mirror adds behind a wall comes in cold, goes limp and never lifts" {
  set_time_limit(240s)
  var festival = World(Shape.rabbit.pattern()), drawn = rabbit_with_walled_ear()
  fly(edit festival, none, 10)
  paint_box(edit drawn, :cut, 28, 0, 56, 16)
  festival.resew(drawn)
  var unmirrored = copy festival
  festival.mirror()
  (before, after) = (copy unmirrored.craft.inside.air, copy festival.craft.inside.air)
  added = grid.cells_where(cell => after.is_inside[cell] and not before.is_inside[cell])
  expect added.size > 80 and added.all(cell => right_ear.has(cell))
  expect festival.lift_in(right_ear) == 0
    and after.entered == before.entered + added.size * 2_400_000
  expect festival.lift_in(left_ear) > 15_000_000
  fly(edit festival, none, 20)
  fly(edit unmirrored, none, 20)
  expect festival.lift_in(right_ear) == 0
    and festival.lift_in(left_ear) == unmirrored.lift_in(left_ear)
  expect festival.cloth.place_of(vec2(41.5, 4.5)).y > 15
}

test "half a box that's mirrored lifts about twice as much, but no more if walled off first" {
  (is_walled, kilograms) = each((true, 109), (false, 220))
  var drawn = Pattern()
  paint_box(edit drawn, :cloth(:red), 14, 10, 28, 39)
  var festival = World(drawn)
  if is_walled { paint_box(edit drawn, :wall, 14, 38, 28, 39) }
  festival.resew(drawn)
  half = lift_of(festival.craft.inside.air).total
  festival.mirror()
  expect (festival.craft.lift + 500_000) / 1_000_000 == kilograms
  expect (festival.craft.lift == half) == is_walled
}
