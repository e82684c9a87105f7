import ./helpers { box, meters_above_collar, paint_box }
import ./pattern { Pattern, Stroke }
import ./shapes { Shape }

test "of two ears, the one that's walled off from the heat droops" {
  var drawn = box()
  paint_box(edit drawn, :cloth(:red), 3, 12, 53, 16)
  paint_box(edit drawn, :wall, 13, 12, 14, 16)
  inside = Interior(drawn, warmth: 0.3)
  var fabric = Cloth(inside.bag)
  for _ in 0..300 { fabric.step(inside, Pose(5, 0), 0) }
  expect fabric.place_of(vec2(4.5, 14)).y > 18
  expect (fabric.place_of(vec2(51.5, 14)).y - 14).abs() < 0.2
}

test "cold cloth comes to rest on the water, at any height that it reaches from, and any tilt" {
  set_time_limit(120s)
  pose = Pose(each(0, 1.5, 4), each(-0.54, -0.2, 0, 0.54))
  inside = Interior(Shape.octopus.pattern())
  var fabric = Cloth(inside.bag)
  for _ in 0..20 * 60 { fabric.step(inside, pose, 0) }
  afloat = fabric.tied.filter(cell => pose.to_world(fabric.knots[cell].at).y > -0.001)
  expect not afloat.is_empty()
  expect afloat.all(cell => pose.to_world(fabric.knots[cell].at).y < 0.001)
  expect afloat.all(cell => fabric.knots[cell].velocity.length() < 0.1)
}

type Girth = Int where 1 <= it <= 7
type Degrees = Int where -30 <= it <= 30
data Lobe { tip: Cell, girth: Girth }

test "however it's drawn and tilted, on the lake or over it, cold cloth can't hold itself up" (
  lobes: [Lobe; 2],
  degrees: Degrees,
  is_aloft: Bool,
) {
  set_time_limit(480s)
  var drawn = Pattern()
  for lobe in lobes {
    drawn.paint(:cloth(:red), Stroke {
      from: vec2(28, 39),
      to: center_of(lobe.tip),
      radius: 1.5,
      end_radius: F32(lobe.girth),
    })
  }

  (inside, pose) = (Interior(drawn), Pose(if is_aloft { 20 } else { 0 }, F32(degrees).to_radians()))
  var fabric = Cloth(inside.bag)
  for step in 0..12 * 60 { fabric.step(inside, pose, F32(step) / 60) }
  expect meters_above_collar(fabric, pose) < 1
}

test "the largest balloon slumps as low as any, and warm air gives it back its shape" {
  set_time_limit(240s)
  var drawn = Pattern()
  paint_box(edit drawn, :cloth(:red), 0, 0, 56, 48)
  (cold, warm, pose) = (Interior(drawn), Interior(drawn, warmth: 0.6), Pose(each(0, 30), 0))
  var fabric = Cloth(cold.bag)
  for _ in 0..20 * 60 { fabric.step(cold, pose, 0) }
  expect meters_above_collar(fabric, pose) < 1
  for _ in 0..10 * 60 { fabric.step(warm, pose, 0) }
  expect fabric.tied.all(
    cell => grid.row_of(cell) > 30 or (fabric.knots[cell].at - center_of(cell)).length() < 0.3
  )
}

test "a cold ear keeps most of its length and breadth as it hangs, wherever it's sewn on" {
  set_time_limit(240s)
  left = F32(each(14, 25, 36))
  var drawn = box()
  paint_box(edit drawn, :cut, 0, 0, 56, 16)
  paint_box(edit drawn, :cloth(:red), left, 3, left + 6, 16)
  paint_box(edit drawn, :wall, left, 15, left + 6, 16)
  inside = Interior(drawn, warmth: 0.4)
  pose = Pose(5, each(-0.3, 0, 0.3))
  var fabric = Cloth(inside.bag)
  for _ in 0..20 * 60 { fabric.step(inside, pose, 0) }
  expect fabric.place_of(vec2(left + 3, 3.5)).y > 24
  expect (fabric.place_of(vec2(left + 5.5, 6.5)) - fabric.place_of(vec2(left + 0.5, 6.5))).length()
    > 3
}
