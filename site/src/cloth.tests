import ./helpers { box, paint_box }
import ./shapes { Shape }

test "of two ears, the one that's walled off from the heat droops" {
  var drawn = box()
  paint_box(edit drawn, :cloth(:red), 3, 12, 53, 16)
  paint_box(edit drawn, :wall, 13, 12, 14, 16)
  inside = Interior(drawn, warmth: 0.3)
  var fabric = Cloth(inside.bag)
  for _ in 0..300 { fabric.step(inside, Pose(5, 0), 0) }
  expect fabric.place_of(vec2(4.5, 14)).y > 18
  expect (fabric.place_of(vec2(51.5, 14)).y - 14).abs() < 0.2
}

test "cold cloth comes to rest on the water, at any height that it reaches from, and any tilt" {
  set_time_limit(120s)
  pose = Pose(each(0, 1.5, 4), each(-0.54, -0.2, 0, 0.54))
  inside = Interior(Shape.octopus.pattern())
  var fabric = Cloth(inside.bag)
  for _ in 0..20 * 60 { fabric.step(inside, pose, 0) }
  afloat = fabric.tied.filter(cell => pose.to_world(fabric.knots[cell].at).y > -0.001)
  expect not afloat.is_empty()
  expect afloat.all(cell => pose.to_world(fabric.knots[cell].at).y < 0.001)
  expect afloat.all(cell => fabric.knots[cell].velocity.length() < 0.1)
}
