import ./helpers { box, paint_box }

test "of two ears, the one that's walled off from the heat droops" {
  var drawn = box()
  paint_box(edit drawn, :cloth(:red), 3, 12, 53, 16)
  paint_box(edit drawn, :wall, 13, 12, 14, 16)
  inside = Interior(drawn, warmth: 0.3)
  var fabric = Cloth(inside.bag)
  for _ in 0..300 { fabric.step(inside, 0) }
  expect fabric.place_of(vec2(4.5, 14)).y > 18
  expect (fabric.place_of(vec2(51.5, 14)).y - 14).abs() < 0.2
}
