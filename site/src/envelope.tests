import shading { vec2 }
import ./grid { cell_at }
import ./helpers { box, box_with_pocket, paint_box }

test "a plain box is all rooms, and its only opening is the mouth" {
  bag = Envelope(box())
  expect bag.rooms.size == 28 * 29 + 42
  expect bag.routes.size == bag.rooms.size - 1
  expect bag.passages.count(passage => passage.to is none) == 6
  expect bag.passages.size == 27 * 29 + 28 * 28 + 5 * 7 + 6 * 7 + 6
}

test "a pocket holds air, but isn't a room" {
  bag = Envelope(box_with_pocket())
  expect bag.holds_air(cell_at(15, 20)) and not bag.is_room[cell_at(15, 20)]
  expect bag.is_attached[cell_at(20, 20)] and not bag.holds_air(cell_at(20, 20))
  expect bag.first_air().at_first == (27 * 29 + 42) * 2_400_000
}

test "a thin slanting wall doesn't leak" {
  var drawn = box()
  drawn.paint(:wall, pattern.Stroke {
    from: vec2(13, 20),
    to: vec2(24, 9),
    radius: 0.6,
    end_radius: 0.6,
  })

  expect not Envelope(drawn).is_room[cell_at(15, 11)]
}

test "a loose scrap is no part of the balloon" {
  var drawn = box()
  paint_box(edit drawn, :cloth(:blue), 4, 4, 8, 8)
  expect not Envelope(drawn).holds_air(cell_at(5, 5))
}

test "a vent is an opening" {
  var drawn = box()
  paint_box(edit drawn, :vent, 30, 12, 31, 13)
  expect Envelope(drawn).passages.has(Passage { from: cell_at(30, 12), to: none })
}
