import ./controls { Controls }
import ./helpers { box, paint_box }
import ./pattern { Pattern }
import ./shapes { Shape }
import ./world { World }

// The lobe is on the right, so the left side hangs low.
fn lopsided_box() -> Pattern {
  var drawn = box()
  paint_box(edit drawn, :cloth(:red), 42, 10, 51, 26)
  drawn
}

fn advice_in(festival: World) -> Text { Readings.of(festival.craft, festival.game).advice }

// Lets the pilot fly until the advice begins with `words`.
fn flown_until(drawn: Pattern, words: Str) -> World {
  var festival = World(drawn)
  for _ in 0..60 * 60 {
    if advice_in(festival).starts_with(words) { return festival }
    festival.step(none, false)
  }

  panic("the advice never began with \"{words}\"")
}

test "a lopsided balloon with no vents is told to draw one, and never to open one" {
  set_time_limit(240s)
  var festival = World(lopsided_box()), told = 0
  for _ in 0..150 * 60 {
    festival.step(none, false)
    words = advice_in(festival)
    expect not words.lower_ascii().contains("open")
    if words == "The left side is low. Draw a vent high on the right." { told += 1 }
  }

  expect told > 120 * 60 and -5.0 < festival.craft.flight.degrees() < -3.0
}

test "the advice follows the drawing at once" {
  set_time_limit(120s)
  var drawn = lopsided_box()
  var festival = flown_until(drawn, "The left side is low.")
  paint_box(edit drawn, :vent, 17, 13, 19, 15)
  festival.resew(drawn)
  expect advice_in(festival) == "The left side is low. Draw a vent high on the right."
  paint_box(edit drawn, :vent, 46, 13, 48, 15)
  festival.resew(drawn)
  expect advice_in(festival) == "The left side is low. Open the right vent."
  paint_box(edit drawn, :wall, 43, 10, 44, 26)
  festival.resew(drawn)
  expect advice_in(festival) == "The left side is low. Draw a vent high on the right."
}

test "only a balloon with a vent is told to open one when it's too high" {
  set_time_limit(120s)
  var plain = World(box()), rabbit = World(Shape.rabbit.pattern())
  for _ in 0..10 * 60 {
    plain.step(Controls { is_burning: true }, false)
    rabbit.step(Controls { is_burning: true }, false)
  }

  expect advice_in(plain) == "Too high. Let it cool."
  expect advice_in(rabbit) == "Too high. Let it cool, or open a vent."
}
