import shading { vec2 }
import ./contest { Contest }
import ./pattern { Pattern }
import ./readings { advice_for }
import ./shapes { Shape }
import ./workshop { Pen }

test "the pilot brings every ready-made balloon to the mark, and keeps it there" {
  set_time_limit(120s)
  var craft = Balloon(Shape.all[each(0..6)].pattern(), warmth: 0.2)
  for step in 0..40 * 60 {
    craft.step(steer(craft, 10.0))
    if step > 25 * 60 { expect (craft.flight.meters() - 10.0).abs() < 1.5 }
  }
}

data Logbook { hovers: Int, mean_degrees: F64 }

// Flies the contest. `hands` is given what the pilot would do, and may do something else.
fn compete(shape: Shape, warmth: F64, seconds: Int, hands: fn(Controls) -> Controls) -> Logbook {
  var craft = Balloon(shape.pattern(), warmth: warmth), game = Contest(), degrees = 0.0
  for _ in 0..seconds * 60 {
    craft.step(hands(steer(craft, game.mark_meters())))
    game.step(game.standing(craft.flight.meters(), craft.flight.degrees()), false)
    degrees += craft.flight.degrees()
  }

  Logbook { hovers: game.round, mean_degrees: degrees / F64(seconds * 60) }
}

// A player who keeps the height as the pilot would, and about the tilt does just what the words
// say.
fn as_told(advice: Str, pilots: Controls) -> Controls {
  is_too_high = pilots.pulls_left and pilots.pulls_right
  Controls {
    is_burning: pilots.is_burning,
    pulls_left: is_too_high or advice.contains("Open the left vent"),
    pulls_right: is_too_high or advice.contains("Open the right vent"),
  }
}

test "the pilot makes steady hovers with every ready-made balloon" {
  set_time_limit(240s)
  expect compete(Shape.all[each(0..6)], 0.24, 150, pilots => pilots).hovers >= 8
}

test "doing as the advice says brings the Whale's low side up" {
  set_time_limit(120s)
  unadvised = compete(:whale, 0.24, 150, pilots => as_told("", pilots))
  advised = compete(
    :whale,
    0.24,
    150,
    pilots => as_told(advice_for(:tilted_right, true, true).words, pilots),
  )
  expect unadvised.mean_degrees > 2.0 and advised.mean_degrees.abs() < unadvised.mean_degrees - 0.5
}

// The air swirls differently on every flight, so this is the mean of a warm start and a cold one.
fn degrees_when_told(shape: Shape, advice: Str) -> F64 {
  [0.24, 0.0].sum(
    warmth => compete(shape, warmth, 90, pilots => as_told(advice, pilots)).mean_degrees
  ) / 2.0
}

test "on every ready-made balloon, the advice for a low side raises that side" {
  set_time_limit(600s)
  shape = Shape.all[each(0..6)]
  unadvised = degrees_when_told(shape, "")
  expect degrees_when_told(shape, advice_for(:tilted_right, true, true).words) < unadvised - 0.1
  expect degrees_when_told(shape, advice_for(:tilted_left, true, true).words) > unadvised + 0.1
}

// Half of it is drawn as a loop of Cloth from the collar, and then mirrored.
fn wide_and_low(bottom: F32) -> Pattern {
  var drawn = Pattern()
  var pen = Pen(:cloth, :gold, vec2(28, bottom), drawn)
  for point in [vec2(4, bottom), vec2(4, 35), vec2(28, 35), vec2(28, bottom)] {
    pen.move(edit drawn, point)
  }

  pen.lift(edit drawn)
  drawn.mirror()
  drawn
}

test "a wide, low balloon whose halves match hangs level under the pilot, and hovers" {
  set_time_limit(240s)
  (bottom, kilograms, most_degrees) = each((F32(40), 152, 1.0), (F32(44), 194, 2.5))
  var craft = Balloon(Pattern(), warmth: 0.24), game = Contest()
  craft.resew(wide_and_low(bottom))
  expect craft.load / 1_000_000 == kilograms
  for _ in 0..120 * 60 {
    craft.step(steer(craft, game.mark_meters()))
    game.step(game.standing(craft.flight.meters(), craft.flight.degrees()), false)
    expect craft.flight.degrees().abs() <= most_degrees
  }

  expect game.round >= 1
}
