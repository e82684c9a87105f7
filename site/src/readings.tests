import random
import ./helpers { box, fly, paint_box }
import ./interior { Interior }
import ./pattern { Pattern }
import ./shapes { Shape }
import ./world { World }

// The lobe is on the right, so the left side hangs low.
fn lopsided_box() -> Pattern {
  var drawn = box()
  paint_box(edit drawn, :cloth(:red), 42, 10, 51, 26)
  drawn
}

fn advice_in(festival: World) -> Text { Readings.of(festival.craft, festival.game).advice.words }

// Lets the pilot fly until the advice begins with `words`.
fn flown_until(drawn: Pattern, words: Str) -> World {
  var festival = World(drawn)
  for _ in 0..60 * 60 {
    if advice_in(festival).starts_with(words) { return festival }
    festival.step(none, false)
  }

  panic("the advice never began with \"{words}\"")
}

test "a lopsided balloon with no vents is told to draw one, and never to open one" {
  set_time_limit(240s)
  var festival = World(lopsided_box()), told = 0
  for _ in 0..150 * 60 {
    festival.step(none, false)
    words = advice_in(festival)
    expect not words.lower_ascii().contains("open")
    if words == "The left side is low. Draw a vent high on the right." { told += 1 }
  }

  expect told > 120 * 60 and -5.0 < festival.craft.flight.degrees() < -3.0
}

test "the advice follows the drawing at once" {
  set_time_limit(120s)
  var drawn = lopsided_box()
  var festival = flown_until(drawn, "The left side is low.")
  paint_box(edit drawn, :vent, 17, 13, 19, 15)
  festival.resew(drawn)
  expect advice_in(festival) == "The left side is low. Draw a vent high on the right."
  paint_box(edit drawn, :vent, 46, 13, 48, 15)
  festival.resew(drawn)
  expect advice_in(festival) == "The left side is low. Open the right vent."
  paint_box(edit drawn, :wall, 43, 10, 44, 26)
  festival.resew(drawn)
  expect advice_in(festival) == "The left side is low. Draw a vent high on the right."
}

test "only a balloon with a vent is told to open one when it's too high" {
  set_time_limit(120s)
  var plain = World(box()), rabbit = World(Shape.rabbit.pattern())
  fly(edit plain, burn, 10)
  fly(edit rabbit, burn, 10)
  expect advice_in(plain) == "Too high. Let it cool."
  expect advice_in(rabbit) == "Too high. Let it cool, or open a vent."
}

// Finds out by trying it: the cord is pulled on the balloon full of warm air.
fn lets_air_out(drawn: Pattern, cord: Controls) -> Bool {
  var pulled = Interior(drawn, warmth: 0.3), slack = copy pulled
  pulled.step(cord, 0.0)
  slack.step(Controls {}, 0.0)
  pulled.air.weights != slack.air.weights
}

// A box that comes down to the level of the mouth, with a few vents on it. Some are walled in, and
// some are on a scrap that has been cut loose.
fn box_with_odd_vents(edit chance: random.Rng) -> Pattern {
  var drawn = Pattern()
  paint_box(edit drawn, :cloth(:red), 14, 10, 42, 46)
  for _ in 0..chance.below(4) {
    (x, y) = (F32([15, 27, 28, 40][chance.below(4)]), F32([10, 24, 44, 45][chance.below(4)]))
    paint_box(
      edit drawn,
      [pattern.Brush.dye(:blue), :wall, :cut][chance.below(3)],
      x - 1,
      y - 1,
      x + 2,
      y + 2,
    )
    paint_box(edit drawn, :cloth(:red), x, y, x + 1, y + 1)
    paint_box(edit drawn, :vent, x, y, x + 1, y + 1)
  }

  drawn
}

test "however a balloon is drawn, the advice names a vent just when its cord lets air out" {
  set_time_limit(240s)
  var mirrored = box()
  paint_box(edit mirrored, :cloth(:red), 5, 10, 14, 26)
  var low_left = flown_until(lopsided_box(), "The left side is low.")
  var low_right = flown_until(mirrored, "The right side is low.")
  var high = World(box()), chance = random.new(8)
  fly(edit high, burn, 10)
  for _ in 0..150 {
    drawn = box_with_odd_vents(edit chance)
    low_left.resew(drawn)
    low_right.resew(drawn)
    high.resew(drawn)
    left_works = lets_air_out(drawn, Controls { pulls_left: true })
    right_works = lets_air_out(drawn, Controls { pulls_right: true })
    expect advice_in(low_left)
      == "The left side is low. "
        + (if right_works { "Open the right vent." } else { "Draw a vent high on the right." })
    expect advice_in(low_right)
      == "The right side is low. "
        + (if left_works { "Open the left vent." } else { "Draw a vent high on the left." })
    expect advice_in(high)
      == "Too high. Let it cool"
        + (if left_works or right_works { ", or open a vent." } else { "." })
  }
}

test "the ledger's rows add up as they're shown, at every step of a flight" {
  set_time_limit(120s)
  var festival = World(Shape.rabbit.pattern())
  for _ in 0..10 * 60 {
    festival.step(none, false)
    rows = Readings.of(festival.craft, festival.game).air
    [at_first, entered, left, inside] = rows.filter_map(
      row => row.value.strip_suffix(" kg")?.to_int()
    ) else panic("the ledger has four rows")
    expect at_first + entered - left == inside
    expect (inside * 1_000_000 - festival.craft.inside.air.weights.sum()).abs() <= 1_500_000
  }
}

const burn = Controls { is_burning: true }
const told_to_wait = "Burn, and wait: the lift comes late."

const told_to_redraw =
  "It isn't lifting. Redraw it with a wider way for the heat, or less cloth that stays cold."

test "five seconds' burn takes the Rabbit to its first mark" {
  var festival = World(Shape.rabbit.pattern())
  fly(edit festival, burn, 5)
  shown = Readings.of(festival.craft, festival.game)
  expect shown.flight.map(row => row.value) == ["4.3 of 5 m", "377 of 224 kg", "level", "0"]
  expect shown.air.map(row => row.value) == ["1712 kg", "0 kg", "164 kg", "1548 kg"]
  expect advice_in(festival) == "Hovering level. Hold it there."
}

fn walled_teardrop() -> Pattern {
  var drawn = Shape.teardrop.pattern()
  paint_box(edit drawn, :wall, 0, 37, 56, 38)
  drawn
}

test "a Teardrop that's walled off above its collar is told at 30 seconds that it isn't lifting" {
  set_time_limit(120s)
  player = each(some(burn), none)
  var festival = World(walled_teardrop())
  fly(edit festival, player, 29)
  expect advice_in(festival) == told_to_wait
  fly(edit festival, player, 2)
  expect advice_in(festival) == told_to_redraw
  festival.step(Controls {}, false)
  expect advice_in(festival) == told_to_wait
}

test "dye doesn't put off the news that it isn't lifting" {
  set_time_limit(120s)
  var drawn = walled_teardrop()
  var festival = World(drawn)
  fly(edit festival, burn, 20)
  paint_box(edit drawn, each(pattern.Brush.dye(:ink), pattern.Brush.cloth(:ink)), 24, 16, 32, 24)
  festival.resew(drawn)
  for _ in 0..10 * 60 {
    expect advice_in(festival) == told_to_wait
    festival.step(burn, false)
  }

  expect advice_in(festival) == told_to_redraw
}

test "a way through the wall brings back the usual advice at once, and the balloon lifts" {
  set_time_limit(120s)
  var drawn = walled_teardrop()
  var festival = World(drawn)
  fly(edit festival, burn, 35)
  expect advice_in(festival) == told_to_redraw
  paint_box(edit drawn, :cloth(:red), 23, 37, 33, 38)
  festival.resew(drawn)
  expect advice_in(festival) == told_to_wait
  fly(edit festival, burn, 15)
  expect festival.craft.flight.meters() > 1.0
}

fn whole_paper() -> Pattern {
  var drawn = Pattern()
  paint_box(edit drawn, :cloth(:red), 0, 0, 56, 39)
  drawn
}

test "from quite cold, no ready-made balloon is said not to lift, nor one that fills the paper" {
  set_time_limit(240s)
  drawn = (Shape.all.map(shape => shape.pattern()) + [whole_paper()])[each(0..7)]
  var craft = Balloon(drawn)
  for _ in 0..35 * 60 {
    craft.step(burn)
    expect Readings.of(craft, Contest()).advice != :redraw
  }

  expect craft.flight.meters() > 1.0
}

// It can't lift. The vent on the left of its neck works, and those above the wall don't.
fn walled_teardrop_with_vent() -> Pattern {
  var drawn = walled_teardrop()
  paint_box(edit drawn, :vent, 22, 38, 23, 39)
  drawn
}

type Act =
  | burn
  | rest
  | pull_left
  | pull_right
  | call_pilot
  | paint(pattern.Brush)
  | unwall
  | launch

const acts: List<Act> = [
  :burn, :rest, :pull_left, :pull_right, :call_pilot, :unwall, :launch, :launch, :paint(:dye(:ink)),
  :paint(:cloth(:ink)), :paint(:wall), :paint(:vent), :paint(:cut),
]

fn parts_of(drawn: Pattern) -> List<pattern.Part> { drawn.patches.map(patch => patch.part) }

// Each act lasts for a step or for some seconds, and then the burner is held for a while.
test "whatever is done to it, it's said not to lift just after 30 unbroken seconds of trying" {
  set_time_limit(480s)
  var chance = random.new(each(1, 2, 3)), drawn = walled_teardrop_with_vent()
  var festival = World(drawn), steps_tried = 0, times_told = 0
  for _ in 0..40 {
    var player = some(burn)
    before = copy drawn
    match acts[chance.below(acts.size)] {
      :burn => {}
      :rest => player = Controls {}
      :pull_left => player = Controls { ..burn, pulls_left: true }
      :pull_right => player = Controls { ..burn, pulls_right: true }
      :call_pilot => player = none
      :paint(brush) => {
        (x, y) = (F32(chance.below(54)), F32(chance.below(34)))
        paint_box(edit drawn, brush, x, y, x + 2, y + 2)
      }
      :unwall => paint_box(edit drawn, :cloth(:red), 23, 37, 33, 38)
      :launch => {
        drawn = walled_teardrop_with_vent()
        festival.launch(drawn)
        steps_tried = 0
      }
    }

    festival.resew(drawn)
    if parts_of(drawn) != parts_of(before) { steps_tried = 0 }
    left_works = lets_air_out(drawn, Controls { pulls_left: true })
    right_works = lets_air_out(drawn, Controls { pulls_right: true })
    acting = [1, 180][chance.below(2)]
    for step in 0..acting + chance.below(25 * 60) {
      expect (advice_in(festival) == told_to_redraw) == (steps_tried >= 30 * 60)
      festival.step(if step < acting { player } else { burn }, false)
      hands = festival.craft.hands
      is_venting = (hands.pulls_left and left_works) or (hands.pulls_right and right_works)
      is_trying = festival.craft.flight.height == 0 and hands.is_burning and not is_venting
      steps_tried = if is_trying { steps_tried + 1 } else { 0 }
      if steps_tried == 30 * 60 { times_told += 1 }
    }
  }

  expect times_told >= 2
}
