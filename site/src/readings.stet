// What the instruments say, in words and rounded figures.
import ./air { Air }
import ./balloon { Balloon }
import ./contest { Contest, Standing }
import ./controls { Controls, steps_a_second }
import ./vents { can_vent, has_working_vent }

// Even a balloon that fills the paper leaves the raft in about 18 seconds.
const most_steps_stuck = 30 * steps_a_second

// The claims go by these cases, so the words can change freely.
pub table Advice  | words: Str {
  burn            | "Burn, and wait: the lift comes late."
  cool            | "Too high. Let it cool."
  cool_or_vent    | "Too high. Let it cool, or open a vent."
  open_left_vent  | "The right side is low. Open the left vent."
  open_right_vent | "The left side is low. Open the right vent."
  draw_left_vent  | "The right side is low. Draw a vent high on the left."
  draw_right_vent | "The left side is low. Draw a vent high on the right."
  hold            | "Hovering level. Hold it there."
  redraw          | "It isn't lifting. Redraw it with a wider way for the heat, or less cloth that stays cold."
}

pub data Reading { key label: Text, value: Text }
pub data Readings { advice: Advice, progress: F64, flight: List<Reading>, air: List<Reading> }

pub fn Readings.of(craft: Balloon, game: Contest) -> Readings {
  // The advice never tells the player to open a vent that can't work.
  spec left_works = has_working_vent(craft.inside.bag, Controls { pulls_left: true })
  spec right_works = has_working_vent(craft.inside.bag, Controls { pulls_right: true })
  claim if result.advice == :open_left_vent { left_works }
  claim if result.advice == :open_right_vent { right_works }
  claim if result.advice == :cool_or_vent { left_works or right_works }

  // Nor does it ask for a vent on a side that has one.
  claim if result.advice == :draw_left_vent { not left_works }
  claim if result.advice == :draw_right_vent { not right_works }

  // It gives up on a balloon after 30 seconds, and never on one that's flying or unlit.
  spec gives_up = result.advice == :redraw
  claim gives_up == (craft.steps_stuck >= 1800)
  claim if gives_up { craft.flight.height == 0 and craft.hands.is_burning }

  (meters, degrees) = (craft.flight.meters(), craft.flight.degrees())
  ledger = ledger_of(craft.inside.air)
  has_left_vent = can_vent(craft.inside.bag, Controls { pulls_left: true })
  has_right_vent = can_vent(craft.inside.bag, Controls { pulls_right: true })
  advice = if craft.steps_stuck >= most_steps_stuck {
    Advice.redraw
  } else {
    advice_for(game.standing(meters, degrees), has_left_vent, has_right_vent)
  }

  Readings {
    advice,
    progress: game.progress(),
    flight: [
      Reading {
        label: "Height",
        value: "{meters.to_fixed(1)} of {game.mark_meters().to_fixed(0)} m",
      },
      Reading { label: "Lift", value: "{kilograms(craft.lift)} of {kilograms(craft.load)} kg" },
      Reading { label: "Tilt", value: tilt_text(degrees) },
      Reading { label: "Your hovers", value: "{game.score}" },
    ],
    air: [
      Reading { label: "Air at first", value: "{ledger.at_first} kg" },
      Reading { label: "+ entered", value: "{ledger.entered} kg" },
      Reading { label: "− left", value: "{ledger.left} kg" },
      Reading { label: "= inside", value: "{ledger.inside} kg" },
    ],
  }
}

// A vent on the high side is the sure way to level. In a round balloon, the heat of a flame that's
// kept leaning can roll over the crown, and lift the other side.
pub table advice_for(standing: Standing, has_left_vent: Bool, has_right_vent: Bool) -> Advice {
  :low          | _     | _     => :burn
  :high         | false | false => :cool
  :high         | _     | _     => :cool_or_vent
  :tilted_left  | _     | true  => :open_right_vent
  :tilted_left  | _     | false => :draw_right_vent
  :tilted_right | true  | _     => :open_left_vent
  :tilted_right | false | _     => :draw_left_vent
  :hovering     | _     | _     => :hold
}

// The ledger in whole kilograms.
data Ledger { at_first: Int, entered: Int, left: Int, inside: Int }

fn ledger_of(held: Air) -> Ledger {
  // The rows add up, and each is close to the truth.
  claim result.inside == result.at_first + result.entered - result.left
  claim is_within(500_000, result.at_first, held.at_first)
  claim is_within(500_000, result.entered, held.entered)
  claim is_within(500_000, result.left, held.left)
  claim is_within(1_500_000, result.inside, held.weights.sum())

  // If the last row were rounded by itself, a kilogram would often seem to have gone missing.
  (at_first, entered, left) =
    (kilograms(held.at_first), kilograms(held.entered), kilograms(held.left))
  Ledger { at_first, entered, left, inside: at_first + entered - left }
}

spec fn is_within(leeway: Int, shown: Int, milligrams: Int) -> Bool {
  (shown * 1_000_000 - milligrams).abs() <= leeway
}

fn kilograms(milligrams: Int) -> Int { (milligrams + 500_000).floor_div(1_000_000) }

fn tilt_text(degrees: F64) -> Text {
  if degrees.abs() < 0.3 { return "level" }
  side = if degrees < 0.0 { "left" } else { "right" }
  "{degrees.abs().to_fixed(1)}° {side}"
}

expect tilt_text(-3.14) == "3.1° left"
  and tilt_text(0.1) == "level"
  and tilt_text(1.0) == "1.0° right"

expect kilograms(2_499_999) == 2 and kilograms(2_500_000) == 3
