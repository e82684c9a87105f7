// What the instruments say, in words and rounded figures.
import ./balloon { Balloon }
import ./contest { Contest }

pub data Reading { key label: Text, value: Text }
pub data Readings { advice: Text, progress: F64, flight: List<Reading>, air: List<Reading> }

pub fn Readings.of(craft: Balloon, game: Contest) -> Readings {
  (meters, degrees) = (craft.flight.meters(), craft.flight.degrees())
  air = craft.inside.air
  Readings {
    advice: game.standing(meters, degrees).advice,
    progress: game.progress(),
    flight: [
      Reading {
        label: "Height",
        value: "{meters.to_fixed(1)} of {game.mark_meters().to_fixed(0)} m",
      },
      Reading { label: "Lift", value: "{kilograms(craft.lift)} of {kilograms(craft.load)} kg" },
      Reading { label: "Tilt", value: tilt_text(degrees) },
      Reading { label: "Your hovers", value: "{game.score}" },
    ],
    air: [
      Reading { label: "Air at first", value: "{kilograms(air.at_first)} kg" },
      Reading { label: "+ entered", value: "{kilograms(air.entered)} kg" },
      Reading { label: "− left", value: "{kilograms(air.left)} kg" },
      Reading { label: "= inside", value: "{kilograms(air.weights.sum())} kg" },
    ],
  }
}

fn kilograms(milligrams: Int) -> Int { (milligrams + 500_000) / 1_000_000 }

fn tilt_text(degrees: F64) -> Text {
  if degrees.abs() < 0.3 { return "level" }
  side = if degrees < 0.0 { "left" } else { "right" }
  "{degrees.abs().to_fixed(1)}° {side}"
}

expect tilt_text(-3.14) == "3.1° left"
  and tilt_text(0.1) == "level"
  and tilt_text(1.0) == "1.0° right"

expect kilograms(2_499_999) == 2 and kilograms(2_500_000) == 3
