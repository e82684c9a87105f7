// The festival's own pilot, who flies until the player takes over, with the same controls.
import ./balloon { Balloon }
import ./controls { Controls }

// Letting the lift wander this far either way gives long burns and long rests.
const slack = 0.1

// A vent is slow to level a balloon, so the pilot opens one well before the tilt spoils a hover.
const tolerated_degrees = 1.0

pub fn steer(craft: Balloon, mark_meters: F64) -> Controls {
  // Lift comes late, so the pilot aims for a rate of climb, and then for the lift that gives it.
  climb = ((mark_meters - craft.flight.meters()) * 0.3).clamp(-1.3, 1.3)
  wanted = climb * 0.17 + (climb - craft.flight.meters_a_second()) * 0.25
  excess = craft.spare_lift() - wanted
  degrees = craft.flight.degrees()
  Controls {
    is_burning: excess < (if craft.hands.is_burning { slack } else { -slack }),
    pulls_left: excess > 2.0 * slack or degrees > tolerated_degrees,
    pulls_right: excess > 2.0 * slack or degrees < -tolerated_degrees,
  }
}
