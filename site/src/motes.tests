import ./controls { Controls }
import ./helpers { box }

test "cold motes fall from the mouth during a burn, and at no other time" {
  is_burning = each(true, false)
  var craft = Balloon(box()), specks = Motes()
  for _ in 0..60 {
    craft.step(Controls { is_burning })
    specks.step(craft)
  }

  expect specks.all.any(mote => mote.at.y > mouth.y + 1 and mote.warmth < 0.05) == is_burning
}
