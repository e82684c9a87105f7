// What a pilot's hands are doing.
import ./grid { Cell }
import ./pattern

pub const steps_a_second = 60
pub const step_seconds = 1.0 / 60.0

// `lean` points the flame, from -1.0 (left) to 1.0 (right). Each cord opens the vents on its side.
pub data Controls {
  is_burning: Bool = false,
  lean: F64 = 0.0,
  pulls_left: Bool = false,
  pulls_right: Bool = false,
}

pub fn Controls.opens_vent_at(self, cell: Cell) -> Bool {
  if grid.center_of(cell).x < pattern.mouth.x { @pulls_left } else { @pulls_right }
}

// The page has this in an attribute, where a test can read it without drawing a picture.
pub fn Controls.summary(self) -> Text {
  "burner {@is_burning}, lean {@lean.to_fixed(1)}, cords {@pulls_left} {@pulls_right}"
}
