// Plain balloons and a question that several modules' tests use.
import test_tabs { BrowserTab, css }
import ./pattern { Brush, Pattern }

// Paints the cells from `left` up to `right`, and from `top` down to `bottom`.
pub fn paint_box(edit drawn: Pattern, brush: Brush, left: F32, top: F32, right: F32, bottom: F32) {
  drawn.paint_where(brush, point => left < point.x < right and top < point.y < bottom)
}

// A box of 28 by 29 cells, on top of the collar's 42.
pub fn box() -> Pattern {
  var drawn = Pattern()
  paint_box(edit drawn, :cloth(:red), 14, 10, 42, 39)
  drawn
}

// The same, with columns 14 to 19 walled off.
pub fn box_with_pocket() -> Pattern {
  var drawn = box()
  paint_box(edit drawn, :wall, 20, 10, 21, 39)
  drawn
}

// The summary of the controls that the player is holding.
pub fn hands_in(tab: BrowserTab) -> Text {
  tab.attribute(css("main"), "data-hands") else panic("the autopilot is flying")
}
