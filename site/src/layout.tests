// Where the controls are, in windows of every shape.
import shading { Vec2, vec2 }
import test_tabs { BoundingBox, css, wait }
import ./helpers
import ./instruments { load_in }
import ./link { Parcel }
import ./pattern { Dye }
import ./player {
  Device, choose, draw_through, is_pilot_flying, laptop, link_from_friend, mirror_button, names_in,
  on_screen, open_page, open_table, patch_in, phone,
}
import ./shapes { Shape }
import ./workshop { Tool }

with test_tabs

// Where this part of the paper shows, once the camera has closed in on it.
fn box_at_table(from: Vec2, to: Vec2, width: Int, height: Int) -> BoundingBox {
  device = Device { width, height, has_gpu: true }
  ((x, y), (right, bottom)) = (on_screen(from, device: device), on_screen(to, device: device))
  BoundingBox { x, y, width: right - x, height: bottom - y }
}

// This takes in its burner too.
fn basket_in(width: Int, height: Int) -> BoundingBox {
  box_at_table(vec2(26, 48), vec2(30, 54), width, height)
}

test "each tool's hint is in the window and clear of the basket, whatever the window's shape" {
  set_time_limit(240s)
  tab = open_table()
  for (width, height) in [
    (1280, 800), (800, 500), (1920, 1080), (700, 900), (360, 560), (844, 390),
  ] {
    tab.resize(width, height)
    for choice in Tool.all {
      tab.click(choice.label)

      // The keyboard's pen adds a second sentence.
      if choice == :wall { tab.press_in(css("canvas"), "left") }
      for words in tab.bounding_boxes(css(".hint span")) {
        expect not words.overlaps(basket_in(width, height)) and words.x >= 0.0 and words.y >= 0.0
      }
    }
  }
}

test "Mirror is in the window and adds no row to the bar, on a phone either way up, and can be tapped" {
  set_time_limit(240s)
  tab = open_table(device: phone)
  choose(tab, "Whale")
  for (width, height, rows) in [
    (1280, 800, 1), (1000, 700, 1), (932, 430, 1), (844, 390, 1), (740, 360, 1), (667, 375, 1),
    (390, 800, 3), (320, 568, 3),
  ] {
    tab.resize(width, height)
    (bar, button) = (tab.bounding_box(css(".bar")), tab.bounding_box(mirror_button))
    expect bar.height < F64(rows + 1) * button.height
      and not tab.overflows_horizontally(css(".bar, .mirror"))
    expect button.x >= 0.0
      and button.x + button.width <= F64(width)
      and button.y + button.height <= F64(height)
  }

  tab.tap(mirror_button)
  expect load_in(tab) == 282
}

test "on a phone held sideways, a loop can be begun anywhere on the collar, and fills in" {
  set_time_limit(720s)
  device = Device { ..phone, has_gpu: true }
  tab = open_table(device: device)
  wait(2s)
  for (width, height) in [(667, 331), (740, 304), (800, 304), (640, 360), (780, 360)] {
    tab.resize(width, height)
    for start in [vec2(25.1, 39.1), vec2(30.9, 45.9)] {
      tab.tap("Clear")
      outline = [start, vec2(14, 20), vec2(42, 20), start]
      draw_through(tab, outline, device: Device { ..device, width, height })
      expect patch_in(tab, 28, 28).part == :cloth and load_in(tab) != 50
    }

    for label in Dye.all.map(it => it.label) + Tool.all.reversed().map(it => it.label) {
      tab.tap(label)
      expect tab.attribute(label, "aria-pressed") == "true"
    }

    for label in ["Undo", "Redo", mirror_button, "Keep", "Close"] { tab.tap(label) }
    wait(1s)
  }
}

// Phones either way up, tablets and small windows, with both sides of each of the style's limits.
fn windows() -> List<(Int, Int)> {
  sideways = [520, 568, 640, 641, 667, 740, 800, 844, 900, 901, 932, 1041].flat_map(
    width => [300, 331, 360, 430, 510, 511, 720, 721].map(height => (width, height))
  )
  sideways + [(320, 568), (360, 560), (390, 800), (430, 740), (768, 1024), (1280, 800)]
}

test "whatever the window, nothing covers the collar, and each of the table's buttons is in reach" {
  set_time_limit(240s)
  address = "/#{link.write(Parcel { name: "Moby", drawn: Shape.whale.pattern() })}"
  tab = open_page(each(phone, laptop), address: address)
  tab.click("Draw")
  for (width, height) in windows() {
    tab.resize(width, height)
    collar = box_at_table(vec2(25, 39), vec2(31, 46), width, height)
    covers = tab.bounding_boxes(css("main > header, aside, .offer, .hint span, .bar, .bar > *"))
    expect (width, height, covers.filter(box => box.overlaps(collar))) == (width, height, [])
    buttons = tab.bounding_boxes(css(".bar button"))
    others = tab.bounding_boxes(css("main > header button, .offer"))
    expect buttons.size == 19
    for box in buttons {
      expect box.x >= 0.0 and box.x + box.width <= F64(width)
      expect box.y >= 0.0 and box.y + box.height <= F64(height)
      expect (buttons + others).count(other => other.overlaps(box)) == 1
    }
  }
}

test "on a phone, the hangar and the offer fit the window and work by touch, with the widest name" {
  set_time_limit(240s)
  name = "W".repeat(30)
  address = link_from_friend(helpers.box(), name)
  tab = open_page(Device { ..phone, width: 340, height: 600 }, address: address)
  banner = tab.bounding_box(css(".offer"))
  for other in ["main > header", "aside", "main > footer"] {
    expect not banner.overlaps(tab.bounding_box(css(other)))
  }

  expect not tab.overflows_horizontally(css(".offer")) and banner.x + banner.width <= 340.0
  for label in ["Keep", "Balloons", "Hangar", "Send {name}", "Rename {name}"] { tab.tap(label) }
  box = tab.bounding_box(css(".hangar"))
  expect box.x >= 0.0 and box.x + box.width <= 340.0 and box.y + box.height <= 600.0
  expect not tab.overflows_horizontally(css(".hangar, .hangar li"))
  for label in ["Delete {name}", "Delete"] { tab.tap(label) }
  expect names_in(tab) == [] and is_pilot_flying(tab)
}
