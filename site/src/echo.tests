import test_tabs { BrowserTab, css, open_blank_tab, wait }
import ./helpers { Saved, choose, keep_flying_as, mirror_button, saved_in }
import ./shapes { Shape }

with test_tabs

type Device = laptop | phone
data Spot { x: F64, y: F64 }

// Presses whatever is at this spot of the window. A test can only aim by way of the top dialog.
fn Device.press(self, tab: BrowserTab, spot: Spot) {
  top = [".confirm", ".hangar"].first_where(name => tab.count(css(name)) > 0) else "html"
  box = tab.bounding_box(css(top))
  if self == :phone {
    tab.finger_down(css(top), spot.x - box.x, spot.y - box.y)
    tab.finger_up()
  } else {
    tab.point_at(css(top), spot.x - box.x, spot.y - box.y)
    tab.pointer_down()
    tab.pointer_up()
  }
}

fn Device.press_twice(self, tab: BrowserTab, spot: Spot) {
  @press(tab, spot)
  wait(120ms)
  @press(tab, spot)
}

fn middle_of(tab: BrowserTab, target: Str) -> Spot {
  box = tab.bounding_box(target)
  Spot { x: box.x + box.width / 2.0, y: box.y + box.height / 2.0 }
}

// The Whale is kept as Moby, and the mirrored Fox is Your drawing. The camera only closes in on the
// paper where there's a GPU.
fn Device.open_table(self) -> BrowserTab {
  tab = open_blank_tab()
  tab.add_gpu()
  tab.set_frame_rate(10)
  tab.set_gpu_drawing(false)
  if self == :phone {
    tab.add_touch_screen()
    tab.resize(390, 800)
  }

  tab.visit("/")
  tab.press_in("Draw", "enter")
  choose(tab, "Whale")
  keep_flying_as(tab, "Moby")
  choose(tab, "Fox")
  tab.press_in(mirror_button, "enter")
  wait(1s)
  tab
}

fn is_pilot_flying(tab: BrowserTab) -> Bool { tab.attribute(css("main"), "data-hands") is none }

test "a double click or tap on Fly, or in the menu, launches that balloon and keeps Your drawing" {
  set_time_limit(240s)
  (device, door, item, shape) = each(
    (Device.laptop, "Keep", "Fly Moby", Shape.whale),
    (Device.phone, "Keep", "Fly Moby", Shape.whale),
    (Device.phone, "Balloons", "Whale", Shape.whale),
    (Device.phone, "Balloons", "Octopus", Shape.octopus),
    (Device.phone, "Balloons", "Heart", Shape.heart),
  )
  tab = device.open_table()
  fox = saved_in(tab).own
  tab.click(door)
  device.press_twice(tab, middle_of(tab, item))
  expect saved_in(tab) == Saved { flying: shape.pattern(), own: fox }
  tab.reload()
  choose(tab, "Your drawing")
  expect tab.has_text(css(".flight"), " of 236 kg")
}

test "in flight, a double click on Fly leaves the pilot flying" {
  set_time_limit(240s)
  tab = Device.laptop.open_table()
  tab.click("Fly it")
  choose(tab, "Hangar")
  Device.laptop.press_twice(tab, middle_of(tab, "Fly Moby"))
  expect tab.has_text(css(".flight"), " of 265 kg") and is_pilot_flying(tab)
}

test "a press on that spot a second later draws, and two quick dabs on the paper both draw" {
  set_time_limit(240s)
  device = Device.all[each(0..2)]
  tab = device.open_table()
  tab.click("Keep")
  spot = middle_of(tab, "Fly Moby")
  device.press(tab, spot)
  wait(1s)
  device.press(tab, spot)
  dabbed = saved_in(tab)
  expect dabbed.flying != Shape.whale.pattern() and dabbed.own == dabbed.flying
  wait(120ms)
  device.press(tab, Spot { ..spot, x: spot.x + 12.0 })
  expect saved_in(tab).flying != dabbed.flying
}
