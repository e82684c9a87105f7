import test_tabs { BoundingBox, BrowserTab, css, wait }
import ./instruments { Instruments, instruments_in, load_in }
import ./link { Parcel }
import ./player {
  Device, Saved, choose, is_pilot_flying, keep_flying_as, laptop, mirror_button, open_page,
  open_table, phone, saved_in,
}
import ./shapes { Shape }

with test_tabs

const devices = [laptop, phone]

data Spot { x: F64, y: F64 }

// Presses whatever is at this spot of the window. A test can only aim by way of the top dialog.
fn press(device: Device, tab: BrowserTab, spot: Spot) {
  top = [".confirm", ".hangar"].first_where(name => tab.count(css(name)) > 0) else "html"
  box = tab.bounding_box(css(top))
  if device.has_touch {
    tab.finger_down(css(top), spot.x - box.x, spot.y - box.y)
    tab.finger_up()
  } else {
    tab.point_at(css(top), spot.x - box.x, spot.y - box.y)
    tab.pointer_down()
    tab.pointer_up()
  }
}

fn press_twice(device: Device, tab: BrowserTab, spot: Spot) {
  press(device, tab, spot)
  wait(120ms)
  press(device, tab, spot)
}

fn middle_of(box: BoundingBox) -> Spot {
  Spot { x: box.x + box.width / 2.0, y: box.y + box.height / 2.0 }
}

// The Whale is kept as Moby, and the mirrored Fox is Your drawing. The camera only closes in on the
// paper where there's a GPU.
fn open_with_moby(device: Device) -> BrowserTab {
  tab = open_table(device: Device { ..device, has_gpu: true })
  choose(tab, "Whale")
  keep_flying_as(tab, "Moby")
  choose(tab, "Fox")
  tab.press_in(mirror_button, "enter")
  wait(1s)
  tab
}

test "a double click or tap on Fly, or in the menu, launches that balloon and keeps Your drawing" {
  set_time_limit(720s)
  (device, door, item, shape) = each(
    (laptop, "Keep", "Fly Moby", Shape.whale),
    (phone, "Keep", "Fly Moby", Shape.whale),
    (phone, "Balloons", "Whale", Shape.whale),
    (phone, "Balloons", "Octopus", Shape.octopus),
    (phone, "Balloons", "Heart", Shape.heart),
  )
  tab = open_with_moby(device)
  fox = saved_in(tab).own
  tab.click(door)
  press_twice(device, tab, middle_of(tab.bounding_box(item)))
  expect saved_in(tab) == Saved { flying: shape.pattern(), own: fox }
  tab.reload()
  choose(tab, "Your drawing")
  expect load_in(tab) == 236
}

test "in flight, a double click on Fly leaves the pilot flying" {
  set_time_limit(720s)
  tab = open_with_moby(laptop)
  tab.click("Fly it")
  choose(tab, "Hangar")
  press_twice(laptop, tab, middle_of(tab.bounding_box("Fly Moby")))
  expect load_in(tab) == 265 and is_pilot_flying(tab)
}

test "a press on that spot a second later draws, and two quick dabs on the paper both draw" {
  set_time_limit(720s)
  device = devices[each(0..2)]
  tab = open_with_moby(device)
  tab.click("Keep")
  spot = middle_of(tab.bounding_box("Fly Moby"))
  press(device, tab, spot)
  wait(1s)
  press(device, tab, spot)
  dabbed = saved_in(tab)
  expect dabbed.flying != Shape.whale.pattern() and dabbed.own == dabbed.flying
  wait(120ms)
  press(device, tab, Spot { ..spot, x: spot.x + 12.0 })
  expect saved_in(tab).flying != dabbed.flying
}

// All that can lie over the paper or the sky, and be closed by a click.
type Cover = hangar | menu | message | offer | question

fn Cover.selector(self) -> Text {
  css(match self {
    :hangar => ".hangar"
    :menu => "[role=menu]"
    :message => ".toast"
    :offer => ".offer"
    :question => ".confirm"
  })
}

fn Cover.open(self, tab: BrowserTab) {
  match self {
    :hangar => choose(tab, "Hangar")
    :menu => tab.press_in("Balloons", "enter")
    :message => tab.visit("/#torn")
    :offer | :question => {
      tab.visit("/#{link.write(Parcel { name: "Moby", drawn: Shape.whale.pattern() })}")
      if self == :offer { tab.type("Name", "Gift") } else { tab.press_in("Name", "enter") }
    }
  }
}

// Its own buttons that close it, and for some, any place outside it, such as the bar's buttons.
fn Cover.ways_out(self, tab: BrowserTab) -> List<Spot> {
  bar = tab.bounding_boxes(css(".bar > button"))
  @open(tab)
  box = tab.bounding_box(@selector())
  buttons = tab.bounding_boxes(css(match self {
    :hangar => ".hangar header button, .hangar [aria-label^=Fly]"
    :menu => "[role=menuitem]"
    :message => ".toast button"
    :offer => ".offer button"
    :question => ".confirm button"
  }))

  outside =
    bar.filter(button => not button.overlaps(box)).map(middle_of) + [Spot { x: 5.0, y: 300.0 }]
  buttons.map(middle_of) + (if self is :hangar | :menu { outside } else { [] })
}

// A press on the paper gives it the focus, even where it draws nothing.
data Scene { saved: Saved, shown: Instruments, is_piloted: Bool, is_paper_focused: Bool }

fn scene_in(tab: BrowserTab) -> Scene {
  Scene {
    saved: saved_in(tab),
    shown: instruments_in(tab),
    is_piloted: is_pilot_flying(tab),
    is_paper_focused: tab.count(css("canvas:focus")) > 0,
  }
}

test "whatever a click closes, and wherever it is, a second one there does nothing to the balloon" {
  set_time_limit(480s)
  (device, cover, is_drawing) = (devices[each(0..2)], Cover.all[each(0..5)], each(true, false))
  tab = open_page(device)
  choose(tab, "Whale")

  // On the phone, the second of these has its Fly just where the menu has Hangar.
  for name in ["Moby", "Dick", "Ahab", "Pip", "Stubb"] { keep_flying_as(tab, name) }
  if is_drawing { tab.press_in("Draw", "enter") }

  // This leaves something for each of Undo, Redo, Mirror, Clear and Fly to change.
  for name in ["Fox", "Heart"] { choose(tab, name) }
  tab.press("ctrl+z")
  for turn, spot in cover.ways_out(tab).reversed() {
    if turn > 0 {
      if tab.count(Cover.hangar.selector()) > 0 { tab.press("escape") }
      cover.open(tab)
    }

    wait(1s)
    press(device, tab, spot)
    expect tab.count(cover.selector()) == 0
    before = scene_in(tab)
    wait([120ms, 0ms, 490ms][turn % 3])
    press(device, tab, Spot { x: spot.x + 4.0, y: spot.y - 3.0 })
    expect scene_in(tab) == before and before.is_piloted
  }
}

test "the second press counts if it's over 32 pixels away, or over half a second later" {
  set_time_limit(240s)
  device = devices[each(0..2)]
  (pause, distance, counts) =
    each((499ms, 0.0, false), (501ms, 0.0, true), (120ms, 30.0, false), (120ms, 34.0, true))
  tab = open_page(device)
  tab.click("Balloons")
  spot = middle_of(tab.bounding_box("Heart"))
  press(device, tab, spot)
  wait(pause)
  press(device, tab, Spot { ..spot, x: spot.x + distance })
  expect is_pilot_flying(tab) != counts
}

test "a press on the sky counts just after one on the edge of a message that's still there" {
  tab = open_page(laptop, address: "/#torn")
  box = tab.bounding_box(Cover.message.selector())
  for inset in [5.0, -5.0] {
    expect is_pilot_flying(tab)
    press(laptop, tab, Spot { ..middle_of(box), x: box.x + inset })
  }

  expect not is_pilot_flying(tab)
}
