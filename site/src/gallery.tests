import json
import random
import test_tabs { BrowserTab, css, open_blank_tab, open_tab }
import ./chart
import ./controls { Controls }
import ./helpers
import ./instruments { instruments_in, ledger_in, lift_and_load_in }
import ./player {
  Device, Saved, choose, close_hangar, fly_kept, hands_in, is_pilot_flying, keep_as, keep_flying_as,
  names_in, open_hangar, open_page, phone, saved_in, stroke,
}
import ./shapes { Shape }

with test_tabs

fn outcome_in(tab: BrowserTab) -> Text { tab.texts(css(".naming p")).join("") }

// The paths of a kept balloon's picture, one for each dye and then its walls and vents.
fn picture_of(tab: BrowserTab, name: Str) -> List<Text> {
  List.filled_by(11, layer => {
    path = css(`svg[aria-label="Picture of ` + name + `"] path:nth-child(` + "{layer + 1})")
    tab.attribute(path, "d") else panic("a path has an outline")
  })
}

test "Keep at the drawing table keeps the present drawing, which outlasts a reload" {
  tab = open_tab("/")
  open_hangar(tab)
  expect tab.is_visible("Nothing is kept yet. Name the balloon that's flying, and keep it.")
  close_hangar(tab)
  tab.click("Draw")
  tab.click("Clear")
  tab.click("Keep")
  expect tab.is_focused("Name")
  keep_as(tab, "  Collar ")
  expect outcome_in(tab) == "Kept as “Collar”." and tab.value("Name") == ""
  tab.reload()
  open_hangar(tab)
  expect tab.texts(css(".hangar li small")) == ["Best flight: 0 hovers"]
  expect names_in(tab) == ["Collar"] and tab.is_visible("1 of 24")
  expect picture_of(tab, "Collar")[0].starts_with("M31 39v1h-6v-1z")
  expect picture_of(tab, "Collar")[1..].all(path => path.is_empty())
}

test "keeping under a name that's taken asks first, whatever its case" {
  tab = open_tab("/")
  for (shape, name) in [("Fox", "Reynard"), ("Whale", "Moby")] {
    choose(tab, shape)
    keep_flying_as(tab, name)
  }

  choose(tab, "Fox")
  open_hangar(tab)
  (whale, fox) = (picture_of(tab, "Moby"), picture_of(tab, "Reynard"))
  keep_as(tab, "MOBY")
  expect tab.is_visible("Replace “Moby”?")
  if each(true, false) { tab.click("Cancel") } else { tab.press("escape") }
  expect names_in(tab) == ["Moby", "Reynard"] and picture_of(tab, "Moby") == whale
  keep_as(tab, "MOBY")
  tab.click("Replace")
  expect names_in(tab) == ["MOBY", "Reynard"] and picture_of(tab, "MOBY") == fox and fox != whale
}

test "a name that's blank or too long isn't kept, and any other shows just as it was typed" {
  tab = open_tab("/")
  open_hangar(tab)
  for name in ["   ", "x".repeat(31)] {
    keep_as(tab, name)
    expect outcome_in(tab) == "A name needs 1 to 30 characters." and names_in(tab) == []
  }

  keep_as(tab, "<b>Zoë & 月?</b>")
  tab.reload()
  open_hangar(tab)
  expect names_in(tab) == ["<b>Zoë & 月?</b>"]
}

test "if the browser won't save, the page says so, and nothing is added or replaced" {
  tab = open_tab("/")
  open_hangar(tab)
  keep_as(tab, "Moby")
  tab.set_storage_full(true)
  name = each("Dick", "MOBY")
  keep_as(tab, name)
  if name == "MOBY" { tab.click("Replace") }
  expect outcome_in(tab) == "This browser wouldn't save that, so the hangar is as it was."
  expect names_in(tab) == ["Moby"] and tab.value("Name") == name
}

test "a damaged entry is passed over, and the others stay through the next change" {
  tab = open_tab("/")
  open_hangar(tab)
  keep_as(tab, "Moth-eaten")
  key = tab.stored_keys(:local)[0]
  keep_as(tab, "Sound")
  saved = tab.stored(:local, key) else panic("nothing was saved")
  (from, to) = each(
    ("}", ""),
    ("Moth-eaten", ""),
    (`"000`, `"00`),
    (`"000`, `"900`),
    (`"best":0`, `"best":-1`),
  )
  expect saved.contains(from)
  tab.store(:local, key, saved.replace(from, to))
  tab.reload()
  open_hangar(tab)
  expect names_in(tab) == ["Sound"]
  keep_as(tab, "New")
  expect names_in(tab) == ["New", "Sound"] and tab.stored(:local, key) == saved.replace(from, to)
}

test "a yes doesn't replace a drawing that another tab kept while the question was up" {
  (tab, other) = (open_tab("/"), open_tab("/"))
  open_hangar(tab)
  keep_as(tab, "Moby")
  keep_as(tab, "moby")
  choose(other, "Fox")
  open_hangar(other)
  keep_as(other, "MOBY")
  other.click("Replace")
  fox = picture_of(other, "MOBY")
  tab.click("Replace")
  expect tab.is_visible("Replace “MOBY”?")
  tab.click("Cancel")
  expect names_in(tab) == ["MOBY"] and picture_of(tab, "MOBY") == fox
}

test "a kept balloon flies as a ready-made one does, and strokes change only the one that's flying" {
  set_time_limit(240s)
  tab = open_tab("/")
  choose(tab, "Whale")
  stroke(tab, "Dye", ["shift+up", "shift+up", "shift+up"])
  whale = saved_in(tab).flying
  keep_flying_as(tab, "  Moby ")
  choose(tab, "Rabbit")
  stroke(tab, "Dye", [])
  rabbit = saved_in(tab).flying
  expect whale != Shape.whale.pattern() and rabbit != Shape.rabbit.pattern()
  tab.reload()
  open_hangar(tab)
  expect tab.texts(css(".hangar h3, .hangar small")) == ["Moby", "Best flight: 0 hovers"]

  // The Whale has no gold, but for this spot.
  expect picture_of(tab, "Moby")[0].contains("M30 26v1h-3v-1z")
  tab.click("Fly Moby")
  expect lift_and_load_in(tab) == (0, 265) and ledger_in(tab).at_first == 2080
  expect saved_in(tab) == Saved { flying: whale, own: rabbit }
  stroke(tab, "Cut", List.filled(4, "shift+right"), along: List.filled(8, "shift+up"))
  (tailless, lighter) = (saved_in(tab).flying, lift_and_load_in(tab))
  fly_kept(tab, "Moby")
  expect lighter != (0, 265) and lift_and_load_in(tab) == (0, 265)
  expect saved_in(tab) == Saved { flying: whale, own: tailless }
  tab.click("Undo")
  expect lift_and_load_in(tab) == lighter
}

test "a drawing that was saved before there was a hangar still flies, and is still Your drawing" {
  tab = open_blank_tab()
  old_drawing = helpers.box()
  tab.store(:local, "sketchbook", json.encode(Saved { flying: old_drawing, own: old_drawing }))
  tab.visit("/")
  load = lift_and_load_in(tab)
  choose(tab, "Fox")
  keep_flying_as(tab, "Fox")
  fly_kept(tab, "Fox")
  choose(tab, "Your drawing")
  expect load == (0, 236) and lift_and_load_in(tab) == load
}

test "through any flying, undoing and reloading, only what a stroke made becomes Your drawing" {
  set_time_limit(480s)
  var chance = random.new(each(1, 2, 3)), behind = List<Saved>(), ahead = List<Saved>()
  tab = open_tab("/")
  stroke(tab, "Dye", [])
  keep_flying_as(tab, "Kept")
  kept = saved_in(tab).flying
  stroke(tab, "Wall", ["up"])
  tab.reload()
  var shown = saved_in(tab)
  for _ in 0..30 {
    deed = chance.below(8)
    if deed < 4 {
      match deed {
        0 => choose(tab, "Heart")
        1 => stroke(tab, "Vent", ["up", "up"])
        else => fly_kept(tab, "Kept")
      }

      if deed == 1 and saved_in(tab).flying == shown.flying { continue }
      behind.push(shown)
      ahead.clear()
      shown.flying = if deed < 2 { saved_in(tab).flying } else { kept }
      if deed == 1 { shown.own = shown.flying }
    } else if deed < 6 {
      tab.press("ctrl+z")
      if behind.pop() is some(earlier) { ahead.push(replace(edit shown, earlier)) }
    } else if deed == 6 {
      tab.press("ctrl+shift+z")
      if ahead.pop() is some(later) { behind.push(replace(edit shown, later)) }
    } else {
      tab.reload()
      (behind, ahead) = ([], [])
    }

    expect saved_in(tab) == shown
  }
}

test "a kept balloon that's flying at a reload doesn't become Your drawing by way of Undo" {
  tab = open_tab("/")
  stroke(tab, "Dye", [])
  keep_flying_as(tab, "Kept")
  stroke(tab, "Wall", ["up"])
  fly_kept(tab, "Kept")
  before = saved_in(tab)
  tab.reload()
  choose(tab, "Fox")
  tab.press("ctrl+z")
  expect saved_in(tab) == before and before.flying != before.own
}

fn rename(tab: BrowserTab, name: Str, to: Str) {
  tab.click("Rename {name}")
  tab.type("New name", to)
  tab.press("enter")
}

fn remarks_in(tab: BrowserTab) -> Text { tab.texts(css(".hangar li > p")).join("") }

test "the hangar holds 24, the latest kept first, and is the same in a tab that was open all along" {
  set_time_limit(480s)
  (tab, other) = (open_tab("/"), open_tab("/"))
  open_hangar(other)
  open_hangar(tab)
  for number in 1..=24 { keep_as(tab, "No. {number}") }
  var names: List<Text> = List.filled_by(24, index => "No. {24 - index}")
  keep_as(tab, "Spare")
  expect outcome_in(tab)
    == "The hangar is full, with 24 balloons. Delete one, or replace one by keeping under its name."
  expect names_in(tab) == names
  keep_as(tab, "No. 7")
  tab.click("Replace")
  names.insert(0, names.remove(17))
  expect names_in(tab) == names
  rename(tab, "No. 22", "Renamed")
  names[3] = "Renamed"
  expect names_in(tab) == names
  tab.click("Delete No. 24")
  tab.click("Delete")
  keep_as(tab, "Spare")
  _ = names.remove(1)
  names.insert(0, "Spare")
  expect names_in(tab) == names and names_in(other) == names and names.size == 24
}

test "renaming to another's name or to none is refused, but a name's own case can change" {
  tab = open_tab("/")
  open_hangar(tab)
  for name in ["Moby", "Dick"] { keep_as(tab, name) }
  rename(tab, "Dick", " moby")
  expect remarks_in(tab) == "Another balloon is called “Moby”."
  rename(tab, "Dick", " ")
  expect remarks_in(tab) == "A name needs 1 to 30 characters."

  // Escape only ends the renaming.
  tab.press("escape")
  expect names_in(tab) == ["Dick", "Moby"] and tab.is_focused("Rename Dick")
  rename(tab, "Moby", "MOBY ")
  expect names_in(tab) == ["Dick", "MOBY"] and tab.is_focused("Rename MOBY")
  tab.set_storage_full(true)
  rename(tab, "Dick", "Richard")
  expect remarks_in(tab) == "This browser wouldn't save that, so the hangar is as it was."
  expect names_in(tab) == ["Dick", "MOBY"]
}

test "deleting asks first, and spares a drawing that another tab kept while the question was up" {
  (tab, other) = (open_tab("/"), open_tab("/"))
  keep_flying_as(tab, "Moby")
  open_hangar(tab)
  tab.click("Delete Moby")
  expect tab.is_visible("Delete “Moby”?")
  tab.click("Cancel")
  tab.click("Delete Moby")
  choose(other, "Fox")
  open_hangar(other)
  keep_as(other, "Moby")
  other.click("Replace")
  tab.click("Delete")
  expect remarks_in(tab) == "Another tab has just changed that balloon, so it was left alone."
  expect names_in(tab) == ["Moby"]
  tab.click("Delete Moby")
  tab.click("Delete")
  expect names_in(tab) == [] and names_in(other) == []
}

test "a tab that missed another's Keep doesn't lose it, or take its name unasked" {
  tab = open_tab("/")
  open_hangar(tab)
  keep_as(tab, "Moby")
  saved = tab.stored(:local, tab.stored_keys(:local)[0]) else panic("nothing was saved")
  tab.store(:local, "hangar/unheard", saved.replace("Moby", "Dick"), is_heard: false)
  keep_as(tab, "dick")
  tab.click("Cancel")
  keep_as(tab, "Ahab")
  expect names_in(tab).sorted() == ["Ahab", "Dick", "Moby"]
}

fn type_keys(tab: BrowserTab, keys: Str) {
  for key in keys.words() { tab.press(key) }
}

test "a name's letters, spaces and arrows leave the pilot flying, and the page as it was" {
  tab = open_tab("/")
  is_drawing = each(false, true)
  stroke(tab, "Cut", ["shift+up"])
  if is_drawing { tab.click("Keep") } else { tab.click("Fly it") }
  if not is_drawing { open_hangar(tab) }
  before = instruments_in(tab)
  tab.focus("Name")
  type_keys(tab, "a space r d space s e left left left left e right right right right a enter")
  expect names_in(tab) == ["a red sea"]
  close_hangar(tab)
  expect is_pilot_flying(tab) and tab.is_visible("Fly it") == is_drawing
  expect instruments_in(tab) == before
}

const busy_keys = "e a d left right up down ctrl+z ctrl+shift+z ctrl+z"

test "wherever the focus is in the hangar, no key works the balloon or the drawing table" {
  set_time_limit(240s)
  tab = open_tab("/")
  stroke(tab, "Cut", ["shift+up"])
  before = (instruments_in(tab), saved_in(tab))
  tab.click("Keep")
  for name in ["Moby", "Dick"] { keep_as(tab, name) }
  for _ in 0..12 {
    tab.press("tab")
    type_keys(tab, busy_keys)
  }

  // A field, a question and a card each go while they have the focus.
  tab.click("Rename Moby")
  type_keys(tab, "{busy_keys} space escape {busy_keys}")
  tab.click("Delete Moby")
  type_keys(tab, busy_keys)
  tab.click("Delete")
  type_keys(tab, "{busy_keys} space")
  tab.click(css(".hangar h2"))
  type_keys(tab, "{busy_keys} space")
  expect names_in(tab) == ["Dick"]
  tab.press("escape")
  expect is_pilot_flying(tab) and tab.is_visible("Fly it") and tab.is_focused("Keep")
  expect (instruments_in(tab), saved_in(tab)) == before
}

test "a key that's still down when the hangar closes does nothing until it's pressed again" {
  tab = open_tab("/")
  keep_flying_as(tab, "Moby")
  open_hangar(tab)
  tab.focus("Name")
  tab.key_down("a")
  tab.click(each("Close", "Fly Moby"))
  tab.key_repeat("a")
  expect is_pilot_flying(tab)
  tab.key_up("a")
  tab.key_down("down")
  expect hands_in(tab) == Controls { pulls_left: true, pulls_right: true }.summary()
}

test "a key that was held before the hangar opened is let go in it" {
  tab = open_tab("/")
  tab.key_down("a")
  open_hangar(tab)
  expect hands_in(tab) == Controls { pulls_left: true }.summary()
  tab.key_up("a")
  expect hands_in(tab) == Controls {}.summary()
}

// Sends a kept balloon, and gives the link without the site's own address.
fn link_to(tab: BrowserTab, name: Str) -> Text {
  open_hangar(tab)
  tab.click("Send {name}")
  address = tab.value("Link")
  expect tab.copied() == address and remarks_in(tab) == "The link is copied."
  expect address.starts_with("http") and address.size <= 4000 and tab.is_focused("Link")
  close_hangar(tab)
  "/#{address.cut_text("/#").1 else panic("the link is {address}")}"
}

// A link that a friend has made, in another browser.
fn link_from_friend(drawn: Pattern, name: Str) -> Text {
  tab = open_blank_tab(browser: "sender")
  tab.store(:local, "sketchbook", json.encode(Saved { flying: drawn, own: drawn }))
  tab.visit("/")
  keep_flying_as(tab, name)
  link_to(tab, name)
}

test "a link launches any drawing in a new browser, keeps nothing, and gives way to later strokes" {
  set_time_limit(240s)
  name = each("🎈".repeat(30), "<b>Zoë & 月?</b>")
  drawn = helpers.jumble(7)
  tab = open_tab(link_from_friend(drawn, name))
  expect tab.is_visible("You've been sent “{name}”.") and tab.value("Name") == name
  expect saved_in(tab) == Saved { flying: drawn } and tab.stored_keys(:local) == ["sketchbook"]
  load = lift_and_load_in(tab)
  stroke(tab, "Cloth", [], along: ["shift+up", "shift+up", "shift+left"])
  (redrawn, heavier) = (saved_in(tab), lift_and_load_in(tab))
  expect redrawn.flying != drawn and redrawn.own == redrawn.flying and heavier != load
  tab.reload()
  expect saved_in(tab) == redrawn and lift_and_load_in(tab) == heavier and tab.address() == "/"
  open_hangar(tab)
  expect names_in(tab) == []
}

test "a sent balloon can be kept as it's offered, and then comes back patch for patch" {
  drawn = helpers.jumble(8)
  tab = open_tab(link_from_friend(drawn, "Jumble"))
  tab.focus("Name")
  type_keys(tab, "end space a d e left right ctrl+shift+z")
  expect is_pilot_flying(tab) and not tab.is_visible("Fly it")
  tab.click("Keep")
  expect tab.is_visible("Kept as “Jumble ade”.") and not tab.is_visible("Keep")
  choose(tab, "Fox")
  tab.reload()
  fly_kept(tab, "Jumble ade")
  expect saved_in(tab) == Saved { flying: drawn }
}

test "a link leaves Your drawing and the hangar alone, and Undo goes back from it" {
  address = link_from_friend(Shape.whale.pattern(), "Moby")
  tab = open_tab("/")
  stroke(tab, "Cut", ["shift+up"])
  keep_flying_as(tab, "moby")
  before = saved_in(tab)
  tab.visit(address)
  expect lift_and_load_in(tab) == (0, 265) and saved_in(tab).own == before.own
  tab.press_in("Name", "enter")
  expect tab.is_visible("Replace “moby”?")
  tab.click("Cancel")
  tab.press_in("Balloons", "ctrl+z")
  expect saved_in(tab) == before and not tab.is_visible("You've been sent “Moby”.")
  tab.press("ctrl+shift+z")
  expect saved_in(tab).own == before.own and tab.is_visible("You've been sent “Moby”.")
  tab.click("Don't keep it")
  expect not tab.is_visible("You've been sent “Moby”.")
  fly_kept(tab, "moby")
  expect saved_in(tab) == before
}

test "a link that's cut short is refused, and the page opens as it otherwise would" {
  address = link_from_friend(helpers.box(), "Box")
  earlier = open_tab("/")
  stroke(earlier, "Dye", [])
  for name in ["One", "Two"] { keep_flying_as(earlier, name) }
  choose(earlier, "Fox")
  (before, fox) = (saved_in(earlier), instruments_in(earlier))
  tab = open_tab(address.first_bytes(each(address.size - 10, 4)))
  expect tab.is_visible("This page couldn't read the link, which may have been cut short.")
  expect instruments_in(tab) == fox and saved_in(tab) == before and before.own is not none
  open_hangar(tab)
  expect names_in(tab) == ["Two", "One"]
}

test "on a phone, the hangar and the offer fit the window and work by touch, with the widest name" {
  set_time_limit(240s)
  name = "W".repeat(30)
  address = link_from_friend(helpers.box(), name)
  tab = open_page(Device { ..phone, width: 340, height: 600 }, address: address)
  banner = tab.bounding_box(css(".offer"))
  for other in ["main > header", "aside", "main > footer"] {
    expect not banner.overlaps(tab.bounding_box(css(other)))
  }

  expect not tab.overflows_horizontally(css(".offer")) and banner.x + banner.width <= 340.0
  for label in ["Keep", "Balloons", "Hangar", "Send {name}", "Rename {name}"] { tab.tap(label) }
  box = tab.bounding_box(css(".hangar"))
  expect box.x >= 0.0 and box.x + box.width <= 340.0 and box.y + box.height <= 600.0
  expect not tab.overflows_horizontally(css(".hangar, .hangar li"))
  for label in ["Delete {name}", "Delete"] { tab.tap(label) }
  expect names_in(tab) == [] and is_pilot_flying(tab)
}

test "a hangar that's full of the busiest drawings and longest names can be used in any way" {
  set_time_limit(480s)
  tab = open_blank_tab()
  for number in 0..24 {
    (name, symbols) =
      ("🎈".repeat(28) + number.zero_pad(2), chart.write(helpers.jumble(u64(number))))
    entry = `{"name":"` + name + `","chart":"` + symbols + `","best":3,"turn":` + "{number}}"
    tab.store(:local, "hangar/{number}", entry)
  }

  tab.visit("/")
  fly_kept(tab, "{"🎈".repeat(28)}05")
  expect saved_in(tab).flying == helpers.jumble(5)
  open_hangar(tab)
  expect names_in(tab).size == 24
  tab.run_random_steps(40)
}
