// Sending a balloon as a link, and the offer to keep one that has been sent.
import test_tabs { open_tab, wait }
import ./helpers
import ./instruments { instruments_in, lift_and_load_in }
import ./player {
  Saved, choose, fly_kept, is_pilot_flying, keep_flying_as, link_from_friend, names_in, open_hangar,
  saved_in, stroke, type_keys,
}
import ./shapes { Shape }

with test_tabs

test "a link launches any drawing in a new browser, keeps nothing, and gives way to later strokes" {
  set_time_limit(240s)
  name = each("🎈".repeat(30), "<b>Zoë & 月?</b>")
  drawn = helpers.jumble(7)
  tab = open_tab(link_from_friend(drawn, name))
  expect tab.is_visible("You've been sent “{name}”.") and tab.value("Name") == name
  expect saved_in(tab) == Saved { flying: drawn } and tab.stored_keys(:local) == ["sketchbook"]
  load = lift_and_load_in(tab)
  stroke(tab, "Cloth", [], along: ["shift+up", "shift+up", "shift+left"])
  (redrawn, heavier) = (saved_in(tab), lift_and_load_in(tab))
  expect redrawn.flying != drawn and redrawn.own == redrawn.flying and heavier != load
  tab.reload()
  expect saved_in(tab) == redrawn and lift_and_load_in(tab) == heavier and tab.address() == "/"
  open_hangar(tab)
  expect names_in(tab) == []
}

test "a sent balloon can be kept as it's offered, and then comes back patch for patch" {
  drawn = helpers.jumble(8)
  tab = open_tab(link_from_friend(drawn, "Jumble"))
  tab.focus("Name")
  type_keys(tab, "end space a d e left right ctrl+shift+z")
  expect is_pilot_flying(tab) and not tab.is_visible("Fly it")
  tab.click("Keep")
  expect tab.is_visible("Kept as “Jumble ade”.") and not tab.is_visible("Keep")
  choose(tab, "Fox")
  tab.reload()
  fly_kept(tab, "Jumble ade")
  expect saved_in(tab) == Saved { flying: drawn }
}

test "a link leaves Your drawing and the hangar alone, and Undo goes back from it" {
  address = link_from_friend(Shape.whale.pattern(), "Moby")
  tab = open_tab("/")
  stroke(tab, "Cut", ["shift+up"])
  keep_flying_as(tab, "moby")
  before = saved_in(tab)
  tab.visit(address)
  expect lift_and_load_in(tab) == (0, 265) and saved_in(tab).own == before.own
  tab.press_in("Name", "enter")
  expect tab.is_visible("Replace “moby”?")
  tab.click("Cancel")
  tab.press_in("Balloons", "ctrl+z")
  expect saved_in(tab) == before and not tab.is_visible("You've been sent “Moby”.")
  tab.press("ctrl+shift+z")
  expect saved_in(tab).own == before.own and tab.is_visible("You've been sent “Moby”.")
  tab.click("Don't keep it")
  expect not tab.is_visible("You've been sent “Moby”.")
  fly_kept(tab, "moby")
  expect saved_in(tab) == before
}

test "a link that's cut short is refused, and the page opens as it otherwise would" {
  address = link_from_friend(helpers.box(), "Box")
  earlier = open_tab("/")
  stroke(earlier, "Dye", [])
  for name in ["One", "Two"] { keep_flying_as(earlier, name) }
  choose(earlier, "Fox")
  (before, fox) = (saved_in(earlier), instruments_in(earlier))
  tab = open_tab(address.first_bytes(each(address.size - 10, 4)))
  expect tab.is_visible("This page couldn't read the link, which may have been cut short.")
  expect instruments_in(tab) == fox and saved_in(tab) == before and before.own is not none
  open_hangar(tab)
  expect names_in(tab) == ["Two", "One"]
}

test "a broken link's message outlasts the whole link, whose name outlasts its offer" {
  address = link_from_friend(Shape.whale.pattern(), "Moby")
  tab = open_tab(address.first_bytes(address.size - 10))
  tab.visit(address)
  wait(30s)
  expect tab.is_visible("This page couldn't read the link, which may have been cut short.")
  expect tab.is_visible("You've been sent “Moby”.")
  stroke(tab, "Cut", ["shift+up"])
  expect not tab.is_visible("You've been sent “Moby”.")
  tab.click("Keep")
  expect tab.value("Name") == "Moby"
}
