import test_tabs { BrowserTab, becomes_true, css, wait }
import ./instruments { Instruments, instruments_in }
import ./player {
  choose, close_hangar, fly_kept, keep_as, keep_flying_as, mirror_button, open_festival,
  open_hangar, stroke,
}

with test_tabs

// Flies to the mark with Space and the down arrow, going only by what the instruments say.
fn fly_until(tab: BrowserTab, is_done: fn(Instruments) -> Bool) {
  var heights = [instruments_in(tab).meters; 3], held: Text? = none
  tab.focus(css("main"))
  tab.press("left")
  for _ in 0..400 {
    shown = instruments_in(tab)
    if is_done(shown) {
      if held is some(key) { tab.key_up(key) }
      return
    }

    climb = ((F64(shown.mark) - shown.meters) * 0.3).clamp(-1.3, 1.3)
    spare_lift = F64(shown.lift) / F64(shown.load) - 1.0
    excess = spare_lift - climb * 0.17 - (climb - (shown.meters - heights[0]) / 0.9) * 0.25
    wanted: Text? = if excess < 0.0 { "space" } else if excess > 0.2 { "down" } else { none }
    if wanted != held {
      if held is some(key) { tab.key_up(key) }
      if wanted is some(key) { tab.key_down(key) }
    }

    (heights, held) = ([heights[1], heights[2], shown.meters], wanted)
    wait(300ms)
  }

  panic("two minutes' flying wasn't enough")
}

fn score_a_hover(tab: BrowserTab) {
  before = instruments_in(tab).hovers
  fly_until(tab, shown => shown.hovers > before)
}

// Each kept balloon's name and best flight.
fn bests_in(tab: BrowserTab) -> Text {
  open_hangar(tab)
  bests = tab.texts(css(".hangar h3, .hangar small")).join(" ")
  close_hangar(tab)
  bests.replace("Best flight: ", "")
}

test "a best flight goes on through dye and the pilot's hover, ends on the raft, and is shared" {
  set_time_limit(720s)
  tab = open_festival()
  choose(tab, "Teardrop")
  keep_flying_as(tab, "Plain")
  stroke(tab, "Dye", ["shift+up"])
  keep_flying_as(tab, "Spotted")
  tab.click("Fly it")
  choose(tab, "Fox")
  keep_flying_as(tab, "Fox")
  fly_kept(tab, "Plain")
  score_a_hover(tab)
  tab.click("Autopilot")

  // The balloon flies on behind the hangar.
  open_hangar(tab)
  expect becomes_true(60s, () => instruments_in(tab).mark == 3)
  close_hangar(tab)
  stroke(tab, "Dye", ["shift+up"])
  tab.click("Fly it")
  keep_flying_as(tab, "Late")
  expect bests_in(tab) == "Late 0 hovers Fox 0 hovers Spotted 1 hover Plain 1 hover"
  score_a_hover(tab)
  bests = "Late 2 hovers Fox 0 hovers Spotted 2 hovers Plain 2 hovers"
  expect bests_in(tab) == bests
  tab.key_down("down")
  wait(10s)
  expect instruments_in(tab).meters == 0.0
  tab.key_up("down")
  score_a_hover(tab)
  expect instruments_in(tab).hovers == 3 and bests_in(tab) == bests
  tab.reload()
  expect bests_in(tab) == bests
}

fn replace_kept(tab: BrowserTab, name: Str) {
  open_hangar(tab)
  keep_as(tab, name)
  tab.click("Replace")
  close_hangar(tab)
}

test "a wall that's undone still ends the count and its hover, and only dye keeps a best" {
  set_time_limit(720s)
  tab = open_festival()
  choose(tab, "Teardrop")
  keep_flying_as(tab, "Drop")
  fly_kept(tab, "Drop")
  score_a_hover(tab)
  fly_until(
    tab,
    _ => tab.attribute(css("progress"), "value")?.to_float() is some(held) and held >= 0.5,
  )
  stroke(tab, "Wall", ["shift+up"])
  tab.click("Undo")
  tab.click("Fly it")
  score_a_hover(tab)
  score_a_hover(tab)
  expect instruments_in(tab).hovers == 3 and bests_in(tab) == "Drop 1 hover"
  stroke(tab, "Dye", [])
  replace_kept(tab, "Drop")
  expect bests_in(tab) == "Drop 1 hover"
  stroke(tab, "Vent", [])
  replace_kept(tab, "Drop")
  expect bests_in(tab) == "Drop 0 hovers"
}

test "a best flight that the browser won't save is owned up to" {
  set_time_limit(720s)
  tab = open_festival()
  choose(tab, "Teardrop")
  keep_flying_as(tab, "Drop")
  tab.set_storage_full(true)
  score_a_hover(tab)
  expect tab.is_visible("This browser wouldn't save your best flight.")
  expect bests_in(tab) == "Drop 0 hovers"
}

test "a best flight goes on through a Mirror that copies only dye, and not one that copies a vent" {
  set_time_limit(720s)
  tab = open_festival()
  choose(tab, "Teardrop")
  keep_flying_as(tab, "Drop")
  score_a_hover(tab)
  stroke(tab, "Dye", ["shift+up", "shift+left"])
  tab.click(mirror_button)
  tab.click("Fly it")
  score_a_hover(tab)
  expect bests_in(tab) == "Drop 2 hovers"

  // The stroke's own count has reached 1 by the time of the Mirror.
  stroke(tab, "Vent", ["shift+up"])
  tab.click("Fly it")
  keep_flying_as(tab, "One")
  score_a_hover(tab)
  tab.click("Draw")
  tab.click(mirror_button)
  tab.click("Fly it")
  keep_flying_as(tab, "Two")
  score_a_hover(tab)
  expect bests_in(tab) == "Two 1 hover One 1 hover Drop 2 hovers"
}
