import json
import random
import test_tabs { BrowserTab, open_blank_tab }
import ./helpers
import ./instruments { load_in }
import ./player {
  Saved, choose, fly_kept, keep_flying_as, mirror_button, open_table, saved_in, stroke,
}

with test_tabs

fn mirror(tab: BrowserTab, name: Str) {
  choose(tab, name)
  tab.press_in(mirror_button, "enter")
}

fn mirror_in_another_tab(name: Str) {
  other = open_table()
  mirror(other, name)
  other.close()
}

fn load_of_own(tab: BrowserTab) -> Int {
  choose(tab, "Your drawing")
  load_in(tab)
}

test "one Undo of Mirror brings Your drawing back, and Redo replaces it again" {
  set_time_limit(120s)
  tab = open_table()
  if each(false, true) { mirror_in_another_tab("Fox") } else { mirror(tab, "Fox") }
  choose(tab, "Whale")
  if each(true, false) {
    tab.reload()
    tab.press_in("Draw", "enter")
  }

  tab.press_in(mirror_button, "enter")
  tab.press_in("Undo", "enter")
  expect load_in(tab) == 265
  ending = each("", "reload", "redo")
  if ending == "reload" { tab.reload() }
  if ending == "redo" { tab.press_in("Redo", "enter") }
  expect load_of_own(tab) == (if ending == "redo" { 282 } else { 236 })
}

test "one Undo of a first stroke leaves no Your drawing" {
  tab = open_table()
  stroke(tab, "Cut", ["shift+up"])
  for (key, is_listed) in [("ctrl+z", false), ("ctrl+shift+z", true)] {
    tab.press(key)
    tab.press_in("Balloons", "enter")
    expect tab.is_visible("Your drawing") == is_listed
    tab.press("escape")
  }
}

test "Undo and Redo in an older tab leave a newer Your drawing, until a stroke replaces it" {
  tab = open_table()
  mirror(tab, "Whale")
  mirror_in_another_tab("Fox")
  fox = saved_in(tab).own
  choose(tab, "Heart")
  for (button, load) in [("Undo", 282), ("Undo", 265), ("Redo", 282), ("Redo", 318)] {
    tab.press_in(button, "enter")
    expect load_in(tab) == load and saved_in(tab).own == fox
  }

  stroke(tab, "Cut", ["shift+up"])
  expect saved_in(tab).own == saved_in(tab).flying
  tab.press_in("Undo", "enter")
  expect load_of_own(tab) == 236
}

test "Undo and Redo leave another tab's Your drawing even if it looks just like this tab's" {
  (key, name) = each(("ctrl+z", "Whale"), ("ctrl+shift+z", "Fox"))
  tab = open_table()
  for shape in ["Fox", "Whale"] { mirror(tab, shape) }
  if key == "ctrl+shift+z" { tab.press("ctrl+z") }
  mirror_in_another_tab(name)
  theirs = saved_in(tab).own
  tab.press(key)
  expect saved_in(tab).flying != theirs and saved_in(tab).own == theirs
}

// A plain model of one tab's steps. `turn` is when a stroke or Mirror made `after`.
data Step { before: Pattern?, after: Pattern?, turn: Int? }
data Desk { tab: BrowserTab, shown: Pattern?, behind: List<Step> = [], ahead: List<Step> = [] }

type Deed = choose | choose_own | fly_kept | clear | stroke | mirror | undo | redo | reload

const deeds: List<Deed> = Deed.all + [:stroke, :mirror, :undo, :undo, :undo, :redo, :redo]

fn Deed.make_step(self, tab: BrowserTab, turn: Int) {
  match self {
    :choose => choose(tab, ["Whale", "Fox"][turn % 2])
    :choose_own => choose(tab, "Your drawing")
    :fly_kept => fly_kept(tab, "Kept")
    :clear => tab.press_in("Clear", "enter")
    :mirror => tab.press_in(mirror_button, "enter")
    else => stroke(tab, ["Cloth", "Vent", "Cut"][turn % 3], [["up", "left"][turn % 2]])
  }
}

test "whatever two tabs do, Your drawing changes only by a stroke or Mirror, or its Undo or Redo" {
  set_time_limit(720s)
  var chance = random.new(u64(each(0..4)))
  first = open_table()
  stroke(first, "Dye", [])
  keep_flying_as(first, "Kept")
  first.reload()
  first.press_in("Draw", "enter")
  start = saved_in(first).flying
  var desks = [Desk { tab: first, shown: start }, Desk { tab: open_table(), shown: start }]

  // Each turn that made Your drawing has what it made, and the turn whose drawing that replaced.
  var made = Map<Int, (Pattern?, Int)>(), own_turn = 0, flying = start, at = 0
  made[0] = (start, 0)
  for turn in 1..80 {
    if chance.below(5) == 0 { at = 1 - at }
    edit desk = desks[at]
    deed = deeds[chance.below(deeds.size)]
    match deed {
      :undo => {
        desk.tab.press("ctrl+z")
        step = desk.behind.pop() else continue
        if step.turn == own_turn { own_turn = made[own_turn].1 }
        (desk.shown, flying) = (step.before, step.before)
        desk.ahead.push(step)
      }
      :redo => {
        desk.tab.press("ctrl+shift+z")
        step = desk.ahead.pop() else continue
        if step.turn is some(maker) and made[maker].1 == own_turn { own_turn = maker }
        (desk.shown, flying) = (step.after, step.after)
        desk.behind.push(step)
      }
      :reload => {
        desk.tab.reload()
        desk.tab.press_in("Draw", "enter")
        (desk.shown, desk.behind, desk.ahead) = (flying, [], [])
      }
      else => {
        // A stroke or Mirror that changes nothing saves nothing, and is no step.
        stored = desk.tab.stored(:local, "sketchbook")
        deed.make_step(desk.tab, turn)
        is_drawn = deed is :stroke | :mirror
        if is_drawn and desk.tab.stored(:local, "sketchbook") == stored { continue }
        flying = saved_in(desk.tab).flying
        is_own = is_drawn and flying != Pattern() and Shape.all.all(it => flying != it.pattern())
        if is_own { (made[turn], own_turn) = ((flying, own_turn), turn) }
        desk.behind.push(Step {
          before: desk.shown,
          after: flying,
          turn: if is_own { turn } else { none },
        })

        (desk.shown, desk.ahead) = (flying, [])
      }
    }

    expect saved_in(desk.tab) == Saved { flying, own: made[own_turn].0 }
  }
}

test "Undo gives back a Your drawing that was saved before it had a stamp, even if saving fails" {
  tab = open_blank_tab()
  tab.store(:local, "sketchbook", json.encode(Saved { own: helpers.box() }))
  tab.visit("/")
  tab.set_storage_full(each(false, true))
  stroke(tab, "Cut", ["shift+up"])
  tab.press("ctrl+z")
  expect load_of_own(tab) == 236
}
