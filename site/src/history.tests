// Undo and Redo, and what they do to Your drawing. sketchbook.tests has particular cases of that.
import random
import shading { vec2 }
import test_tabs { BrowserTab }
import ./balloon { Balloon }
import ./grid
import ./instruments { lift_and_load_in, load_in }
import ./pattern { Pattern }
import ./player {
  Saved, choose, draw_to, drawing_in, fly_kept, keep_flying_as, mirror_button, open_table, saved_in,
  stroke,
}
import ./shapes { Shape }

with test_tabs

test "a stroke that's undone by mistake can be had back" {
  tab = open_table()
  draw_to(tab, vec2(4, 42))
  drawn = lift_and_load_in(tab)
  tab.press("ctrl+z")
  expect lift_and_load_in(tab) == (0, 224)
  if each(false, true) { tab.click("Redo") } else { tab.press("ctrl+shift+z") }
  expect lift_and_load_in(tab) == drawn and tab.is_disabled("Redo")
}

test "Undo goes back just 60 steps, and Redo brings them all back" {
  set_time_limit(240s)
  tab = open_table()
  choose(tab, "Whale")
  for turn in 0..60 { choose(tab, ["Fox", "Heart"][turn % 2]) }
  for (button, load) in [("Undo", 265), ("Redo", 318)] {
    for _ in 0..60 {
      expect tab.is_enabled(button)
      tab.press_in(button, "enter")
    }

    expect tab.is_disabled(button) and load_in(tab) == load
  }
}

// A plain model of one tab's steps. `turn` is when a stroke or Mirror made `after` Your drawing.
data Move { before: Pattern, after: Pattern, turn: Int? }

// With no GPU, only Mirror makes the lift read anything but 0, and that lasts until a launch.
data Desk {
  tab: BrowserTab,
  shown: Pattern,
  behind: List<Move> = [],
  ahead: List<Move> = [],
  may_lift: Bool = false,
}

type Deed = choose | choose_own | fly_kept | clear | stroke | spur | mirror | undo | redo | reload

const deeds: List<Deed> = Deed.all + [:stroke, :mirror, :undo, :undo, :undo, :redo, :redo]

// A reload leaves a tab in flight, and it stays there until a deed needs the table.
fn press_at_table(tab: BrowserTab, button: Str) {
  if not tab.is_visible("Fly it") { tab.press_in("Draw", "enter") }
  tab.press_in(button, "enter")
}

// Launches a balloon, and returns the one that should now be flying.
fn Deed.launch(self, tab: BrowserTab, shape: Shape, kept: Pattern, own: Pattern?) -> Pattern {
  match self {
    :choose_own if own is some(drawn) => {
      choose(tab, "Your drawing")
      drawn
    }
    :fly_kept => {
      fly_kept(tab, "Kept")
      kept
    }
    :clear => {
      press_at_table(tab, "Clear")
      Pattern()
    }
    else => {
      choose(tab, shape.label)
      shape.pattern()
    }
  }
}

// Draws by the keyboard, by a finger or by Mirror, and returns the drawing if that saved one.
fn Deed.draw(self, tab: BrowserTab, shown: Pattern, turn: Int) -> Pattern? {
  stored = tab.stored(:local, "sketchbook")
  match self {
    :mirror => press_at_table(tab, mirror_button)
    :spur => {
      tip = grid.cell_at(3 + turn % 2 * 49, 44 - turn / 2)
      press_at_table(tab, "Cloth")
      draw_to(tab, grid.center_of(tip))
      if shown.part(tip) != :cloth { expect drawing_in(tab).part(tip) == :cloth }
    }
    else => stroke(tab, ["Cloth", "Vent", "Cut", "Wall"][turn / 2 % 4], [["up", "left"][turn % 2]])
  }

  if tab.stored(:local, "sketchbook") == stored { none } else { drawing_in(tab) }
}

fn load_of(drawn: Pattern) -> Int { (Balloon(drawn).load + 500_000) / 1_000_000 }

test "whatever two tabs do, Your drawing changes only by a stroke or Mirror, or its Undo or Redo" {
  set_time_limit(720s)
  seed = each(0..6)
  first = open_table()
  stroke(first, "Dye", [])
  keep_flying_as(first, "Kept")
  kept = drawing_in(first)

  // Your drawing starts as the kept balloon, as another, or as none at all.
  if seed % 3 == 1 { stroke(first, "Wall", ["up"]) }
  if seed % 3 == 2 { first.press("ctrl+z") }
  first.reload()
  var chance = random.new(u64(seed)), flying = drawing_in(first)
  var desks = [Desk { tab: first, shown: flying }, Desk { tab: open_table(), shown: flying }]

  // Each turn that made Your drawing has what it made, and the turn whose drawing that replaced.
  var made = Map<Int, (Pattern?, Int)>(), own_turn = 0, at = 0
  made[0] = (if seed % 3 == 2 { none } else { some(flying) }, 0)
  for turn in 1..84 {
    if chance.below(5) == 0 { at = 1 - at }
    edit desk = desks[at]
    deed = deeds[chance.below(deeds.size)]
    match deed {
      :undo => {
        desk.tab.press("ctrl+z")
        if desk.behind.pop() is some(move) {
          if move.turn == own_turn { own_turn = made[own_turn].1 }
          (desk.shown, flying) = (move.before, move.before)
          desk.ahead.push(move)
        }
      }
      :redo => {
        desk.tab.press("ctrl+shift+z")
        if desk.ahead.pop() is some(move) {
          if move.turn is some(maker) and made[maker].1 == own_turn { own_turn = maker }
          (desk.shown, flying) = (move.after, move.after)
          desk.behind.push(move)
        }
      }
      :reload => {
        desk.tab.reload()
        desk = Desk { tab: desk.tab, shown: flying }
      }
      :choose | :choose_own | :fly_kept | :clear => {
        flying = deed.launch(desk.tab, Shape.all[chance.below(6)], kept, made[own_turn].0)
        desk.behind.push(Move { before: desk.shown, after: flying, turn: none })
        (desk.shown, desk.ahead, desk.may_lift) = (flying, [], false)
      }
      // One that changes nothing saves nothing, and is no step.
      :stroke | :spur | :mirror => if deed.draw(desk.tab, desk.shown, turn) is some(drawn) {
        flying = drawn
        is_own = flying != Pattern() and Shape.all.all(it => flying != it.pattern())
        if is_own { (made[turn], own_turn) = ((flying, own_turn), turn) }
        desk.behind.push(Move {
          before: desk.shown,
          after: flying,
          turn: if is_own { turn } else { none },
        })

        (desk.shown, desk.ahead) = (flying, [])
        if deed == :mirror { desk.may_lift = true }
      }
    }

    expect saved_in(desk.tab) == Saved { flying, own: made[own_turn].0 }
    (lift, load) = lift_and_load_in(desk.tab)
    expect load == load_of(desk.shown) and (lift == 0 or desk.may_lift)
  }

  // After all that, it's still to hand on a later visit.
  choose(first, "Whale")
  first.reload()
  choose(first, "Your drawing")
  expect lift_and_load_in(first) == (0, load_of(made[own_turn].0 else panic("nothing was drawn")))
}
