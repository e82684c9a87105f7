// The festival as a whole, as it shows in the picture.
import test_tabs { BrowserTab, becomes_true }
import ./instruments { instruments_in }
import ./picture { Pixel, color_at, look_after, red_at }
import ./player { choose, close_hangar, keep_flying_as, open_festival, open_hangar }

with test_tabs

test "the balloon glows over its basket, and shows in the lake" {
  set_time_limit(720s)
  tab = open_festival()
  look_after(tab, 1s)
  (cheek, eye, between_ears) = (Pixel(340, 195), Pixel(363, 186), Pixel(400, 70))
  expect red_at(tab, cheek) > 170 and red_at(tab, eye) < red_at(tab, cheek) - 50
  expect red_at(tab, between_ears) < 80
  (flame, basket, reflection) = (Pixel(400, 318), Pixel(400, 360), Pixel(400, 425))
  expect red_at(tab, flame) > 230 and red_at(tab, basket) > 100 and red_at(tab, reflection) > 130
}

test "the lake is a darker copy of the sky" {
  set_time_limit(720s)
  tab = open_festival()
  look_after(tab, 100ms)
  (in_the_sky, in_the_lake) = (Pixel(230, 200), Pixel(230, 420))
  (sky_color, water) = (color_at(tab, in_the_sky), color_at(tab, in_the_lake))
  expect sky_color.b > sky_color.r and sky_color.b > water.b > 25
}

test "the pilot's hover moves the mark, lights the other balloons and sets off fireworks" {
  set_time_limit(720s)
  tab = open_festival()
  expect becomes_true(16s, () => instruments_in(tab).mark == 9)
  look_after(tab, 1s)
  (heart, fox) = (Pixel(85, 272), Pixel(700, 290))
  expect red_at(tab, heart) > 180 and red_at(tab, fox) > 180
  across_the_burst = List.filled_by(24, x => Pixel(140 + x, 177))
  expect across_the_burst.any(at => color_at(tab, at).b > 200)
}

// The middle of each of the three places for a kept balloon, the latest first.
const places_on_shore = [Pixel(516, 259), Pixel(279, 275), Pixel(232, 174)]

// The strongest color in each of them.
fn colors_on_shore(tab: BrowserTab) -> List<Text> {
  look_after(tab, 100ms)
  places_on_shore.map(at => {
    color = color_at(tab, at)
    if max(color.r, color.b) < 125 {
      "dark"
    } else if color.b > color.r and color.g > color.r {
      "blue"
    } else if color.b > color.g {
      "violet"
    } else {
      "warm"
    }
  })
}

test "the three latest kept glow on the far shore in their own colors, for as long as they're kept" {
  set_time_limit(720s)
  tab = open_festival()
  expect colors_on_shore(tab) == ["dark", "dark", "dark"]
  for name in ["Heart", "Octopus", "Fox", "Whale"] {
    choose(tab, name)
    keep_flying_as(tab, name)
  }

  choose(tab, "Rabbit")
  tab.reload()
  expect colors_on_shore(tab) == ["blue", "warm", "violet"]
  open_hangar(tab)
  for name in ["Whale", "Heart"] {
    tab.click("Delete {name}")
    tab.click("Delete")
  }

  close_hangar(tab)
  expect colors_on_shore(tab) == ["warm", "violet", "dark"]
}
