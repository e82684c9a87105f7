import test_tabs { BrowserTab, css, open_blank_tab, open_tab, wait }

with test_tabs

fn open_festival() -> BrowserTab {
  tab = open_blank_tab()
  tab.add_gpu()
  tab.resize(800, 500)
  tab.set_frame_rate(10)
  tab.set_gpu_drawing(false)
  tab.visit("/")
  tab
}

// Drawing in software is slow, so it's only on for the frames that a test looks at.
fn look(tab: BrowserTab) {
  tab.set_gpu_drawing(true)
  wait(300ms)
  tab.set_gpu_drawing(false)
}

test "the lake is a darker copy of the sky" {
  tab = open_festival()
  look(tab)
  sky = tab.color_at(css("canvas"), 230.0, 200.0)
  water = tab.color_at(css("canvas"), 230.0, 420.0)
  expect sky.b > sky.r and sky.b > water.b > 25
}

test "a browser with no GPU is told so" {
  expect open_tab("/").is_visible("This page needs WebGPU.")
}
