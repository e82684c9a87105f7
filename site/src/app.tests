import test_tabs { open_tab, wait }
import ./instruments { instruments_in, ledger_in }
import ./picture { Pixel, color_at, look_after }
import ./player { choose, open_festival }

with test_tabs

test "a browser with no GPU is told so" {
  expect open_tab("/").is_visible("This page needs WebGPU.")
}

test "while the GPU is lost the flight stands still, and then it goes on and is drawn again" {
  set_time_limit(720s)
  tab = open_festival()
  choose(tab, "Whale")
  wait(10s)
  before = instruments_in(tab)
  tab.lose_gpu(missing_for: 5s)
  wait(4s)
  expect instruments_in(tab) == before and tab.is_visible("This page needs WebGPU.")
  look_after(tab, 3s)
  expect not tab.is_visible("This page needs WebGPU.")
  whales_back = Pixel(400, 130)
  expect color_at(tab, whales_back).b > 140

  // A launch would have put it back on the raft, with a new ledger. The pilot is burning by now.
  (air, earlier) = (ledger_in(tab), before.ledger else panic("the window is wide"))
  expect air.at_first == 2080 and air.entered >= earlier.entered and air.left > earlier.left
  expect instruments_in(tab).meters > 2.0
}
