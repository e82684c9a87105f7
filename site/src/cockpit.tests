import test_tabs { css, open_tab }
import ./helpers { hands_in }

with test_tabs

test "with Space and the Burn button both held, the flame goes out when the second is let go" {
  is_space_first = each(true, false)
  tab = open_tab("/")
  tab.key_down("space")
  tab.hover("Burn")
  tab.pointer_down()
  if is_space_first { tab.key_up("space") } else { tab.pointer_up() }
  expect hands_in(tab) == Controls { is_burning: true }.summary()
  if is_space_first { tab.pointer_up() } else { tab.key_up("space") }
  expect hands_in(tab) == Controls {}.summary()
}
