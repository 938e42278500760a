import test_tabs { open_tab }
import ./helpers { win_with }

with test_tabs

test "a crown can be won with the sound on, and once it's turned off it stays off" {
  tab = open_tab("/")
  tab.set_frame_rate(10)
  expect tab.attribute("Sound", "aria-pressed") == "true"
  win_with(tab, [3])
  tab.click("Next crown")
  tab.click("Sound")
  tab.reload()
  expect tab.attribute("Sound", "aria-pressed") == "false"
}
