import test_tabs { open_tab, wait }

test "a night lasts 24 seconds" with test_tabs {
  tab = open_tab("/")
  tab.set_frame_rate(4)
  wait(23s)
  expect tab.is_visible("Night 1")
  wait(2s)
  expect tab.is_visible("Night 2")
}
