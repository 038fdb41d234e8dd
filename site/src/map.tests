import test_tabs { css, open_tab, wait }

with test_tabs

test "a blower can be put up with the keyboard alone" {
  tab = open_tab("/")
  tab.set_frame_rate(4)
  for key in ["tab", "b", "down", "enter"] { tab.press(key) }
  wait(1s)
  expect tab.texts(css(".controllers b")) == ["Jade", "Cobalt", "Rose", "Lime"]
}
