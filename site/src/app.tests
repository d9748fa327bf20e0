import test_tabs { css, open_tab }

with test_tabs

test "the page opens on the first night's stair" {
  tab = open_tab("/")
  expect tab.is_visible("Night 1 · The Short Way Down")
  expect tab.name_of(css("#stair"))
    == "Step 4, stone: 2 sleepwalkers and 2 shadows. Step 3, mist: 1 sleepwalker. "
      + "Step 2, stone: 1 shadow. Step 1, mist: empty. The bed: empty."
}
