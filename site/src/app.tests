import test_tabs { css, open_tab, wait }

with test_tabs

test "a first visit shows the example, partway through its second pass" {
  tab = open_tab("/")
  expect tab.texts(css(".place")) == ["Pass 2 · step 5 of 10"]
  expect tab.texts(css(".banner h2")) == ["900 N·m"]
  expect tab.texts(css(".overview figcaption span")) == ["16 at 400 N·m", "12 at 900 N·m"]
}

test "a double press counts once, and the step is still done after a reload" {
  tab = open_tab("/")
  tab.click("Done")
  tab.click("Done")
  wait(1s)
  tab.reload()
  expect tab.texts(css(".place")) == ["Pass 2 · step 6 of 10"]
}
