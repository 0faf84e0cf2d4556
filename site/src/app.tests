import test_tabs { css, open_tab, wait }

with test_tabs

test "the page opens on the first region" {
  tab = open_tab("/")
  expect tab.texts(css("h1")) == ["Tamarisk Terra"]
}
