import test_tabs { css, open_tab }

with test_tabs

test "the page opens on the first region" {
  tab = open_tab("/")
  expect tab.texts(css("header h2")) == ["Tamarisk Terra"]
}
