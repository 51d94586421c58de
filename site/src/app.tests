import test_tabs { css, open_tab }

with test_tabs

test "a first visit shows all of the sample college's places" {
  tab = open_tab("/")
  expect tab.count(css(".group .tile")) == 100
}
