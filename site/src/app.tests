import test_tabs { css, open_tab }

with test_tabs

test "the guide opens with a plate for each of forty species" {
  tab = open_tab("/")
  expect tab.count(css(".possible .plate")) == 40
  expect tab.count(css(".possible .arm")) == 40 * 16
  expect tab.count(css(".possible .fungus.is-scarlet")) == 10
  expect tab.count(css(".possible .halo")) == 13
}
