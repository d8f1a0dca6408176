import test_tabs { css, open_tab, wait }

test "the page opens on a sample, with its waits labeled" with test_tabs {
  tab = open_tab("/")
  expect tab.texts(css(".file .name"))[..3] == ["courier.example", "site.css", "ab-test.js"]
  tab.resize(1800, 800)
  wait(100ms)
  expect tab.texts(css("[data-file='11'] .discovery")) == ["Late discovery 440 ms"]
  tab.resize(900, 800)
  wait(100ms)
  expect tab.texts(css("[data-file='11'] .discovery")) == ["Late 440 ms"]
}
