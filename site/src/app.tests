import test_tabs { css, open_tab }

with test_tabs

test "the page opens on the first minute, with one ribbon for each site" {
  tab = open_tab("/")
  expect tab.texts(css(".today")) == ["Mon Mar 1, 00:00"]
  expect tab.texts(css(".lane h2"))
    == ["www", "api", "mail", "shop", "cdn"].map(name => "{name}.jam.example")
  expect tab.texts(css(".ribbon")) == [1, 6, 10, 17, 29].map(date => "expires Apr {date}")
}
