import test_tabs { css, open_tab }

with test_tabs

test "the page opens on a sample, and offers others" {
  tab = open_tab("/")
  expect tab.texts(css("h1")) == ["The Last Danfo to Obalende"]
  expect tab.texts(css(".verdict"))
    == ["It froze 7 times, for 41.9 s in all. Most of that was down to the connection."]
  tab.click("Samples")
  tab.click("Nothing wrong")
  expect tab.texts(css(".verdict")) == ["The film never froze."]
}
