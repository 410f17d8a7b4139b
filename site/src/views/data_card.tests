import test_tabs { css }
import ../testing/logs { eko_bridge, one_of_each }
import ../testing/page { open_with }

with test_tabs

test "the bytes add up, and are priced at a rate that's remembered" {
  set_time_limit(2m)
  tab = open_with(one_of_each)
  expect tab.texts(css(".sums dd"))
    == ["1,225,000 B", "155,000 B", "150,000 B", "0 B", "5,000 B", "125,000 B", "1,505,000 B"]
  tab.type("Naira per GB", "2000")
  tab.press("enter")
  cost: List<Text> = ["₦0.56 of the ₦3.01 spent on data bought nothing that was watched."]
  expect tab.texts(css(".cost")) == cost
  tab.type("Naira per GB", "-5")
  tab.press("enter")
  expect tab.texts(css(".cost")) == cost
  tab.reload()
  expect tab.value("Naira per GB") == "2000"
}

test "a download that takes no time, and comes as the viewer leaves, is still waiting" {
  set_time_limit(2m)
  tab = open_with(eko_bridge(["download,3,3,1,240p,100000", "end,3"]))
  expect tab.texts(css(".sums dd"))
    == ["50,000 B", "0 B", "0 B", "0 B", "0 B", "150,000 B", "200,000 B"]
}
