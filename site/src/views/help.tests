import test_tabs { css, open_tab, role }

with test_tabs

test "the help gives the causes in the order that they're tried" {
  tab = open_tab("/")
  tab.click("How it works")
  expect tab.texts(css(".causes dt")) == [
    "Outage: silence",
    "Outage: a failed line",
    "Quality too high",
    "Outage: a slow line",
    "Jump",
    "Outage: anything else",
  ]
}

test "the help opens at its top, though it's taller than a phone" {
  tab = open_tab("/")
  tab.resize(390, 700)
  tab.click("How it works")
  expect tab.bounding_boxes(css(".help h2"))[0].y > 0.0
}

test "the keys in the help do what it says, except in a field" {
  tab = open_tab("/")
  tab.click("How it works")
  expect tab.has_text(role(:dialog), "Zoom to the freeze")
  tab.click("Close")
  tab.press("n")
  expect tab.texts(css(".count")) == ["8 of 8"]
  tab.press("p")
  tab.press_in("Naira per GB", "p")
  expect tab.texts(css(".count")) == ["7 of 8"]
  tab.focus("Replay")
  tab.press("z")
  expect tab.texts(css(".range"))[0] == "18:44:38 to 18:45:44"
  tab.press("a")
  expect tab.texts(css(".range"))[0] == "18:42:10 to 18:48:10"
  tab.press("r")
  expect tab.is_visible("Stop the replay")
}

test "a sample has a player row, which the editor and the help explain" {
  set_time_limit(2m)
  tab = open_tab("/")
  tab.click("Samples")
  tab.click("A player that waits to refill")
  expect tab.texts(css(".amounts"))
    == ["The player waits for 2.5 s of film to start, and 10.0 s to refill."]
  tab.click("Paste or edit")
  expect tab.value("Log").lines().has("player,2.5,10")
  expect tab.is_visible("player, seconds to start, seconds to refill")
  tab.click("Cancel")
  tab.click("How it works")
  expect tab.has_text(role(:dialog), "amount to refill")
    and tab.has_text(role(:dialog), "dead time")
}

test "the editor's guide and the help explain the start's position" {
  tab = open_tab("/")
  tab.click("Paste or edit")
  expect tab.is_visible("start, time, position")
  tab.click("Cancel")
  tab.click("How it works")
  expect tab.has_text(role(:dialog), "the viewer continued from there")
}
