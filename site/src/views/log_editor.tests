import test_tabs { css, open_tab, role }
import ../testing/logs { continuing, eko_bridge, one_of_each }
import ../testing/page { open_with }

with test_tabs

test "a piece length that's too fine is refused beside the guide that gives the rule" {
  tab = open_with(one_of_each.replace("0:40,4", "0:40,4.170833"))
  expect tab.texts(css(".problems li strong")) == ["Line 1:"]
  expect tab.has_text(css(".log-editor aside"), "can't be finer than a millisecond")
}

test "a faulty log is shown with its faults, and can be mended" {
  set_time_limit(2m)
  tab = open_with(one_of_each.replace("1,720p", "1,4K"))
  expect tab.texts(css(".problems li")) == ["Line 7: No “quality” row has the name “4K”."]
  expect tab.texts(css("h1")) == ["The Last Danfo to Obalende"]
  tab.type("Log", one_of_each)
  tab.click("Rebuild the session")
  expect tab.texts(css("h1")) == ["Eko Bridge"] and not tab.is_visible(role(:dialog))
}

test "the editor lists the first five faults, and counts the rest" {
  tab = open_with(eko_bridge(["end,5", "oops\n".repeat(7)]))
  expect tab.texts(css(".problems li strong"))
    == ["Line 8:", "Line 9:", "Line 10:", "Line 11:", "Line 12:"]
  expect tab.texts(css(".problems li"))[5..] == ["And 2 more."]
}

test "a position that's refused is shown with its line" {
  set_time_limit(2m)
  for from in ["1:38:00", "-1", "soon", "40:00,1"] {
    tab = open_with(continuing(["end,5"], from: from))
    expect tab.texts(css(".problems li strong")) == ["Line 5:"]
  }
}

test "canceling the editor keeps the session and its log" {
  set_time_limit(2m)
  tab = open_with(one_of_each)
  tab.click("Paste or edit")
  tab.type("Log", "half a thought")
  tab.click("Cancel")
  tab.click("Paste or edit")
  expect tab.value("Log") == one_of_each
}

test "a log can be typed and rebuilt with only a keyboard" {
  tab = open_tab("/")
  tab.click("Paste or edit")
  tab.type("Log", one_of_each)

  // Tab indents in the field, so Escape and then Tab is the only way out of it.
  tab.press("escape")
  expect tab.is_visible("Log") and tab.value("Log") == one_of_each
  tab.press("tab")
  expect tab.is_focused("Rebuild the session")
  tab.press("enter")
  expect tab.texts(css("h1")) == ["Eko Bridge"]
}

test "no key that's pressed in the editor's field loses the log, even twice over" {
  set_time_limit(2m)
  tab = open_with(one_of_each)
  tab.click("Paste or edit")
  tab.type("Log", "note,half a thought\n")
  for key in ["enter", "tab", "shift+tab", "n", "p", "z", "a", "r", "up", "down", "escape"] {
    tab.press_in("Log", key)
    tab.press(key)
    expect tab.is_visible("Log") and tab.value("Log").contains("half a thought")
  }
}
