import test_tabs { css, open_tab, role }
import ./testing/logs { eko_bridge, one_of_each }
import ./testing/page { copy_findings, open_with }

with test_tabs

test "the page opens on a sample, and offers others" {
  set_time_limit(2m)
  tab = open_tab("/")
  expect tab.texts(css("h1")) == ["The Last Danfo to Obalende"]
  expect tab.texts(css(".verdict"))
    == ["It froze 8 times, for 38.0 s in all. Most of that was down to the connection."]
  expect tab.is_visible("Made-up sample")
    and not open_with(one_of_each).is_visible("Made-up sample")
  tab.click("Samples")
  tab.click("Nothing wrong")
  expect tab.texts(css(".verdict")) == ["The film never froze."]
}

test "a sample has a player row, which the editor and the help explain" {
  set_time_limit(2m)
  tab = open_tab("/")
  tab.click("Samples")
  tab.click("A player that waits to refill")
  expect tab.texts(css(".amounts"))
    == ["The player waits for 2.5 s of film to start, and 10.0 s to refill."]
  tab.click("Paste or edit")
  expect tab.value("Log").lines().has("player,2.5,10")
  expect tab.is_visible("player, seconds to start, seconds to refill")
  tab.click("Cancel")
  tab.click("How it works")
  expect tab.has_text(role(:dialog), "amount to refill")
    and tab.has_text(role(:dialog), "dead time")
}

test "the summary has each cause's time, the wait to start and the waste" {
  set_time_limit(2m)
  tab = open_with(one_of_each)
  expect tab.texts(css(".summary p"))
    == ["It froze 3 times, for 13.0 s in all. Most of that was down to the connection.", "Ticket 7"]
  expect tab.texts(css(".figures dt"))
    == ["Outage", "Quality too high", "Jump", "Wait to start", "Never watched"]
  expect tab.texts(css(".figures dd")) == [
    "7.0 s", "1 freeze", "4.0 s", "1 freeze", "2.0 s", "1 freeze", "1.0 s", "from 20:00:00",
    "280 kB", "19% of the data",
  ]
}

test "the bytes add up, and are priced at a rate that's remembered" {
  set_time_limit(2m)
  tab = open_with(one_of_each)
  expect tab.texts(css(".sums dd"))
    == ["1,225,000 B", "155,000 B", "150,000 B", "0 B", "5,000 B", "125,000 B", "1,505,000 B"]
  tab.type("Naira per GB", "2000")
  tab.press("enter")
  cost: List<Text> = ["₦0.56 of the ₦3.01 spent on data bought nothing that was watched."]
  expect tab.texts(css(".cost")) == cost
  tab.type("Naira per GB", "-5")
  tab.press("enter")
  expect tab.texts(css(".cost")) == cost
  tab.reload()
  expect tab.value("Naira per GB") == "2000"
}

test "a log with no downloads never starts, and wastes nothing" {
  tab = open_with("film,Blank,1:00,4\nquality,240p,200\nstart,0\nend,9")
  expect tab.texts(css(".verdict")) == ["The film never started, in 9.0 s of waiting."]
  expect tab.texts(css(".figures dd"))[6..] == ["Never", "from 00:00:00", "0 B", "0% of the data"]
}

test "a piece length that's too fine is refused beside the guide that gives the rule" {
  tab = open_with(one_of_each.replace("0:40,4", "0:40,4.170833"))
  expect tab.texts(css(".problems li strong")) == ["Line 1:"]
  expect tab.has_text(css(".log-editor aside"), "can't be finer than a millisecond")
}

test "a faulty log is shown with its faults, and can be mended" {
  set_time_limit(2m)
  tab = open_with(one_of_each.replace("1,720p", "1,4K"))
  expect tab.texts(css(".problems li")) == ["Line 7: No “quality” row has the name “4K”."]
  expect tab.texts(css("h1")) == ["The Last Danfo to Obalende"]
  tab.type("Log", one_of_each)
  tab.click("Rebuild the session")
  expect tab.texts(css("h1")) == ["Eko Bridge"] and not tab.is_visible(role(:dialog))
}

test "canceling the editor keeps the session and its log" {
  set_time_limit(2m)
  tab = open_with(one_of_each)
  tab.click("Paste or edit")
  tab.type("Log", "half a thought")
  tab.click("Cancel")
  tab.click("Paste or edit")
  expect tab.value("Log") == one_of_each
}

test "a log can be typed and rebuilt with only a keyboard" {
  tab = open_tab("/")
  tab.click("Paste or edit")
  tab.type("Log", one_of_each)

  // Tab indents in the field, so Escape and then Tab is the only way out of it.
  tab.press("escape")
  expect tab.is_visible("Log") and tab.value("Log") == one_of_each
  tab.press("tab")
  expect tab.is_focused("Rebuild the session")
  tab.press("enter")
  expect tab.texts(css("h1")) == ["Eko Bridge"]
}

test "no key that's pressed in the editor's field loses the log, even twice over" {
  set_time_limit(2m)
  tab = open_with(one_of_each)
  tab.click("Paste or edit")
  tab.type("Log", "note,half a thought\n")
  for key in ["enter", "tab", "shift+tab", "n", "p", "z", "a", "r", "up", "down", "escape"] {
    tab.press_in("Log", key)
    tab.press(key)
    expect tab.is_visible("Log") and tab.value("Log").contains("half a thought")
  }
}

test "a dropped file opens, and a faulty one goes to the editor" {
  tab = open_tab("/")
  tab.add_file("good.csv", "text/csv", one_of_each.bytes)
  tab.add_file("bad.csv", "text/csv", "hello".bytes)
  tab.drop_files(css(".page"), ["good.csv"])
  expect tab.texts(css("h1")) == ["Eko Bridge"]
  tab.drop_files(css(".page"), ["bad.csv"])
  expect tab.value("Log") == "hello" and tab.count(css(".problems li")) == 1

  // A file can be dropped on the editor too.
  tab.add_file("worse.csv", "text/csv", "goodbye".bytes)
  tab.drop_files(role(:dialog), ["worse.csv"])
  expect tab.value("Log") == "goodbye"
}

test "a file that's binary or huge is refused" {
  tab = open_tab("/")
  tab.add_file("film.mp4", "video/mp4", [255, 254, 0])
  tab.add_file("huge.csv", "text/csv", "#".repeat(1_500_001).bytes)
  tab.drop_files(css(".page"), ["film.mp4"])
  expect tab.is_visible("That file isn't text. A log is a CSV file in UTF-8.")
  tab.drop_files(css(".page"), ["huge.csv"])
  expect tab.is_visible("That file is over 1.5 MB, which is too large for one session.")
}

test "the findings are copied as text for the ticket" {
  tab = open_with(one_of_each)
  expect copy_findings(tab) == """
    Eko Bridge, 20:00:00 to 20:00:30
    It froze 3 times, for 13.0 s in all. Most of that was down to the connection.
    The wait to start was 1.0 s.

    1. Quality too high: 4.0 s from 20:00:05, at 0:04 in the film. The player asked for piece 1 in 720p, and the line carried 1.0 Mbit/s. At that speed, 240p would have arrived with 3.2 s to spare. The film went on once the piece arrived.
    2. Outage: 7.0 s from 20:00:13, at 0:08 in the film. 1 request for piece 2 failed. The film went on once the piece arrived.
    3. Jump: 2.0 s from 20:00:22, at 0:28 in the film. The jump from 0:10 to 0:28 left nothing in reserve. The film went on once the piece arrived.

    Of 1.5 MB downloaded, 1.2 MB was watched, 155 kB was discarded and 125 kB was still waiting.
    What was never watched cost ₦0.14, at ₦500 per GB.
    """
}

test "the help gives the causes in the order that they're tried" {
  tab = open_tab("/")
  tab.click("How it works")
  expect tab.texts(css(".causes dt")) == [
    "Outage: silence",
    "Outage: a failed line",
    "Quality too high",
    "Outage: a slow line",
    "Jump",
    "Outage: anything else",
  ]
}

test "the help opens at its top, though it's taller than a phone" {
  tab = open_tab("/")
  tab.resize(390, 700)
  tab.click("How it works")
  expect tab.bounding_boxes(css(".help h2"))[0].y > 0.0
}

test "the keys in the help do what it says, except in a field" {
  tab = open_tab("/")
  tab.click("How it works")
  expect tab.has_text(role(:dialog), "Zoom to the freeze")
  tab.click("Close")
  tab.press("n")
  expect tab.texts(css(".count")) == ["8 of 8"]
  tab.press("p")
  tab.press_in("Naira per GB", "p")
  expect tab.texts(css(".count")) == ["7 of 8"]
  tab.focus("Replay")
  tab.press("z")
  expect tab.texts(css(".range"))[0] == "18:44:38 to 18:45:44"
  tab.press("a")
  expect tab.texts(css(".range"))[0] == "18:42:10 to 18:48:10"
  tab.press("r")
  expect tab.is_visible("Stop the replay")
}

test "time spent paused isn't part of the wait to start" {
  tab = open_with(
    "film,F,60,4\nquality,240p,200\nstart,0\nend,9\ndownload,0,7,0,240p,900000\npause,1\nresume,5"
  )
  expect tab.texts(css(".figures dd"))[6] == "3.0 s"
}

test "the editor lists the first five faults, and counts the rest" {
  tab = open_with(eko_bridge(["end,5", "oops\n".repeat(7)]))
  expect tab.texts(css(".problems li strong"))
    == ["Line 8:", "Line 9:", "Line 10:", "Line 11:", "Line 12:"]
  expect tab.texts(css(".problems li"))[5..] == ["And 2 more."]
}

test "of two files that are dropped together, the first opens, and the page says so" {
  tab = open_tab("/")
  log = eko_bridge(["end,5"])
  tab.add_file("first.csv", "text/csv", log.bytes)
  tab.add_file("second.csv", "text/csv", log.replace("Eko Bridge", "Another Film").bytes)
  tab.drop_files(css(".page"), ["first.csv", "second.csv"])
  expect tab.texts(css("h1")) == ["Eko Bridge"]
  expect tab.is_visible("One session opens at a time, so this is the first file.")
}
