import test_tabs { css, open_tab, role }
import ./testing/logs { eko_bridge, one_of_each }
import ./testing/page { open_with }

with test_tabs

test "the page opens on a sample, and offers others" {
  set_time_limit(2m)
  tab = open_tab("/")
  expect tab.texts(css("h1")) == ["The Last Danfo to Obalende"]
  expect tab.texts(css(".verdict"))
    == ["It froze 8 times, for 38.0 s in all. Most of that was down to the connection."]
  expect tab.is_visible("Made-up sample")
    and not open_with(one_of_each).is_visible("Made-up sample")
  tab.click("Samples")
  tab.click("Nothing wrong")
  expect tab.texts(css(".verdict")) == ["The film never froze."]
}

test "a dropped file opens, and a faulty one goes to the editor" {
  tab = open_tab("/")
  tab.add_file("good.csv", "text/csv", one_of_each.bytes)
  tab.add_file("bad.csv", "text/csv", "hello".bytes)
  tab.drop_files(css(".page"), ["good.csv"])
  expect tab.texts(css("h1")) == ["Eko Bridge"]
  tab.drop_files(css(".page"), ["bad.csv"])
  expect tab.value("Log") == "hello" and tab.count(css(".problems li")) == 1

  // A file can be dropped on the editor too.
  tab.add_file("worse.csv", "text/csv", "goodbye".bytes)
  tab.drop_files(role(:dialog), ["worse.csv"])
  expect tab.value("Log") == "goodbye"
}

test "a file that's binary or huge is refused" {
  tab = open_tab("/")
  tab.add_file("film.mp4", "video/mp4", [255, 254, 0])
  tab.add_file("huge.csv", "text/csv", "#".repeat(1_500_001).bytes)
  tab.drop_files(css(".page"), ["film.mp4"])
  expect tab.is_visible("That file isn't text. A log is a CSV file in UTF-8.")
  tab.drop_files(css(".page"), ["huge.csv"])
  expect tab.is_visible("That file is over 1.5 MB, which is too large for one session.")
}

test "of two files that are dropped together, the first opens, and the page says so" {
  tab = open_tab("/")
  log = eko_bridge(["end,5"])
  tab.add_file("first.csv", "text/csv", log.bytes)
  tab.add_file("second.csv", "text/csv", log.replace("Eko Bridge", "Another Film").bytes)
  tab.drop_files(css(".page"), ["first.csv", "second.csv"])
  expect tab.texts(css("h1")) == ["Eko Bridge"]
  expect tab.is_visible("One session opens at a time, so this is the first file.")
}
