import test_tabs { BrowserTab, css, open_tab }
import ../testing/logs { one_of_each }
import ../testing/page { open_with }

with test_tabs

fn rows(tab: BrowserTab, columns: Int) -> List<Text> {
  tab.texts(css(".tables tbody td")).chunks(columns).map(cells => cells.join(" | "))
}

test "every freeze is listed, and sorting doesn't change which one a row shows" {
  set_time_limit(2m)
  tab = open_with(one_of_each)
  expect rows(tab, 6) == [
    "Show 1 | 20:00:05 | 0:04 | 4.0 s | Quality too high | The player aimed too high",
    "Show 2 | 20:00:13 | 0:08 | 7.0 s | Outage | The line went down",
    "Show 3 | 20:00:22 | 0:28 | 2.0 s | Jump | The viewer jumped ahead",
  ]
  tab.click("Lasted")
  expect rows(tab, 6).map(row => row.first_bytes(6).trim()).join(", ") == "Show 3, Show 1, Show 2"
  tab.click("Show freeze 3")
  expect tab.texts(css(".count")) == ["3 of 3"]
}

test "every download is listed with its speed and its fate" {
  set_time_limit(2m)
  tab = open_with(one_of_each)
  tab.click("Downloads (7)")
  expect rows(tab, 7) == [
    "20:00:00.000 | 0 | 800 kbit/s | 100,000 | 0 | 240p | Watched",
    "20:00:01.000 | 1 | 1.0 Mbit/s | 1,000,000 | 0 | 720p | Watched",
    "20:00:09.000 | 2 | 4 kbit/s | 5,000 | 5,000 | 240p | Failed",
    "20:00:19.000 | 2 | 800 kbit/s | 100,000 | 50,000 | 240p | Partly watched",
    "20:00:20.000 | 3 | 800 kbit/s | 100,000 | 100,000 | 240p | Lost to a jump",
    "20:00:22.000 | 7 | 400 kbit/s | 100,000 | 25,000 | 240p | Partly watched",
    "20:00:24.000 | 8 | 800 kbit/s | 100,000 | 100,000 | 240p | Still waiting",
  ]
}

test "a session with no freezes says so" {
  tab = open_tab("/")
  tab.click("Samples")
  tab.click("Nothing wrong")
  expect tab.is_visible("Freezes (0)") and tab.is_visible("This session has no freezes.")
}

test "a filter narrows the downloads, and is cleared by the next session" {
  set_time_limit(2m)
  tab = open_with(one_of_each)
  tab.click("Downloads (7)")
  tab.click(css(".tables .row button", text: "Fate"))
  tab.click(css("label", showing: "Failed"))
  tab.press("escape")
  expect rows(tab, 7) == ["20:00:09.000 | 2 | 4 kbit/s | 5,000 | 5,000 | 240p | Failed"]
  tab.click("Paste or edit")
  tab.click("Rebuild the session")
  expect rows(tab, 7).size == 7
}

test "the rarer fates have their own names" {
  tab = open_with("""
    film,F,60,4
    quality,240p,200
    start,0
    download,0,1,1,240p,100
    download,1,2,1,240p,100
    download,2,3,2,240p,100,canceled
    download,3,9,2,240p,100
    jump,4,6
    pause,4
    end,5
    """)
  tab.click("Downloads (4)")
  expect rows(tab, 7).map(row => "{row.cut_last('|').1 else ""}")
    == [" Fetched again", " Partly waiting", " Canceled", " Came after the end"]
}

test "a copy that comes when its piece is half seen is only partly waiting" {
  tab = open_with("""
    film,F,60,4
    quality,240p,200
    start,0
    download,0,1,0,240p,100
    pause,3
    download,3,4,0,240p,100
    end,5
    """)
  tab.click("Downloads (2)")
  expect rows(tab, 7)[1] == "00:00:03.000 | 0 | 0 kbit/s | 100 | 100 | 240p | Partly waiting"
  expect tab.texts(css(".sums .part dd")) == ["0 B", "100 B", "0 B"]
}
