// Both panes, the ribbon between them, and the phone that follows their cursor.
import test_tabs { BrowserTab, css, wait }
import ../testing/logs { goes_on_from_8, jumps_back, one_of_each, refilling, three_slow_pieces }
import ../testing/page { open_with }

with test_tabs

fn path(tab: BrowserTab, selector: Str) -> Text {
  tab.attribute(css(selector), "d") else panic("that's a path")
}

// The left and right edges of a path's boxes, in seconds from the left of a pane `seconds` wide.
fn edges(tab: BrowserTab, selector: Str, seconds: F64) -> List<Text> {
  path(tab, selector).split('Z').list().filter(box => not box.is_empty()).map(box => {
    numbers =
      box[1..].replace("H", " ").replace("V", " ").words().list().map(it => it.to_float() else -1.0)
    "{(numbers[0] * seconds / 1000.0).to_fixed(0)}-{(numbers[2] * seconds / 1000.0).to_fixed(0)}"
  })
}

fn ranges(tab: BrowserTab) -> List<Text> { tab.texts(css(".range")) }

// Moves the pointer to a fraction of the way across a pane.
fn point(tab: BrowserTab, axis: Str, fraction: F64) {
  surface = css(".{axis}-surface")
  tab.point_at(surface, tab.bounding_box(surface).width * fraction, 20.0)
}

test "the screen's strip shows when it played, paused and froze" {
  tab = open_with(one_of_each)
  expect edges(tab, ".screen .playing", 30.0) == ["1-5", "9-13", "20-22", "24-26", "29-30"]
  expect edges(tab, ".screen .paused", 30.0) == ["26-29"]
  expect edges(tab, ".screen .cause-quality", 30.0) == ["5-9"]
  expect edges(tab, ".screen .cause-outage", 30.0) == ["13-20"]
  expect edges(tab, ".screen .cause-jump", 30.0) == ["22-24"]
}

test "the reserve is drawn to the scale of its guides" {
  tab = open_with(one_of_each)

  // The most is 7 s, at 21 s and at 25 s, so the lane is 7.7 s high.
  expect tab.texts(css(".reserve .guide-label")) == ["2 s", "4 s", "6 s"]
  expect (tab.attribute(css(".reserve .guide:nth-of-type(2)"), "y1") else "").starts_with("48.05")
  for corner in [
    "L33.3 48.1L166.7 100.0",
    "L700.0 9.1L733.3 22.1L733.3 100.0",
    "L866.7 22.1L966.7 22.1",
  ] {
    expect path(tab, ".area").contains(corner)
  }
}

test "each download's bar has its speed, and its dash has what its quality needs" {
  tab = open_with(one_of_each)
  expect edges(tab, ".bars.failed", 30.0) == ["9-19"]
  expect edges(tab, ".bars:not(.failed)", 30.0)
    == ["0-1", "1-9", "19-20", "20-21", "22-24", "24-25"]

  // The lane runs from 50 to 2500 kbit/s. The 720p piece came at 1000, and needed 2000.
  expect path(tab, ".bars:not(.failed)").contains("M33.3 23.4H")
  expect path(tab, ".needed").contains("M33.3 5.7H300.0")
}

test "the clock zooms and pans by keys, and a new session starts zoomed out" {
  tab = open_with(one_of_each)
  tab.click(css(".clock-pane [aria-label='Zoom in']"))
  expect ranges(tab)[0] == "20:00:07 to 20:00:22"
  tab.press_in(css(".clock-surface"), "right")
  expect ranges(tab)[0] == "20:00:09 to 20:00:24"
  expect edges(tab, ".screen .cause-outage", 15.0) == ["4-11"]
  tab.press("0")
  expect ranges(tab)[0] == "20:00:00 to 20:00:30"
  tab.press("+")
  tab.click("Samples")
  tab.click("Nothing wrong")
  expect ranges(tab)[0] == "15:20:00 to 15:24:00"
}

test "a drag pans, and stops when the button is let go" {
  tab = open_with(one_of_each)
  tab.click(css(".clock-pane [aria-label='Zoom in']"))
  point(tab, "clock", 0.6)
  tab.pointer_down()
  point(tab, "clock", 0.2)
  tab.pointer_up()
  point(tab, "clock", 0.9)
  expect ranges(tab)[0] == "20:00:13 to 20:00:28"
}

test "a pinch zooms, and a touch that the browser takes over leaves nothing held" {
  tab = open_with(one_of_each)
  surface = css(".clock-surface")
  width = tab.bounding_box(surface).width
  tab.finger_down(surface, width * 0.4, 50.0)
  tab.finger_down(surface, width * 0.6, 50.0, finger: 2)
  tab.finger_move(surface, width * 0.3, 50.0)
  tab.finger_move(surface, width * 0.7, 50.0, finger: 2)
  tab.cancel_touch()
  expect ranges(tab)[0] == "20:00:07 to 20:00:22"
  tab.finger_down(surface, width * 0.6, 50.0)
  tab.finger_move(surface, width * 0.2, 50.0)
  tab.finger_up()
  expect ranges(tab)[0] == "20:00:13 to 20:00:28"
}

test "the film's cells show what became of each piece, in its quality's row" {
  tab = open_with(one_of_each)
  expect edges(tab, ".pieces .fate-watched", 36.0) == ["0-4", "4-8", "8-10", "28-30", "30-31"]
  expect edges(tab, ".pieces .fate-discarded", 36.0) == ["8-12", "10-12", "12-16"]
  expect edges(tab, ".pieces .fate-waiting", 36.0) == ["31-32", "32-36"]
  expect tab.texts(css(".pieces .guide-label")) == ["240p", "720p"]
  expect path(tab, ".pieces .fate-watched").starts_with("M0.0 54.0H110.1V96.0H0.0ZM111.1 4.0H")
}

test "the ribbon narrows a freeze to the position at which it happened" {
  tab = open_with(one_of_each)

  // The outage ran from 13 s to 20 s of the 30, at 0:08 of the 36 s of film.
  expect path(tab, ".ribbon .cause-outage")
    == "M433.3 0.0C433.3 50.0 222.2 50.0 222.2 100.0H222.2C222.2 50.0 666.7 50.0 666.7 0.0Z"
  expect path(tab, ".ribbon .playing").starts_with("M33.3 0.0C33.3 50.0 0.0 50.0 0.0 100.0H111.1C")
}

test "zooming either pane moves the other" {
  tab = open_with(one_of_each)
  tab.click(css(".clock-pane [aria-label='Zoom in']"))
  expect ranges(tab) == ["20:00:07 to 20:00:22", "0:04 to 0:32"]
  tab.click(css(".film-pane [aria-label='Show all']"))
  expect ranges(tab) == ["20:00:00 to 20:00:30", "0:00 to 0:36"]
  tab.click(css(".film-pane [aria-label='Zoom in']"))
  expect ranges(tab) == ["20:00:20 to 20:00:22", "0:09 to 0:27"]
}

fn phone(tab: BrowserTab) -> List<Text> { tab.texts(css(".overlay span, .time, .readings dd")) }

test "the phone and both cursors follow the pointer, and go back when it leaves" {
  tab = open_with(one_of_each)
  tab.hover(css("h1"))
  frozen: List<Text> = ["Frozen", "0:08 / 0:40", "20:00:16", "0 s", "1.1 MB", "0 B", "0 B"]
  expect phone(tab) == frozen
  point(tab, "clock", 0.92)
  expect phone(tab) == ["Paused", "0:30 / 0:40", "20:00:27", "6.0 s", "1.2 MB", "155 kB", "150 kB"]
  expect path(tab, ".clock-surface .cursor-line").starts_with("M9")
  expect path(tab, ".film-surface .cursor-line") == "M833.3 0.0V100"
  expect edges(tab, ".in-reserve", 36.0) == ["30-36"]
  tab.hover(css("h1"))
  expect phone(tab) == frozen
}

test "a click on the film pins the moment when that position played" {
  tab = open_with(one_of_each)
  point(tab, "film", 6.5 / 36.0)
  tab.pointer_down()
  tab.pointer_up()
  tab.hover(css("h1"))
  expect phone(tab)[..3] == ["Playing in 720p", "0:06 / 0:40", "20:00:11"]
}

test "a replay runs at its pace, explains the freezes it meets, and stops at the end" {
  set_time_limit(2m)
  tab = open_with(one_of_each)
  tab.click("Replay")
  expect phone(tab)[0] == "Starting"
  wait(670ms)
  expect phone(tab)[..3] == ["Frozen", "0:04 / 0:40", "20:00:06"]
  expect tab.texts(css(".count")) == ["1 of 3"]
  wait(3s)
  expect phone(tab)[2] == "20:00:30"
  tab.type("Replay speed", "1×")
  tab.click("Replay")
  wait(2500ms)
  tab.click("Stop the replay")
  wait(2s)
  expect phone(tab)[2] == "20:00:02"
}

test "the slider moves the moment, and a zoomed pane keeps it in view" {
  tab = open_with(one_of_each)
  tab.click(css(".clock-pane [aria-label='Zoom in']"))
  tab.type("Moment", "29")
  expect phone(tab)[..3] == ["Playing in 240p", "0:30 / 0:40", "20:00:29"]
  expect ranges(tab)[0] == "20:00:15 to 20:00:30"
}

test "opening a shorter session during a replay stops it, and brings the cursor back" {
  tab = open_with(one_of_each)
  tab.type("Moment", "29")
  tab.type("Replay speed", "1×")
  tab.click("Replay")
  tab.click("Paste or edit")
  tab.type("Log", "film,Blank,1:00,4\nquality,240p,200\nstart,0\nend,8")
  tab.click("Rebuild the session")
  tab.hover(css("h1"))
  wait(1s)
  expect phone(tab)[..3] == ["Starting", "0:00 / 1:00", "00:00:04"] and tab.is_visible("Replay")
}

// A test's wheel never has Ctrl held, so zooming by the wheel can't be tried here.
test "a double click zooms where it points, and only a sideways wheel pans" {
  tab = open_with(one_of_each)
  surface = css(".clock-surface")
  tab.scroll_by(surface, 0.0, 10.0)
  expect ranges(tab)[0] == "20:00:00 to 20:00:30"
  point(tab, "clock", 0.775)
  for _ in 0..2 {
    tab.pointer_down()
    tab.pointer_up()
  }

  expect ranges(tab)[0] == "20:00:15 to 20:00:25"
  tab.scroll_by(surface, tab.bounding_box(surface).width * 0.2, 0.0)
  expect ranges(tab)[0] == "20:00:17 to 20:00:27"
}

fn style(tab: BrowserTab, target: Str) -> Text { tab.attribute(target, "style") else "" }

test "ticks, flags and the data bar are where their numbers say" {
  tab = open_with(one_of_each)
  tab.resize(1280, 800)
  expect tab.texts(css(".clock-pane .ticks span"))[..3] == ["20:00:00", "20:00:05", "20:00:10"]
  expect style(tab, css(".clock-pane .ticks span", text: "20:00:15")).contains("left: 50%")
  expect style(tab, css(".film-pane .ticks span", text: "0:10")).contains("left: 27.7")
  expect style(tab, "Freeze 2: Outage").contains("left: 55")
  for (fate, bytes) in [("watched", 1_225_000), ("discarded", 155_000), ("waiting", 125_000)] {
    share = tab.bounding_box(css(".data-bar .fate-{fate}")).width
      / tab.bounding_box(css(".data-bar")).width
    expect (share - F64(bytes) / 1_505_000.0).abs() < 0.001
  }
}

test "an axis's last tick is left out if its label doesn't fit, and only then" {
  set_time_limit(2m)
  tab = open_with(one_of_each.replace("0:40,4", "0:31.5,4").replace("download,20:00:24", "# "))
  tab.resize(1280, 800)
  expect tab.texts(css(".clock-pane .ticks span")).last() == "20:00:25"
  expect tab.texts(css(".film-pane .ticks span")).last() == "0:30"
  for width in [320, 390, 768, 1024, 1440] {
    tab.resize(width, 800)
    for pane in [".clock-pane", ".film-pane"] {
      (axis, ticks) =
        (tab.bounding_box(css("{pane} .ticks")), tab.bounding_boxes(css("{pane} .ticks span")))
      expect not ticks.is_empty()
        and ticks.all(it => it.width > 20.0 and it.x + it.width <= axis.x + axis.width)
    }
  }
}

test "what a player kept through a jump back is drawn as played and held" {
  tab = open_with(jumps_back(goes_on_from_8))
  expect edges(tab, ".screen .playing", 45.0) == ["1-10", "11-45"]
  expect edges(tab, ".screen .cause-jump", 45.0) == ["10-11"]
  expect path(tab, ".screen .cause-outage") == "" and path(tab, ".pieces .fate-discarded") == ""

  // At 11 s, the new piece 0 joins up with pieces 1 to 7. The lane is 41.8 s high.
  expect path(tab, ".area").contains("L244.4 100.0L244.4 23.4")
  tab.type("Moment", "11")
  expect tab.texts(css(".readings dd")) == ["32.0 s", "225 kB", "0 B", "675 kB"]
}

test "the phone says when it's refilling, and that time is striped" {
  tab = open_with(refilling(three_slow_pieces))
  expect edges(tab, ".screen .cause-quality", 20.0) == ["5-11"]
  expect edges(tab, ".strip .refilling path", 20.0) == ["6-11"]
  expect edges(tab, ".surface > .refilling path", 20.0) == ["6-11"]
  for (second, state, reserve) in [
    ("5", "Frozen", "0 s"), ("8", "Refilling", "4.0 s"), ("11", "Playing in 720p", "8.0 s"),
  ] {
    tab.type("Moment", second)
    expect phone(tab)[0] == state and phone(tab)[3] == reserve
  }
}

test "the summary gives the amounts, and the reserve's graph marks them, however high they are" {
  tab = open_with(refilling(three_slow_pieces).replace("2.5,5", "2.5,50"))
  expect tab.texts(css(".amounts"))
    == ["The player waits for 2.5 s of film to start, and 50.0 s to refill."]
  expect tab.texts(css(".caption .to-start, .caption .to-refill"))
    == ["2.5 s to start", "50.0 s to refill"]

  // The lane is 55 s high.
  expect path(tab, ".amount.to-start") == "M0.0 95.5H1000.0"
  expect path(tab, ".amount.to-refill") == "M0.0 9.1H1000.0"
}

test "a log without amounts shows none" {
  expect open_with(one_of_each)
      .count(css(".amounts, .to-start, .to-refill, .refilling, .is-refilling"))
    == 0
}
