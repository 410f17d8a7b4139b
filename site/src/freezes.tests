import test_tabs { BrowserTab, css, open_tab }
import ./ticket { open_with, ticket }

with test_tabs

fn card(tab: BrowserTab) -> List<Text> {
  tab.texts(css(".freeze-card .cause, .count, .freeze-card h3, .when, .explanation"))
}

fn race(tab: BrowserTab) -> List<Text> { tab.texts(css(".race .label, .race .result")) }

test "the longest freeze is explained first, and the arrows go round them all" {
  tab = open_with(ticket)
  expect card(tab) == [
    "Outage",
    "2 of 3",
    "The line went down",
    "7.0 s from 20:00:13, at 0:08 in the film",
    "1 request for piece 2 failed. The film went on once the piece arrived.",
  ]
  expect race(tab) == ["240p", "failed", "240p", "7.0 s late"]
  tab.click("Next freeze")
  expect card(tab) == [
    "Jump",
    "3 of 3",
    "The viewer jumped ahead",
    "2.0 s from 20:00:22, at 0:28 in the film",
    "The jump from 0:10 to 0:28 left nothing in reserve. The film went on once the piece arrived.",
  ]
  tab.click("Next freeze")
  expect card(tab)[1] == "1 of 3"
  tab.click("Previous freeze")
  expect card(tab)[1] == "3 of 3"
}

test "a quality that's blamed is shown against the version that would have come in time" {
  tab = open_with(ticket)
  tab.click("Freeze 1: Quality too high")
  expect card(tab)[4]
    == "The player asked for piece 1 in 720p, and the line carried 1.0 Mbit/s. At that speed, 240p would have arrived with 3.2 s to spare. The film went on once the piece arrived."
  expect race(tab) == ["720p", "4.0 s late", "If 240p", "3.2 s early"]

  // The race runs from 1 s to 9 s. The freeze begins at 5 s, and 240p would have come at 1.8 s.
  expect (tab.attribute(css(".runner-in_time .frozen"), "style") else "").contains("left: 50")
  expect (tab.attribute(css(".runner-in_time .run"), "style") else "").contains("width: 10")
}

const first_piece =
  "film,F,1:00,4\nquality,240p,200\nquality,480p,800\nstart,0\nend,30\ndownload,0,1,0,240p,100000\n"

test "each kind of outage, and each way for a freeze to end, has its own words" {
  tab = open_with("{first_piece}download,1,21,1,480p,400000\npause,20")
  expect card(tab)[4]
    == "The line carried piece 1 at 160 kbit/s, and even 240p needs 200 kbit/s. The viewer paused while waiting."
  expect race(tab) == ["480p", "16.0 s late", "If 240p", "1.0 s late"]
  expect card(open_with(first_piece))[4]
    == "Nothing asked for piece 1. The log can't tell a phone that was offline from a player that was stuck. The viewer left with the picture still frozen."
  expect card(open_with("{first_piece}download,4.5,6,1,240p,100000\njump,5.5,0\npause,6"))[4]
    == "The player asked for piece 1 0.5 s before it was needed, and nothing shows that a smaller version would have come in time. The viewer jumped before it arrived."
}

test "zooming to a freeze frames it, and the frame follows to the next" {
  tab = open_tab("/")
  tab.click("Zoom to this freeze")
  expect tab.texts(css(".range"))[0] == "18:44:38 to 18:45:44"
  expect tab.texts(css(".flags button")) == ["7"]
  tab.click("Next freeze")
  expect tab.texts(css(".flags [aria-pressed=true]")) == ["8"]
}

test "a freeze that was chosen in one session isn't carried into the next" {
  tab = open_tab("/")
  tab.click("Freeze 8: Jump")
  tab.click("Samples")
  tab.click("Nothing wrong")
  expect card(tab) == ["No freeze to explain"] and tab.count(css(".flags button")) == 0
}

test "a long run of failures shows its last few, and says how many it leaves out" {
  failures = List.filled_by(8, i => "download,{i + 1},{i + 2},1,240p,0,failed\n").join("")
  tab = open_with("{first_piece}{failures}download,9,10,1,480p,400000")
  tab.click("Freeze 1: Outage")
  expect card(tab)[4].starts_with("8 requests for piece 1 failed.")
  expect race(tab)[8..] == ["240p", "failed", "480p", "5.0 s late"]
  expect tab.texts(css("figcaption"))
    == ["Requests for piece 1, with the freeze shaded. 3 earlier not shown."]
}

test "a jump back is called one" {
  tab = open_with("{first_piece}jump,4,1\ndownload,4,6,0,240p,100000\npause,7")
  expect card(tab)[2] == "The viewer jumped back"
}
