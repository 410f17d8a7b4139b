import test_tabs { BrowserTab, css, open_tab }
import ../testing/answers { left_little, offline_or_stuck, went_on }
import ../testing/logs {
  continuing, dead_run, eko_bridge, eko_heading, next_after_3_s, one_of_each, refilling,
  three_slow_pieces,
}
import ../testing/page { advice, card, copy_findings, open_as_file, open_with }

with test_tabs

fn chart(tab: BrowserTab) -> List<Text> { tab.texts(css(".race .label, .race .result")) }

const all_in_time = "Once the film had started, every piece was there when it was needed."

test "the longest freeze is explained first, and the arrows go round them all" {
  tab = open_with(one_of_each)
  expect card(tab) == [
    "Outage",
    "2 of 3",
    "The line went down",
    "7.0 s from 20:00:13, at 0:08 in the film",
    "1 request for piece 2 failed. The film went on once the piece arrived.",
  ]
  expect chart(tab) == ["240p", "failed", "240p", "7.0 s late"]
  tab.click("Next freeze")
  expect card(tab) == [
    "Jump",
    "3 of 3",
    "The viewer jumped ahead",
    "2.0 s from 20:00:22, at 0:28 in the film",
    "The jump from 0:10 to 0:28 left nothing in reserve. The film went on once the piece arrived.",
  ]
  tab.click("Next freeze")
  expect card(tab)[1] == "1 of 3"
  tab.click("Previous freeze")
  expect card(tab)[1] == "3 of 3"
}

test "a quality that's blamed is shown against the version that would have come in time" {
  tab = open_with(one_of_each)
  tab.click("Freeze 1: Quality too high")
  expect card(tab)[4]
    == "The player asked for piece 1 in 720p, and the line carried 1.0 Mbit/s. At that speed, 240p would have arrived with 3.2 s to spare. The film went on once the piece arrived."
  expect chart(tab) == ["720p", "4.0 s late", "If 240p", "3.2 s early"]

  // The race runs from 1 s to 9 s. The freeze begins at 5 s, and 240p would have come at 1.8 s.
  expect (tab.attribute(css(".runner-in_time .frozen"), "style") else "").contains("left: 50")
  expect (tab.attribute(css(".runner-in_time .run"), "style") else "").contains("width: 10")
}

const first_piece =
  "film,F,1:00,4\nquality,240p,200\nquality,480p,800\nstart,0\nend,30\ndownload,0,1,0,240p,100000\n"

test "each kind of outage, and each way for a freeze to end, has its own words" {
  set_time_limit(2m)
  tab = open_with("{first_piece}download,1,21,1,480p,400000\npause,20")
  expect card(tab)[4]
    == "The line carried piece 1 at 160 kbit/s, and even 240p needs 200 kbit/s. The viewer paused while waiting."
  expect chart(tab) == ["480p", "16.0 s late", "If 240p", "1.0 s late"]
  expect card(open_with(first_piece))[4]
    == "There was 25.0 s of silence in all, with no request for piece 1 under way. The log can't tell a phone that was offline from a player that was stuck. The viewer left with the picture still frozen."
  expect card(open_with(first_piece.replace("end,30", "end,9")))[4]
    == "Nothing asked for piece 1. The log can't tell a phone that was offline from a player that was stuck. The viewer left with the picture still frozen."
  expect card(open_with("{first_piece}download,4.5,6,1,240p,100000\njump,5.5,0\npause,6"))[4]
    == "The player asked for piece 1 0.5 s before it was needed, and nothing shows that a smaller version would have come in time. The viewer jumped before it arrived."
}

test "zooming to a freeze frames it, and the frame follows to the next" {
  tab = open_tab("/")
  tab.click("Zoom to this freeze")
  expect tab.texts(css(".range"))[0] == "18:44:38 to 18:45:44"
  expect tab.texts(css(".flags button")) == ["7"]
  tab.click("Next freeze")
  expect tab.texts(css(".flags [aria-pressed=true]")) == ["8"]
}

test "a flag says how many it hides" {
  tab = open_tab("/")
  tab.resize(1400, 1000)
  expect tab.texts(css(".flags button")) == ["2 +2", "5 +2", "7", "8"]
  tab.click("Freeze 5: Quality too high, hiding 2 more")
  tab.click("Zoom to this freeze")
  expect tab.texts(css(".flags button")) == ["1", "2", "3", "4", "5", "6"]
}

test "a freeze that was chosen in one session isn't carried into the next" {
  tab = open_tab("/")
  tab.click("Freeze 8: Jump")
  tab.click("Samples")
  tab.click("Nothing wrong")
  expect card(tab) == ["No freeze to explain", all_in_time]
  expect tab.count(css(".flags button")) == 0
}

test "a long run of failures shows its last few, and says how many it leaves out" {
  failures = List.filled_by(8, i => "download,{i + 1},{i + 2},1,240p,0,failed\n").join("")
  tab = open_with("{first_piece}{failures}download,9,10,1,480p,400000")
  tab.click("Freeze 1: Outage")
  expect card(tab)[4].starts_with("8 requests for piece 1 failed.")
  expect chart(tab)[8..] == ["240p", "failed", "480p", "5.0 s late"]
  expect tab.texts(css("figcaption"))
    == ["Requests for piece 1, with the freeze shaded. 3 earlier not shown."]
}

test "a jump back is called one" {
  tab = open_with("{first_piece}jump,4,1\ndownload,4,6,0,240p,100000\npause,7")
  expect card(tab)[2] == "The viewer jumped back"
}

fn open_eko_bridge(rows: [Str]) -> BrowserTab { open_with(eko_bridge(rows)) }

const cut_off = "download,1,2,1,720p,600000,failed"

test "a minute's silence after a lost signal is an outage, on the card and in the findings" {
  tab = open_eko_bridge([
    cut_off, "download,2,3,1,240p,0,failed", "download,3,4,1,240p,0,failed",
    "download,64,65,1,240p,100000", "end,68",
  ])
  expect tab.texts(css(".verdict"))
    == ["It froze once, for 60.0 s. All of that was down to the connection."]
  when = "60.0 s from 00:00:05, at 0:04 in the film"
  why = "There was 59.0 s of silence in all, with no request for piece 1 under way. 3 requests for piece 1 failed. {offline_or_stuck} {went_on}"
  expect card(tab) == ["Outage", "1 of 1", "The player went silent", when, why]
  expect chart(tab) == ["720p", "failed", "240p", "failed", "240p", "failed", "240p", "60.0 s late"]
  expect advice(tab) == ["Suggest downloading the film first, where the signal is good."]
  expect copy_findings(tab).lines()[4] == "1. Outage: {when}. {why}"
}

test "a minute's silence after a jump is an outage" {
  tab = open_eko_bridge([
    "jump,2,10:00", "download,2,3,150,720p,300000,failed", "download,62,63,150,240p,100000",
    "end,65",
  ])
  expect card(tab) == [
    "Outage",
    "1 of 1",
    "The player went silent",
    "61.0 s from 00:00:02, at 10:00 in the film",
    "There was 59.0 s of silence in all, with no request for piece 150 under way. 1 request for piece 150 failed. {offline_or_stuck} {went_on}",
  ]
}

test "a silence that lasts until the viewer leaves is an outage" {
  tab = open_eko_bridge([cut_off, "end,120"])
  expect card(tab) == [
    "Outage",
    "1 of 1",
    "The player went silent",
    "1 min 55 s from 00:00:05, at 0:04 in the film",
    "There was 1 min 55 s of silence in all, with no request for piece 1 under way. 1 request for piece 1 failed. {offline_or_stuck} The viewer left with the picture still frozen.",
  ]
  expect chart(tab) == ["720p", "failed"]
}

test "a silence of exactly a piece's length isn't enough" {
  exact = card(open_eko_bridge([cut_off, "download,9,10,1,240p,100000", "end,12"]))
  expect exact[0] == "Quality too high" and exact[3].starts_with("5.0 s from 00:00:05")
  longer = card(open_eko_bridge([cut_off, "download,9.1,10,1,240p,100000", "end,12"]))
  expect longer[0] == "Outage" and longer[4].starts_with("There was 4.1 s of silence")
}

test "a silence of exactly half the freeze isn't enough" {
  set_time_limit(2m)
  jump = "jump,2,10:00\ndownload,2,3,150,720p,300000,canceled"
  exact = card(open_eko_bridge([jump, "download,9,14,150,720p,1000000", "end,16"]))
  expect exact[0] == "Jump" and exact[3].starts_with("12.0 s from 00:00:02")
  longer = card(open_eko_bridge([jump, "download,9.1,14,150,720p,1000000", "end,16"]))
  expect longer[0] == "Outage"
  expect longer[4]
    == "There was 6.1 s of silence in all, with no request for piece 150 under way. {offline_or_stuck} {went_on}"
}

test "a request from before the line failed is no evidence about quality" {
  tab = open_eko_bridge([
    cut_off,
    "download,2,4,1,240p,0,failed",
    "download,4,6,1,240p,100000",
    "end,9",
  ])
  expect card(tab)[..4]
    == ["Outage", "1 of 1", "The line went down", "1.0 s from 00:00:05, at 0:04 in the film"]
  expect chart(tab) == ["720p", "failed", "240p", "failed", "240p", "1.0 s late"]
}

test "a failed line's card and the findings count the faster failures too" {
  tab = open_eko_bridge([
    cut_off,
    "download,2,4,1,240p,0,failed",
    "download,4,6,1,240p,100000",
    "end,9",
  ])
  why = "2 requests for piece 1 failed. {went_on}"
  expect card(tab)[4] == why
  expect copy_findings(tab).lines()[4]
    == "1. Outage: 1.0 s from 00:00:05, at 0:04 in the film. {why}"
}

test "a request that's made at the moment the line failed can still be too ambitious" {
  tab = open_eko_bridge(["download,1,2,1,240p,0,failed", "download,2,10,1,720p,1000000", "end,12"])
  expect card(tab) == [
    "Quality too high",
    "1 of 1",
    "The player aimed too high",
    "5.0 s from 00:00:05, at 0:04 in the film",
    "The player asked for piece 1 in 720p, and the line carried 1.0 Mbit/s. At that speed, 240p would have arrived with 2.2 s to spare. {went_on}",
  ]
}

test "a hung request's card says that the line all but stopped" {
  tab = open_eko_bridge([
    "download,1,2,1,720p,600000,canceled", "download,2,62,1,240p,0,canceled",
    "download,62,63,1,240p,100000", "end,66",
  ])
  expect card(tab)[..4]
    == ["Outage", "1 of 1", "The line all but stopped", "58.0 s from 00:00:05, at 0:04 in the film"]
  expect chart(tab) == ["720p", "canceled", "240p", "canceled", "240p", "58.0 s late"]
}

test "so does the card for a run of requests that were each given up" {
  set_time_limit(2m)
  tab = open_as_file(eko_bridge(["download,1,2,1,720p,600000,canceled", dead_run(2, 1), "end,126"]))
  expect card(tab)[..4] == [
    "Outage",
    "1 of 1",
    "The line all but stopped",
    "1 min 58 s from 00:00:05, at 0:04 in the film",
  ]
}

test "a film that a lost signal kept from starting gets a card" {
  tab = open_with("{eko_heading}\ndownload,0,1,0,720p,600000,failed\nend,120")
  expect card(tab)[0] == "Outage" and card(tab)[3] == "2 min 0 s from 00:00:00, at 0:00 in the film"
  expect chart(tab) == ["720p", "failed"]
}

const left_nothing = "The jump from 0:01 to 10:00 left nothing in reserve."

test "a wait of 36 s after a jump is called long, on the card and in the findings" {
  tab = open_eko_bridge(["jump,2,10:00", "download,2,38,150,720p,1000000", "end,40"])
  when = "36.0 s from 00:00:02, at 10:00 in the film"
  why = "{left_nothing} This was a long wait. The longest-running request for piece 150 was in 720p, at 222 kbit/s. {went_on}"
  expect card(tab) == ["Jump", "1 of 1", "The viewer jumped ahead", when, why]
  expect advice(tab) == ["Pass this long wait to the player team."]
  expect not tab.screen().contains("short") and not tab.screen().contains("normal")
  expect copy_findings(tab).lines()[4] == "1. Jump: {when}. {why}"
}

test "a wait of exactly 10 s after a jump is short and normal" {
  tab = open_eko_bridge(["jump,2,10:00", "download,2,12,150,720p,1000000", "end,14"])
  expect card(tab)[3..]
    == ["10.0 s from 00:00:02, at 10:00 in the film", "{left_nothing} {went_on}"]
  expect advice(tab)
    == ["A short wait after a jump is normal, since that part has yet to be fetched."]
}

test "a freeze of several parts says how long the player waited to refill, and charts each piece" {
  tab = open_with(refilling(three_slow_pieces))
  when = "6.0 s from 00:00:05, at 0:04 in the film"
  why = "The player asked for piece 1 in 720p, and the line carried 1.6 Mbit/s. At that speed, 480p would have arrived with 2.0 s to spare. "
    + "Piece 1 came after 1.0 s, and the player waited 5.0 s more to refill, for piece 2. The film went on once the player held enough."
  expect card(tab) == ["Quality too high", "1 of 1", "The player aimed too high", when, why]
  expect chart(tab) == [
    "720p", "1.0 s late", "If 480p", "2.0 s early", "If 240p", "3.5 s early", "720p", "5.0 s late",
  ]
  expect tab.texts(css(".race .piece")) == ["Piece 1", "Piece 1", "Piece 1", "Piece 2"]
  expect tab.texts(css("figcaption")) == [
    "Requests for pieces 1 and 2, with the freeze shaded. Each piece is timed from when the wait for it began.",
  ]
  expect copy_findings(tab).lines().has("1. Quality too high: {when}. {why}")
}

test "a film that dead time kept from starting gets a card" {
  tab = open_eko_bridge(["player,6,5", "download,1,2,1,240p,50000,failed", "end,60"])
  expect tab.texts(css(".verdict"))
    == ["The film never started, in 60.0 s of waiting. All of that was down to the connection."]
  expect card(tab)[..4] == [
    "Outage",
    "1 of 1",
    "Most of the wait was dead time",
    "60.0 s from 00:00:00, at 0:00 in the film",
  ]
  expect card(tab)[4].starts_with("There was 58.0 s of dead time in all")
  expect chart(tab) == ["240p", "1.0 s late", "240p", "failed"]
}

test "a smaller version that would have come at the last moment is called just in time" {
  tab = open_eko_bridge(["download,1,11,1,720p,1000000", "end,12"])
  expect card(tab) == [
    "Quality too high",
    "1 of 1",
    "The player aimed too high",
    "6.0 s from 00:00:05, at 0:04 in the film",
    "The player asked for piece 1 in 720p, and the line carried 800 kbit/s. At that speed, 480p would have arrived just in time. {went_on}",
  ]
  expect chart(tab) == ["720p", "6.0 s late", "If 480p", "just in time", "If 240p", "3.0 s early"]
  expect advice(tab)
    == ["Suggest a lower quality setting, and tell the player team that it stepped down too late."]
}

test "a jump to the same place is called one, and what it fetches again is counted" {
  tab = open_eko_bridge(["jump,3,0:02", "download,3,4,0,240p,100000", "end,5"])
  expect card(tab)[..4] == [
    "Jump",
    "1 of 1",
    "The viewer jumped to the same place",
    "1.0 s from 00:00:03, at 0:02 in the film",
  ]
  expect tab.texts(css(".sums dd"))
    == ["75,000 B", "100,000 B", "0 B", "100,000 B", "0 B", "25,000 B", "200,000 B"]
}

test "a download that arrived with no bytes plays, so there's no freeze to explain" {
  tab = open_eko_bridge(["download,1,2,1,240p,0", "end,9"])
  expect tab.texts(css(".verdict")) == ["The film never froze."]
  expect card(tab) == ["No freeze to explain", all_in_time]
  expect tab.texts(css(".sums dd")) == ["100,000 B", "0 B", "0 B", "0 B", "0 B", "0 B", "100,000 B"]
}

test "a jump that's made after continuing is the viewer's own" {
  tab = open_with(continuing(["jump,4,39:56", "download,4,5,599,240p,100000", "end,9"]))
  expect tab.texts(css(".verdict"))
    == ["It froze once, for 1.0 s. All of that was down to the viewer's jumps."]
  expect card(tab) == [
    "Jump",
    "1 of 1",
    "The viewer jumped back",
    "1.0 s from 00:00:04, at 39:56 in the film",
    "The jump from 40:03 to 39:56 left nothing in reserve. {went_on}",
  ]
}

test "a freeze that's down to continuing counts under Jump, and no jump is spoken of" {
  set_time_limit(2m)
  tab = open_with(continuing(next_after_3_s + ["jump,6,40:00"], from: "40:02"))
  verdict = "It froze once, for 1.0 s. All of that was down to continuing part-way through."
  when = "1.0 s from 00:00:03, at 40:04 in the film"
  expect tab.texts(css(".summary p")) == [verdict, "Continued from 40:02."]
  expect tab.texts(css(".figures .cause-jump dd")) == ["1.0 s", "1 freeze"]
  expect card(tab)
    == ["Jump", "1 of 1", "The viewer continued part-way through", when, "{left_little} {went_on}"]
  expect advice(tab)
    == ["A short wait after continuing is normal, since the player keeps nothing from last time."]
  expect not tab.screen().contains("jumped")
  expect copy_findings(tab).lines()[1..6] == [
    verdict,
    "Continued from 40:02.",
    "The wait to start was 1.0 s.",
    "",
    "1. Jump: {when}. {left_little} {went_on}",
  ]
}
