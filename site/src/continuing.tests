import test_tabs { css, open_tab, role }
import ./testing/answers { analyzed, findings, went_on }
import ./testing/logs { eko_heading }
import ./testing/page { advice, card, copy_findings, open_with }
import ./wording

// The piece at 40:00 comes after a second.
fn continuing(rows: [Str], from: Str = "40:00") -> Text {
  "{eko_heading},{from}\ndownload,0,1,600,240p,100000\n{rows.join("\n")}"
}

const smooth: List<Str> = ["download,1,2,601,240p,100000", "end,8"]
const late: List<Str> = ["download,1,4,601,240p,100000", "end,12"]
const left_little = "Continuing from 40:02 left only 2.0 s in reserve."

test "a film that's continued plays from there, and the page says so" with test_tabs {
  set_time_limit(2m)
  tab = open_with(continuing(smooth))
  expect tab.texts(css(".summary p")) == ["The film never froze.", "Continued from 40:00."]
  expect tab.texts(css(".figures dd"))[6] == "1.0 s"
  expect tab.texts(css(".sums dd"))
    == ["175,000 B", "0 B", "0 B", "0 B", "0 B", "25,000 B", "200,000 B"]
  expect tab.texts(css(".range"))[1] == "40:00 to 40:08"
  tab.type("Moment", "3")
  expect tab.texts(css(".overlay span")) == ["Playing in 240p", "40:02 / 1:38:00"]
  expect tab.texts(css(".readings dd"))[0] == "6.0 s"
  expect copy_findings(tab).lines()[1..3] == ["The film never froze.", "Continued from 40:00."]
}

test "the position can have hours, or be just seconds" {
  for from in ["0:40:00", "2400"] {
    expect findings(continuing(smooth, from: from)) == findings(continuing(smooth))
  }
}

test "a player that continues needs the amount to start" {
  for (row, wait) in [("player,6,3", 2000), ("player,2.5,10", 1000)] {
    analysis = analyzed(continuing(smooth + [row]))
    expect analysis.wait_to_start() == wait and analysis.freezes.is_empty()
  }
}

test "continuing isn't blamed once a whole piece has played" {
  expect findings(continuing(["download,1,10,601,720p,1000000", "end,12"])).lines()[1..7] == [
    "It froze once, for 5.0 s. All of that was down to the player aiming too high.",
    "Continued from 40:00.",
    "The wait to start was 1.0 s.",
    "",
    "1. Quality too high: 5.0 s from 00:00:05, at 40:04 in the film. The player asked for piece 601 in 720p, and the line carried 888 kbit/s. At that speed, 480p would have arrived with 0.4 s to spare. {went_on}",
    "",
  ]
}

test "a line that fails as the viewer continues is an outage at that position" {
  lines = findings("{eko_heading},40:00\ndownload,0,1,600,240p,0,failed\nend,30").lines()
  expect lines[1]
    == "The film never started, in 30.0 s of waiting. All of that was down to the connection."
  expect lines[4].starts_with("1. Outage: 30.0 s from 00:00:00, at 40:00 in the film.")
}

test "a jump that's made after continuing is the viewer's own" with test_tabs {
  tab = open_with(continuing(["jump,4,39:56", "download,4,5,599,240p,100000", "end,9"]))
  expect tab.texts(css(".verdict"))
    == ["It froze once, for 1.0 s. All of that was down to the viewer's jumps."]
  expect card(tab) == [
    "Jump",
    "1 of 1",
    "The viewer jumped back",
    "1.0 s from 00:00:04, at 39:56 in the film",
    "The jump from 40:03 to 39:56 left nothing in reserve. {went_on}",
  ]
}

test "a freeze that's down to continuing counts under Jump, and no jump is spoken of"
    with test_tabs {
  set_time_limit(2m)
  tab = open_with(continuing(late + ["jump,6,40:00"], from: "40:02"))
  verdict = "It froze once, for 1.0 s. All of that was down to continuing part-way through."
  when = "1.0 s from 00:00:03, at 40:04 in the film"
  expect tab.texts(css(".summary p")) == [verdict, "Continued from 40:02."]
  expect tab.texts(css(".figures .cause-jump dd")) == ["1.0 s", "1 freeze"]
  expect card(tab)
    == ["Jump", "1 of 1", "The viewer continued part-way through", when, "{left_little} {went_on}"]
  expect advice(tab)
    == ["A short wait after continuing is normal, since the player keeps nothing from last time."]
  expect not tab.screen().contains("jumped")
  expect copy_findings(tab).lines()[1..6] == [
    verdict,
    "Continued from 40:02.",
    "The wait to start was 1.0 s.",
    "",
    "1. Jump: {when}. {left_little} {went_on}",
  ]
}

test "the verdict names the viewer's jumps only if some freeze is down to one" {
  paused = late + ["pause,3.2", "resume,3.4", "pause,6"]
  expect findings(continuing(paused, from: "40:02")).lines()[1]
    == "It froze 2 times, for 0.8 s in all. All of that was down to continuing part-way through."
  jumped = late + ["jump,7,50:00", "download,7,7.1,750,240p,100000", "pause,8"]
  expect findings(continuing(jumped, from: "40:02")).lines()[1]
    == "It froze 2 times, for 1.1 s in all. All of that was down to the viewer's jumps."
}

test "a tap on the start's position changes nothing, but a jump there from 0:00 is a jump" {
  expect findings(continuing(late + ["jump,0.5,40:02"], from: "40:02"))
    == findings(continuing(late, from: "40:02"))
  for log in [
    continuing(late + ["jump,0,40:02"], from: "0"),
    continuing(late + ["jump,0,0", "jump,0,40:02"], from: "40:02"),
  ] {
    expect findings(log).contains("The jump from 0:00 to 40:02 left only 2.0 s")
  }
}

test "a long wait after continuing is still called one" {
  log = continuing(
    ["player,0,8", "download,1,4,601,240p,100000", "download,4,15,602,720p,1000000", "end,16"],
    from: "40:02",
  )
  analysis = analyzed(log)
  expect wording.explanation(analysis, analysis.freezes[0])
    .starts_with("{left_little} This was a long wait.")
  expect wording.advice(analysis.freezes[0]) == "Pass this long wait to the player team."
}

test "a position that's refused is shown with its line" with test_tabs {
  set_time_limit(2m)
  for from in ["1:38:00", "-1", "soon", "40:00,1"] {
    tab = open_with(continuing(["end,5"], from: from))
    expect tab.texts(css(".problems li strong")) == ["Line 5:"]
  }
}

test "a start at 0 isn't called continuing" with test_tabs {
  set_time_limit(2m)
  at_zero = continuing(["end,5"], from: "0")

  // The only row is for the piece at 40:00.
  said: List<Text> = [
    "The film never started, in 5.0 s of waiting.",
    "Piece 0 has no row, though later pieces do. The log may be incomplete, and these findings wrong.",
  ]
  for log in [at_zero, at_zero.replace("start,0,0", "start,0")] {
    expect open_with(log).texts(css(".summary p")) == said
    expect findings(log).lines()[1..4].join("\n") == (said + [""]).join("\n")
  }
}

test "the editor's guide and the help explain the start's position" with test_tabs {
  tab = open_tab("/")
  tab.click("Paste or edit")
  expect tab.is_visible("start, time, position")
  tab.click("Cancel")
  tab.click("How it works")
  expect tab.has_text(role(:dialog), "the viewer continued from there")
}
