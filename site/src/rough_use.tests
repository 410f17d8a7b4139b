import test_tabs { css, open_tab, wait }
import ./testing/logs { one_of_each }
import ./testing/page { open_with }
import ./units { exact_time_of_day }

with test_tabs

// A three-hour film in 5,400 pieces of 2 s. Each is requested as the one before begins to play.
// Every tenth takes 3 s in 720p, and so freezes the picture for a second.
fn long_log() -> Text {
  var rows: List<Text> = ["film,Epic,3:00:00,2", "quality,240p,200", "quality,720p,2000", "start,0"]
  var begins = 0
  for piece in 0..5400 {
    (takes, version) = if piece % 10 == 9 { (3000, "720p,500000") } else { (500, "240p,50000") }
    rows.push(
      "download,{exact_time_of_day(begins)},{exact_time_of_day(begins + takes)},{piece},{version}"
    )
    begins += if piece == 0 { takes } else { max(takes, 2000) }
  }

  rows.push("end,{exact_time_of_day(begins + 2000)}")
  rows.join("\n")
}

test "a three-hour film opens, adds up and replays, and its flags don't overlap" {
  set_time_limit(3m)
  tab = open_tab("/")
  tab.add_file("long.csv", "text/csv", long_log().bytes)
  tab.drop_files(css(".page"), ["long.csv"])
  expect tab.texts(css(".verdict")) == [
    "It froze 540 times, for 9 min 0 s in all. All of that was down to the player aiming too high.",
  ]
  expect tab.texts(css(".sums .fate-watched dd, .sums .total dd"))
    == ["513,000,000 B", "513,000,000 B"]
  flags = tab.bounding_boxes(css(".flags button"))
  expect flags.size > 10
  for i in 1..flags.size { expect not flags[i].overlaps(flags[i - 1]) }
  hidden = tab.texts(css(".flags small")).sum(count => count.to_int() else panic("that's a count"))
  expect flags.size + hidden == 540
  tab.type("Moment", "10000")
  tab.click("Replay")
  wait(1s)
  tab.click("Stop the replay")
  tab.press_in(css(".clock-surface"), "+")
  expect tab.texts(css(".range"))[0] != "00:00:00 to 03:09:00"
}

test "the page fits a phone, a tablet and a laptop" {
  tab = open_with(one_of_each)
  for width in [320, 390, 768, 1024, 1440] {
    tab.resize(width, 800)
    expect not tab.overflows_horizontally(css("html"))
  }
}

test "random use breaks nothing" {
  set_time_limit(3m)
  tab = open_tab("/")
  tab.set_frame_rate(4)
  tab.run_random_steps(120)
}
