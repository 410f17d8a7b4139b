import test_tabs { css }
import ../testing/answers { findings, lost_row_warning }
import ../testing/logs { continuing, eko_bridge, next_in_time, one_of_each, steadily }
import ../testing/page { copy_findings, open_as_file, open_with }

with test_tabs

test "the summary has each cause's time, the wait to start and the waste" {
  set_time_limit(2m)
  tab = open_with(one_of_each)
  expect tab.texts(css(".summary p"))
    == ["It froze 3 times, for 13.0 s in all. Most of that was down to the connection.", "Ticket 7"]
  expect tab.texts(css(".figures dt"))
    == ["Outage", "Quality too high", "Jump", "Wait to start", "Never watched"]
  expect tab.texts(css(".figures dd")) == [
    "7.0 s", "1 freeze", "4.0 s", "1 freeze", "2.0 s", "1 freeze", "1.0 s", "from 20:00:00",
    "280 kB", "19% of the data",
  ]
}

test "time spent paused isn't part of the wait to start" {
  tab = open_with(
    "film,F,60,4\nquality,240p,200\nstart,0\nend,9\ndownload,0,7,0,240p,900000\npause,1\nresume,5"
  )
  expect tab.texts(css(".figures dd"))[6] == "3.0 s"
}

test "a log with no downloads never starts, and wastes nothing" {
  tab = open_with("film,Blank,1:00,4\nquality,240p,200\nstart,0\nend,9")
  expect tab.texts(css(".verdict")) == ["The film never started, in 9.0 s of waiting."]
  expect tab.texts(css(".figures dd"))[6..] == ["Never", "from 00:00:00", "0 B", "0% of the data"]
}

test "a film that's continued plays from there, and the page says so" {
  set_time_limit(2m)
  tab = open_with(continuing(next_in_time))
  expect tab.texts(css(".summary p")) == ["The film never froze.", "Continued from 40:00."]
  expect tab.texts(css(".figures dd"))[6] == "1.0 s"
  expect tab.texts(css(".sums dd"))
    == ["175,000 B", "0 B", "0 B", "0 B", "0 B", "25,000 B", "200,000 B"]
  expect tab.texts(css(".range"))[1] == "40:00 to 40:08"
  tab.type("Moment", "3")
  expect tab.texts(css(".overlay span")) == ["Playing in 240p", "40:02 / 1:38:00"]
  expect tab.texts(css(".readings dd"))[0] == "6.0 s"
  expect copy_findings(tab).lines()[1..3] == ["The film never froze.", "Continued from 40:00."]
}

test "a start at 0 isn't called continuing" {
  set_time_limit(2m)
  at_zero = continuing(["end,5"], from: "0")

  // The only row is for the piece at 40:00.
  said: List<Text> = [
    "The film never started, in 5.0 s of waiting.",
    "Piece 0 has no row, though later pieces do. The log may be incomplete, and these findings wrong.",
  ]
  for log in [at_zero, at_zero.replace("start,0,0", "start,0")] {
    expect open_with(log).texts(css(".summary p")) == said
    expect findings(log).lines()[1..4].join("\n") == (said + [""]).join("\n")
  }
}

test "a lost row is warned of straight after the verdict, which stays as it was" {
  set_time_limit(2m)
  tab = open_as_file(eko_bridge([
    "download,1,2,1,240p,100000", steadily(3, 3), "end,100", "player,0,1",
  ]))
  verdict = "It froze once, for 91.0 s. All of that was down to the connection."
  expect tab.texts(css(".summary p"))[..2] == [verdict, lost_row_warning(2)]
  expect tab.texts(css(".summary .alert.warning")) == [lost_row_warning(2)]
  expect copy_findings(tab).lines()[1..3] == [verdict, lost_row_warning(2)]
}
