import test_tabs { BrowserTab, css }
import ../testing/logs { eko_heading, one_of_each }
import ../testing/page { card, copy_findings, open_as_file, open_with }

with test_tabs

test "the findings are copied as text for the ticket" {
  tab = open_with(one_of_each)
  expect copy_findings(tab) == """
    Eko Bridge, 20:00:00 to 20:00:30
    It froze 3 times, for 13.0 s in all. Most of that was down to the connection.
    The wait to start was 1.0 s.

    1. Quality too high: 4.0 s from 20:00:05, at 0:04 in the film. The player asked for piece 1 in 720p, and the line carried 1.0 Mbit/s. At that speed, 240p would have arrived with 3.2 s to spare. The film went on once the piece arrived.
    2. Outage: 7.0 s from 20:00:13, at 0:08 in the film. 1 request for piece 2 failed. The film went on once the piece arrived.
    3. Jump: 2.0 s from 20:00:22, at 0:28 in the film. The jump from 0:10 to 0:28 left nothing in reserve. The film went on once the piece arrived.

    Of 1.5 MB downloaded, 1.2 MB was watched, 155 kB was discarded and 125 kB was still waiting.
    What was never watched cost ₦0.14, at ₦500 per GB.
    """
}

// The findings, without their heading and the two lines about the bytes.
fn copy_middle(tab: BrowserTab) -> List<Text> {
  lines = copy_findings(tab).lines().filter(line => not line.is_empty())
  lines[1..lines.size - 2].map(line => "{line}")
}

test "the findings give a long wait to start, as the summary does" {
  set_time_limit(2m)
  tab = open_with("{eko_heading},40:00\ndownload,0,36,600,720p,1000000\nend,39")
  expect tab.texts(css(".figures dd"))[6] == "36.0 s"
  expect copy_middle(tab)
    == ["The film never froze.", "Continued from 40:00.", "The wait to start was 36.0 s."]
}

test "a film that sixty fast failures kept from starting is told with them" {
  set_time_limit(2m)
  failures = List.filled_by(60, i => "download,{i},{i + 1},0,240p,50000,failed").join("\n")
  tab = open_as_file("{eko_heading}\nend,60\n{failures}")
  verdict = "The film never started, in 60.0 s of waiting."
  expect tab.texts(css(".verdict")) == [verdict]
  expect card(tab) == ["No freeze to explain", "No picture was ever shown. 60 requests failed."]
  expect copy_middle(tab) == [verdict, "60 requests failed."]
}

test "a failure in a pause is counted, though the pause isn't waiting" {
  set_time_limit(2m)
  tab = open_with("{eko_heading}\npause,0.5\ndownload,1,10,0,240p,0,failed\nend,30")
  expect card(tab) == ["No freeze to explain", "No picture was ever shown. 1 request failed."]
  expect copy_middle(tab) == ["The film never started, in 0.5 s of waiting.", "1 request failed."]
}

const readme: Str = embed "../../../README.md"

fn readme_block(language: Str) -> Text {
  rest = readme.cut_text("```{language}\n").1 else panic("README.md has that block")
  rest.cut_text("\n```").0
}

test "README.md's log can be pasted as it's shown, and gives just the findings that are shown" {
  expect copy_findings(open_with(readme_block("csv"))) == readme_block("text")
}
