import test_tabs { BrowserTab, css }
import ./rules/analysis { analyze }
import ./rules/session { Session }
import ./testing/answers { findings_of }
import ./testing/logs { eko_heading }
import ./testing/model { step_through }
import ./testing/page { card, copy_findings, open_as_file, open_with }
import ./testing/tiny { Tiny }
import ./units
import ./wording

// The findings, without their heading and the two lines about the bytes.
fn copy_middle(tab: BrowserTab) -> List<Text> {
  lines = copy_findings(tab).lines().filter(line => not line.is_empty())
  lines[1..lines.size - 2].map(line => "{line}")
}

test "the findings give a long wait to start, as the summary does" with test_tabs {
  set_time_limit(2m)
  tab = open_with("{eko_heading},40:00\ndownload,0,36,600,720p,1000000\nend,39")
  expect tab.texts(css(".figures dd"))[6] == "36.0 s"
  expect copy_middle(tab)
    == ["The film never froze.", "Continued from 40:00.", "The wait to start was 36.0 s."]
}

test "a film that sixty fast failures kept from starting is told with them" with test_tabs {
  set_time_limit(2m)
  failures = List.filled_by(60, i => "download,{i},{i + 1},0,240p,50000,failed").join("\n")
  tab = open_as_file("{eko_heading}\nend,60\n{failures}")
  verdict = "The film never started, in 60.0 s of waiting."
  expect tab.texts(css(".verdict")) == [verdict]
  expect card(tab) == ["No freeze to explain", "No picture was ever shown. 60 requests failed."]
  expect copy_middle(tab) == [verdict, "60 requests failed."]
}

test "a failure in a pause is counted, though the pause isn't waiting" with test_tabs {
  set_time_limit(2m)
  tab = open_with("{eko_heading}\npause,0.5\ndownload,1,10,0,240p,0,failed\nend,30")
  expect card(tab) == ["No freeze to explain", "No picture was ever shown. 1 request failed."]
  expect copy_middle(tab) == ["The film never started, in 0.5 s of waiting.", "1 request failed."]
}

test "however a film starts or fails to, the findings say how long the viewer waited" (tiny: Tiny) {
  for session in tiny.with_each_player() + tiny.with_all_failed().with_each_player() {
    expect_start_told(session)
  }
}

fn expect_start_told(session: Session) {
  analysis = analyze(session)
  lines = findings_of(analysis).lines()
  frames = step_through(session)[..session.end]
  started = frames.find_where(it => it.screen is :playing(_))
  waited = units.duration(frames[..started else frames.size].count(it => it.screen == :stalled))
  if started is not none {
    expect lines.has("The wait to start was {waited}.")
    return
  }

  expect lines[1].starts_with("The film never started, in {waited} of waiting.")
  expect not lines.any(line => line.contains("wait to start"))
  if not analysis.freezes.is_empty() { return }

  said = wording.why_no_freeze(analysis)
  failures = session.downloads().count(it => it.outcome == :failed)
  count = "{failures.with_noun("request", "requests")} failed."
  expect lines.has(count) == (failures > 0) and said.ends_with(" {count}") == (failures > 0)
  expect failures == 0 or not said.contains("no sign")
}
