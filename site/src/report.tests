import ./rules/analysis { analyze }
import ./rules/session { Session }
import ./testing/answers { findings, findings_of }
import ./testing/logs { eko_bridge }
import ./testing/model { step_through }
import ./testing/tiny { Tiny }

test "the largest numbers that a log allows don't overflow" {
  text = findings("""
    film,Vast,12:00:00,6:00:00
    quality,least,1
    quality,most,1000000
    start,23:00:00
    download,23:00:00,23:00:00,0,most,1000000000
    download,23:00:00,11:00:00,1,most,1000000000
    end,11:00:00
    """)
  expect text.contains("It froze once, for 6 h 0 min.")
}

test "the findings give both amounts if either is above 0" {
  for (row, line) in [
    ("player,2.5,4.001", "The player waits for 2.5 s of film to start, and 4.001 s to refill."),
    ("player,0,5", "The player waits for 0 s of film to start, and 5.0 s to refill."),
    ("player,0.001,0", "The player waits for 0.001 s of film to start, and 0 s to refill."),
    ("player,0,0", "The wait to start was 1.0 s."),
  ] {
    expect findings(eko_bridge([row, "end,5"])).lines()[2] == line
  }
}

test "however a film starts or fails to, the findings say how long the viewer waited" (tiny: Tiny) {
  for session in tiny.with_each_player() + tiny.with_all_failed().with_each_player() {
    expect_start_told(session)
  }
}

fn expect_start_told(session: Session) {
  analysis = analyze(session)
  lines = findings_of(analysis).lines()
  frames = step_through(session)[..session.end]
  started = frames.find_where(it => it.screen is :playing(_))
  waited = units.duration(frames[..started else frames.size].count(it => it.screen == :stalled))
  if started is not none {
    expect lines.has("The wait to start was {waited}.")
    return
  }

  expect lines[1].starts_with("The film never started, in {waited} of waiting.")
  expect not lines.any(line => line.contains("wait to start"))
  if not analysis.freezes.is_empty() { return }

  said = wording.why_no_freeze(analysis)
  failures = session.downloads().count(it => it.outcome == :failed)
  count = "{failures.with_noun("request", "requests")} failed."
  expect lines.has(count) == (failures > 0) and said.ends_with(" {count}") == (failures > 0)
  expect failures == 0 or not said.contains("no sign")
}
