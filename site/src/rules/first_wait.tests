import ../testing/answers {
  analyzed, findings, freeze_parts, freezes_and_bytes, offline_or_stuck, reason_text, verdicts,
}
import ../testing/logs { eko_bridge, eko_heading }
import ../testing/sessions { fetch, high, press, session_of }
import ../testing/tiny { Tiny, TinyDownload }
import ./find_freezes { find_freezes }
import ./freeze { Cause }
import ./playback { replay }
import ./session { Download, Press }

test "a plain wait for the first picture is no freeze, but one in which the line failed is" {
  expect verdicts([], 4000) == []
  session = session_of([fetch(0, 0, 8000, bytes: 0, outcome: :failed)], 9000)
  expect find_freezes(session, replay(session)).map(it => reason_text(it.reason))
    == ["line failed 1"]
}

fn first_wait_verdicts(downloads: [Download], presses: List<Press> = []) -> List<Text> {
  session = session_of(downloads, 60_000, presses)
  find_freezes(session, replay(session)).map(it => "{it.from}-{it.to} {reason_text(it.reason)}")
}

test "silence makes the wait for the first picture a freeze only with a failure or a crawl" {
  expect first_wait_verdicts([]) == []
  expect first_wait_verdicts([fetch(0, 0, 1000, high, bytes: 600_000, outcome: :canceled)]) == []
  expect first_wait_verdicts([fetch(0, 0, 1000, high, bytes: 600_000, outcome: :failed)])
    == ["0-60000 silent 59000, failed 1"]
  expect first_wait_verdicts([fetch(0, 0, 4000, bytes: 0, outcome: :canceled)]) == []
  expect first_wait_verdicts([fetch(0, 0, 4001, bytes: 0, outcome: :canceled)])
    == ["0-60000 silent 55999, failed 0"]
  expect first_wait_verdicts([fetch(0, 0, 1000, bytes: 0, outcome: :failed)])
    == ["0-60000 silent 59000, failed 1"]
}

test "a failure in a pause before the first picture counts, unless a smaller version would have come and there's no long silence" {
  paused = [press(0, :pause), press(5000, :resume)]
  cut_off = fetch(0, 0, 1000, high, bytes: 600_000, outcome: :failed)
  expect first_wait_verdicts([fetch(0, 1000, 5000, bytes: 0, outcome: :failed)], paused)
    == ["5000-60000 silent 55000, failed 1"]
  expect first_wait_verdicts([cut_off, fetch(0, 1000, 5000, bytes: 0, outcome: :failed)], paused)
    == ["5000-60000 silent 55000, failed 2"]
  expect first_wait_verdicts([cut_off, fetch(0, 1000, 5001, bytes: 0, outcome: :failed)], paused)
    == ["5000-60000 silent 54999, failed 2"]

  // Here there's no silence, so only the failure can make the wait a freeze.
  waited = fetch(0, 5000, 60_000, high, bytes: 2_000_000)
  expect first_wait_verdicts([fetch(0, 1000, 5000, bytes: 0, outcome: :failed), waited], paused)
    == ["5000-60000 line failed 1"]
  expect first_wait_verdicts(
    [cut_off, fetch(0, 1000, 5000, bytes: 0, outcome: :failed), waited],
    paused,
  ) == []
}

test "a start that is nearly all silence is one outage if a request failed, at any speed" (
  tiny: Tiny,
) {
  // Each request is over in a millisecond, and most are fast.
  downloads = tiny.downloads.first_items(10).map(it => TinyDownload { ..it, ending: :failed(1) })
  session = Tiny { ..tiny, downloads, presses: [] }.session()
  has_failed = session.pieces[0].any(it => it.requested < session.end)
  expect find_freezes(session, replay(session)).map(it => (it.duration(), it.reason.cause()))
    == if has_failed { [(Int(session.end), Cause.outage)] } else { [] }
}

const first_request = "{eko_heading}\ndownload,0,1,0,720p,600000"

test "a film that won't start after a fast failure and a long silence had an outage" {
  log = "{first_request},failed\nend,120"
  expect findings(log).lines()[1]
    == "The film never started, in 2 min 0 s of waiting. All of that was down to the connection."
  expect freezes_and_bytes(log)[0]
    == "1. Outage: 2 min 0 s from 00:00:00, at 0:00 in the film. There was 1 min 59 s of silence in all, with no request for piece 0 under way. 1 request for piece 0 failed. {offline_or_stuck} The viewer left with the picture still frozen."
}

test "a silent start with no failure is no freeze" {
  expect analyzed("{first_request},canceled\nend,120").freezes.is_empty()
}

test "a start that failed at speed is a freeze only if the silence is longer than a piece" {
  log = "{first_request},failed\nend,8\n"
  expect analyzed("{log}download,5,6,0,240p,100000").freezes.is_empty()
  expect freezes_and_bytes("{log}download,5.1,6,0,240p,100000")[0]
    .starts_with("1. Outage: 6.0 s from 00:00:00, at 0:00 in the film. There was 4.1 s of silence")
}

fn starting(rows: [Str]) -> Text { "{eko_bridge(rows)}\nplayer,6,5" }

test "a start that waits for a second piece is no freeze" {
  analysis = analyzed(starting(["download,1,2,1,240p,100000", "end,5"]))
  expect analysis.wait_to_start() == 2000 and analysis.freezes.is_empty()
}

test "a start that's mostly dead time is a freeze only if a later part's request failed or crawled" {
  expect freeze_parts(starting(["download,1,2,1,240p,50000,failed", "end,60"]))
    == ["0-60000 for 0 1: dead 58000"]
  expect freeze_parts(starting(["download,1,2,1,240p,50000,canceled", "end,60"])) == []
  expect freeze_parts(starting(["download,1,5.001,1,240p,50000,canceled", "end,60"]))
    == ["0-60000 for 0 1: dead 59000"]
  expect freeze_parts(starting(["download,1,2,1,240p,0,failed", "end,5"])) == []
}

test "a start is a freeze if its first part would be one, whatever the later parts do" {
  first =
    "{eko_heading}\nplayer,6,5\ndownload,0,1,0,720p,600000,failed\ndownload,6,7,0,240p,100000\n"
  expect freeze_parts("{first}download,7,17,1,720p,1000000\nend,18")
    == ["0-17000 for 0 1: silent 5000"]
  expect freeze_parts("{first}end,18") == ["0-18000 for 0 1: dead 16000"]

  // Here the first part's silence is too short, and its failure is no later part's.
  expect freeze_parts("{first.replace("6,7,0", "1,2,0")}end,18") == []
}

test "a line that fails as the viewer continues is an outage at that position" {
  lines = findings("{eko_heading},40:00\ndownload,0,1,600,240p,0,failed\nend,30").lines()
  expect lines[1]
    == "The film never started, in 30.0 s of waiting. All of that was down to the connection."
  expect lines[4].starts_with("1. Outage: 30.0 s from 00:00:00, at 40:00 in the film.")
}
