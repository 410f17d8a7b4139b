import ../testing/answers { analyzed, findings, findings_of, lost_row_warning }
import ../testing/logs { eko_bridge, eko_heading, refilling, steadily }
import ../testing/model { step_through }
import ../testing/tiny { Rewinds, Tiny, TinyPiece }
import ./analysis { analyze }

fn is_warned(log: Str) -> Bool { findings(log).contains("no row") }

test "a log that counts pieces from 1 is warned of, though it has no freeze" {
  lines = findings("{eko_heading}\n{steadily(1, 0)}\nend,100").lines()
  expect lines[1..3] == ["The film never started, in 1 min 40 s of waiting.", lost_row_warning(0)]
}

test "a piece that a jump asks for is no sign of a lost row in the stall that the jump ended" {
  log = eko_bridge(["jump,20,10:00", "download,20,21,150,240p,100000", "end,24"])
  expect analyzed(log).freezes.map(it => (it.duration(), it.reason.cause().name))
    == [(15_000, "outage"), (1000, "jump")]
  expect not is_warned(log)
  expect is_warned(log.replace("download,20,", "download,19.999,"))
}

test "nor is a request from before the last jump, unless that jump was only a repeat" {
  rows: List<Str> = ["jump,3,10:00", "end,20"]
  expect not is_warned(eko_bridge(rows + ["download,2.999,4,151,240p,100000"]))
  expect is_warned(eko_bridge(rows + ["download,3,4,151,240p,100000"]))
  expect is_warned(eko_bridge(rows + ["download,3,4,151,240p,100000", "jump,5,10:00"]))
}

test "any row for the missing piece will do, even one that failed long after" {
  expect not is_warned(eko_bridge([steadily(2, 2), "download,99,100,1,240p,0,failed", "end,100"]))
}

test "the warning names the first such stall's missing piece, which can be a later part's" {
  log = refilling([
    "download,1,6,1,240p,100000", "download,6,7,3,240p,100000", "jump,10,10:00",
    "download,10,11,151,240p,100000", "end,20",
  ])
  expect findings(log).lines()[2] == lost_row_warning(2)
}

// The first piece with no row that the model stalls for, once a later one has been asked for.
fn first_skipped(session: Session) -> Int? {
  for clock, frame in step_through(session)[..session.end] {
    if frame.screen != :stalled { continue }
    missing = frame.missing_piece(session)
    asked = session.downloads().filter(it => frame.jumped_at <= it.requested <= clock)
    if session.pieces[missing].is_empty() and asked.any(it => it.piece > missing) { return missing }
  }

  none
}

test "whichever piece's rows are lost, there's a warning just if a stall shows it" (
  tiny: Tiny,
  rewinds: Rewinds,
  lost: TinyPiece,
) {
  damaged = Tiny { ..tiny, downloads: tiny.downloads.filter(it => it.piece != lost) }
  for session in tiny.with_each_player() + damaged.sessions(rewinds) {
    found = findings_of(analyze(session))
    if first_skipped(session) is some(piece) {
      expect found.lines()[2] == lost_row_warning(piece)
    } else {
      expect not found.contains("no row")
    }
  }
}
