import ../testing/answers { analyzed, freeze_parts }
import ../testing/logs { eko_bridge, refilling, slow_second_piece, three_slow_pieces }
import ../testing/model { step_through }
import ../testing/tiny { Rewinds, Tiny }
import ./analysis { analyze }

test "a player that refills has one long freeze, where one that doesn't has three short ones" {
  log = eko_bridge(three_slow_pieces)
  for row in ["player,2.5,5", "player,2.5,4.001"] {
    expect freeze_parts("{log}\n{row}") == ["5000-11000 for 1 2: 480p by 3000"]
    analysis = analyzed("{log}\n{row}")
    expect analysis.reserve_at(8000) == 4000
    expect (analysis.ledger.watched, analysis.ledger.waiting) == (2_350_000, 750_000)
  }

  for row in ["player,2.5,4", ""] {
    expect freeze_parts("{log}\n{row}") == [
      "5000-6000 for 1: 480p by 3000",
      "10000-11000 for 2: 480p by 8000",
      "15000-16000 for 3: 480p by 13000",
    ]
  }
}

test "a freeze ends when the reserve reaches the film's end" {
  expect freeze_parts(refilling([slow_second_piece, "end,12"]).replace("1:38:00", "8"))
    == ["5000-6000 for 1: 480p by 3000"]
}

test "a piece that came out of turn has no part" {
  log = eko_bridge([
    slow_second_piece,
    "download,1,2,2,240p,100000",
    "download,6,7,3,240p,100000",
    "end,9",
    "player,0,9",
  ])
  expect freeze_parts(log) == ["5000-7000 for 1 3: 480p by 3000"]
}

test "a jump that leaves less than the amount to start is one long wait, even if it's repeated" {
  rows: List<Str> = ["download,2,3,150,240p,100000", "download,3,15,151,720p,1000000"]
  for jumps in ["jump,2,10:02", "jump,2,10:02\njump,4,10:02"] {
    log = refilling(rows + [jumps, "end,18"])
    expect freeze_parts(log) == ["2000-15000 for 150 151: jump"]
    freeze = analyzed(log).freezes[0]
    expect freeze.is_long_wait() and freeze.longest_attempt()?.piece == 151
  }

  expect freeze_parts(refilling(rows + ["jump,2,10:01", "end,6"])) == ["2000-3000 for 150: jump"]
}

test "a pause or a jump splits a freeze, and each half is judged by its own missing piece" {
  first = "5000-7000 for 1 2: 480p by 3000"
  expect freeze_parts(refilling(three_slow_pieces + ["pause,7", "resume,9"]))
    == [first, "9000-11000 for 2: 480p by 8000"]
  resumed_late = refilling(three_slow_pieces + ["pause,7", "resume,12"])
  expect freeze_parts(resumed_late) == [first]
  expect stretch_at(analyzed(resumed_late).stretches, 12_000).screen is :playing(_)
  expect freeze_parts(refilling(three_slow_pieces + ["jump,7,0:05"]))
    == [first, "10000-16000 for 2 3: 480p by 8000"]
}

test "each millisecond of a freeze is in the part for the first piece that the model lacks" (
  tiny: Tiny,
  rewinds: Rewinds,
) {
  for session in tiny.sessions(rewinds) {
    frames = step_through(session)
    for freeze in analyze(session).freezes {
      for clock in freeze.from..freeze.to {
        expect freeze.parts.filter(it => it.from <= clock < it.to).map(it => Int(it.piece))
          == [frames[clock].missing_piece(session)]
      }
    }
  }
}
