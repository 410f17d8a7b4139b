import ../testing/answers { analyzed }
import ../testing/logs { eko_bridge, eko_heading, refilling, three_slow_pieces }
import ../testing/model { step_through }
import ../testing/tiny { Rewinds, Tiny }
import ./analysis { analyze }

// Each freeze's times, the pieces of its parts, and its cause.
fn freezes(log: Str) -> List<Text> {
  analyzed(log).freezes.map(freeze => {
    why = match freeze.reason {
      :dead(time) => "dead {time}"
      :silent(time, _) => "silent {time}"
      :too_ambitious(smaller) => "{smaller.quality.name} by {smaller.arrival}"
      else => "{freeze.reason.cause().name}"
    }

    "{freeze.from}-{freeze.to} for {freeze.parts.map(it => "{it.piece}").join(" ")}: {why}"
  })
}

test "a player that refills has one long freeze, where one that doesn't has three short ones" {
  log = eko_bridge(three_slow_pieces)
  for row in ["player,2.5,5", "player,2.5,4.001"] {
    expect freezes("{log}\n{row}") == ["5000-11000 for 1 2: 480p by 3000"]
    analysis = analyzed("{log}\n{row}")
    expect analysis.reserve_at(8000) == 4000
    expect (analysis.ledger.watched, analysis.ledger.waiting) == (2_350_000, 750_000)
  }

  for row in ["player,2.5,4", ""] {
    expect freezes("{log}\n{row}") == [
      "5000-6000 for 1: 480p by 3000",
      "10000-11000 for 2: 480p by 8000",
      "15000-16000 for 3: 480p by 13000",
    ]
  }
}

const late = "download,1,6,1,720p,1000000"

test "a freeze ends when the reserve reaches the film's end" {
  expect freezes(refilling([late, "end,12"]).replace("1:38:00", "8"))
    == ["5000-6000 for 1: 480p by 3000"]
}

test "a later part's silence is dead time, and so is all of it after a slow failure" {
  again = "download,40,41,2,240p,100000\nend,45"
  for (bytes, dead) in [(200_000, 33_000), (25_000, 33_000), (24_999, 35_000), (0, 35_000)] {
    expect freezes(refilling([late, "download,6,7,2,720p,{bytes},failed", again]))
      == ["5000-41000 for 1 2: dead {dead}"]
  }
}

test "dead time of exactly a piece's length isn't enough" {
  expect freezes(refilling([late, "download,10,11,2,240p,100000", "end,15"]))
    == ["5000-11000 for 1 2: 480p by 3000"]
  expect freezes(refilling([late, "download,10.1,11,2,240p,100000", "end,15"]))
    == ["5000-11000 for 1 2: dead 4100"]
}

test "a later part's crawl is dead time, but exactly half the freeze isn't enough" {
  slow = "download,1,16,1,720p,1000000"
  expect freezes(refilling([slow, "download,16,27,2,240p,100000", "end,30"]))
    == ["5000-27000 for 1 2: 240p by 2500"]
  expect freezes(refilling([slow, "download,16,27.1,2,240p,100000", "end,30"]))
    == ["5000-27100 for 1 2: dead 11100"]
}

test "the first part gives only its silence to the dead time, and keeps its own cause short of that" {
  expect freezes(refilling([
    "download,7,16,1,240p,100000", "download,16,17,2,240p,100000", "end,18",
  ])) == ["5000-17000 for 1 2: outage"]
  expect freezes(refilling([
    "download,10,11,1,240p,100000", "download,11,21,2,720p,1000000", "end,22",
  ])) == ["5000-21000 for 1 2: silent 5000"]
  expect freezes(refilling([
    "download,8,9,1,240p,100000", "download,11,12,2,240p,100000", "end,13",
  ])) == ["5000-12000 for 1 2: dead 5000"]
}

test "a piece that came out of turn has no part" {
  log = eko_bridge([
    late,
    "download,1,2,2,240p,100000",
    "download,6,7,3,240p,100000",
    "end,9",
    "player,0,9",
  ])
  expect freezes(log) == ["5000-7000 for 1 3: 480p by 3000"]
}

test "a jump that leaves less than the amount to start is one long wait, even if it's repeated" {
  rows: List<Str> = ["download,2,3,150,240p,100000", "download,3,15,151,720p,1000000"]
  for jumps in ["jump,2,10:02", "jump,2,10:02\njump,4,10:02"] {
    log = refilling(rows + [jumps, "end,18"])
    expect freezes(log) == ["2000-15000 for 150 151: jump"]
    freeze = analyzed(log).freezes[0]
    expect freeze.is_long_wait() and freeze.longest_attempt()?.piece == 151
  }

  expect freezes(refilling(rows + ["jump,2,10:01", "end,6"])) == ["2000-3000 for 150: jump"]
}

test "a pause or a jump splits a freeze, and each half is judged by its own missing piece" {
  first = "5000-7000 for 1 2: 480p by 3000"
  expect freezes(refilling(three_slow_pieces + ["pause,7", "resume,9"]))
    == [first, "9000-11000 for 2: 480p by 8000"]
  resumed_late = refilling(three_slow_pieces + ["pause,7", "resume,12"])
  expect freezes(resumed_late) == [first]
  expect stretch_at(analyzed(resumed_late).stretches, 12_000).screen is :playing(_)
  expect freezes(refilling(three_slow_pieces + ["jump,7,0:05"]))
    == [first, "10000-16000 for 2 3: 480p by 8000"]
}

fn starting(rows: [Str]) -> Text { "{eko_bridge(rows)}\nplayer,6,5" }

test "a start that waits for a second piece is no freeze" {
  analysis = analyzed(starting(["download,1,2,1,240p,100000", "end,5"]))
  expect analysis.wait_to_start() == 2000 and analysis.freezes.is_empty()
}

test "a start that's mostly dead time is a freeze only if a later part's request failed or crawled" {
  expect freezes(starting(["download,1,2,1,240p,50000,failed", "end,60"]))
    == ["0-60000 for 0 1: dead 58000"]
  expect freezes(starting(["download,1,2,1,240p,50000,canceled", "end,60"])) == []
  expect freezes(starting(["download,1,5.001,1,240p,50000,canceled", "end,60"]))
    == ["0-60000 for 0 1: dead 59000"]
  expect freezes(starting(["download,1,2,1,240p,0,failed", "end,5"])) == []
}

test "a start is a freeze if its first part would be one, whatever the later parts do" {
  first =
    "{eko_heading}\nplayer,6,5\ndownload,0,1,0,720p,600000,failed\ndownload,6,7,0,240p,100000\n"
  expect freezes("{first}download,7,17,1,720p,1000000\nend,18") == ["0-17000 for 0 1: silent 5000"]
  expect freezes("{first}end,18") == ["0-18000 for 0 1: dead 16000"]

  // Here the first part's silence is too short, and its failure is no later part's.
  expect freezes("{first.replace("6,7,0", "1,2,0")}end,18") == []
}

test "each millisecond of a freeze is in the part for the first piece that the model lacks" (
  tiny: Tiny,
  rewinds: Rewinds,
) {
  for session in tiny.sessions(rewinds) {
    frames = step_through(session)
    for freeze in analyze(session).freezes {
      for clock in freeze.from..freeze.to {
        expect freeze.parts.filter(it => it.from <= clock < it.to).map(it => Int(it.piece))
          == [frames[clock].missing_piece(session)]
      }
    }
  }
}
