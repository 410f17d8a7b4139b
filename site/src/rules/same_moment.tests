// Downloads that take no time, as in a log of whole seconds.
import ../testing/answers { analyzed }
import ../testing/logs { eko_bridge, eko_heading, refilling }
import ../testing/tiny { TinyPiece }
import ../wording
import ./ledger { Ledger }

test "a piece that takes no time, and comes just as it's needed, causes no freeze" {
  analysis =
    analyzed(refilling(["download,5,5,1,240p,100000", "download,5,8,2,240p,100000", "end,12"]))
  expect analysis.freezes.is_empty()
  expect analysis.ledger == Ledger { watched: 275_000, waiting: 25_000 }
}

test "one that comes at the moment of a jump comes after it" {
  analysis = analyzed(
    "{eko_heading}\ndownload,0,0,0,240p,100000\njump,2,10:00\ndownload,2,2,150,240p,100000\nend,5"
  )
  expect analysis.wait_to_start() == 0 and analysis.freezes.is_empty()
  expect analysis.ledger == Ledger { watched: 125_000, skipped: 50_000, waiting: 25_000 }
}

test "so the jump doesn't drop it, though it drops a copy that was under way" {
  rows: List<Str> = [
    "download,1,3,0,720p,1000000", "jump,3,0:00", "download,3,3,0,240p,100000", "end,5",
  ]
  analysis = analyzed(eko_bridge(rows))
  expect analysis.freezes.is_empty()
  expect analysis.ledger == Ledger { watched: 100_000, replaced: 1_050_000, waiting: 50_000 }
}

test "and the film goes on at once, as after any jump to a piece that's held" {
  rows: List<Str> = ["player,6,5", "download,0,1,1,240p,100000", "jump,2,10:00", "end,5"]
  expect analyzed(eko_bridge(rows + ["download,2,2,150,240p,100000"])).freezes.is_empty()
}

fn explanation(rows: [Str]) -> Text {
  analysis = analyzed(eko_bridge(rows))
  wording.explanation(analysis, analysis.freezes[0])
}

test "one that ends a freeze counts for it, unless a jump comes first" {
  rows: List<Str> = ["download,7,7,1,240p,100000", "end,9"]
  expect explanation(rows).starts_with("Nothing asked for piece 1 until it was already needed.")
  expect explanation(rows + ["jump,7,0:05"]).starts_with("Nothing asked for piece 1.")
  expect explanation(rows + ["download,1,2,1,240p,0,failed", "jump,3,1"])
    .starts_with("Since the viewer's last jump, nothing asked for piece 1 until")
}

type Second = Int where 0 <= it <= 12
type FewSeconds = Int where 0 <= it <= 2
data Fetch { at: Second, lasts: FewSeconds, piece: TinyPiece }

test "a piece is there from the second that its row gives, however quickly it came" (
  fetches: List<Fetch>,
  jumps: List<(Second, Second)>,
  to_refill: Second,
) {
  rows = fetches.map(it => "download,{it.at},{it.at + it.lasts},{it.piece},240p,100000")
    + jumps.map(((at, to)) => "jump,{at},{to}")
  analysis = analyzed("{eko_heading}\nplayer,0,{to_refill}\nend,12\n{rows.join("\n")}")

  // The film never waits for a piece that has come, unless a jump since could have dropped it.
  for stretch in analysis.stretches {
    for it in fetches {
      came = it.at + it.lasts
      could_be_dropped =
        jumps.any(((at, _)) => it.at < at and came <= at and at * 1000 <= stretch.from)
      if stretch.awaited == it.piece and not could_be_dropped { expect came * 1000 > stretch.from }
    }
  }

  expect analysis.ledger.unfinished == fetches.count(it => it.at + it.lasts > 12) * 100_000
}
