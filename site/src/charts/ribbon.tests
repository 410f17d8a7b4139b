import ../rules/find_freezes { find_freezes }
import ../rules/playback { replay }
import ../testing/sessions { fetch, press, session_of }

test "playing is one band across pieces, and a jump within the reserve splits it" {
  session = session_of([fetch(0, 0, 1000), fetch(1, 0, 1000), fetch(2, 0, 1000)], 10_000, [
    press(6000, :jump(6000)),
  ])
  both = Span { from: 0, to: 10_000 }
  expect Ribbon { clock: both, film: both }.bands(replay(session), it => it is :playing(_))
    == "M100.0 0.0C100.0 50.0 0.0 50.0 0.0 100.0H500.0C500.0 50.0 600.0 50.0 600.0 0.0Z"
      + "M600.0 0.0C600.0 50.0 600.0 50.0 600.0 100.0H1000.0C1000.0 50.0 1000.0 50.0 1000.0 0.0Z"
}

type Pace = Int where 1 <= it <= 20

test "however often the viewer jumps, a path has no more bands than can be told apart" (
  pace: Pace,
  stride: Pace,
) {
  // After 20 s at piece 0, the viewer jumps about, through pieces of which every other one came.
  downloads = [0, 2, 4, 6, 8].map(piece => fetch(piece, 0, 1))
  jumps = List.filled_by(2400, i => press(20_000 + i * pace, :jump(i * stride * 4100 % 37_900)))
  session = session_of(downloads, 20_000 + 2400 * pace, jumps)
  stretches = replay(session)
  freezes = find_freezes(session, stretches)
  ribbon = Ribbon { clock: Span { from: 0, to: session.end }, film: Span { from: 0, to: 38_000 } }
  for path in [ribbon.bands(stretches, it => it is :playing(_))]
      + Cause.all.map(cause => ribbon.freezes(freezes, cause)) {
    expect path.bytes.count(byte => byte == 'Z') <= 1000
  }

  // The two bands that are wide enough to see are still drawn.
  played = Band { from: 1, to: 4001, position: 0, is_moving: true }
  frozen = Band { from: 4001, to: 20_000, position: 4000, is_moving: false }
  expect ribbon.bands(stretches, it => it is :playing(_)).contains(ribbon.outline(played))
  expect ribbon.freezes(freezes, :outage).contains(ribbon.outline(frozen))
}
