import ../rules/fixtures { fetch, press, session_of }
import ../rules/playback { replay }

test "playing is one band across pieces, and a jump within the reserve splits it" {
  session = session_of([fetch(0, 0, 1000), fetch(1, 0, 1000), fetch(2, 0, 1000)], 10_000, [
    press(6000, :jump(6000)),
  ])
  both = Span { from: 0, to: 10_000 }
  expect Ribbon { clock: both, film: both }.bands(replay(session), it => it is :playing(_))
    == "M100.0 0.0C100.0 50.0 0.0 50.0 0.0 100.0H500.0C500.0 50.0 600.0 50.0 600.0 0.0Z"
      + "M600.0 0.0C600.0 50.0 600.0 50.0 600.0 100.0H1000.0C1000.0 50.0 1000.0 50.0 1000.0 0.0Z"
}
