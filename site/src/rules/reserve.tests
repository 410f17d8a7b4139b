import ../testing/model { step_through }
import ../testing/sessions { fetch, press, session_of }
import ../testing/tiny { Rewinds, Tiny }
import ./drops { find_drops }
import ./playback { replay, stretch_at }

fn corners(session: Session) -> List<(Int, Int)> {
  reserve_levels(session, find_drops(session), replay(session))
    .map(level => (Int(level.clock), level.reserve))
}

test "the reserve leaps as pieces arrive, drains while they play, and stops at a gap" {
  session = session_of([fetch(0, 0, 1000), fetch(2, 0, 2000), fetch(1, 1000, 3000)], 4000)
  expect corners(session)
    == [(0, 0), (1000, 0), (1000, 4000), (2000, 3000), (3000, 2000), (3000, 10_000), (4000, 9000)]
}

test "the reserve holds during a pause, and is lost by a jump beyond it" {
  presses = [press(2000, :pause), press(5000, :jump(20_000))]
  expect corners(session_of([fetch(0, 0, 1000)], 6000, presses))[2..]
    == [(1000, 4000), (2000, 3000), (5000, 3000), (5000, 0), (6000, 0)]
}

test "the graph and the reading both match a count of each millisecond ahead" (
  tiny: Tiny,
  rewinds: Rewinds,
) {
  for session in tiny.sessions(rewinds) { expect_counted_reserve(session) }
}

fn expect_counted_reserve(session: Session) {
  (drops, stretches) = (find_drops(session), replay(session))
  levels = reserve_levels(session, drops, stretches)
  for clock, frame in step_through(session)[..session.end] {
    stretch = stretch_at(stretches, clock)
    var ahead = 0
    while frame.position + ahead < session.film.length
        and frame.store.has((frame.position + ahead) / session.film.piece_length) {
      ahead += 1
    }

    expect reserve_at(session, drops, stretch, clock) == ahead

    next = levels.partition_point(level => level.clock <= clock)
    (left, right) = (levels[next - 1], levels[next])
    slope = (right.reserve - left.reserve) / (right.clock - left.clock)
    expect left.reserve + slope * (clock - left.clock) == ahead
    if stretch.screen == :stalled {
      expect ahead == 0 or ahead < max(session.amounts.to_start, session.amounts.to_refill)
    }
  }
}
