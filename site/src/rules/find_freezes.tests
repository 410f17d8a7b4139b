import ../testing/answers { reason_text, verdicts }
import ../testing/model { step_through }
import ../testing/sessions { fetch, high, press }
import ../testing/tiny { Rewinds, Tick, Tiny }
import ./playback { replay, stretch_at }
import ./session { Amounts }

test "a pause ends a freeze, and a press that changes nothing doesn't" {
  presses = [press(6000, :resume), press(7000, :pause), press(8000, :resume)]
  expect verdicts([], 9000, presses) == ["5000-7000 unasked", "8000-9000 unasked"]
}

test "a jump that's logged twice, or tapped again, is still one freeze and still the jump" {
  downloads = [fetch(5, 2000, 5000, high)]
  for again in [2000, 2100, 2500] {
    presses = [press(2000, :jump(20_000)), press(again, :jump(20_000))]
    expect verdicts(downloads, 7000, presses) == ["2000-5000 jump to 20000"]
  }
}

test "a repeat that empties the player is a jump of its own" {
  downloads = [fetch(5, 2000, 3000, high), fetch(5, 4000, 5000, high)]
  presses = [press(2000, :pause), press(2000, :jump(20_000)), press(4000, :jump(20_000))]
  expect verdicts(downloads, 6000, presses + [press(4000, :resume)]) == ["4000-5000 jump to 20000"]
}

test "every stalled moment after the first picture is in just one freeze" (tiny: Tiny) {
  for session in tiny.with_each_player() {
    stretches = replay(session)
    freezes = find_freezes(session, stretches)
    for clock in (first_picture(stretches) else session.end)..session.end {
      is_stalled = stretch_at(stretches, clock).screen == :stalled
      expect freezes.count(it => it.from <= clock < it.to) == (if is_stalled { 1 } else { 0 })
    }
  }
}

test "repeating a jump before the film has moved on changes no freeze" (
  tiny: Tiny,
  rewinds: Rewinds,
  delay: Tick,
) {
  for session in tiny.sessions(rewinds) { expect_repeats_ignored(session, delay) }
}

fn expect_repeats_ignored(session: Session, delay: Tick) {
  stretches = replay(session)
  unwaiting = replay(
    Session(
      session.film,
      Amounts {},
      session.qualities,
      session.pieces,
      session.presses,
      session.end,
      session.start_position,
    )
  )
  for stretch in stretches {
    jump = stretch.last_jump else continue
    clock = stretch.from + delay % (stretch.to - stretch.from)
    if stretch.position_at(clock) != jump.to { continue }
    presses = (session.presses + [press(clock, :jump(jump.to))]).sorted_by(it => it.at)
    repeated = Session(
      session.film, session.amounts, session.qualities, session.pieces, presses, session.end,
      session.start_position,
    )
    again = replay(repeated)

    // A repeat is a jump of its own if it's the one that emptied the player.
    if Set.of(again.map(it => it.emptied_at)) != Set.of(stretches.map(it => it.emptied_at)) {
      continue
    }

    // It can also change what the first jump dropped, if with both amounts 0 the film had moved on.
    if stretch_at(unwaiting, clock).position_at(clock) != jump.to
        and step_through(repeated).map(it => it.store)
          != step_through(session).map(it => it.store) {
      continue
    }

    expect find_freezes(repeated, again) == find_freezes(session, stretches)
  }
}

// When each freeze was and why, leaving out whether its jump was the viewer's own.
fn judged(session: Session) -> List<Text> {
  find_freezes(session, replay(session)).map(freeze => {
    parts = freeze.parts.map(it => "{it.piece} until {it.to}").join(", ")
    "{freeze.from} at {freeze.position}, for {parts}: {reason_text(freeze.reason)}"
  })
}

test "continuing waits and freezes just as a jump there from 0:00 would, before any other press" (
  tiny: Tiny,
  rewinds: Rewinds,
) {
  for session in tiny.sessions(rewinds).filter(it => it.start_position > 0) {
    presses = [press(0, :jump(session.start_position))] + session.presses
    jumped = Session(
      session.film,
      session.amounts,
      session.qualities,
      session.pieces,
      presses,
      session.end,
      0,
    )
    expect replay(session).map(it => Stretch { ..it, last_jump: none })
      == replay(jumped).map(it => Stretch { ..it, last_jump: none })
    expect judged(session) == judged(jumped)
  }
}
