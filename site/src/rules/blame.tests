import ../testing/model { step_through }
import ../testing/sessions { fetch, high, low, medium, press, session_of }
import ../testing/tiny { Rewinds, Tick, Tiny, TinyDownload }
import ./find_freezes { find_freezes }
import ./first_wait { first_picture }
import ./freeze { Cause }
import ./playback { replay, stretch_at }
import ./session { Amounts, Ms, Press }

fn describe(reason: Reason) -> Text {
  match reason {
    :dead(time) => "dead {time}"
    :silent(time, failures) => "silent {time}, failed {failures}"
    :line_failed(failures) => "line failed {failures}"
    :too_slow(download) => "{download.kbps()} kbps"
    :asked_late(first) => if first is none { "unasked" } else { "late" }
    :too_ambitious(smaller) => "{smaller.quality.name} by {smaller.arrival}"
    :jumped(jump) => "jump to {jump.to}"
  }
}

// The first piece plays from 1000 to 5000, unless a press comes first.
fn verdicts(later: List<Download>, end: Ms, presses: List<Press> = []) -> List<Text> {
  session = session_of([fetch(0, 0, 1000)] + later, end, presses)
  find_freezes(session, replay(session)).map(it => "{it.from}-{it.to} {describe(it.reason)}")
}

test "quality is blamed, with the best picture that would have come in time" {
  expect verdicts([fetch(1, 1000, 11_000, high)], 12_000) == ["5000-11000 480p by 5000"]
  expect verdicts([fetch(1, 1000, 11_001, high)], 12_000) == ["5000-11001 240p by 2001"]
}

test "quality isn't blamed if even the smallest would have been a millisecond late" {
  expect verdicts([fetch(1, 1000, 17_000, medium)], 18_000) == ["5000-17000 240p by 5000"]
  expect verdicts([fetch(1, 1000, 17_001, medium)], 18_000) == ["5000-17001 199 kbps"]
}

test "the smallest quality is never too ambitious" {
  expect verdicts([fetch(1, 1000, 9000, low)], 10_000) == ["5000-9000 100 kbps"]
}

test "a large request that was given up is blamed, and not the small one that followed it" {
  gave_up = fetch(1, 1000, 5000, high, bytes: 200_000, outcome: :canceled)
  expect verdicts([gave_up, fetch(1, 5000, 7000)], 8000) == ["5000-7000 240p by 3000"]
}

test "a speed isn't stretched beyond the bytes that came" {
  gave_up = fetch(1, 1000, 1100, high, bytes: 99_000, outcome: :canceled)
  expect verdicts([gave_up, fetch(1, 5000, 7000)], 8000) == ["5000-7000 late"]
}

test "a smaller version of the film's short last piece is sized by that piece's own length" {
  // Piece 9 is 2 s long, so 240p takes 50,000 bytes, and is needed at 6 s.
  downloads = [
    fetch(8, 0, 2000),
    fetch(9, 2000, 5000, high, bytes: 90_000, outcome: :canceled),
    fetch(9, 5000, 7000, bytes: 50_000),
  ]
  session = session_of(downloads, 8000, [press(0, :jump(32_000))])
  expect find_freezes(session, replay(session)).map(it => describe(it.reason)) == ["240p by 3667"]
}

test "a request that times out on a line that's fast enough is a matter of quality" {
  timed_out = fetch(1, 1000, 9000, high, bytes: 400_000, outcome: :failed)
  expect verdicts([timed_out, fetch(1, 9000, 11_000)], 12_000) == ["5000-11000 240p by 3000"]
}

test "a line that dies during the freeze is an outage, whatever was asked for before" {
  downloads = [
    fetch(1, 1000, 3000, high, bytes: 500_000, outcome: :canceled),
    fetch(1, 3000, 13_000, bytes: 0, outcome: :failed),
    fetch(1, 13_000, 14_000),
  ]
  expect verdicts(downloads, 15_000) == ["5000-14000 line failed 1"]
}

test "a failure that uses up the reserve is an outage" {
  downloads = [fetch(1, 1000, 4900, bytes: 0, outcome: :failed), fetch(1, 4900, 5900)]
  expect verdicts(downloads, 7000) == ["5000-5900 line failed 1"]
}

test "only a request that's made at or after the last failure can blame quality" {
  failures = [
    fetch(1, 2000, 3000, bytes: 0, outcome: :failed),
    fetch(1, 1000, 2000, bytes: 0, outcome: :failed),
  ]
  expect verdicts(failures + [fetch(1, 3000, 11_000, high)], 12_000) == ["5000-11000 240p by 3800"]
  expect verdicts(failures + [fetch(1, 2999, 11_000, high)], 12_000) == ["5000-11000 line failed 2"]
}

test "the evidence for quality comes from after the failure, though an earlier request was faster" {
  downloads = [
    fetch(1, 1000, 2000, high, bytes: 600_000, outcome: :failed),
    fetch(1, 2000, 3000, bytes: 0, outcome: :failed),
    fetch(1, 3000, 11_000, high),
  ]
  expect verdicts(downloads, 12_000) == ["5000-11000 240p by 3800"]
}

test "the line has only failed if it was slower than the smallest quality needs" {
  cut_off = fetch(1, 1000, 2000, high, bytes: 600_000, outcome: :failed)
  expect verdicts([cut_off, fetch(1, 2000, 3000, bytes: 25_000, outcome: :failed)], 6000)
    == ["5000-6000 480p by 1667"]
  expect verdicts([cut_off, fetch(1, 2000, 3000, bytes: 24_999, outcome: :failed)], 6000)
    == ["5000-6000 line failed 2"]
}

test "only a request that's made no earlier than the last crawl can blame quality" {
  hung = fetch(1, 2000, 11_000, bytes: 0, outcome: :canceled)
  expect verdicts([hung, fetch(1, 2000, 12_000, high)], 13_000) == ["5000-12000 240p by 3000"]
  expect verdicts([hung, fetch(1, 1999, 12_000, high)], 13_000) == ["5000-12000 0 kbps"]
}

test "requests add up to a crawl only if they're slow, canceled and count for the part" {
  ambitious = [fetch(1, 1000, 11_000, high), fetch(1, 3000, 6000, bytes: 0, outcome: :canceled)]
  expect verdicts(ambitious + [fetch(1, 6000, 9000, bytes: 74_999, outcome: :canceled)], 12_000)
    == ["5000-11000 0 kbps"]
  for other in [
    fetch(1, 6000, 9000, bytes: 75_000, outcome: :canceled),
    fetch(1, 9000, 12_000, bytes: 0),
    fetch(1, 11_000, 14_000, bytes: 0, outcome: :canceled),
    fetch(2, 6000, 9000, bytes: 0, outcome: :canceled),
  ] {
    expect verdicts(ambitious + [other], 12_000) == ["5000-11000 480p by 5000"]
  }

  // The first of these was over by the jump.
  canceled = [0, 3000].map(at => fetch(5, at, at + 3000, bytes: 0, outcome: :canceled))
  expect verdicts(canceled + [fetch(5, 6000, 7000)], 8000, [press(3000, :jump(20_000))])
    == ["3000-7000 jump to 20000"]
}

test "a crawl that was made once the freeze was over has no part in it" {
  later = fetch(1, 11_000, 20_000, bytes: 0, outcome: :canceled)
  expect verdicts([fetch(1, 1000, 11_000, high), later], 12_000) == ["5000-11000 480p by 5000"]
}

test "a crawl that a smaller version would have beaten isn't the evidence for an outage" {
  // The pause puts the freeze off until 15 s, and 240p would have taken 5 s at 160 kbit/s.
  downloads = [
    fetch(1, 1000, 11_000, high, bytes: 200_000, outcome: :canceled),
    fetch(1, 11_000, 21_000),
  ]
  expect verdicts(downloads, 22_000, [press(2000, :pause), press(12_000, :resume)])
    == ["15000-21000 80 kbps"]
}

test "a crawl just after a jump is an outage, though an earlier request kept up" {
  downloads = [
    fetch(5, 2000, 3000),
    fetch(6, 3000, 4000, high, bytes: 600_000, outcome: :canceled),
    fetch(6, 4000, 12_000),
  ]
  expect verdicts(downloads, 13_000, [press(2000, :jump(22_000))])[1] == "5000-12000 100 kbps"
}

test "a failure that a jump leaves behind still rules out a request that was under way" {
  downloads = [fetch(1, 1000, 11_000, high), fetch(1, 1000, 2000, bytes: 0, outcome: :failed)]
  expect verdicts(downloads, 12_000, [press(3000, :jump(1000))]) == ["6000-11000 line failed 1"]
}

test "of the failures that a jump leaves behind, only the slow ones are counted" {
  downloads = [
    fetch(1, 1000, 11_000, high),
    fetch(1, 1000, 2000, bytes: 0, outcome: :failed),
    fetch(1, 1000, 2000, high, bytes: 600_000, outcome: :failed),
    fetch(1, 10_000, 10_500, bytes: 50_000, outcome: :failed),
  ]
  expect verdicts(downloads, 12_000, [press(3000, :jump(1000))]) == ["6000-11000 line failed 2"]
}

test "a failure on an earlier or a later visit to the piece has no part in a freeze" {
  earlier = [fetch(5, 1000, 2000, bytes: 0, outcome: :failed), fetch(5, 3000, 4000)]
  expect verdicts(earlier, 5000, [press(3000, :jump(20_000))]) == ["3000-4000 jump to 20000"]
  later = [fetch(1, 1000, 11_000, high), fetch(1, 11_000, 12_000, bytes: 0, outcome: :failed)]
  expect verdicts(later, 12_000) == ["5000-11000 480p by 5000"]
}

test "once the line has failed, a freeze that isn't down to quality isn't down to a jump either" {
  jump = [press(2000, :jump(22_000))]
  downloads = [fetch(5, 2000, 3000), fetch(6, 2000, 3000, bytes: 0, outcome: :failed)]
  expect verdicts(downloads + [fetch(6, 3000, 7000, high)], 8000, jump)[1]
    == "5000-7000 line failed 1"
  expect verdicts(downloads + [fetch(6, 3000, 7001, high)], 8000, jump)[1]
    == "5000-7001 480p by 4601"
}

test "silence is an outage" {
  expect verdicts([], 9000) == ["5000-9000 unasked"]
  expect verdicts([fetch(1, 8000, 8500, high)], 9000) == ["5000-8500 late"]
}

test "silences add up, and requests that overlap cover their shared time once" {
  // From 5 s to 21 s, these cover 5-6, 9-13 and 20-21, though they last for over 16 s in all.
  downloads = [
    fetch(1, 20_000, 21_000),
    fetch(1, 10_000, 13_000, outcome: :canceled),
    fetch(1, 9000, 12_000, outcome: :canceled),
    fetch(1, 10_500, 11_000, outcome: :failed),
    fetch(1, 9000, 13_000, outcome: :canceled),
    fetch(1, 1000, 6000, high, bytes: 600_000, outcome: :failed),
  ]
  expect verdicts(downloads, 22_000) == ["5000-21000 silent 10000, failed 2"]
}

test "a request for another piece doesn't break a silence" {
  expect verdicts([fetch(2, 1000, 20_000)], 20_000) == ["5000-20000 silent 15000, failed 0"]
}

test "a long silence comes before a failed line and a slow one" {
  expect verdicts([fetch(1, 1000, 6000, bytes: 0, outcome: :failed)], 20_000)
    == ["5000-20000 silent 14000, failed 1"]
  expect verdicts([fetch(1, 1000, 6000, bytes: 0, outcome: :canceled)], 20_000)
    == ["5000-20000 silent 14000, failed 0"]
}

test "a jump is blamed where it lands, and again if it left only a scrap to play" {
  downloads = [fetch(5, 2000, 7000, high), fetch(6, 7000, 12_000, high)]
  expect verdicts(downloads, 13_000, [press(2000, :jump(23_800))])
    == ["2000-7000 jump to 23800", "7200-12000 jump to 23800"]
}

test "just after a jump, quality is blamed only if the line couldn't keep up with it" {
  jump = [press(2000, :jump(22_000))]
  expect verdicts([fetch(5, 2000, 3000), fetch(6, 3000, 7000, high)], 8000, jump)[1]
    == "5000-7000 jump to 22000"
  expect verdicts([fetch(5, 2000, 3000), fetch(6, 3000, 7001, high)], 8000, jump)[1]
    == "5000-7001 480p by 4601"
}

test "a jump isn't blamed once a whole piece has played" {
  expect verdicts([fetch(5, 2000, 3000), fetch(6, 6900, 8000)], 9000, [press(2000, :jump(20_000))])
    == ["2000-3000 jump to 20000", "7000-8000 late"]
}

test "a jump that's made during an outage isn't blamed for it" {
  jump = [press(8000, :jump(20_000))]
  hung = fetch(5, 8000, 20_000, bytes: 0, outcome: :canceled)
  expect verdicts([hung], 20_000, jump)[1] == "8000-20000 0 kbps"
  expect verdicts([], 20_000, jump)[1] == "8000-20000 silent 12000, failed 0"
}

test "quick jumps that cancel each other's requests aren't an outage" {
  downloads = [fetch(5, 2000, 2300, bytes: 0, outcome: :canceled), fetch(7, 2300, 3000)]
  expect verdicts(downloads, 4000, [press(2000, :jump(20_000)), press(2300, :jump(28_000))])
    == ["2000-2300 jump to 20000", "2300-3000 jump to 28000"]
}

test "a jump that's logged twice, or tapped again, is still one freeze and still the jump" {
  downloads = [fetch(5, 2000, 5000, high)]
  for again in [2000, 2100, 2500] {
    presses = [press(2000, :jump(20_000)), press(again, :jump(20_000))]
    expect verdicts(downloads, 7000, presses) == ["2000-5000 jump to 20000"]
  }
}

test "tapping a jump again doesn't hide that the line failed after it" {
  downloads = [fetch(5, 2000, 10_000, bytes: 0, outcome: :failed), fetch(5, 11_000, 12_000)]
  presses = [press(2000, :jump(20_000)), press(11_000, :jump(20_000))]
  expect verdicts(downloads, 13_000, presses) == ["2000-12000 line failed 1"]
}

test "a repeat that empties the player is a jump of its own" {
  downloads = [fetch(5, 2000, 3000, high), fetch(5, 4000, 5000, high)]
  presses = [press(2000, :pause), press(2000, :jump(20_000)), press(4000, :jump(20_000))]
  expect verdicts(downloads, 6000, presses + [press(4000, :resume)]) == ["4000-5000 jump to 20000"]
}

test "a step back that only put a freeze off isn't blamed for it" {
  expect verdicts([fetch(1, 5500, 6500)], 7000, [press(4000, :jump(2000))]) == ["6000-6500 late"]
}

test "a download from before a jump back is no evidence about quality" {
  downloads = [fetch(1, 1000, 2000, high), fetch(1, 8000, 9000, high)]
  expect verdicts(downloads, 10_000, [press(8000, :jump(4000))]) == ["8000-9000 jump to 4000"]
}

test "a pause ends a freeze, and a press that changes nothing doesn't" {
  presses = [press(6000, :resume), press(7000, :pause), press(8000, :resume)]
  expect verdicts([], 9000, presses) == ["5000-7000 unasked", "8000-9000 unasked"]
}

test "a plain wait for the first picture is no freeze, but one in which the line failed is" {
  expect verdicts([], 4000) == []
  session = session_of([fetch(0, 0, 8000, bytes: 0, outcome: :failed)], 9000)
  expect find_freezes(session, replay(session)).map(it => describe(it.reason)) == ["line failed 1"]
}

fn first_wait_verdicts(downloads: [Download], presses: List<Press> = []) -> List<Text> {
  session = session_of(downloads, 60_000, presses)
  find_freezes(session, replay(session)).map(it => "{it.from}-{it.to} {describe(it.reason)}")
}

test "silence makes the wait for the first picture a freeze only with a failure or a crawl" {
  expect first_wait_verdicts([]) == []
  expect first_wait_verdicts([fetch(0, 0, 1000, high, bytes: 600_000, outcome: :canceled)]) == []
  expect first_wait_verdicts([fetch(0, 0, 1000, high, bytes: 600_000, outcome: :failed)])
    == ["0-60000 silent 59000, failed 1"]
  expect first_wait_verdicts([fetch(0, 0, 4000, bytes: 0, outcome: :canceled)]) == []
  expect first_wait_verdicts([fetch(0, 0, 4001, bytes: 0, outcome: :canceled)])
    == ["0-60000 silent 55999, failed 0"]
  expect first_wait_verdicts([fetch(0, 0, 1000, bytes: 0, outcome: :failed)])
    == ["0-60000 silent 59000, failed 1"]
}

test "a failure in a pause before the first picture counts, unless a smaller version would have come and there's no long silence" {
  paused = [press(0, :pause), press(5000, :resume)]
  cut_off = fetch(0, 0, 1000, high, bytes: 600_000, outcome: :failed)
  expect first_wait_verdicts([fetch(0, 1000, 5000, bytes: 0, outcome: :failed)], paused)
    == ["5000-60000 silent 55000, failed 1"]
  expect first_wait_verdicts([cut_off, fetch(0, 1000, 5000, bytes: 0, outcome: :failed)], paused)
    == ["5000-60000 silent 55000, failed 2"]
  expect first_wait_verdicts([cut_off, fetch(0, 1000, 5001, bytes: 0, outcome: :failed)], paused)
    == ["5000-60000 silent 54999, failed 2"]

  // Here there's no silence, so only the failure can make the wait a freeze.
  waited = fetch(0, 5000, 60_000, high, bytes: 2_000_000)
  expect first_wait_verdicts([fetch(0, 1000, 5000, bytes: 0, outcome: :failed), waited], paused)
    == ["5000-60000 line failed 1"]
  expect first_wait_verdicts(
    [cut_off, fetch(0, 1000, 5000, bytes: 0, outcome: :failed), waited],
    paused,
  ) == []
}

test "a start that is nearly all silence is one outage if a request failed, at any speed" (
  tiny: Tiny,
) {
  // Each request is over in a millisecond, and most are fast.
  downloads = tiny.downloads.first_items(10).map(it => TinyDownload { ..it, ending: :failed(1) })
  session = Tiny { ..tiny, downloads, presses: [] }.session()
  has_failed = session.pieces[0].any(it => it.requested < session.end)
  expect find_freezes(session, replay(session)).map(it => (it.duration(), it.reason.cause()))
    == if has_failed { [(Int(session.end), Cause.outage)] } else { [] }
}

type Patience = Int where 200 <= it <= 6000

// From 2 s to 32 s nothing comes, and the player gives up after each of these times in turn.
fn dead_line(piece: Size, patience: [Patience]) -> List<Download> {
  var requests = List<Download>(), clock = 2000
  while clock < 32_000 {
    until = min(clock + patience[requests.size % patience.size], 32_000)
    requests.push(fetch(piece, clock, until, bytes: 0, outcome: :canceled))
    clock = until
  }

  requests + [fetch(piece, 32_000, 33_000)]
}

test "a dead line is an outage, however soon the player gives up on each request" (
  patience: [Patience; 4],
) {
  (first, greedy) = (fetch(0, 0, 1000), fetch(1, 1000, 2000, high, 600_000, :canceled))
  amounts = Amounts { to_start: 6000, to_refill: 5000 }
  for session in [
    session_of([first, greedy] + dead_line(1, patience), 34_000),
    session_of([first] + dead_line(5, patience), 34_000, [press(2000, :jump(20_000))]),
    session_of(dead_line(0, patience), 34_000),
    session_of(dead_line(5, patience), 34_000, start_position: 20_000),

    // In these two, the line dies on a later part's piece.
    session_of([first] + dead_line(1, patience), 34_000, amounts: amounts),
    session_of(
      [first, fetch(1, 1000, 6000, high)] + dead_line(2, patience),
      34_000,
      amounts: Amounts { ..amounts, to_start: 0 },
    ),
  ] {
    expect find_freezes(session, replay(session)).map(it => (Int(it.to), it.reason.cause()))
      == [(33_000, Cause.outage)]
  }
}

test "every stalled moment after the first picture is in just one freeze" (tiny: Tiny) {
  for session in tiny.with_each_player() {
    stretches = replay(session)
    freezes = find_freezes(session, stretches)
    for clock in (first_picture(stretches) else session.end)..session.end {
      is_stalled = stretch_at(stretches, clock).screen == :stalled
      expect freezes.count(it => it.from <= clock < it.to) == (if is_stalled { 1 } else { 0 })
    }
  }
}

test "repeating a jump before the film has moved on changes no freeze" (
  tiny: Tiny,
  rewinds: Rewinds,
  delay: Tick,
) {
  for session in tiny.sessions(rewinds) { expect_repeats_ignored(session, delay) }
}

fn expect_repeats_ignored(session: Session, delay: Tick) {
  stretches = replay(session)
  unwaiting = replay(
    Session(
      session.film,
      Amounts {},
      session.qualities,
      session.pieces,
      session.presses,
      session.end,
      session.start_position,
    )
  )
  for stretch in stretches {
    jump = stretch.last_jump else continue
    clock = stretch.from + delay % (stretch.to - stretch.from)
    if stretch.position_at(clock) != jump.to { continue }
    presses = (session.presses + [press(clock, :jump(jump.to))]).sorted_by(it => it.at)
    repeated = Session(
      session.film, session.amounts, session.qualities, session.pieces, presses, session.end,
      session.start_position,
    )
    again = replay(repeated)

    // A repeat is a jump of its own if it's the one that emptied the player.
    if Set.of(again.map(it => it.emptied_at)) != Set.of(stretches.map(it => it.emptied_at)) {
      continue
    }

    // It can also change what the first jump dropped, if with both amounts 0 the film had moved on.
    if stretch_at(unwaiting, clock).position_at(clock) != jump.to
        and step_through(repeated).map(it => it.store)
          != step_through(session).map(it => it.store) {
      continue
    }

    expect find_freezes(repeated, again) == find_freezes(session, stretches)
  }
}

// When each freeze was and why, leaving out whether its jump was the viewer's own.
fn judged(session: Session) -> List<Text> {
  find_freezes(session, replay(session)).map(freeze => {
    parts = freeze.parts.map(it => "{it.piece} until {it.to}").join(", ")
    "{freeze.from} at {freeze.position}, for {parts}: {describe(freeze.reason)}"
  })
}

test "continuing waits and freezes just as a jump there from 0:00 would, before any other press" (
  tiny: Tiny,
  rewinds: Rewinds,
) {
  for session in tiny.sessions(rewinds).filter(it => it.start_position > 0) {
    presses = [press(0, :jump(session.start_position))] + session.presses
    jumped = Session(
      session.film,
      session.amounts,
      session.qualities,
      session.pieces,
      presses,
      session.end,
      0,
    )
    expect replay(session).map(it => Stretch { ..it, last_jump: none })
      == replay(jumped).map(it => Stretch { ..it, last_jump: none })
    expect judged(session) == judged(jumped)
  }
}
